// Pieces for the scripts to play.

// It has one knock, which is at the woodblock's own pitch, in the middle and at full strength.
export const loneKnock = "8000_A_A.B-o_B.C-o_C.D-o_D.E-o_E.F-o_F.o-o";

// It has 1,029 hits in half a second.
export const threeBuzzes = "500_AAA_A.BBBBBBB_B.CCCCCCC_C.ooooooo";

// Each has about as many dolls as the limits allow, at the fastest tempo, and strains the sound in
// its own way.
export const densest = {
  "most hits": "500_AAA_A.BBBBBBB_B.CCDDDDD_C.Eoooooo_D.ooooooo_E.ooooooo",
  "lowest and longest knocks": "500_A_A.BBBBE_B.CCCCCCC_C.DDDDDD_D.ooooooo_E.CCo",
  "most pitches":
    "500_AAA_A.oBIIIII_B.oCJJJJJ_C.oDJJJJJ_D.oEJJJJJ_E.oFJJJJJ_F.oGJJJJJ_G.oHJJJJJ_H.ooooooo" +
    "_I.JJJJooo_J.ooooooo",
  "all at once": "500_AAA_A.B9-o9-o9-o9-o9-o9-o_B.CCCCCCC_C.DDDDDDD_D.ooooooo",
};
