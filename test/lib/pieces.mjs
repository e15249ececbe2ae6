// Pieces for the scripts to play.

// It has one knock, which is at the woodblock's own pitch, in the middle and at full strength.
export const loneKnock = "8000_A_A.B-o_B.C-o_C.D-o_D.E-o_E.F-o_F.o-o";

// It has 1,029 hits in half a second.
export const threeBuzzes = "500_AAA_A.BBBBBBB_B.CCCCCCC_C.ooooooo";
