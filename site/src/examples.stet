// Pieces to hear and take apart.
import ./notation
import ./piece { Piece }

pub table Example | title: Str               | text: Str {
  hemiola         | "Three against two"      | "1400_AB_A.oo_B.ooo"
  clave           | "Son clave"              | "2200_ACE_A.BB_B.3-o3o2o_C.DDDD_D.2ooo_E.3o3o4o2o4o"
  bembe           | "Bembé bell"             | "2200_ABD_A.oooo_B.CCCC_C.-ooo_D.2o2oo2o2o2oo"
  tresillo        | "Tresillo in tresillo"   | "5200_ABC_A.3o3o2o_B.3A3A2A_C.3B3B2B"
  canon           | "One tune, three speeds" | "900_6A3A2A_A.2oB2oo_B.oo"
  ball            | "Bouncing ball"          | "3200_A_A.o3B_B.o3C_C.o3D_D.o3E_E.o3F_F.o3G_G.8o6o5o4o3o2o2o"
  misses          | "So close"               | "1200_ACE_A.3B2B_B.3o2o_C.5D3D_D.5o3o_E.8F5F_F.8o5o"
}

pub fn Example.piece(self) -> Piece {
  notation.parse(@text) else panic("every example can be read")
}
