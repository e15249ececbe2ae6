// The names and colors of the paints, and of each family's wood.
import ./doll { Paint, color_count }

table Color | hex: Literal {
  poppy     | "#e0452f"
  cobalt    | "#3f74dd"
  fern      | "#3d9c54"
  saffron   | "#eaa21c"
  plum      | "#a04fb8"
  teal      | "#1ba5a2"
  rose      | "#ee7fa6"
  sky       | "#74bdea"
  lime      | "#a3bf34"
  wine      | "#a82a52"
  slate     | "#74839b"
  lilac     | "#b5a1ee"
}

// The families take these in order, from the top shelf down.
pub table Wood | title: Str | hex: Literal {
  oak          | "Oak"      | "#d9a762"
  cherry       | "Cherry"   | "#dc9470"
  birch        | "Birch"    | "#f0dfb8"
}

pub fn wood_of(family: Int) -> Wood { Wood.all[family] }

pub fn paint_color(paint: Paint) -> Literal { Color.all[paint % color_count].hex }

pub fn is_dotted(paint: Paint) -> Bool { paint >= color_count }

pub fn paint_name(paint: Paint) -> Text {
  color = Color.all[paint % color_count].name
  if is_dotted(paint) { "dotted {color}" } else { color }
}

expect [0, 11, 12, 23].map(paint => paint_name(paint))
  == ["poppy", "lilac", "dotted poppy", "dotted lilac"]
