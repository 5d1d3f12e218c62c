// The trains' names and colors. The page needs each color as CSS, and the GPU as a number.
import shading { Rgb }

pub table Livery | title: Str       | css: Literal | hex: u32 {
  crimson        | "Crimson Arrow"  | "#f0564f"    | 0xf0564f
  blue           | "Blue Heron"     | "#4f9cff"    | 0x4f9cff
  green          | "Green Lantern"  | "#49c777"    | 0x49c777
  violet         | "Violet Hour"    | "#b07cff"    | 0xb07cff
  copper         | "Copper Moon"    | "#ff9440"    | 0xff9440
  teal           | "Kingfisher"     | "#35d3d0"    | 0x35d3d0
  rose           | "Wild Rose"      | "#ff7dbb"    | 0xff7dbb
  yellow         | "Golden Oriole"  | "#ecd848"    | 0xecd848
  white          | "Snow Goose"     | "#e3ecf5"    | 0xe3ecf5
  lime           | "Linden Blossom" | "#a9d94a"    | 0xa9d94a
  indigo         | "Indigo Mail"    | "#7a7cf5"    | 0x7a7cf5
  sand           | "Sandman"        | "#cfa27c"    | 0xcfa27c
}

pub fn Livery.color(self) -> Rgb { shading.srgb(@hex) }

expect Livery.all.all(livery => "#{livery.hex.hex(6)}" == "{livery.css}")
