// The paint pots: what each color is called, and what it looks like.
import codec
import json { Json }
import ./yarn { Shade, shade_count }

pub data Dye { name: Text, red: u8, green: u8, blue: u8 }
pub Dye is Json

pub data Palette { dyes: List<Dye> } where dyes.size == shade_count
pub Palette is Json

pub fn dye(name: Str, rgb: u32) -> Dye {
  Dye { name, red: u8.wrap(rgb >> 16), green: u8.wrap(rgb >> 8), blue: u8.wrap(rgb) }
}

// The color as a color picker spells it, such as "#b23a5b".
pub fn Dye.hex(self) -> Text { "#{codec.hex([@red, @green, @blue])}" }

pub fn Dye.with_hex(self, hex: Str) -> Dye? {
  [red, green, blue] = try codec.from_hex(try hex.strip_prefix("#")) else return none
  Dye { name: @name, red, green, blue }
}

// Instructions need a word for every color, even while its name is blank.
pub fn Palette.name(self, shade: Shade) -> Text {
  name = @dyes[shade].name.trim()
  if name.is_empty() { "Color {shade + 1}" } else { name }
}
