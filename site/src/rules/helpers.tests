// Tests spell colors as letters, where "a" is the first paint pot.
import ./yarn { Shade, Yarn }

pub fn shades(letters: Str) -> List<Shade> { letters.bytes.map(letter => Shade(Int(letter - 'a'))) }

pub fn yarn_of(letters: Str) -> Yarn { Yarn { cells: shades(letters) } }

pub fn spell(stitches: [Shade]) -> Text {
  stitches.map(shade => "{Char(u8(shade) + 'a')}").join("")
}
