// Tests spell colors as letters, where "a" is the first paint pot.
import ./fold { Fold }
import ./plan { Plan }
import ./samples { Sample }
import ./work { Work }
import ./yarn { Shade, Yarn }

// Generated yarns and marks are kept small, so that colors come round and marks fall near others.
pub type Pot = Int where 0 <= it <= 2
pub type Letters = List<Pot> where 1 <= it.size <= 14
pub type Length = Int where 1 <= it <= 9
pub type Near = Int where 0 <= it < 60

pub fn shades(letters: Str) -> List<Shade> { letters.bytes.map(letter => Shade(Int(letter - 'a'))) }

pub fn yarn_of(letters: Str) -> Yarn { Yarn { cells: shades(letters) } }

pub fn spell(stitches: [Shade]) -> Text {
  stitches.map(shade => "{Char(u8(shade) + 'a')}").join("")
}

// The rows begin aaabbbcccaaa|b, bbcccaaabbbc|c and caaabbbcccaa|a, with their turns after the
// bars.
pub fn small_plan(rows: Int = 6) -> Plan {
  fold = Fold { width: 12, turn: 1, rows }
  Plan { ..Sample.sherbet.plan(), yarn: yarn_of("aaabbbccc"), fold, start: :at(0) }
}

pub fn work_with(marks: [(Int, Shade)], rows_done: Int = 2) -> Work {
  Work { plan: small_plan(), rows_done, marks: Map.of(marks, mark => mark) }
}
