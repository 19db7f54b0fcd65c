import ./fold { Fold, Turn }
import ./helpers { spell, yarn_of }
import ./yarn { Cell, runs_of }

// A first row at the end of which the colors are `lead` stitches early.
fn first_row(blanket: Blanket, lead: Int) -> List<Int> {
  List.filled_by(blanket.fold.stride(), slot => blanket.start + slot + lead)
}

fn recovered(letters: Str, lead: Int, rows: Int = 4) -> (List<Text>, Int?) {
  blanket = Blanket { yarn: yarn_of(letters), fold: Fold { width: 12, turn: 1, rows }, start: 0 }
  recovery = recover(blanket, first_row(blanket, lead))
  (recovery.rows[1..].map(row => spell(row.stitches + row.turn)), recovery.back_on_plan)
}

test "a blanket that's on its plan is left alone" {
  expect recovered("aaabbbccc", 0) == (["bbcccaaabbbcc", "caaabbbcccaaa", "bbbcccaaabbbc"], 0)
}

test "colors that come early are stretched, and those that come late are cut" {
  expect recovered("aaabbbccc", 2) == (["ccccaaaabbbcc", "caaabbbcccaaa", "bbbcccaaabbbc"], 2)
  expect recovered("aaabbbccc", -2) == (["abbccaaabbbcc", "caaabbbcccaaa", "bbbcccaaabbbc"], 2)
}

test "a color of one stitch is never cut" { expect recovered("aaaabc", -2).0[0] == "caaabcaaabcaa" }

test "it takes the shorter way round the repeat" {
  expect recovered("aaabbbccc", 8) == recovered("aaabbbccc", -1)
}

test "it doesn't promise a recovery that there's no room for" {
  expect recovered("aaaaaaaaaabbbbbbbbbb", 9, rows: 3).1 is none
  expect recovered("aaabbbccc", 1, rows: 1).1 is none
}

test "colors of one stitch go the long way round if that leaves a whole row as planned" {
  expect recovered("abcdefg", -1, rows: 3) == (["ffggaabbccdde", "fgabcdefgabcd"], 2)
  expect recovered("abcdefgh", -1, rows: 3) == (["efghabcdefgha", "bcdefghabcdef"], none)
}

test "given room, it always gets back, and no color changes by more than a stitch" (
  yarn: Yarn,
  start: Cell,
  turn: Turn,
  lead: i8,
) {
  // At worst it takes a repeat for each stitch of the lead, and this is room for that.
  blanket = Blanket { yarn, fold: Fold { width: 60, turn, rows: yarn.size() + 3 }, start }
  worked = first_row(blanket, lead)
  recovery = recover(blanket, worked)
  expect recovery.back_on_plan is not none

  made = runs_of(recovery.rows.flat_map(row => row.stitches + row.turn))
  dyed = runs_of(List.filled_by(2 * blanket.fold.slots(), slot => yarn.shade_at(worked[0] + slot)))
  for at in 0..made.size - 1 {
    expect made[at].shade == dyed[at].shade and (made[at].length - dyed[at].length).abs() <= 1
  }
}
