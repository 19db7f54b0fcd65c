import ./fold { Fold }
import ./helpers { Length, shades, spell, yarn_of }

fn blanket_of(letters: Str, start: Int = 0) -> Blanket {
  Blanket { yarn: yarn_of(letters), fold: Fold { width: 12, turn: 0, rows: 20 }, start }
}

// Takes a letter for each brushed slot and a dot for any other, and spells what it makes of them.
fn reading(letters: Str, brushed: Str, start: Int = 0) -> Text {
  blanket = blanket_of(letters, start: start)
  var marks = Marks()
  for slot, letter in brushed.bytes {
    if letter != '.' { marks[slot] = Shade(Int(letter - 'a')) }
  }

  spell(follow_marks(blanket, marks, brushed.size).map(at => blanket.yarn.shade_at(at)))
}

test "with no marks, or marks that agree, the yarn follows the plan" {
  expect reading("aaabbbccc", "............", start: 2) == "abbbcccaaabb"
  expect reading("aaabbbccc", "..a..bc.....") == "aaabbbcccaaa"
}

test "one mark stretches or cuts the color beside it, and moves all that follow" {
  expect reading("aaabbbccc", "............a.......") == "aaabbbcccaaaabbbccca"
  expect reading("aaabbbccc", "...........b........") == "aaabbbcccaabbbcccaaa"
  expect reading("aaaaabbbbbccccc", "...........b........") == "aaaaabbbbbbbcccccaaa"
  expect reading("aaaaabbbbbccccc", "........c...........") == "aaaaabbbcccccaaaaabb"
}

test "the very first stitch can be out" {
  expect reading("aaabbbccc", "c.......") == "caaabbbc"
  expect reading("aaabbbccc", "b.......", start: 2) == "bbbcccaa"
}

test "an earlier mark pins down where a slip happened" {
  expect reading("aaabbbccc", "...a........a...") == "aaaabbbcccaaabbb"
}

test "a mark that the yarn can't explain is passed over" {
  expect reading("aaabbbccc", "....h.......") == "aaabbbcccaaa"
  expect reading("aaabbbccc", "aaababcccaaa") == "aaabbbcccaaa"
  expect reading("aaa", ".b..") == "aaaa"
}

test "marks beyond the finished rows are left alone" {
  expect follow_marks(blanket_of("aab"), Map.of([-1, 4], slot => (slot, Shade(1))), 4)
    == [0, 1, 2, 3]
}

type Wobble = Int where -2 <= it <= 3

test "any uneven crochet that's brushed in full is read back, with its drift" (
  wobbles: List<Wobble>,
) {
  var stitched = ""
  for at, wobble in wobbles {
    (letter, length) = [("a", 4), ("b", 3), ("c", 6), ("b", 5)][at % 4]
    stitched.add(letter.repeat(length + wobble))
  }

  stitched.add(["a", "b", "c", "b"][wobbles.size % 4])
  blanket = blanket_of("aaaabbbccccccbbbbb")
  var marks = Marks()
  for slot, shade in shades(stitched) { marks[slot] = shade }
  positions = follow_marks(blanket, marks, stitched.size)
  expect spell(positions.map(at => blanket.yarn.shade_at(at))) == stitched
  expect positions.last() == stitched.size - 1 - wobbles.sum(wobble => Int(wobble))
}

test "true marks are all agreed with, whatever the yarn, the tension and the stitches brushed" (
  painted: [Length; 4],
  stitched: [Length; 9],
  brushed: List<u8>,
) {
  colors = ["a", "b", "c", "b"]
  letters = List.filled_by(4, at => colors[at].repeat(painted[at])).join("")
  truth = shades(List.filled_by(9, at => colors[at % 4].repeat(stitched[at])).join(""))
  marks = Map.of(brushed, at => (at % truth.size, truth[at % truth.size]))
  blanket = blanket_of(letters)
  positions = follow_marks(blanket, marks, truth.size)
  for slot, mark in marks { expect blanket.yarn.shade_at(positions[slot]) == mark }
}
