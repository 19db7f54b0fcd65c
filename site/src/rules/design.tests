import ./fold { Turn }
import ./helpers { spell, yarn_of }
import ./samples { Sample }

// Twenty cells, in runs of five.
const even_runs = "aaaaabbbbbcccccddddd"

fn fold_at(width: Int, turn: Int = 0, rows: Int = 21) -> Fold { Fold { width, turn, rows } }

fn widths_up_to_45(look: Look, letters: Str, turn: Int) -> List<Int> {
  widths_that_make(look, yarn_of(letters), fold_at(12, turn: turn)).filter(width => width <= 45)
}

test "whole and half repeats make stripes, and a stitch either side makes diamonds" {
  expect widths_up_to_45(:stripes, even_runs, 0) == [20, 30, 40]
  expect widths_up_to_45(:diamonds, even_runs, 0) == [19, 21, 29, 31, 39, 41]
}

test "yarn that's used in turning moves every look to a narrower width" {
  expect widths_up_to_45(:stripes, even_runs, 2) == [18, 28, 38]
  expect widths_up_to_45(:diamonds, even_runs, 2) == [17, 19, 27, 29, 37, 39]
}

test "painting the repeat twice changes nothing" (turn: Turn, look: Look) {
  expect widths_up_to_45(look, even_runs + even_runs, turn)
    == widths_up_to_45(look, even_runs, turn)
}

test "colors that are too short to join up scatter" {
  expect look_of(yarn_of("abcdeabcdf"), fold_at(21)) == :scatter
}

test "a longer repeat can take wider steps" {
  yarn = yarn_of("a".repeat(10) + "b".repeat(10) + "c".repeat(10))
  expect [61, 62, 63].map(width => look_of(yarn, fold_at(width)))
    == [:diamonds, :diamonds, :scatter]
}

test "colors that fill whole rows make bands" {
  yarn = yarn_of("a".repeat(30) + "b".repeat(30))
  expect look_of(yarn, fold_at(17)) == :stripes
  expect look_of(yarn, fold_at(43)) == :scatter
}

test "each look is true of the rows themselves" (yarn: Yarn, width: Width, turn: Turn) {
  fold = fold_at(width, turn: turn, rows: 4)
  rows = Blanket { yarn, fold, start: 0 }.rows()
  repeats_every_second_row = rows[2] == rows[0] and rows[3] == rows[1]
  if look_of(yarn, fold) == :stripes and not makes_bands(yarn, fold) {
    has_uneven_laps = laps_of(yarn) * yarn.period() != yarn.size()
    expect repeats_every_second_row or (has_uneven_laps and nearly_stacks(rows))
  }

  if look_of(yarn, fold) == :diamonds {
    step = step_of(yarn, fold)
    for stitch in max(0, -step)..min(width, width - step) {
      expect rows[2].stitches[stitch] == rows[0].stitches[stitch + step]
    }
  }
}

test "only rows of about a whole number of repeats are mirrored" {
  yarn = yarn_of(even_runs)
  expect [19, 20, 21, 29, 30, 31].map(width => is_mirrored(yarn, fold_at(width)))
    == [true, true, true, false, false, false]
}

test "a mirrored row is the one below it, reflected and moved half a step" (
  yarn: Yarn,
  width: Width,
) {
  fold = fold_at(width, rows: 2)
  if not is_mirrored(yarn, fold) { return }
  rows = Blanket { yarn, fold, start: 0 }.rows()
  (below, reflected) = (rows[0].left_to_right().reversed(), rows[1].left_to_right())
  half = step_of(yarn, fold) / 2
  for at in max(0, -half)..min(width, width - half) { expect reflected[at] == below[at + half] }
}

test "centering puts the middle of the color's longest run in the middle" {
  yarn = yarn_of("aabbcaccccbbbbbcaaa")
  fold = fold_at(17, turn: 1, rows: 9)
  for (shade, middle) in [(0, "caaaaab"), (1, "cbbbbbc")] {
    rows = Blanket { yarn, fold, start: start_to_center(yarn, fold, Shade(shade)) }.rows()
    expect spell(rows[4].stitches[5..12]) == middle
  }
}

test "a centered color looks the same with the blanket turned round" {
  (yarn, fold) = (yarn_of(even_runs), fold_at(each(19, 21, 29, 41)))
  rows = Blanket { yarn, fold, start: start_to_center(yarn, fold, 2) }.rows()
  picture = rows.flat_map(row => row.left_to_right().map(shade => shade == 2))
  expect picture == picture.reversed()
}

test "a color that isn't in the yarn gives way to the longest one" {
  expect feature_run(yarn_of("abbbcc"), 7).shade == 1
}

test "a repeat whose halves are nearly alike isn't called lopsided" {
  (yarn, fold) = (yarn_of("aaaaabbbbbaaaaabbbbbb"), fold_at(71, turn: 2, rows: 91))
  expect look_of(yarn, fold) == :diamonds and not is_mirrored(yarn, fold)
  expect not is_lopsided(yarn, fold)
}

test "a width isn't called lopsided if just some of the starts make its edges match" {
  (yarn, fold) = (yarn_of("a".repeat(20) + "b"), fold_at(70, turn: 2, rows: 91))
  expect look_of(yarn, fold) == :diamonds and not is_mirrored(yarn, fold)
  differ = List.filled_by(21, start => edges_differ(Blanket { yarn, fold, start }))
  expect differ.has(true) and differ.has(false) and not is_lopsided(yarn, fold)
}

test "each sample's diamonds are either mirrored or lopsided" (sample: Sample) {
  plan = sample.plan()
  for width in widths_that_make(:diamonds, plan.yarn, plan.fold) {
    fold = Fold { ..plan.fold, width }
    expect is_lopsided(plan.yarn, fold) != is_mirrored(plan.yarn, fold)
  }
}

type Length = Int where 1 <= it <= 12

// An edge moves a step along the yarn every two rows, so it can miss a color that's shorter.
test "mirrored edges match at every start, if no color is shorter than the step" (
  lengths: [Length; 4],
  turn: Turn,
) {
  yarn = yarn_of(List.filled_by(4, at => ["a", "b", "c", "b"][at].repeat(lengths[at])).join(""))
  for width in 40..40 + yarn.size() {
    fold = fold_at(width, turn: turn)
    if not is_mirrored(yarn, fold) or lengths.any(length => length < step_of(yarn, fold).abs()) {
      continue
    }

    for start in 0..yarn.size() { expect not edges_differ(Blanket { yarn, fold, start }) }
  }
}

// It's how she would paint colors that come round every ten and a half stitches.
test "diamonds are found in a repeat whose halves are nearly alike" {
  (yarn, fold) = (yarn_of("aaaaabbbbbaaaaabbbbbb"), fold_at(87, turn: 2))
  rows = Blanket { yarn, fold, start: 0 }.rows()
  expect spell(rows[0].stitches[..26]) == "aaaaabbbbbaaaaabbbbbbaaaaa"
  expect spell(rows[2].stitches[..26]) == "aaaaabbbbbbaaaaabbbbbaaaaa"
  expect look_of(yarn, fold) == :diamonds
}

test "three laps are found though rounding puts a color over a stitch from where it's due" {
  lengths = [9, 7, 10, 10, 7, 10, 9, 8, 9]
  letters = List.filled_by(9, at => ["a", "b", "c"][at % 3].repeat(lengths[at])).join("")
  expect laps_of(yarn_of(letters)) == 3
}

// Whether every color that's in one row is within a stitch of that place in the row two above it.
fn nearly_stacks(rows: [Row]) -> Bool {
  for at in 2..rows.size {
    (below, above) = (rows[at - 2].stitches, rows[at].stitches)
    for stitch in 1..below.size - 1 {
      if not above[stitch - 1..stitch + 2].has(below[stitch]) { return false }
    }
  }

  true
}

type Laps = Int where 1 <= it <= 3
type Tenths = Int where 40 <= it <= 100

test "colors that nearly stack never scatter, though they aren't dyed in whole stitches" (
  dyed: [Tenths; 3],
  laps: Laps,
) {
  var letters = "", tenths = 0
  for at in 0..3 * laps {
    tenths += dyed[at % 3]
    letters.add(["a", "b", "c"][at % 3].repeat(tenths / 10 - letters.size))
  }

  yarn = yarn_of(letters)
  for width in 100..100 + yarn.size() {
    fold = fold_at(width, rows: 3)
    if nearly_stacks(Blanket { yarn, fold, start: 0 }.rows()) {
      expect look_of(yarn, fold) != :scatter
    } else {
      expect look_of(yarn, fold) != :stripes
    }
  }
}
