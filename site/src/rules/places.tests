import ./fold { Fold, RowCount }
import ./helpers { Length, Pot, small_plan, yarn_of }
import ./plan { Plan }
import ./samples { Sample }
import ./work { Work }

// Her place is the capital letter.
fn corrected(earlier: Str, letters: Str) -> Text {
  cell = earlier.bytes.find_where(letter => letter < 'a') else panic("she has a place")
  place = same_place_in(yarn_of(letters), yarn_of(earlier.lower_ascii()), Cell(cell))
  "{letters[..place]}{letters[place..place + 1].upper_ascii()}{letters[place + 1..]}"
}

test corrected {
  // Her run is too short, comes whole to the other end, or joins its twin.
  "abBbbc", "abbc"           => "aBbc"
  "aAabcbad", "bcbadaaa"     => "bcbadaAa"
  "aBbcbbad", "abbbbad"      => "abbBbad"

  // The order of the colors tells her run from its twin, though that's nearer.
  "abcBad", "aaabcbad"       => "aaabcBad"
  "abcBad", "aeebcbaeed"     => "aeebcBaeed"

  // Where the order leaves it open, she gets the nearest place, counted from either end.
  "abbCcb", "abcbccb"        => "abcbCcb"
  "aBbbbc", "abbdbbc"        => "aBbdbbc"
  "abbbBc", "abbdbbc"        => "abbdbBc"
  "aabbAabb", "aaccccbbaabb" => "aaccccbbAabb"

  // If her run has been painted out, its twin stands in.
  "aBbcbbad", "aeecbbad"     => "aeecBbad"

  // A solid yarn has more of its color left than any run, and a color that's gone keeps its number.
  "aaAa", "baaab"            => "bAaab"
  "aabBc", "aac"             => "Aac"
}

fn most_in_order(one: [Shade], other: [Shade]) -> Int {
  var most = List.filled(other.size + 1, 0)
  for shade in one {
    above = copy most
    for at, match_with in other {
      most[at + 1] = if shade == match_with { above[at] + 1 } else { max(above[at + 1], most[at]) }
    }
  }

  most[other.size]
}

test "from no other cell of her color do more of the colors come in their old order" (
  earlier: Yarn,
  yarn: Yarn,
  began_at: Cell,
) {
  cell = began_at % earlier.size()
  order = colors_from(earlier, cell)
  hers = most_in_order(order, colors_from(yarn, same_place_in(yarn, earlier, cell)))
  for other, shade in yarn.cells {
    expect shade != earlier.cells[cell] or most_in_order(order, colors_from(yarn, other)) <= hers
  }
}

test "a corrected yarn starts in the same color, with as many stitches of it left" (
  lengths: [Length; 4],
  corrected: [Length; 4],
  shade: Pot,
  rows: RowCount,
) {
  yarns = [lengths, corrected].map(counts => {
    yarn_of(List.filled_by(4, at => ["a", "b", "c", "d"][at].repeat(counts[at])).join(""))
  })

  plan = Plan { ..small_plan(), yarn: yarns[0], start: :centered_on(Shade(shade)) }
  changed = Plan { ..plan, yarn: yarns[1], fold: Fold { ..plan.fold, rows } }
  (before, after) = (plan.blanket(), Work.fresh(plan).moved_to(changed).plan.blanket())
  color = before.yarn.cells[before.start]
  left = before.yarn.cells[before.start..].count(cell => cell == color)
  expect after.yarn.cells[after.start] == color
  expect after.yarn.cells[after.start..].count(cell => cell == color) == min(left, corrected[color])
}

// Where she starts in a corrected yarn, if she began at `cell` of the earlier one.
fn start_after(earlier: Yarn, cell: Int, corrected: Yarn) -> Int {
  plan = Plan { ..small_plan(), yarn: earlier, start: :at(Cell(cell)) }
  Work.fresh(plan).moved_to(Plan { ..plan, yarn: corrected }).plan.blanket().start
}

// The same yarn, painted from another cell.
fn painted_from(cell: Int, cells: [Shade]) -> Yarn { Yarn { cells: cells[cell..] + cells[..cell] } }

// No sample uses the last pot, so that's the color that she missed.
test "she starts in her own run, whatever lengths and missed colors she corrects, from any cell" (
  sample: Sample,
  lengths: [Length; 7],
  missed: [Pot; 7],
  began_at: u8,
  cuts: (u8, u8),
) {
  yarn = sample.plan().yarn
  began = Int(began_at) % yarn.size()
  var cells = List<Shade>(), right = 0
  for at, run in runs_of(yarn.cells) {
    left = run.from + run.length - began
    if 1 <= left <= run.length { right = cells.size + max(lengths[at] - left, 0) }
    cells.extend(List.filled(lengths[at], run.shade) + List.filled(missed[at], Shade(7)))
  }

  (cut, new_cut) = (Int(cuts.0) % yarn.size(), Int(cuts.1) % cells.size)
  start = start_after(
    painted_from(cut, yarn.cells),
    (began - cut).floor_mod(yarn.size()),
    painted_from(new_cut, cells),
  )

  expect (start + new_cut) % cells.size == right
}

test "she starts in her own run when only lengths change, however often its color comes round" (
  runs: List<(Pot, Length, Length)>,
  began_at: u8,
) {
  var before = List<Shade>(), after = List<Shade>(), rights = List<Int>()
  for (pot, length, corrected) in runs[..min(runs.size, 10)] {
    if before.last() == Shade(pot) { continue }
    for left in reverse 1..=length { rights.push(after.size + max(corrected - left, 0)) }
    before.extend(List.filled(length, Shade(pot)))
    after.extend(List.filled(corrected, Shade(pot)))
  }

  // The tests on either side have the colors that are split.
  if before.first() == before.last() { return }
  began = Int(began_at) % before.size
  expect start_after(Yarn { cells: before }, began, Yarn { cells: after }) == rights[began]
}

test "painting or adding a cell outside her run never moves her start" {
  yarn = yarn_of(each("aaaaabbbbcccccbbbbaaaaaddddddd", "aaaaabbbbbaaaaabbbbbb", "aabbbaaabbba"))
  for began in 0..yarn.size() {
    hers = yarn.run_at(began)
    for cell in 0..yarn.size() {
      // The cells next to her run could join it.
      if (cell - hers.from + 1).floor_mod(yarn.size()) < hers.length + 2 { continue }
      for shade in 0..5 {
        (front, paint) = (yarn.cells[..cell], [Shade(shade)])
        painted = Yarn { cells: front + paint + yarn.cells[cell + 1..] }
        added = Yarn { cells: front + paint + yarn.cells[cell..] }
        expect start_after(yarn, began, painted) == began
        expect start_after(yarn, began, added) == if cell < began { began + 1 } else { began }
      }
    }
  }
}
