import ./fold { Fold, Turn }
import ./measures { Measures, RepeatInches }
import ./samples { Sample }
import ./yarn { Cell, Shade }

// Unwinds skeins a cell at a time, sharing no code with the page. `cells` is all the yarn that's
// used. Returns where in it each later skein begins, and the yards that are spare.
fn unwind(cells: [Shade], repeat: [Shade], inches: Int, yards: Int) -> (List<Int>, Int) {
  // Lengths are in parts of an inch, so that a cell is `inches` of them.
  full = (yards * 36 - inches - 12) * repeat.size
  var joins = List<Int>(), left = full, at = 0
  while at < cells.size {
    if left >= inches {
      left -= inches
      at += 1
    } else {
      while repeat.min() != repeat.max() and cells[at] == cells[at - 1] { at -= 1 }
      joins.push(at)
      left = full
    }
  }

  (joins, (left - left % inches) / repeat.size / 36)
}

fn unwind_plan(plan: Plan) -> (List<Int>, Int) {
  cells = plan.blanket().rows().flat_map(row => row.stitches + row.turn)
  Measures { repeat_inches: some(inches), skein_yards: some(yards) } =
    plan.measures else panic("it's measured")
  unwind(cells, plan.yarn.cells, inches, yards)
}

type Pot = Int where 0 <= it <= 2
type Letters = List<Pot> where 1 <= it.size <= 14
type Rows = Int where 1 <= it <= 30
type FewYards = Int where 40 <= it <= 90

// A narrow blanket in short skeins. A start of none is centered.
data Small {
  cells: Letters,
  turn: Turn,
  rows: Rows,
  start: Cell?,
  inches: RepeatInches,
  yards: FewYards,
}

fn Small.plan(self) -> Plan {
  Plan {
    ..Sample.sherbet.plan(),
    yarn: Yarn { cells: @cells.map(pot => Shade(pot)) },
    fold: Fold { width: 13, turn: @turn, rows: @rows },
    start: if @start is some(cell) { :at(cell) } else { :centered_on(1) },
    measures: Measures { repeat_inches: @inches, skein_yards: @yards },
  }
}

test "a plan's count and joins are those of unwinding its skeins" (small: Small) {
  plan = small.plan()
  (slots, spare_yards) = unwind_plan(plan)
  joins = List.filled_by(slots.size, at => {
    Join { skein: at + 2, slot: slots[at], position: plan.blanket().start + slots[at] }
  })

  expect count_for_plan(plan)
    == if slots.size >= 99 {
      :too_many
    } else {
      :counted(Tally { skeins: slots.size + 1, spare_yards, joins })
    }
}

test "99 skeins are counted, and 100 aren't" {
  // Each skein is good for a single cell.
  nine_rows = Small { cells: [0], turn: 0, rows: 9, start: 0, inches: 600, yards: 40 }.plan()
  skein = nine_rows.measures.skein() else panic("it's measured")
  count = count_along(nine_rows.yarn, skein, List.filled_by(99, slot => slot), 1, 0)
  expect count is :counted(Tally { skeins: 99, .. })
  expect count_along(nine_rows.yarn, skein, List.filled_by(100, slot => slot), 1, 0) == :too_many
}

test "the offer is the longest shorter plan that unwinds fewer skeins" (small: Small) {
  counts = List.filled_by(small.rows, at => {
    unwind_plan(Small { ..small, rows: at + 1 }.plan()).0.size + 1
  })

  planned = counts[small.rows - 1]
  expect with_fewer_skeins(small.plan()) == match counts.find_last_where(it => it < planned) {
    some(at) if planned <= 99 => some(Shorter { rows: at + 1, skeins: counts[at] })
    else => none
  }
}
