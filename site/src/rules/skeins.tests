import ./fold { Fold, Turn }
import ./helpers { Letters, Near, Pot }
import ./measures { ChainCount, Measures, RepeatInches }
import ./samples { Sample }
import ./work { JoinRow, SkeinNumber }
import ./yarn { Cell, Shade, runs_of }

// Unwinds skeins a cell at a time, sharing no code with the page. `cells` is all the yarn that's
// used. Returns where in it each later skein begins, and the yards that are spare.
fn unwind(cells: [Shade], repeat: [Shade], inches: Int, yards: Int) -> (List<Int>, Int) {
  // Lengths are in parts of an inch, so that a cell is `inches` of them.
  full = (yards * 36 - inches - 12) * repeat.size
  var joins = List<Int>(), left = full, at = 0
  while at < cells.size {
    if left >= inches {
      left -= inches
      at += 1
    } else {
      while repeat.min() != repeat.max() and cells[at] == cells[at - 1] { at -= 1 }
      joins.push(at)
      left = full
    }
  }

  (joins, (left - left % inches) / repeat.size / 36)
}

// The foundation's cells, found by winding back from row 1 until the chains have enough.
fn foundation_of(plan: Plan) -> List<Shade> {
  chains = plan.measures.chains_a_repeat else return []
  var cells = 0
  while (F64(cells) + 0.5) * F64(chains) <= F64(plan.fold.width * plan.yarn.size()) { cells += 1 }
  start = plan.blanket().start
  List.filled_by(cells + plan.fold.turn, back => plan.yarn.shade_at(start - 1 - back)).reversed()
}

fn unwind_plan(plan: Plan) -> (List<Int>, Int) {
  cells = foundation_of(plan) + plan.blanket().rows().flat_map(row => row.stitches + row.turn)
  Measures { repeat_inches: some(inches), skein_yards: some(yards), .. } =
    plan.measures else panic("it's measured")
  unwind(cells, plan.yarn.cells, inches, yards)
}

type Rows = Int where 1 <= it <= 30
type FewYards = Int where 40 <= it <= 90

// A narrow blanket in short skeins. A start of none is centered.
data Small {
  cells: Letters,
  turn: Turn,
  rows: Rows,
  start: Cell?,
  inches: RepeatInches,
  yards: FewYards,
  chains: ChainCount? = none,
}

fn Small.plan(self) -> Plan {
  Plan {
    ..Sample.sherbet.plan(),
    yarn: Yarn { cells: @cells.map(pot => Shade(pot)) },
    fold: Fold { width: 13, turn: @turn, rows: @rows },
    start: if @start is some(cell) { :at(cell) } else { :centered_on(1) },
    measures: Measures { repeat_inches: @inches, skein_yards: @yards, chains_a_repeat: @chains },
  }
}

test "a plan's count and joins are those of unwinding its skeins" (small: Small) {
  plan = small.plan()
  (cells, spare_yards) = unwind_plan(plan)
  slots = cells.map(cell => cell - foundation_of(plan).size)
  joins = List.filled_by(slots.size, at => {
    Join { skein: at + 2, slot: slots[at], position: plan.blanket().start + slots[at] }
  })

  expect count_for_plan(plan)
    == if slots.size >= 99 {
      :too_many
    } else {
      :counted(Tally { skeins: slots.size + 1, spare_yards, joins })
    }
}

test "99 skeins are counted, and 100 aren't" {
  // Each skein is good for a single cell.
  nine_rows = Small { cells: [0], turn: 0, rows: 9, start: 0, inches: 600, yards: 40 }.plan()
  skein = nine_rows.measures.skein() else panic("it's measured")
  count = count_along(nine_rows.yarn, skein, List.filled_by(99, slot => slot), 1, 0, 0)
  expect count is :counted(Tally { skeins: 99, .. })
  expect count_along(nine_rows.yarn, skein, List.filled_by(100, slot => slot), 1, 0, 0) == :too_many
}

test "the offer is the longest shorter plan that unwinds fewer skeins" (small: Small) {
  counts = List.filled_by(small.rows, at => {
    unwind_plan(Small { ..small, rows: at + 1 }.plan()).0.size + 1
  })

  planned = counts[small.rows - 1]
  expect with_fewer_skeins(small.plan()) == match counts.find_last_where(it => it < planned) {
    some(at) if planned <= 99 => some(Shorter { rows: at + 1, skeins: counts[at] })
    else => none
  }
}

fn Small.work(self, marks: [(Near, Pot)]) -> Work {
  brushed = Map.of(marks, ((slot, pot)) => (Int(slot), Shade(pot)))
  Work { plan: @plan(), rows_done: min(@rows, 4), marks: brushed }
}

fn count_of(work: Work) -> SkeinCount { count_for_work(work, work.review().recovery.positions) }

test "work with no marks has its plan's count" (small: Small) {
  expect count_of(small.work([])) == count_for_plan(small.plan())
}

// Gives each color of the rows its painted length of yarn. Returns that yarn from the blanket's
// start, and for each cell of it the slot at which its color began.
fn yarn_used(work: Work) -> (List<Shade>, List<Int>) {
  (yarn, recovery) = (work.plan.yarn, work.review().recovery)
  stitched = recovery.rows.flat_map(row => row.stitches + row.turn)
  if yarn.is_solid() {
    return (stitched, List.filled_by(stitched.size, slot => slot))
  }

  var position = Int(work.plan.blanket().start), cells = List<Shade>(), slots = List<Int>()
  if yarn.shade_at(position) != stitched[0] and recovery.positions[0] < position { position -= 1 }
  for run in runs_of(stitched) {
    // The very first color may have made no stitch at all.
    while yarn.shade_at(position) != run.shade {
      cells.push(yarn.shade_at(position))
      slots.push(0)
      position += 1
    }

    while yarn.shade_at(position) == run.shade and position <= (recovery.positions.last() else 0) {
      cells.push(run.shade)
      slots.push(run.from)
      position += 1
    }
  }

  (cells, slots)
}

// The same, from where the foundation begins. Its cells have the slots before 0.
fn yarn_used_in_all(work: Work) -> (List<Shade>, List<Int>) {
  (cells, slots) = yarn_used(work)
  foundation = foundation_of(work.plan)

  // Her very first stitch may share the foundation's last cell.
  is_shared =
    not foundation.is_empty() and work.review().recovery.positions[0] < work.plan.blanket().start
  skipped = if is_shared { 1 } else { 0 }
  (
    foundation + cells[skipped..],
    List.filled_by(foundation.size, at => at - foundation.size) + slots[skipped..],
  )
}

// The count, the yards to spare and each join's slot.
fn outline(count: SkeinCount) -> (Int, Int, List<Int>)? {
  :counted(tally) = count else return none
  (tally.skeins, tally.spare_yards, tally.joins.map(join => join.slot))
}

test "on the hook, each color uses its painted length" (small: Small, marks: List<(Near, Pot)>) {
  work = small.work(marks)
  (cells, slots) = yarn_used_in_all(work)
  (joins, spare_yards) = unwind(cells, work.plan.yarn.cells, small.inches, small.yards)
  expect outline(count_of(work))
    == if joins.size >= 99 {
      none
    } else {
      some((joins.size + 1, spare_yards, joins.map(at => slots[at])))
    }
}

test "working the recovery moves no join" (small: Small, marks: List<(Near, Pot)>) {
  work = small.work(marks)
  expect count_of(work.after_recovery()) == count_of(work)
}

type FinishedRow = Int where 2 <= it <= 4

test "the skein that she's on is unwound from where its row's first color began" (
  small: Small,
  marks: List<(Near, Pot)>,
  skein: SkeinNumber,
  row: FinishedRow,
) {
  bare = Small { ..small, rows: max(small.rows, 4) }.work(marks)
  work = bare.with_joined(Joined { skein, row: JoinRow(row) })
  (cells, slots) = yarn_used(work)
  began =
    slots.last_where(slot => slot <= (row - 1) * (13 + small.turn)) else panic("a color began")
  from = slots.find(began) else panic("it has a first cell")
  (joins, spare_yards) = unwind(cells[from..], work.plan.yarn.cells, small.inches, small.yards)
  skeins = skein + joins.size
  expect outline(count_of(work))
    == if skeins > 99 {
      none
    } else {
      some((skeins, spare_yards, joins.map(at => slots[from + at])))
    }

  planned =
    unwind(yarn_used_in_all(work).0, work.plan.yarn.cells, small.inches, small.yards).0.size + 1
  expect more_than_planned(work, work.review().recovery.positions)
    == if planned < skeins <= 99 { skeins - planned } else { 0 }
}

test "a skein isn't counted from before the blanket began" {
  // Row 1 starts 5 cells into a color of 20, which is still going as row 2 begins.
  yarn = Yarn { cells: List.filled_by(40, cell => Shade(cell / 20)) }
  measured = Small { cells: [0], turn: 0, rows: 4, start: 5, inches: 600, yards: 90 }.plan()
  work = Work.fresh(Plan { ..measured, yarn }).with_joined(Joined { skein: 2, row: 2 })

  // It's good for 175 cells and 52 are used. The other 123 are 15 inches each.
  expect count_of(work) == :counted(Tally { skeins: 2, spare_yards: 51, joins: [] })
}

// Generated blankets seldom have a foundation that's longer than a skein.
test "joins in a long foundation are those of unwinding it" (
  cells: Letters,
  turn: Turn,
  start: Cell,
  marks: List<(Near, Pot)>,
) {
  small = Small { cells, turn, rows: 2, start, inches: 600, yards: 40, chains: 10 }
  plan = Plan { ..small.plan(), fold: Fold { width: 40, turn, rows: 2 } }
  work = Work { ..small.work(marks), plan }
  (used, slots) = yarn_used_in_all(work)
  (joins, spare_yards) = unwind(used, plan.yarn.cells, 600, 40)
  expect slots[joins[0]] < 0
  expect outline(count_of(work)) == some((joins.size + 1, spare_yards, joins.map(at => slots[at])))
}
