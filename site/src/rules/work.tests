import ./helpers { spell, yarn_of }
import ./samples { Sample }

// The rows begin aaabbbcccaaa|b, bbcccaaabbbc|c and caaabbbcccaa|a, with their turns after the
// bars.
fn small_plan(rows: Int = 6) -> Plan {
  fold = Fold { width: 12, turn: 1, rows }
  Plan { ..Sample.sherbet.plan(), yarn: yarn_of("aaabbbccc"), fold, start: :at(0) }
}

fn work_with(marks: [(Int, Shade)], rows_done: Int = 2) -> Work {
  Work { plan: small_plan(), rows_done, marks: Map.of(marks, mark => mark) }
}

test "work with no marks is on its plan" {
  review = work_with([]).review()
  expect review.carried_on == small_plan().blanket().rows()
  expect review.leads == [0, 0] and review.slips.is_empty() and review.fixes.is_empty()
}

test "a long color is found, and the next new color is cut to make up for it" {
  review = work_with([(18, 2)]).review()
  expect review.slips == [Change { shade: 2, from: 15, to: 19, painted: 3, extra: 1 }]
  expect review.slips[0].shows_at() == 18 and review.leads == [0, -1]
  expect review.fixes == [Change { shade: 0, from: 28, to: 30, painted: 3, extra: -1 }]
  expect spell(review.carried_on[2].stitches) == "ccaaabbbccca"
  expect spell(review.recovery.rows[2].stitches) == "ccaabbbcccaa"
  expect review.recovery.back_on_plan == 3
}

test "slips that cancel out need no recovery" {
  review = work_with([(3, 0), (18, 0)]).review()
  expect review.slips.map(slip => (slip.shade, slip.extra, slip.shows_at()))
    == [(0, 1, 3), (2, -1, 18)]
  expect review.leads == [-1, 0] and review.fixes.is_empty()
}

test "only marks in finished rows can be strays" {
  expect work_with([(30, 7), (20, 7), (4, 7)]).review().strays == [4, 20]
}

test "marks move to a new plan only if its rows are the same length" {
  work = work_with([(3, 0)], rows_done: 5)
  expect work.moved_to(small_plan(rows: 3))
    == Work { plan: small_plan(rows: 3), rows_done: 3, marks: work.marks }
  expect work.moved_to(Sample.sherbet.plan()).marks.is_empty()
}

test "the example has three tight colors" (sample: Sample) {
  review = Work.begin(sample.plan()).with_example().review()
  expect review.slips.map(slip => slip.extra) == [1, 1, 1] and review.lead() == -3
}

type Length = Int where 1 <= it <= 9

test "a recovery that's been worked leaves nothing to recover" (
  lengths: [Length; 4],
  marks: List<(u8, u8)>,
  turn: u8,
) {
  letters = List.filled_by(4, at => ["a", "b", "c", "b"][at].repeat(lengths[at])).join("")
  fold = Fold { width: 17, turn: Int(turn) % 5, rows: 60 }
  plan = Plan { ..small_plan(), yarn: yarn_of(letters), fold }
  work = Work {
    plan,
    rows_done: 3,
    marks: Map.of(marks, ((slot, shade)) => (Int(slot), Shade(shade % 3))),
  }

  before = work.review()
  expect before.fixes.sum(fix => fix.extra) == before.lead() or lengths.all(length => length == 1)

  after = work.after_recovery().review()
  expect after.lead() == 0 and after.fixes.is_empty()
  expect after.carried_on == before.recovery.rows
}

test "working a recovery doesn't change how the earlier rows are read" {
  plan = Plan {
    ..small_plan(),
    yarn: yarn_of("aabbccbb"),
    fold: Fold { width: 17, turn: 1, rows: 9 },
  }

  work = Work { plan, rows_done: 3, marks: Map.of([10, 7, 3], slot => (slot, Shade(0))) }
  expect work.after_recovery().review().carried_on == work.review().recovery.rows
}

type Pot = Int where 0 <= it <= 2
type Letters = List<Pot> where 1 <= it.size <= 14
type Near = Int where 0 <= it < 60

// Three rows of a short yarn, brushed anyhow.
fn brushed_anyhow(cells: Letters, marks: [(Near, Pot)], start: Near, rows: Near) -> Work {
  plan = Plan {
    ..small_plan(),
    yarn: Yarn { cells: cells.map(pot => Shade(pot)) },
    fold: Fold { width: 13, turn: 1, rows: 3 + rows / 4 },
    start: :at(start),
  }

  Work { plan, rows_done: 3, marks: Map.of(marks, ((slot, pot)) => (Int(slot), Shade(pot))) }
}

test "a recovery that's been worked is read back, for any short yarn" (
  cells: Letters,
  marks: List<(Near, Pot)>,
  start: Near,
  rows: Near,
) {
  work = brushed_anyhow(cells, marks, start, rows)
  before = work.review()
  after = work.after_recovery().review()
  expect after.carried_on == before.recovery.rows and after.fixes.is_empty()
  expect after.lead() == before.recovery.lead_at_end
  expect before.fixes.is_empty() == (before.carried_on == before.recovery.rows)
  if before.recovery.back_on_plan is not none and not before.fixes.is_empty() {
    expect after.lead() == 0
  }
}

test "a color that was stretched isn't read back with a short one inside it" {
  fold = Fold { width: 13, turn: 1, rows: 4 }
  plan = Plan { ..small_plan(), yarn: yarn_of("aaaababb"), fold, start: :at(1) }
  work = Work { plan, rows_done: 3, marks: Map.of([0, 23], slot => (slot, Shade(1))) }
  expect spell(work.review().recovery.rows[3].stitches) == "baaaaabbaabbb"
  expect work.after_recovery().review().carried_on == work.review().recovery.rows
}

test "a corrected yarn starts in the same color, with as many stitches of it left" (
  lengths: [Length; 4],
  corrected: [Length; 4],
  shade: Pot,
  rows: RowCount,
) {
  yarns = [lengths, corrected].map(counts => {
    yarn_of(List.filled_by(4, at => ["a", "b", "c", "d"][at].repeat(counts[at])).join(""))
  })

  plan = Plan { ..small_plan(), yarn: yarns[0], start: :centered_on(Shade(shade)) }
  changed = Plan { ..plan, yarn: yarns[1], fold: Fold { ..plan.fold, rows } }
  (before, after) = (plan.blanket(), Work.begin(plan).moved_to(changed).plan.blanket())
  color = before.yarn.cells[before.start]
  left = before.yarn.cells[before.start..].count(cell => cell == color)
  expect after.yarn.cells[after.start] == color
  expect after.yarn.cells[after.start..].count(cell => cell == color) == min(left, corrected[color])
}

// Where she starts in a corrected yarn, if she began at `cell` of the earlier one.
fn start_after(earlier: Yarn, cell: Int, corrected: Yarn) -> Int {
  plan = Plan { ..small_plan(), yarn: earlier, start: :at(Cell(cell)) }
  Work.begin(plan).moved_to(Plan { ..plan, yarn: corrected }).plan.blanket().start
}

// The same yarn, painted from another cell.
fn painted_from(cell: Int, cells: [Shade]) -> Yarn { Yarn { cells: cells[cell..] + cells[..cell] } }

// No sample uses the last pot, so that's the color that she missed.
test "she starts in her own run, whatever lengths and missed colors she corrects, from any cell" (
  sample: Sample,
  lengths: [Length; 7],
  missed: [Pot; 7],
  began_at: u8,
  cuts: (u8, u8),
) {
  yarn = sample.plan().yarn
  began = Int(began_at) % yarn.size()
  var cells = List<Shade>(), right = 0
  for at, run in runs_of(yarn.cells) {
    left = run.from + run.length - began
    if 1 <= left <= run.length { right = cells.size + max(lengths[at] - left, 0) }
    cells.extend(List.filled(lengths[at], run.shade) + List.filled(missed[at], Shade(7)))
  }

  (cut, new_cut) = (Int(cuts.0) % yarn.size(), Int(cuts.1) % cells.size)
  start = start_after(
    painted_from(cut, yarn.cells),
    (began - cut).floor_mod(yarn.size()),
    painted_from(new_cut, cells),
  )

  expect (start + new_cut) % cells.size == right
}

test "she starts in her own run when only lengths change, however often its color comes round" (
  runs: List<(Pot, Length, Length)>,
  began_at: u8,
) {
  var before = List<Shade>(), after = List<Shade>(), rights = List<Int>()
  for (pot, length, corrected) in runs[..min(runs.size, 10)] {
    if before.last() == Shade(pot) { continue }
    for left in reverse 1..=length { rights.push(after.size + max(corrected - left, 0)) }
    before.extend(List.filled(length, Shade(pot)))
    after.extend(List.filled(corrected, Shade(pot)))
  }

  // The tests on either side have the colors that are split.
  if before.first() == before.last() { return }
  began = Int(began_at) % before.size
  expect start_after(Yarn { cells: before }, began, Yarn { cells: after }) == rights[began]
}

test "painting or adding a cell outside her run never moves her start" {
  yarn = yarn_of(each("aaaaabbbbcccccbbbbaaaaaddddddd", "aaaaabbbbbaaaaabbbbbb", "aabbbaaabbba"))
  for began in 0..yarn.size() {
    hers = yarn.run_at(began)
    for cell in 0..yarn.size() {
      // The cells next to her run could join it.
      if (cell - hers.from + 1).floor_mod(yarn.size()) < hers.length + 2 { continue }
      for shade in 0..5 {
        (front, paint) = (yarn.cells[..cell], [Shade(shade)])
        painted = Yarn { cells: front + paint + yarn.cells[cell + 1..] }
        added = Yarn { cells: front + paint + yarn.cells[cell..] }
        expect start_after(yarn, began, painted) == began
        expect start_after(yarn, began, added) == if cell < began { began + 1 } else { began }
      }
    }
  }
}

test "working a recovery leaves a stitch that no tension explains as she brushed it" {
  fold = Fold { width: 13, turn: 1, rows: 4 }
  plan = Plan { ..small_plan(), yarn: yarn_of("aaaababb"), fold, start: :at(1) }
  work = Work { plan, rows_done: 3, marks: Map.of([0, 23], slot => (slot, Shade(1))) }
  after = work.brushed(30, 30, 7).after_recovery()
  expect after.marks.get(30) == 7 and after.review().strays == [30]
}

test "strays are only painted over where they'd get a worked recovery misread" {
  fold = Fold { width: 14, turn: 0, rows: 2 }
  plan = Plan { ..small_plan(), yarn: yarn_of("bbcbbbbcb"), fold }
  marks = [(0, 1), (4, 2), (6, 1), (7, 0), (9, 1), (10, 0), (11, 2), (12, 1), (13, 0)]
  work = Work { plan, rows_done: 1, marks: Map.of(marks, ((slot, pot)) => (slot, Shade(pot))) }
  review = work.review()
  expect work.marked_up(review).review().lead() != review.recovery.lead_at_end
  expect work.after_recovery().review().carried_on == review.recovery.rows
}

test "working a recovery neither adds a slip nor takes one away" (
  cells: Letters,
  marks: List<(Near, Pot)>,
  start: Near,
  rows: Near,
) {
  work = brushed_anyhow(cells, marks, start, rows)
  (before, after) = (work.review(), work.after_recovery().review())
  expect after.slips == before.slips and after.changes == before.changes + before.fixes
}

// Where each change that's called a recovery begins.
fn recoveries(work: Work) -> List<Int> {
  review = work.review()
  review.changes.filter(change => not review.slips.has(change)).map(change => change.from)
}

test "however she brushes afterwards, no fix is found twice, and one that's untouched stays found" (
  cells: Letters,
  marks: List<(Near, Pot)>,
  start: Near,
  later: List<(Near, Pot?)>,
) {
  before = brushed_anyhow(cells, marks, start, 20)
  fixes = before.review().fixes
  var work = before.after_recovery()
  for (slot, pot) in later { work = work.brushed(slot, slot, pot.map(it => Shade(it))) }
  review = work.review()
  found = review.changes.filter(change => not review.slips.has(change))
  for change in found {
    is_alike = fixes.count(fix => fix.shade == change.shade and fix.extra == change.extra)
    expect found.count(other => other.shade == change.shade) <= is_alike
  }

  // A color that comes twice in the repeat may have been read as its twin.
  yarn = work.plan.yarn
  for fix in fixes {
    if review.changes.has(fix) and yarn.runs().count(run => run.shade == fix.shade) == 1 {
      expect found.has(fix)
    }
  }
}

// The third color ran long in row 2, and the first was then cut to the slots 28 and 29.
fn recovered_work() -> Work { work_with([(18, 2)]).after_recovery() }

test "a fix is known by its run of color, though that has moved" {
  expect recoveries(recovered_work()) == [28]
  bare = Work { ..recovered_work(), marks: Map() }
  expect recoveries(bare.brushed(29, 29, 1)) == [27]

  // These cut the same color a repeat sooner and later, cut it by two, and stretch it.
  (slot, shade) = each((20, 1), (38, 1), (28, 1), (30, 0))
  other = bare.brushed(slot, slot, Shade(shade))
  expect other.review().slips.size == 1 and recoveries(other) == []
}

test "a fix stays a recovery when the rows below it are read as a whole repeat longer" {
  work = recovered_work().brushed(0, 11, 0)
  expect work.review().recovery.positions[28]
    == recovered_work().review().recovery.positions[28] - 9
  expect recoveries(work) == [28]
}

test "a fix stays a recovery when the plan is made longer, or another color is corrected" {
  work = work_with([(15, 1)]).after_recovery()
  expect recoveries(work) == [28]
  expect recoveries(work.moved_to(small_plan(rows: 9))) == [28]

  cut_second = work_with([(3, 0), (13, 1)], rows_done: 1).brushed(12, 12, 0).after_recovery()
  expect recoveries(cut_second) == [13]
  expect recoveries(cut_second.moved_to(Plan { ..small_plan(), yarn: yarn_of("aaaabbbcc") }))
    == [13]
}

test "a later recovery keeps the fixes in her finished rows, and drops those that were unraveled" {
  slipped_again = Work { ..recovered_work(), rows_done: 4 }.brushed(45, 45, 2)
  expect recoveries(slipped_again.after_recovery()) == [28, 52]

  unraveled = Work { ..recovered_work(), rows_done: 1 }.brushed(3, 3, 0).after_recovery()
  recut = Work { ..unraveled, rows_done: 3 }.brushed(29, 29, 1)
  expect recut.review().slips.last()?.from == 27 and recoveries(recut) == [13]
}
