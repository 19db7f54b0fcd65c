import ../helpers { Length, Letters, Near, Pot, small_plan, spell, work_with, yarn_of }

test "a recovery that's been worked leaves nothing to recover" (
  lengths: [Length; 4],
  marks: List<(u8, u8)>,
  turn: u8,
) {
  letters = List.filled_by(4, at => ["a", "b", "c", "b"][at].repeat(lengths[at])).join("")
  fold = Fold { width: 17, turn: Int(turn) % 5, rows: 60 }
  plan = Plan { ..small_plan(), yarn: yarn_of(letters), fold }
  work = Work {
    plan,
    rows_done: 3,
    marks: Map.of(marks, ((slot, shade)) => (Int(slot), Shade(shade % 3))),
  }

  before = work.review()
  expect before.fixes.sum(fix => fix.extra) == before.lead() or lengths.all(length => length == 1)

  after = work.after_recovery().review()
  expect after.lead() == 0 and after.fixes.is_empty()
  expect after.carried_on == before.recovery.rows
}

test "working a recovery doesn't change how the earlier rows are read" {
  plan = Plan {
    ..small_plan(),
    yarn: yarn_of("aabbccbb"),
    fold: Fold { width: 17, turn: 1, rows: 9 },
  }

  work = Work { plan, rows_done: 3, marks: Map.of([10, 7, 3], slot => (slot, Shade(0))) }
  expect work.after_recovery().review().carried_on == work.review().recovery.rows
}

// Three rows of a short yarn, brushed anyhow.
fn brushed_anyhow(cells: Letters, marks: [(Near, Pot)], start: Near, rows: Near) -> Work {
  plan = Plan {
    ..small_plan(),
    yarn: Yarn { cells: cells.map(pot => Shade(pot)) },
    fold: Fold { width: 13, turn: 1, rows: 3 + rows / 4 },
    start: :at(start),
  }

  Work { plan, rows_done: 3, marks: Map.of(marks, ((slot, pot)) => (Int(slot), Shade(pot))) }
}

test "a recovery that's been worked is read back, for any short yarn" (
  cells: Letters,
  marks: List<(Near, Pot)>,
  start: Near,
  rows: Near,
) {
  work = brushed_anyhow(cells, marks, start, rows)
  before = work.review()
  after = work.after_recovery().review()
  expect after.carried_on == before.recovery.rows and after.fixes.is_empty()
  expect after.lead() == before.recovery.lead_at_end
  expect before.fixes.is_empty() == (before.carried_on == before.recovery.rows)
  if before.recovery.back_on_plan is not none and not before.fixes.is_empty() {
    expect after.lead() == 0
  }
}

test "a color that was stretched isn't read back with a short one inside it" {
  fold = Fold { width: 13, turn: 1, rows: 4 }
  plan = Plan { ..small_plan(), yarn: yarn_of("aaaababb"), fold, start: :at(1) }
  work = Work { plan, rows_done: 3, marks: Map.of([0, 23], slot => (slot, Shade(1))) }
  expect spell(work.review().recovery.rows[3].stitches) == "baaaaabbaabbb"
  expect work.after_recovery().review().carried_on == work.review().recovery.rows
}

test "working a recovery leaves a stitch that no tension explains as she brushed it" {
  fold = Fold { width: 13, turn: 1, rows: 4 }
  plan = Plan { ..small_plan(), yarn: yarn_of("aaaababb"), fold, start: :at(1) }
  work = Work { plan, rows_done: 3, marks: Map.of([0, 23], slot => (slot, Shade(1))) }
  after = work.brushed(30, 30, 7).after_recovery()
  expect after.marks.get(30) == 7 and after.review().strays == [30]
}

test "strays are only painted over where they'd get a worked recovery misread" {
  fold = Fold { width: 14, turn: 0, rows: 2 }
  plan = Plan { ..small_plan(), yarn: yarn_of("bbcbbbbcb"), fold }
  marks = [(0, 1), (4, 2), (6, 1), (7, 0), (9, 1), (10, 0), (11, 2), (12, 1), (13, 0)]
  work = Work { plan, rows_done: 1, marks: Map.of(marks, ((slot, pot)) => (slot, Shade(pot))) }
  review = work.review()
  expect work.marked_up(review).review().lead() != review.recovery.lead_at_end
  expect work.after_recovery().review().carried_on == review.recovery.rows
}

test "working a recovery neither adds a slip nor takes one away" (
  cells: Letters,
  marks: List<(Near, Pot)>,
  start: Near,
  rows: Near,
) {
  work = brushed_anyhow(cells, marks, start, rows)
  (before, after) = (work.review(), work.after_recovery().review())
  expect after.slips == before.slips and after.changes == before.changes + before.fixes
}

// Where each change that's called a recovery begins.
fn recoveries(work: Work) -> List<Int> {
  review = work.review()
  review.changes.filter(change => not review.slips.has(change)).map(change => change.from)
}

test "however she brushes afterwards, no fix is found twice, and one that's untouched stays found" (
  cells: Letters,
  marks: List<(Near, Pot)>,
  start: Near,
  later: List<(Near, Pot?)>,
) {
  before = brushed_anyhow(cells, marks, start, 20)
  fixes = before.review().fixes
  var work = before.after_recovery()
  for (slot, pot) in later { work = work.brushed(slot, slot, pot.map(it => Shade(it))) }
  review = work.review()
  found = review.changes.filter(change => not review.slips.has(change))
  for change in found {
    is_alike = fixes.count(fix => fix.shade == change.shade and fix.extra == change.extra)
    expect found.count(other => other.shade == change.shade) <= is_alike
  }

  // A color that comes twice in the repeat may have been read as its twin.
  yarn = work.plan.yarn
  for fix in fixes {
    if review.changes.has(fix) and yarn.runs().count(run => run.shade == fix.shade) == 1 {
      expect found.has(fix)
    }
  }
}

// The third color ran long in row 2, and the first was then cut to the slots 28 and 29.
fn recovered_work() -> Work { work_with([(18, 2)]).after_recovery() }

test "a fix is known by its run of color, though that has moved" {
  expect recoveries(recovered_work()) == [28]
  bare = Work { ..recovered_work(), marks: Map() }
  expect recoveries(bare.brushed(29, 29, 1)) == [27]

  // These cut the same color a repeat sooner and later, cut it by two, and stretch it.
  (slot, shade) = each((20, 1), (38, 1), (28, 1), (30, 0))
  other = bare.brushed(slot, slot, Shade(shade))
  expect other.review().slips.size == 1 and recoveries(other) == []
}

test "a fix stays a recovery when the rows below it are read as a whole repeat longer" {
  work = recovered_work().brushed(0, 11, 0)
  expect work.review().recovery.positions[28]
    == recovered_work().review().recovery.positions[28] - 9
  expect recoveries(work) == [28]
}

test "a fix stays a recovery when the plan is made longer, or another color is corrected" {
  work = work_with([(15, 1)]).after_recovery()
  expect recoveries(work) == [28]
  expect recoveries(work.moved_to(small_plan(rows: 9))) == [28]

  cut_second = work_with([(3, 0), (13, 1)], rows_done: 1).brushed(12, 12, 0).after_recovery()
  expect recoveries(cut_second) == [13]
  expect recoveries(cut_second.moved_to(Plan { ..small_plan(), yarn: yarn_of("aaaabbbcc") }))
    == [13]
}

test "a later recovery keeps the fixes in her finished rows, and drops those that were unraveled" {
  slipped_again = Work { ..recovered_work(), rows_done: 4 }.brushed(45, 45, 2)
  expect recoveries(slipped_again.after_recovery()) == [28, 52]

  unraveled = Work { ..recovered_work(), rows_done: 1 }.brushed(3, 3, 0).after_recovery()
  recut = Work { ..unraveled, rows_done: 3 }.brushed(29, 29, 1)
  expect recut.review().slips.last()?.from == 27 and recoveries(recut) == [13]
}
