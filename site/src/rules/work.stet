// The blanket that's on the hook, and what its brushed stitches say about it.
import json { Json }
import ./changes {
  Change, are_the_changes, changes_in, changes_split_at, fixes_give_the_rows, is_fix,
  is_worked_by_the_fixes,
}
import ./fold { Blanket, Fold, Row, RowCount, max_rows }
import ./measures { Measures }
import ./places { is_like_place, same_place_in }
import ./plan { Plan }
import ./recorded { Recorded, slips_among }
import ./recovery {
  Recovery, carry_on, colors_changed, drift_to_make_up, lead_at, lead_to_give_back, recover,
  rows_at, same_colors_make_same_row,
}
import ./tension { Marks, follow_marks, goes_against, is_best_reading }
import ./yarn { Cell, Shade, Yarn, runs_of, whole_periods_change_nothing }

pub type SkeinNumber = Int where 2 <= it <= 99, "Choose from 2 to 99."
pub type JoinRow = Int where 2 <= it <= max_rows, "Choose a finished row, from row 2 on."

// The skein that she says she's on, and the row in which she joined it, which counts from 1.
pub data Joined { skein: SkeinNumber? = none, row: JoinRow? = none }
pub Joined is Json

// It has its own copy of the plan, so that trying other widths doesn't disturb it.
pub data Work {
  plan: Plan,
  rows_done: RowCount,
  marks: Marks,
  recorded: List<Recorded> = [],
  joined: Joined = Joined {},
  // Whether she has typed a count of rows, which may be the very one that the work began with.
  is_counted: Bool = false,
  // The count before her latest, if raising it took in a row where a listed fix began.
  unfixed_after: RowCount? = none,
} where rows_done <= plan.fold.rows

pub Work is Json

pub data Review {
  // The whole blanket, if the rest of it is worked evenly.
  carried_on: List<Row>,
  recovery: Recovery,
  // How early the colors are at the end of each finished row.
  leads: List<Int>,
  // The colors that changed in the finished rows, and those of them that aren't recorded fixes.
  changes: List<Change>,
  slips: List<Change>,
  fixes: List<Change>,
  // The slots whose marks couldn't be explained.
  strays: List<Int>,
}

const first_rows_done = 8

pub fn Work.begin(plan: Plan) -> Work {
  Work { plan, rows_done: min(first_rows_done, plan.fold.rows), marks: Marks() }
}

pub fn Work.slots_done(self) -> Int { @rows_done * @plan.fold.stride() }

// The new rows are read as even work, since only "I've worked rows" says that she made their fixes.
pub fn Work.counted(self, rows_done: RowCount) -> Work {
  spec takes_in_a_fix = rows_done > @rows_done
    and any fix in @review().fixes { @plan.fold.row_of(fix.from) < rows_done }

  require rows_done <= @plan.fold.rows
  claim result == Work { ..self, rows_done, is_counted: true, unfixed_after: result.unfixed_after }
  claim if rows_done != @rows_done {
    result.unfixed_after == if takes_in_a_fix { some(@rows_done) } else { none }
  }

  var work = Work { ..self, rows_done, is_counted: true }
  if rows_done == @rows_done { return work }
  is_unfixed = rows_done > @rows_done and @review().fixes.any(fix => fix.from < work.slots_done())
  work.unfixed_after = if is_unfixed { some(@rows_done) } else { none }
  work
}

// Like a mark, a join is hidden while its row isn't finished.
pub fn Work.shown_joined(self) -> Joined {
  if @joined.row is some(row) and row > @rows_done { Joined {} } else { @joined }
}

// A hidden join stays until she fills in another.
pub fn Work.with_joined(self, joined: Joined) -> Work {
  if joined == @shown_joined() { self } else { Work { ..self, joined } }
}

// Whether the marks would fall on the same stitches under another plan.
pub fn Work.fits(self, plan: Plan) -> Bool {
  plan.fold.width == @plan.fold.width and plan.fold.turn == @plan.fold.turn
}

// A new length or yarn would be centered afresh, but her first row has already been worked. So the
// result keeps the start that she used, unless she has chosen another.
pub fn Work.moved_to(self, plan: Plan) -> Work {
  claim result.plan == Plan { ..plan, start: result.plan.start }
  claim if @fits(plan) { result.marks == @marks and result.joined == @joined }
  claim if @fits(plan) {
    result.recorded.map(it => it.fix) == @recorded.map(it => it.fix)
  }

  claim if plan.start != @plan.start { result.plan == plan }

  // With the same yarn, the first stitch is where it was, unless she has asked for another start.
  claim if @fits(plan) and plan.yarn == @plan.yarn and plan.start == @plan.start {
    result.plan.blanket().start == @plan.blanket().start
  }

  // With any yarn that still has her color, she starts with as much of it left as there can be.
  claim if @fits(plan)
      and plan.start == @plan.start
      and plan.yarn.cells.has(@plan.yarn.dyed(@plan.blanket().start)) {
    is_like_place(plan.yarn, result.plan.blanket().start, @plan.yarn, @plan.blanket().start)
  }

  if not @fits(plan) { return Work.begin(plan) }
  recorded = @recorded.map(record => {
    Recorded { ..record, cell: same_place_in(plan.yarn, @plan.yarn, record.cell) }
  })

  rows_done = min(@rows_done, plan.fold.rows)
  var moved = Work { ..self, plan: @with_her_start(plan), rows_done, recorded }
  if @unfixed_after is some(rows) and rows >= rows_done { moved.unfixed_after = none }
  moved
}

// Another plan, made to start where she did, unless she has chosen another start for it.
pub fn Work.with_her_start(self, plan: Plan) -> Plan {
  begun_at = same_place_in(plan.yarn, @plan.yarn, @plan.blanket().start)
  if plan.start != @plan.start or plan.blanket().start == begun_at { return plan }
  Plan { ..plan, start: :at(begun_at) }
}

// The name of the color that she began in, if another plan's yarn doesn't have it. A pot that has
// both another name and another look holds another color, unless the cells are all as they were.
pub fn Work.lost_color(self, plan: Plan) -> Text? {
  claim if result is none { plan.yarn.cells.has(@plan.yarn.dyed(@plan.blanket().start)) }

  shade = @plan.yarn.shade_at(@plan.blanket().start)
  (hers, now) = (@plan.palette.dyes[shade], plan.palette.dyes[shade])
  is_her_pot = plan.yarn == @plan.yarn or now.name == hers.name or now.hex() == hers.hex()
  if is_her_pot and plan.yarn.cells.has(shade) { none } else { @plan.palette.name(shade) }
}

// Marks every slot from one to the other, in either order, or with no shade rubs their marks out.
pub fn Work.brushed(self, from: Int, to: Int, shade: Shade?) -> Work {
  var work = self
  for slot in min(from, to)..=max(from, to) {
    if shade is some(paint) { work.marks[slot] = paint } else { _ = work.marks.swap_remove(slot) }
  }

  work
}

pub fn Work.review(self) -> Review {
  spec yarn = @plan.yarn
  spec fold = @plan.fold
  spec hook = @slots_done()
  spec recovered = result.recovery.positions
  spec worked = recovered[..hook]
  spec drift = drift_to_make_up(@plan.blanket(), worked)

  // The recovery sets out from the best reading of the finished rows.
  claim recovered.size == fold.slots() and is_best_reading(@plan.blanket(), @marks, worked)
  claim result.recovery == recover(@plan.blanket(), worked)

  // That reading agrees with every mark in those rows, but for the ones that are pointed out.
  claim every slot in result.strays { 0 <= slot < hook }
  claim every slot, position in worked {
    result.strays.has(slot) == goes_against(@marks, slot, yarn.dyed(position))
  }

  // Working just the listed fixes, and every other color as it comes, gives the recovery's rows.
  claim every at in @rows_done..fold.rows {
    is_worked_by_the_fixes(yarn, result.fixes, worked, at * fold.stride(), result.recovery.rows[at])
  }

  claim every fix in result.fixes { is_fix(yarn, recovered, hook, drift, fix) }
  claim every at in 1..result.fixes.size { result.fixes[at - 1].to <= result.fixes[at].from }
  claim result.fixes.size <= colors_changed(recovered, hook)
  claim result.fixes.is_empty() or result.recovery.lead_at_end.abs() < result.lead().abs()

  // All the other colors that changed are listed.
  claim are_the_changes(
    yarn,
    [@plan.blanket().start - 1] + recovered,
    result.changes + result.fixes,
  )
  claim every change in result.changes { change.from < hook }

  // Each of those is a slip, unless it's a fix that she recorded.
  claim every slip in result.slips { result.changes.has(slip) }
  claim every change in result.changes {
    result.slips.has(change)
      == not any record in @recorded { record.is_for(yarn, recovered, change) }
  }

  claim result.carried_on == rows_at(@plan.blanket(), carry_on(worked, fold.slots()))
  claim result.leads.size == @rows_done
  claim every row, lead in result.leads {
    lead == lead_at(@plan.blanket(), worked, (row + 1) * fold.stride() - 1)
  }

  blanket = @plan.blanket()
  done = @slots_done()
  positions = follow_marks(blanket, @marks, done)
  recovery = recover(blanket, positions)
  changes = changes_in(blanket, recovery.positions)
  strays = strays_in(blanket.yarn, @marks, positions)
  prove recovery.positions[..done] == positions
  proof fixes_give_the_rows(
    blanket,
    recovery,
    @rows_done,
    drift_to_make_up(blanket, positions),
    changes,
  )

  proof changes_split_at(changes, done)
  stride = blanket.fold.stride()
  finished = changes.filter(change => change.from < done)
  Review {
    carried_on: rows_at(blanket, carry_on(positions, blanket.fold.slots())),
    leads: List.filled_by(@rows_done, row => lead_at(blanket, positions, (row + 1) * stride - 1)),
    slips: slips_among(finished, @recorded, blanket.yarn, recovery.positions),
    changes: finished,
    fixes: changes.filter(change => change.from >= done),
    strays,
    recovery,
  }
}

// If she's told that there's nothing to fix, then even work gives the rest of the plan.
pub proof fn nothing_to_fix_means_on_plan(work: Work, row: Int) {
  spec blanket = work.plan.blanket()
  spec review = work.review()

  require work.rows_done <= row < blanket.fold.rows and review.lead() == 0

  claim review.fixes.is_empty() and review.carried_on[row] == blanket.rows()[row]

  spec worked = review.recovery.positions[..work.slots_done()]
  spec positions = carry_on(worked, blanket.fold.slots())
  prove lead_at(blanket, worked, worked.size - 1) == 0
  prove every slot in row * blanket.fold.stride()..positions.size {
    blanket.yarn.dyed(positions[slot]) == blanket.yarn.dyed(blanket.start + slot)
  } by {
    whole_periods_change_nothing(blanket.yarn, blanket.start + slot, positions[slot])
  }

  same_colors_make_same_row(blanket, positions, row)
}

// Whatever she measures, or says about the skein that she's on, the blanket and its recovery stay
// as they were.
pub proof fn measuring_changes_no_stitch(work: Work, measures: Measures, joined: Joined) {
  spec measured = Work { ..work, plan: Plan { ..work.plan, measures }, joined }
  claim measured.plan.blanket() == work.plan.blanket()
  claim measured.review().recovery == work.review().recovery

  // This is what's compared for "The plan has changed".
  claim measured.plan.without_measures() == work.plan.without_measures()
}

fn strays_in(yarn: Yarn, marks: Marks, positions: [Int]) -> List<Int> {
  claim every slot in result { 0 <= slot < positions.size }
  claim every slot, position in positions {
    result.has(slot) == goes_against(marks, slot, yarn.dyed(position))
  }

  strays = marks.keys().filter(slot => {
    0 <= slot < positions.size and marks.get(slot) != yarn.shade_at(positions[slot])
  })

  strays.sorted()
}

pub fn Review.lead(self) -> Int { @leads.last() else 0 }

// How many rows will be finished when the last fix has been seen through.
pub fn Review.rows_after_fixes(self, fold: Fold) -> Int? {
  claim (result is none) == @fixes.is_empty()
  claim if result is some(rows) and @fixes.last() is some(last) {
    rows == fold.rows or (rows < fold.rows and last.to < rows * fold.stride())
  }

  last = try @fixes.last()
  min(last.to / fold.stride() + 1, fold.rows)
}

// Records that the recovery was worked just as it was written.
pub fn Work.after_recovery(self) -> Work {
  spec before = @review()
  claim result.plan == @plan and result.joined == @shown_joined()

  // The fixes that she was given are recorded, and no others are added.
  claim every fix in before.fixes {
    any record in result.recorded { record.fix == fix }
  }

  claim every record in result.recorded { @recorded.has(record) or before.fixes.has(record.fix) }

  // Those in her finished rows stay recorded.
  claim every record in @recorded {
    record.fix.shows_at() >= @slots_done() or result.recorded.has(record)
  }

  // What she brushed in her finished rows stays, unless it's a stray that would get them misread.
  claim every slot, shade in @marks {
    slot >= @slots_done()
      or result.marks.get(slot) == shade
      or (before.strays.has(slot) and not @marked_up(before).shows(before.recovery))
  }

  review = @review()
  var work = Work {
    ..@marked_up(review),
    recorded: @recorded_with(review),
    joined: @shown_joined(),
    unfixed_after: none,
  }

  if work.shows(review.recovery) { return work }
  for slot in review.strays {
    work.marks[slot] = @plan.yarn.shade_at(review.recovery.positions[slot])
  }

  work
}

// The rows above the finished ones are taken to have been unraveled, along with their fixes.
fn Work.recorded_with(self, review: Review) -> List<Recorded> {
  @recorded.filter(record => record.fix.shows_at() < @slots_done()) + review.fixes.map(fix => {
    Recorded { fix, cell: review.recovery.positions[fix.from].floor_mod(@plan.yarn.size()) }
  })
}

fn Work.shows(self, recovery: Recovery) -> Bool { @review().carried_on == recovery.rows }

// Counts the recovery's rows as finished, and adds marks so that they're read back.
fn Work.marked_up(self, review: Review) -> Work {
  claim result.plan == @plan
  claim every slot, shade in @marks { slot >= @slots_done() or result.marks.get(slot) == shade }

  rows_done = review.rows_after_fixes(@plan.fold) else return self
  shades = review.recovery.positions.map(position => @plan.yarn.shade_at(position))
  var work = Work { ..self, rows_done }
  work.marks.retain((slot, _) => slot < @slots_done())
  work.mark_edges(shades, @slots_done(), work.slots_done())
  if work.shows(review.recovery) { return work }

  // The new marks can make another reading of the old rows cheaper, and then those are marked too.
  work.mark_edges(shades, 0, @slots_done())
  if work.shows(review.recovery) { return work }

  // A short color can even be read in between the two ends of a stretched one.
  for slot in 0..work.slots_done() {
    invariant every old_slot, shade in @marks {
      old_slot >= @slots_done() or work.marks.get(old_slot) == shade
    }

    work.mark_if_bare(slot, shades[slot])
  }

  work
}

// Marks the first and last slot of each color.
fn Work.mark_edges(edit self, shades: [Shade], from: Int, to: Int) {
  claim every slot, shade in old @marks { @marks.get(slot) == shade }

  for slot in from..to {
    is_edge = shades.get(slot - 1) != shades[slot] or shades.get(slot + 1) != shades[slot]
    if is_edge { @mark_if_bare(slot, shades[slot]) }
  }
}

fn Work.mark_if_bare(edit self, slot: Int, shade: Shade) {
  if not @marks.has(slot) { @marks[slot] = shade }
}

// Some tight crochet to look at: at three places in the newest rows, a color lasts a stitch too
// long.
pub fn Work.with_example(self) -> Work {
  var work = self
  blanket = @plan.blanket()
  span = min(@rows_done, first_rows_done) * @plan.fold.stride()
  for percent in [28, 56, 66] {
    shades = follow_marks(blanket, work.marks, @slots_done()).map(at => @plan.yarn.shade_at(at))
    near = @slots_done() - span + span * percent / 100
    if runs_of(shades).first_where(run => run.from >= near) is some(run) {
      work.marks[run.from] = shades[run.from - 1]
    }
  }

  work
}
