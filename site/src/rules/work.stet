// The blanket that's on the hook, as it's saved. The longer jobs on it are its parts, in work/.
import json { Json }
import ./changes {
  Change, are_the_changes, changes_in, changes_split_at, fixes_give_the_rows, is_fix,
  is_worked_by_the_fixes,
}
import ./fold { Blanket, Fold, Row, RowCount, max_rows }
import ./measures { Measures }
import ./places { is_like_place, same_place_in }
import ./plan { Plan }
import ./recorded { Recorded, slips_among }
import ./recovery {
  Recovery, carry_on, colors_changed, drift_to_make_up, lead_at, lead_to_give_back, recover,
  rows_at, same_colors_make_same_row,
}
import ./tension { Marks, follow_marks, goes_against, is_best_reading }
import ./yarn { Cell, Shade, Yarn, runs_of, whole_periods_change_nothing }

part work/example, work/moving, work/recording, work/review, work/warning

pub type SkeinNumber = Int where 2 <= it <= 99, "Choose from 2 to 99."
pub type JoinRow = Int where 2 <= it <= max_rows, "Choose a finished row, from row 2 on."

// The skein that she says she's on, and the row in which she joined it, which counts from 1.
pub data Joined { skein: SkeinNumber? = none, row: JoinRow? = none }
pub Joined is Json

// It has its own copy of the plan, so that trying other widths doesn't disturb it.
pub data Work {
  plan: Plan,
  rows_done: RowCount,
  marks: Marks,
  recorded: List<Recorded> = [],
  joined: Joined = Joined {},
  // beginning.stet looks after this.
  has_typed_count: Bool = false,
  // work/warning.stet looks after this.
  unfixed_after: RowCount? = none,
} where rows_done <= plan.fold.rows

pub Work is Json { has_typed_count as "is_counted" }

// What "Rows finished" shows until she changes it.
const first_rows_done = 8

pub fn Work.fresh(plan: Plan) -> Work {
  Work { plan, rows_done: min(first_rows_done, plan.fold.rows), marks: Marks() }
}

pub fn Work.slots_done(self) -> Int { @rows_done * @plan.fold.stride() }

// Like a mark, a join is hidden while its row isn't finished.
pub fn Work.shown_joined(self) -> Joined {
  if @joined.row is some(row) and row > @rows_done { Joined {} } else { @joined }
}

// A hidden join stays until she fills in another.
pub fn Work.with_joined(self, joined: Joined) -> Work {
  if joined == @shown_joined() { self } else { Work { ..self, joined } }
}

// Marks every slot from one to the other, in either order, or with no shade rubs their marks out.
pub fn Work.brushed(self, from: Int, to: Int, shade: Shade?) -> Work {
  var work = self
  for slot in min(from, to)..=max(from, to) {
    if shade is some(paint) { work.marks[slot] = paint } else { _ = work.marks.swap_remove(slot) }
  }

  work
}
