// Whether she has begun, and so has work that keeps its own copy of the plan.
//
// Until then she's shown fresh work, which follows the plan. She begins by changing that, or by
// typing a count of rows. "Start over" takes the beginning back if it leaves nothing of hers.
part of project

pub fn Project.is_begun(self) -> Bool { @work is not none }

pub fn Project.shown_work(self) -> Work { @work else Work.fresh(@plan) }

// This is none if nothing would change, so that rubbing out a bare stitch doesn't begin the work.
pub fn Project.with_work(self, work: Work) -> Project? {
  if work == @shown_work() { none } else { Project { ..self, work } }
}

// The count may be the very one that fresh work has, so the work has to remember that it was typed.
pub fn Project.begun_by_typing(self) -> Project {
  Project { ..self, work: Work { ..@shown_work(), has_typed_count: true } }
}

pub fn Project.with_count(self, rows_done: RowCount) -> Project {
  require rows_done <= @shown_work().plan.fold.rows
  claim result.work == Work { ..@shown_work().recounted(rows_done), has_typed_count: true }

  Project { ..self, work: @shown_work().recounted(rows_done) }.begun_by_typing()
}

// Rubs out her marks and forgets her fixes. After just trying the example, that's all there was.
pub fn Project.started_over(self) -> Project {
  // Nothing else is lost, even when the work is dropped.
  claim result.shown_work()
    == Work { ..@shown_work(), marks: Map(), recorded: [], unfixed_after: none }

  bare = Work { ..@shown_work().without_warning(), marks: Map(), recorded: [] }
  fresh = Work.fresh(@plan)
  is_still_hers = bare.has_typed_count
    or bare.rows_done != fresh.rows_done
    or bare.joined != fresh.joined
    or bare.plan != fresh.plan

  Project { ..self, work: if is_still_hers { bare } else { none } }
}
