// The warning that she counted rows without their fixes.
//
// It shows while `unfixed_after` holds the count that she had before. Only this file changes that.
part of work

// The new rows are read as even work, since only "I've worked rows" says that she made their fixes.
// So a new count brings up the warning if it takes in a row where a fix begins, and else ends it.
pub fn Work.recounted(self, rows_done: RowCount) -> Work {
  spec takes_in_a_fix = rows_done > @rows_done
    and any fix in @review().fixes { @plan.fold.row_of(fix.from) < rows_done }

  require rows_done <= @plan.fold.rows
  claim result == Work { ..self, rows_done, unfixed_after: result.unfixed_after }
  claim if rows_done != @rows_done {
    result.unfixed_after == if takes_in_a_fix { some(@rows_done) } else { none }
  }

  var work = Work { ..self, rows_done }
  if rows_done == @rows_done { return work }
  is_unfixed = rows_done > @rows_done and @review().fixes.any(fix => fix.from < work.slots_done())
  work.unfixed_after = if is_unfixed { some(@rows_done) } else { none }
  work
}

// For when the fixes have been recorded, or the marks that called for them have been rubbed out.
pub fn Work.without_warning(self) -> Work { Work { ..self, unfixed_after: none } }

// A shorter plan may have cut off all the rows that it's about.
fn Work.without_warning_of_lost_rows(self) -> Work {
  if @unfixed_after is some(rows) and rows >= @rows_done { @without_warning() } else { self }
}
