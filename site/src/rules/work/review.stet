// What her marks say about the work: where she slipped, and how to recover.
part of work

pub data Review {
  // The whole blanket, if the rest of it is worked evenly.
  carried_on: List<Row>,
  recovery: Recovery,
  // How early the colors are at the end of each finished row.
  leads: List<Int>,
  // The colors that changed in the finished rows, and those of them that aren't recorded fixes.
  changes: List<Change>,
  slips: List<Change>,
  fixes: List<Change>,
  // The slots whose marks couldn't be explained.
  strays: List<Int>,
}

pub fn Work.review(self) -> Review {
  spec yarn = @plan.yarn
  spec fold = @plan.fold
  spec hook = @slots_done()
  spec recovered = result.recovery.positions
  spec worked = recovered[..hook]
  spec drift = drift_to_make_up(@plan.blanket(), worked)

  // The recovery sets out from the best reading of the finished rows.
  claim recovered.size == fold.slots() and is_best_reading(@plan.blanket(), @marks, worked)
  claim result.recovery == recover(@plan.blanket(), worked)

  // That reading agrees with every mark in those rows, but for the ones that are pointed out.
  claim every slot in result.strays { 0 <= slot < hook }
  claim every slot, position in worked {
    result.strays.has(slot) == goes_against(@marks, slot, yarn.dyed(position))
  }

  // Working just the listed fixes, and every other color as it comes, gives the recovery's rows.
  claim every at in @rows_done..fold.rows {
    is_worked_by_the_fixes(yarn, result.fixes, worked, at * fold.stride(), result.recovery.rows[at])
  }

  claim every fix in result.fixes { is_fix(yarn, recovered, hook, drift, fix) }
  claim every at in 1..result.fixes.size { result.fixes[at - 1].to <= result.fixes[at].from }
  claim result.fixes.size <= colors_changed(recovered, hook)
  claim result.fixes.is_empty() or result.recovery.lead_at_end.abs() < result.lead().abs()

  // All the other colors that changed are listed.
  claim are_the_changes(
    yarn,
    [@plan.blanket().start - 1] + recovered,
    result.changes + result.fixes,
  )
  claim every change in result.changes { change.from < hook }

  // Each of those is a slip, unless it's a fix that she recorded.
  claim every slip in result.slips { result.changes.has(slip) }
  claim every change in result.changes {
    result.slips.has(change)
      == not any record in @recorded { record.is_for(yarn, recovered, change) }
  }

  claim result.carried_on == rows_at(@plan.blanket(), carry_on(worked, fold.slots()))
  claim result.leads.size == @rows_done
  claim every row, lead in result.leads {
    lead == lead_at(@plan.blanket(), worked, (row + 1) * fold.stride() - 1)
  }

  blanket = @plan.blanket()
  done = @slots_done()
  positions = follow_marks(blanket, @marks, done)
  recovery = recover(blanket, positions)
  changes = changes_in(blanket, recovery.positions)
  strays = strays_in(blanket.yarn, @marks, positions)
  prove recovery.positions[..done] == positions
  proof fixes_give_the_rows(
    blanket,
    recovery,
    @rows_done,
    drift_to_make_up(blanket, positions),
    changes,
  )

  proof changes_split_at(changes, done)
  stride = blanket.fold.stride()
  finished = changes.filter(change => change.from < done)
  Review {
    carried_on: rows_at(blanket, carry_on(positions, blanket.fold.slots())),
    leads: List.filled_by(@rows_done, row => lead_at(blanket, positions, (row + 1) * stride - 1)),
    slips: slips_among(finished, @recorded, blanket.yarn, recovery.positions),
    changes: finished,
    fixes: changes.filter(change => change.from >= done),
    strays,
    recovery,
  }
}

// If she's told that there's nothing to fix, then even work gives the rest of the plan.
pub proof fn nothing_to_fix_means_on_plan(work: Work, row: Int) {
  spec blanket = work.plan.blanket()
  spec review = work.review()

  require work.rows_done <= row < blanket.fold.rows and review.lead() == 0

  claim review.fixes.is_empty() and review.carried_on[row] == blanket.rows()[row]

  spec worked = review.recovery.positions[..work.slots_done()]
  spec positions = carry_on(worked, blanket.fold.slots())
  prove lead_at(blanket, worked, worked.size - 1) == 0
  prove every slot in row * blanket.fold.stride()..positions.size {
    blanket.yarn.dyed(positions[slot]) == blanket.yarn.dyed(blanket.start + slot)
  } by {
    whole_periods_change_nothing(blanket.yarn, blanket.start + slot, positions[slot])
  }

  same_colors_make_same_row(blanket, positions, row)
}

// Whatever she measures, or says about the skein that she's on, the blanket and its recovery stay
// as they were.
pub proof fn measuring_changes_no_stitch(work: Work, measures: Measures, joined: Joined) {
  spec measured = Work { ..work, plan: Plan { ..work.plan, measures }, joined }
  claim measured.plan.blanket() == work.plan.blanket()
  claim measured.review().recovery == work.review().recovery

  // This is what's compared for "The plan has changed".
  claim measured.plan.without_measures() == work.plan.without_measures()
}

fn strays_in(yarn: Yarn, marks: Marks, positions: [Int]) -> List<Int> {
  claim every slot in result { 0 <= slot < positions.size }
  claim every slot, position in positions {
    result.has(slot) == goes_against(marks, slot, yarn.dyed(position))
  }

  strays = marks.keys().filter(slot => {
    0 <= slot < positions.size and marks.get(slot) != yarn.shade_at(positions[slot])
  })

  strays.sorted()
}

pub fn Review.lead(self) -> Int { @leads.last() else 0 }
