// What "I've worked rows 3 to 4" does to the work.
part of work

// How many rows will be finished when the last fix has been seen through.
pub fn Review.rows_after_fixes(self, fold: Fold) -> Int? {
  claim (result is none) == @fixes.is_empty()
  claim if result is some(rows) and @fixes.last() is some(last) {
    rows == fold.rows or (rows < fold.rows and last.to < rows * fold.stride())
  }

  last = try @fixes.last()
  min(last.to / fold.stride() + 1, fold.rows)
}

// Records that the recovery was worked just as it was written.
pub fn Work.after_recovery(self) -> Work {
  spec before = @review()
  claim result.plan == @plan and result.joined == @shown_joined()

  // The fixes that she was given are recorded, and no others are added.
  claim every fix in before.fixes {
    any record in result.recorded { record.fix == fix }
  }

  claim every record in result.recorded { @recorded.has(record) or before.fixes.has(record.fix) }

  // Those in her finished rows stay recorded.
  claim every record in @recorded {
    record.fix.shows_at() >= @slots_done() or result.recorded.has(record)
  }

  // What she brushed in her finished rows stays, unless it's a stray that would get them misread.
  claim every slot, shade in @marks {
    slot >= @slots_done()
      or result.marks.get(slot) == shade
      or (before.strays.has(slot) and not @marked_up(before).shows(before.recovery))
  }

  review = @review()
  var work = Work {
    ..@marked_up(review).without_warning(),
    recorded: @recorded_with(review),
    joined: @shown_joined(),
  }

  if work.shows(review.recovery) { return work }
  for slot in review.strays {
    work.marks[slot] = @plan.yarn.shade_at(review.recovery.positions[slot])
  }

  work
}

// The rows above the finished ones are taken to have been unraveled, along with their fixes.
fn Work.recorded_with(self, review: Review) -> List<Recorded> {
  @recorded.filter(record => record.fix.shows_at() < @slots_done()) + review.fixes.map(fix => {
    Recorded { fix, cell: review.recovery.positions[fix.from].floor_mod(@plan.yarn.size()) }
  })
}

fn Work.shows(self, recovery: Recovery) -> Bool { @review().carried_on == recovery.rows }

// Counts the recovery's rows as finished, and adds marks so that they're read back.
fn Work.marked_up(self, review: Review) -> Work {
  claim result.plan == @plan
  claim every slot, shade in @marks { slot >= @slots_done() or result.marks.get(slot) == shade }

  rows_done = review.rows_after_fixes(@plan.fold) else return self
  shades = review.recovery.positions.map(position => @plan.yarn.shade_at(position))
  var work = Work { ..self, rows_done }
  work.marks.retain((slot, _) => slot < @slots_done())
  work.mark_edges(shades, @slots_done(), work.slots_done())
  if work.shows(review.recovery) { return work }

  // The new marks can make another reading of the old rows cheaper, and then those are marked too.
  work.mark_edges(shades, 0, @slots_done())
  if work.shows(review.recovery) { return work }

  // A short color can even be read in between the two ends of a stretched one.
  for slot in 0..work.slots_done() {
    invariant every old_slot, shade in @marks {
      old_slot >= @slots_done() or work.marks.get(old_slot) == shade
    }

    work.mark_if_bare(slot, shades[slot])
  }

  work
}

// Marks the first and last slot of each color.
fn Work.mark_edges(edit self, shades: [Shade], from: Int, to: Int) {
  claim every slot, shade in old @marks { @marks.get(slot) == shade }

  for slot in from..to {
    is_edge = shades.get(slot - 1) != shades[slot] or shades.get(slot + 1) != shades[slot]
    if is_edge { @mark_if_bare(slot, shades[slot]) }
  }
}

fn Work.mark_if_bare(edit self, slot: Int, shade: Shade) {
  if not @marks.has(slot) { @marks[slot] = shade }
}
