// Why the fixes that are read off a recovery are just what it takes to work it.
part of changes

pub proof fn fixes_give_the_rows(
  blanket: Blanket,
  recovery: Recovery,
  rows_done: Int,
  drift: Int,
  changes: [Change],
) {
  spec (yarn, fold, positions) = (blanket.yarn, blanket.fold, recovery.positions)
  spec done = rows_done * fold.stride()
  spec fixes = changes.filter(change => change.from >= done)

  require 0 < rows_done and positions.size == fold.slots() and recovery.rows.size == fold.rows
  require every row in recovery.rows {
    row.stitches.size == fold.width and row.turn.size == fold.turn
  }

  require every at, row in recovery.rows {
    every stitch, shade in row.stitches {
      shade == yarn.dyed(positions[at * fold.stride() + stitch])
    }
  }

  require every at, row in recovery.rows {
    every link, shade in row.turn {
      shade == yarn.dyed(positions[at * fold.stride() + fold.width + link])
    }
  }

  require is_steered(yarn, positions, done, drift)
    and are_the_changes(yarn, [blanket.start - 1] + positions, changes)

  claim every at in rows_done..fold.rows {
    is_worked_by_the_fixes(yarn, fixes, positions[..done], at * fold.stride(), recovery.rows[at])
  }

  claim every fix in fixes { is_fix(yarn, positions, done, drift, fix) }
  claim every at in 1..fixes.size { fixes[at - 1].to <= fixes[at].from }
  claim fixes.size + drift_left(positions, done, drift, positions.size - 1).abs() <= drift.abs()

  later_changes_are_the_fixes(
    yarn,
    [blanket.start - 1] + positions,
    positions,
    done,
    drift,
    changes,
  )
  each_fix_makes_up_a_stitch(yarn, positions, done, drift, fixes, fixes.size, positions.size - 1)
  prove every at in rows_done..fold.rows {
    every along, shade in recovery.rows[at].stitches + recovery.rows[at].turn {
      shade == color_by_the_fixes(
        yarn,
        fixes,
        positions[done - 1],
        done - 1,
        at * fold.stride() + along,
      )
    }
  } by {
    fixes_give_the_colors(yarn, positions, done, drift, fixes, done - 1, at * fold.stride() + along)
  }
}

// Whether a slot is the first of a color that comes after the hook.
spec fn begins_color(yarn: Yarn, positions: [Int], done: Int, slot: Int) -> Bool {
  0 < done <= slot < positions.size and yarn.dyed(positions[slot]) != yarn.dyed(positions[slot - 1])
}

// Steering makes its change to a color in the slot after the first.
spec fn extra_at(positions: [Int], slot: Int) -> Int {
  if 0 <= slot < positions.size - 1 { 1 - (positions[slot + 1] - positions[slot]) } else { 0 }
}

spec fn length_at(yarn: Yarn, positions: [Int], slot: Int) -> Int {
  if 0 <= slot < positions.size {
    yarn.stitches_left(positions[slot]) + extra_at(positions, slot)
  } else {
    0
  }
}

// The rest of a color is worked evenly, up to the first cell of the next.
proof fn color_is_worked_out(
  yarn: Yarn,
  positions: [Int],
  done: Int,
  drift: Int,
  from: Int,
  to: Int,
) {
  require not yarn.has_one_color() and is_steered(yarn, positions, done, drift)
  require from == done - 1 or begins_color(yarn, positions, done, from)
  require from <= to < positions.size and to <= from + length_at(yarn, positions, from)
  claim length_at(yarn, positions, from) >= 1
  claim to == from or positions[to] == positions[from] + (to - from) - extra_at(positions, from)
  claim (yarn.dyed(positions[to]) == yarn.dyed(positions[from]))
    == (to < from + length_at(yarn, positions, from))
  decreases to - from

  if to > from {
    color_is_worked_out(yarn, positions, done, drift, from, to - 1)
    if to > from + 1 {
      color_is_worked_out(yarn, positions, done, drift, from, to - 2)
    }
  }
}

proof fn color_is_a_stretch(
  yarn: Yarn,
  strand: [Int],
  positions: [Int],
  done: Int,
  drift: Int,
  from: Int,
) {
  spec to = min(from + length_at(yarn, positions, from), positions.size)

  require strand.size == positions.size + 1 and strand[1..] == positions
  require is_steered(yarn, positions, done, drift) and begins_color(yarn, positions, done, from)

  claim is_stretch(strand.map(position => yarn.dyed(position)), from + 1, to + 1)
  claim to - from - cells_used(strand, from + 1, to + 1) == extra_at(positions, from)

  color_is_worked_out(yarn, positions, done, drift, from, min(to, positions.size - 1))
  prove every at in from + 1..to + 1 { yarn.dyed(strand[at]) == yarn.dyed(positions[from]) } by {
    color_is_worked_out(yarn, positions, done, drift, from, at - 1)
  }
}

proof fn later_change_is_a_fix(
  yarn: Yarn,
  strand: [Int],
  positions: [Int],
  done: Int,
  drift: Int,
  change: Change,
) {
  require strand.size == positions.size + 1 and strand[1..] == positions
  require is_steered(yarn, positions, done, drift)
    and is_change(yarn, strand, change)
    and change.from >= done
  claim is_fix(yarn, positions, done, drift, change)
    and change.extra == extra_at(positions, change.from)

  spec from = change.from
  color_is_a_stretch(yarn, strand, positions, done, drift, from)
  prove every run: Run {
    if yarn.has_run(run) and run.from <= positions[from] < run.from + run.length {
      run.from == positions[from] and run.length == yarn.stitches_left(positions[from])
    }
  }

  drift_shrinks(yarn, positions, done, drift, done - 1, from)
}

// The list has a fix for each color that steering changed, in order, and no others.
spec fn are_the_fixes(
  yarn: Yarn,
  positions: [Int],
  done: Int,
  drift: Int,
  fixes: [Change],
) -> Bool {
  (every fix in fixes {
    is_fix(yarn, positions, done, drift, fix) and fix.extra == extra_at(positions, fix.from)
  })
    and (every at in 1..fixes.size { fixes[at - 1].to <= fixes[at].from })
    and every slot in done..positions.size {
      if begins_color(yarn, positions, done, slot) and extra_at(positions, slot) != 0 {
        any fix in fixes { fix.from == slot }
      }
    }
}

proof fn later_changes_are_the_fixes(
  yarn: Yarn,
  strand: [Int],
  positions: [Int],
  done: Int,
  drift: Int,
  changes: [Change],
) {
  spec fixes = changes.filter(change => change.from >= done)

  require strand.size == positions.size + 1 and strand[1..] == positions
  require is_steered(yarn, positions, done, drift) and are_the_changes(yarn, strand, changes)

  claim are_the_fixes(yarn, positions, done, drift, fixes)

  prove every fix in fixes {
    is_fix(yarn, positions, done, drift, fix) and fix.extra == extra_at(positions, fix.from)
  } by {
    later_change_is_a_fix(yarn, strand, positions, done, drift, fix)
  }

  later_changes_keep_their_order(changes, done)
  prove every slot in done..positions.size {
    if begins_color(yarn, positions, done, slot) and extra_at(positions, slot) != 0 {
      any fix in fixes { fix.from == slot }
    }
  } by {
    color_is_a_stretch(yarn, strand, positions, done, drift, slot)
  }
}

proof fn later_changes_keep_their_order(changes: [Change], done: Int) {
  spec later = changes.filter(change => change.from >= done)

  require every change in changes { change.from < change.to }
  require every at in 1..changes.size { changes[at - 1].to <= changes[at].from }

  claim every at in 1..later.size { later[at - 1].to <= later[at].from }
  claim if later.size > 0 { later[later.size - 1].to <= changes[changes.size - 1].to }

  if changes.size > 0 {
    later_changes_keep_their_order(changes[..changes.size - 1], done)
  }
}

proof fn fixes_give_the_colors(
  yarn: Yarn,
  positions: [Int],
  done: Int,
  drift: Int,
  fixes: [Change],
  from: Int,
  slot: Int,
) {
  require is_steered(yarn, positions, done, drift)
    and are_the_fixes(yarn, positions, done, drift, fixes)
  require (from == done - 1 or begins_color(yarn, positions, done, from))
    and from <= slot < positions.size
  claim color_by_the_fixes(yarn, fixes, positions[from], from, slot) == yarn.dyed(positions[slot])
  decreases slot - from

  if yarn.has_one_color() {
    one_color_stays(yarn, fixes, positions[from], from, slot)
  } else {
    spec next = from + length_at(yarn, positions, from)
    prove every fix in fixes {
      if fix.from == from { fix.painted + fix.extra == next - from }
    }

    color_is_worked_out(yarn, positions, done, drift, from, min(slot, next))
    if slot >= next {
      color_is_worked_out(yarn, positions, done, drift, from, next - 1)
      fixes_give_the_colors(yarn, positions, done, drift, fixes, next, slot)
    }
  }
}

proof fn one_color_stays(yarn: Yarn, fixes: [Change], position: Int, from: Int, slot: Int) {
  require yarn.has_one_color()
  claim color_by_the_fixes(yarn, fixes, position, from, slot) == yarn.cells[0]
}

// Each of the first `count` fixes has made up a stitch by the slot after the last of them.
proof fn each_fix_makes_up_a_stitch(
  yarn: Yarn,
  positions: [Int],
  done: Int,
  drift: Int,
  fixes: [Change],
  count: Int,
  slot: Int,
) {
  require is_steered(yarn, positions, done, drift)
    and are_the_fixes(yarn, positions, done, drift, fixes)
  require 0 <= count <= fixes.size
    and done - 1 <= slot < positions.size
    and (count == 0 or fixes[count - 1].from < slot)
  claim count + drift_left(positions, done, drift, slot).abs() <= drift.abs()

  if count == 0 {
    drift_shrinks(yarn, positions, done, drift, done - 1, slot)
  } else {
    spec from = fixes[count - 1].from
    each_fix_makes_up_a_stitch(yarn, positions, done, drift, fixes, count - 1, from)
    drift_shrinks(yarn, positions, done, drift, from + 1, slot)
  }
}

// Changes are in order, so those before a slot and those after it make up the list.
pub proof fn changes_split_at(changes: [Change], done: Int) {
  spec later = changes.filter(change => change.from >= done)

  require every change in changes { change.from < change.to }
  require every at in 1..changes.size { changes[at - 1].to <= changes[at].from }

  claim changes.filter(change => change.from < done) + later == changes
  claim later.size == 0 or changes[changes.size - 1].from >= done

  if changes.size > 0 { changes_split_at(changes[..changes.size - 1], done) }
}
