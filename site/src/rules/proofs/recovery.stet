// Why steering gets back to the plan, with as few changes as any recovery could.
part of recovery

proof fn each_change_makes_up_a_stitch(
  yarn: Yarn,
  positions: [Int],
  done: Int,
  drift: Int,
  to: Int,
) {
  require is_steered(yarn, positions, done, drift) and done <= to <= positions.size
  claim range_list(done, to).count(slot => positions[slot] != positions[slot - 1] + 1)
      + drift_left(positions, done, drift, to - 1).abs()
    == drift.abs()

  if to > done {
    each_change_makes_up_a_stitch(yarn, positions, done, drift, to - 1)
  }
}

// The drift never grows or changes its sign.
pub proof fn drift_shrinks(
  yarn: Yarn,
  positions: [Int],
  done: Int,
  drift: Int,
  from: Int,
  to: Int,
) {
  spec (before, after) =
    (drift_left(positions, done, drift, from), drift_left(positions, done, drift, to))

  require is_steered(yarn, positions, done, drift) and done - 1 <= from <= to < positions.size

  claim 0 <= after <= before or before <= after <= 0

  decreases to - from

  if to > from { drift_shrinks(yarn, positions, done, drift, from, to - 1) }
}

// Whether a slot has the color that it would have with no drift.
spec fn looks_in_step(yarn: Yarn, positions: [Int], done: Int, drift: Int, slot: Int) -> Bool {
  yarn.dyed(positions[slot])
    == yarn.dyed(positions[slot] - drift_left(positions, done, drift, slot))
}

// A color that's left alone for lack of room is worked evenly to the end.
proof fn last_color_goes_on(
  yarn: Yarn,
  positions: [Int],
  done: Int,
  drift: Int,
  first: Int,
  to: Int,
) {
  require is_steered(yarn, positions, done, drift) and done <= first < to < positions.size
  require positions[first + 1] == positions[first] + 1
  require yarn.is_plain(positions[first], positions[first] + positions.size - first)
  claim positions[to] == positions[first] + to - first
  claim positions[to - 1] == positions[to] - 1
  decreases to - first

  if to > first + 1 {
    last_color_goes_on(yarn, positions, done, drift, first, to - 1)
  }
}

// Every repeat has a color that can be changed, unless the blanket ends in it. Then a stitch of
// drift can't be seen.
proof fn a_repeat_makes_up_a_stitch(
  yarn: Yarn,
  positions: [Int],
  done: Int,
  drift: Int,
  from: Int,
  run: Run,
  slot: Int,
) {
  spec to = from + yarn.size() + 1
  spec left = drift_left(positions, done, drift, from)

  require is_steered(yarn, positions, done, drift)
    and done - 1 <= from
    and to <= slot < positions.size
  require yarn.has_run(run) and (drift > 0 or run.length > 1)
  require left != 0

  claim drift_left(positions, done, drift, to).abs() < left.abs()
    or (to + yarn.size() >= positions.size
      and (left.abs() > 1 or looks_in_step(yarn, positions, done, drift, slot)))

  spec wait = (run.from - positions[from] - 1).floor_mod(yarn.size())
  spec first = from + wait + 1
  run_comes_again(yarn, run, positions[from] + wait + 1)
  drift_shrinks(yarn, positions, done, drift, done - 1, from)
  drift_shrinks(yarn, positions, done, drift, from, first - 1)
  drift_shrinks(yarn, positions, done, drift, first - 1, first)
  drift_shrinks(yarn, positions, done, drift, first, first + 1)
  drift_shrinks(yarn, positions, done, drift, first + 1, to)
  if drift_left(positions, done, drift, to) == left {
    prove yarn.stitches_left(positions[first]) == run.length
    last_color_goes_on(yarn, positions, done, drift, first, slot)
  }
}

proof fn drift_runs_out(yarn: Yarn, positions: [Int], done: Int, drift: Int, from: Int, to: Int) {
  spec left = drift_left(positions, done, drift, from)

  require is_steered(yarn, positions, done, drift) and done - 1 <= from <= to < positions.size
  require drift == 0 or any run: Run { yarn.has_run(run) and (drift > 0 or run.length > 1) }
  require from + left.abs() * (yarn.size() + 1) <= to

  claim looks_in_step(yarn, positions, done, drift, to)

  decreases to - from

  drift_shrinks(yarn, positions, done, drift, done - 1, from)
  drift_shrinks(yarn, positions, done, drift, from, to)
  if left != 0 {
    spec next = from + yarn.size() + 1
    prove every run: Run {
      if yarn.has_run(run) and (drift > 0 or run.length > 1) {
        drift_left(positions, done, drift, next).abs() < left.abs()
          or looks_in_step(yarn, positions, done, drift, to)
      }
    } by {
      a_repeat_makes_up_a_stitch(yarn, positions, done, drift, from, run, to)
    }

    if drift_left(positions, done, drift, next).abs() < left.abs() {
      drift_runs_out(yarn, positions, done, drift, next, to)
    }
  }
}

// Where every color is one stitch, each pair of slots is a color that's stretched.
proof fn single_stitches_go_round(yarn: Yarn, positions: [Int], done: Int, drift: Int, count: Int) {
  spec slot = done - 1 + 2 * count

  require is_steered(yarn, positions, done, drift) and 0 <= count <= drift and slot < positions.size
  require not yarn.has_one_color() and not yarn.has_long_run()

  claim drift_left(positions, done, drift, slot) == drift - count
  claim count == 0 or positions[slot] == positions[slot - 1]

  if count > 0 {
    single_stitches_go_round(yarn, positions, done, drift, count - 1)
    if yarn.dyed(positions[slot - 2] + 1) == yarn.dyed(positions[slot - 2]) {
      two_alike_make_a_long_run(yarn, positions[slot - 2])
    }

    if yarn.stitches_left(positions[slot - 1]) > 1 {
      two_alike_make_a_long_run(yarn, positions[slot - 1])
    }
  }
}

// The lead at the end is no more than what's left of the drift, and the long way leaves none.
proof fn ends_closer(blanket: Blanket, worked: [Int], positions: [Int]) {
  spec (yarn, done, last) = (blanket.yarn, worked.size, positions.size - 1)

  require 0 < done <= positions.size and positions.size == blanket.fold.slots()
  require positions[..done] == worked
  require is_steered(yarn, positions, done, drift_to_make_up(blanket, worked))

  claim colors_changed(positions, done) == 0
    or lead_at(blanket, positions, last).abs() < lead_at(blanket, worked, done - 1).abs()

  spec aim = drift_to_make_up(blanket, worked)
  each_change_makes_up_a_stitch(yarn, positions, done, aim, positions.size)
  if aim != 0 {
    if aim != lead_at(blanket, worked, done - 1) {
      single_stitches_go_round(yarn, positions, done, aim, aim)
      drift_shrinks(yarn, positions, done, aim, done - 1 + 2 * aim, last)
    }
  }
}

proof fn gets_back(blanket: Blanket, positions: [Int], done: Int, drift: Int, row: Int) {
  spec (yarn, slot) = (blanket.yarn, row * blanket.fold.stride())

  require positions.size == blanket.fold.slots() and 0 <= row < blanket.fold.rows
  require is_steered(yarn, positions, done, drift)
    and is_due_back(yarn, positions, done, drift, slot)
  require drift == 0 or any run: Run { yarn.has_run(run) and (drift > 0 or run.length > 1) }
  require (positions[done - 1] - blanket.start - (done - 1) - drift).floor_mod(yarn.period()) == 0

  claim every later in row..blanket.fold.rows {
    rows_at(blanket, positions)[later] == blanket.rows()[later]
  } by {
    stays_on_plan(blanket, positions, done, drift, slot)
    same_colors_make_same_row(blanket, positions, later)
  }
}

proof fn stays_on_plan(blanket: Blanket, positions: [Int], done: Int, drift: Int, from: Int) {
  spec yarn = blanket.yarn

  require is_steered(yarn, positions, done, drift) and done <= from < positions.size
  require (positions[done - 1] - blanket.start - (done - 1) - drift).floor_mod(yarn.period()) == 0
  require is_due_back(yarn, positions, done, drift, from)
  require drift == 0 or any run: Run { yarn.has_run(run) and (drift > 0 or run.length > 1) }

  claim every slot in from..positions.size {
    yarn.dyed(positions[slot]) == yarn.dyed(blanket.start + slot)
  } by {
    drift_shrinks(yarn, positions, done, drift, from, slot)
    if drift_left(positions, done, drift, from) != 0 {
      drift_runs_out(yarn, positions, done, drift, done - 1, slot)
    }

    whole_periods_change_nothing(
      yarn,
      blanket.start + slot,
      positions[slot] - drift_left(positions, done, drift, slot),
    )
  }
}

pub proof fn same_colors_make_same_row(blanket: Blanket, positions: [Int], row: Int) {
  spec stride = blanket.fold.stride()

  require positions.size == blanket.fold.slots() and 0 <= row < blanket.fold.rows
  require every slot in row * stride..positions.size {
    blanket.yarn.dyed(positions[slot]) == blanket.yarn.dyed(blanket.start + slot)
  }

  claim rows_at(blanket, positions)[row] == blanket.rows()[row]
}

// A changed color moves the yarn by one stitch, and only a long one can move it forward.
proof fn gentle_changes_add_up(yarn: Yarn, positions: [Int], done: Int, to: Int) {
  spec gained = drift_left(positions, done, 0, to - 1)

  require 0 < done <= to <= positions.size
  require every slot in done..positions.size { is_gentle(yarn, positions, slot) }

  claim gained.abs()
    <= range_list(done, to).count(slot => positions[slot] != positions[slot - 1] + 1)
  claim gained <= 0 or yarn.has_long_run()

  if to > done {
    gentle_changes_add_up(yarn, positions, done, to - 1)
    if positions[to - 1] == positions[to - 2] + 2 {
      two_alike_make_a_long_run(yarn, positions[to - 2])
    }
  }
}

proof fn two_alike_make_a_long_run(yarn: Yarn, position: Int) {
  require not yarn.has_one_color() and yarn.dyed(position + 1) == yarn.dyed(position)
  claim yarn.has_long_run()

  spec cell = position.floor_mod(yarn.size())
  grows_to_a_long_run(yarn, cell, cell + 2)
}

proof fn grows_to_a_long_run(yarn: Yarn, from: Int, to: Int) {
  require not yarn.has_one_color() and yarn.is_plain(from, to)
  require from + 2 <= to and from < yarn.size() and 0 < to and to - from <= yarn.size() + 1
  claim yarn.has_long_run()
  decreases yarn.size() + 1 - (to - from)

  if to - from >= yarn.size() {
    long_color_is_solid(yarn, from)
  } else if yarn.dyed(from - 1) == yarn.dyed(from) {
    grows_to_a_long_run(yarn, from - 1, to)
  } else if yarn.dyed(to) == yarn.dyed(from) {
    grows_to_a_long_run(yarn, from, to + 1)
  } else {
    is_a_long_run(yarn, Run { shade: yarn.dyed(from), from, length: to - from })
  }
}

proof fn is_a_long_run(yarn: Yarn, run: Run) {
  require yarn.has_run(run) and run.length > 1
  claim yarn.has_long_run()
}

proof fn in_step_by_whole_periods(yarn: Yarn, one: Int, other: Int) {
  require every ahead in 0..yarn.size() { yarn.dyed(one + ahead) == yarn.dyed(other + ahead) }
  claim (one - other).floor_mod(yarn.period()) == 0

  prove every cell in 0..yarn.size() { yarn.dyed(cell + (one - other)) == yarn.dyed(cell) } by {
    spec ahead = (cell - other).floor_mod(yarn.size())
    same_cell_same_color(yarn, other + ahead, cell)
    same_cell_same_color(yarn, one + ahead, cell + (one - other))
  }

  only_periods_repeat(yarn, one - other)
}
