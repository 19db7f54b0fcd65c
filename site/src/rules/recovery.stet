// Gets a drifting blanket back on its plan, by giving the coming colors a stitch more or less.
import ./fold { Blanket, Row }
import ./yarn {
  Run, Yarn, long_color_is_solid, nearest_shift, only_periods_repeat, run_comes_again,
  same_cell_same_color, whole_periods_change_nothing,
}

part proofs/recovery

pub data Recovery {
  // The position along the yarn of every slot, including those that are already worked.
  positions: List<Int>,
  rows: List<Row>,
  // The row from which the blanket is as it was planned, or none if it ends too soon for that.
  back_on_plan: Int?,
  // How early the colors are at the blanket's very last slot.
  lead_at_end: Int,
}

// `worked` has the position along the yarn of each slot so far.
pub fn recover(blanket: Blanket, worked: [Int]) -> Recovery {
  spec yarn = blanket.yarn
  spec fold = blanket.fold
  spec drift = lead_to_give_back(blanket, worked)
  spec aim = drift_to_make_up(blanket, worked)
  require 0 < worked.size <= blanket.fold.slots()

  // No row gains or loses a stitch, and nothing has to be unraveled.
  claim result.rows.size == fold.rows
  claim every row in result.rows {
    row.stitches.size == fold.width and row.turn.size == fold.turn
  }

  claim result.positions.size == fold.slots() and result.positions[..worked.size] == worked

  // The rows are made from the yarn in its own order, and only the lengths of its colors change.
  claim every at, row in result.rows {
    every stitch, shade in row.stitches {
      shade == yarn.dyed(result.positions[at * fold.stride() + stitch])
    }
  }

  claim every at, row in result.rows {
    every link, shade in row.turn {
      shade == yarn.dyed(result.positions[at * fold.stride() + fold.width + link])
    }
  }

  claim every slot in worked.size..fold.slots() { is_gentle(yarn, result.positions, slot) }

  claim if result.back_on_plan is some(first) {
    0 <= first < fold.rows
      and every row in first..fold.rows { result.rows[row] == blanket.rows()[row] }
  }

  // Each new color makes up a stitch of the drift if it can, until there's none left.
  claim is_steered(yarn, result.positions, worked.size, aim)

  // No change is wasted, and the recovery never overshoots.
  spec left_at_end = drift_left(result.positions, worked.size, drift, fold.slots() - 1)
  claim colors_changed(result.positions, worked.size) + left_at_end.abs() == drift.abs()
  claim result.lead_at_end == lead_at(blanket, result.positions, fold.slots() - 1)

  // If it asks anything of her, the colors end up closer to the plan than they are now.
  claim colors_changed(result.positions, worked.size) == 0
    or result.lead_at_end.abs() < lead_at(blanket, worked, worked.size - 1).abs()

  // Given room, it gets back.
  claim every row in 0..fold.rows {
    if is_due_back(yarn, result.positions, worked.size, drift, row * fold.stride()) {
      result.back_on_plan is some(first) and first <= row
    }
  }

  positions = steer(blanket.yarn, worked, drift_to_make_up(blanket, worked), blanket.fold.slots())
  rows = rows_at(blanket, positions)
  proof each_change_makes_up_a_stitch(yarn, positions, worked.size, aim, positions.size)
  proof drift_shrinks(yarn, positions, worked.size, aim, worked.size - 1, positions.size - 1)
  proof ends_closer(blanket, worked, positions)
  prove every row in 0..fold.rows {
    if is_due_back(yarn, positions, worked.size, drift, row * fold.stride()) {
      every later in row..fold.rows { rows[later] == blanket.rows()[later] }
    }
  } by {
    drift_shrinks(
      yarn,
      positions,
      worked.size,
      aim,
      worked.size - 1,
      max(row * fold.stride(), worked.size - 1),
    )
    gets_back(blanket, positions, worked.size, drift, row)
  }

  Recovery {
    back_on_plan: first_of_matching(rows, blanket.rows()),
    lead_at_end: lead_at(blanket, positions, positions.size - 1),
    positions,
    rows,
  }
}

// No other way of giving colors a stitch more or less gets back in step by changing fewer of them.
pub proof fn no_recovery_changes_fewer(blanket: Blanket, worked: [Int], other: [Int]) {
  spec yarn = blanket.yarn
  spec last = other.size - 1

  require 0 < worked.size <= blanket.fold.slots() and worked.is_prefix_of(other)
  require every slot in worked.size..other.size { is_gentle(yarn, other, slot) }
  require every ahead in 0..yarn.size() {
    yarn.dyed(other[last] + ahead) == yarn.dyed(blanket.start + last + ahead)
  }

  claim if recover(blanket, worked) returns recovery {
    colors_changed(recovery.positions, worked.size) <= colors_changed(other, worked.size)
  }

  in_step_by_whole_periods(yarn, other[last], blanket.start + last)
  gentle_changes_add_up(yarn, other, worked.size, other.size)
}

// A slot takes the next cell, unless it follows the first stitch of a color. There it may take the
// same cell again, or pass over one more of that color. So no color is dropped, added or moved, and
// none changes by more than a stitch.
pub spec fn is_gentle(yarn: Yarn, positions: [Int], slot: Int) -> Bool {
  last = positions[slot - 1]
  move = positions[slot] - last
  if move == 1 { return true }
  slot >= 2
    and yarn.dyed(last) != yarn.dyed(positions[slot - 2])
    and (move == 0 or (move == 2 and yarn.dyed(last + 1) == yarn.dyed(last)))
}

// Each changed color has one slot that doesn't take the next cell.
pub spec fn colors_changed(positions: [Int], done: Int) -> Int {
  range_list(done, positions.size).count(slot => positions[slot] != positions[slot - 1] + 1)
}

// What's left at a slot of the drift that there was after `done` slots.
pub spec fn drift_left(positions: [Int], done: Int, drift: Int, slot: Int) -> Int {
  drift + (positions[slot] - positions[done - 1]) - (slot - (done - 1))
}

// Every color that begins after the hook is stretched while the colors are early, and cut while
// they're late unless it has just one stitch. A color is left alone if the blanket would end before
// the change showed. Nothing else is changed.
pub spec fn is_steered(yarn: Yarn, positions: [Int], done: Int, drift: Int) -> Bool {
  0 < done <= positions.size
    and every slot in done..positions.size { is_steered_at(yarn, positions, done, drift, slot) }
}

pub spec fn is_steered_at(yarn: Yarn, positions: [Int], done: Int, drift: Int, slot: Int) -> Bool {
  last = positions[slot - 1]
  left = drift_left(positions, done, drift, slot - 1)
  has_begun = slot > done and yarn.dyed(last) != yarn.dyed(positions[slot - 2])
  length = yarn.stitches_left(last)
  room = positions.size - (slot - 1)
  if has_begun and left > 0 and length < room { return positions[slot] == last }
  if has_begun and left < 0 and 1 < length <= room { return positions[slot] == last + 2 }
  positions[slot] == last + 1
}

// Whether a slot has to be back on the plan: either the drift is all made up, or there's been a
// repeat of yarn and one more stitch for each stitch of it, which is the longest that it can take.
pub spec fn is_due_back(yarn: Yarn, positions: [Int], done: Int, drift: Int, slot: Int) -> Bool {
  slot >= done + drift.abs() * (yarn.size() + 1)
    or (slot >= done and drift_left(positions, done, drift, slot) == 0)
}

// How many stitches early the colors are coming at a slot, or how many late if it's negative.
pub fn lead_at(blanket: Blanket, positions: [Int], slot: Int) -> Int {
  require 0 <= slot < positions.size
  claim (positions[slot] - blanket.start - slot - result).floor_mod(blanket.yarn.period()) == 0
  claim 2 * result.abs() <= blanket.yarn.period()

  nearest_shift(positions[slot] - blanket.start - slot, blanket.yarn.period())
}

// Colors of one stitch can't be shortened, so a yarn that has no others goes the long way round.
pub fn lead_to_give_back(blanket: Blanket, worked: [Int]) -> Int {
  spec yarn = blanket.yarn
  spec ahead = worked[worked.size - 1] - blanket.start - (worked.size - 1)
  require worked.size > 0
  claim (ahead - result).floor_mod(yarn.period()) == 0 and result.abs() < yarn.period()
  claim if yarn.has_long_run() {
    result == lead_at(blanket, worked, worked.size - 1)
  } else {
    result >= 0
  }

  claim if yarn.has_one_color() { result == 0 }

  lead = lead_at(blanket, worked, worked.size - 1)
  can_shorten = blanket.yarn.runs().any(run => run.length > 1)
  if lead < 0 and not can_shorten { lead + blanket.yarn.period() } else { lead }
}

// What the recovery aims to give back, which is all of that or nothing. The long way round takes
// the colors further out before it brings them back, so it's only taken if it arrives by the last
// row. It needs two slots for each stitch, which are a color and its stretch.
pub fn drift_to_make_up(blanket: Blanket, worked: [Int]) -> Int {
  spec lead = lead_at(blanket, worked, worked.size - 1)
  spec room = (blanket.fold.rows - 1) * blanket.fold.stride() - worked.size
  require worked.size > 0
  claim if lead >= 0 or blanket.yarn.has_long_run() { result == lead }
  claim result == lead_to_give_back(blanket, worked)
    or (result == 0 and room < 2 * lead_to_give_back(blanket, worked))

  drift = lead_to_give_back(blanket, worked)
  is_long_way = drift != lead_at(blanket, worked, worked.size - 1)
  last_row = blanket.fold.slots() - blanket.fold.stride()
  if is_long_way and worked.size + 2 * drift > last_row { 0 } else { drift }
}

// Carries on from the worked slots, giving back a stitch of the lead at each new color.
fn steer(yarn: Yarn, worked: [Int], lead: Int, slots: Int) -> List<Int> {
  require 0 < worked.size <= slots
  claim result.size == slots and result[..worked.size] == worked
  claim every slot in worked.size..slots { is_gentle(yarn, result, slot) }
  claim is_steered(yarn, result, worked.size, lead)

  var positions = carry_on(worked, slots), left = lead
  for slot in worked.size..slots {
    invariant every earlier in worked.size..slot { is_gentle(yarn, positions, earlier) }
    invariant left == drift_left(positions, worked.size, lead, slot - 1)
    invariant every earlier in worked.size..slot {
      is_steered_at(yarn, positions, worked.size, lead, earlier)
    }

    last = positions[slot - 1]
    is_new_color = slot > worked.size and yarn.shade_at(last) != yarn.shade_at(positions[slot - 2])
    move = if is_new_color { move_in_new_color(yarn, last, left, slots - (slot - 1)) } else { 1 }
    left += move - 1
    positions[slot] = last + move
  }

  positions
}

// A change only ever brings the lead nearer to nothing. `room` counts the slots from the color's
// first stitch to the end of the blanket.
fn move_in_new_color(yarn: Yarn, position: Int, lead: Int, room: Int) -> Int {
  spec length = yarn.stitches_left(position)
  proved require not yarn.has_one_color()
  claim result == 1 or (lead + result - 1).abs() == lead.abs() - 1
  claim result
    == if lead > 0 and length < room { 0 } else if lead < 0 and 1 < length <= room { 2 } else { 1 }

  if lead == 0 { return 1 }
  run = yarn.run_at(position)
  stitches = run.from + run.length - position
  if lead > 0 and stitches < room { return 0 }
  if lead < 0 and 1 < stitches <= room { 2 } else { 1 }
}

pub fn rows_at(blanket: Blanket, positions: [Int]) -> List<Row> {
  blanket.fold.lay(positions.map(position => blanket.yarn.shade_at(position)))
}

// The rest of the blanket, worked evenly.
pub fn carry_on(worked: [Int], slots: Int) -> List<Int> {
  require 0 < worked.size <= slots
  claim result.size == slots and result[..worked.size] == worked
  claim every slot in worked.size..slots {
    result[slot] == worked[worked.size - 1] + (slot - worked.size + 1)
  }

  var positions: List<Int> = worked
  for slot in worked.size..slots { positions.push(positions[slot - 1] + 1) }

  positions
}

// Returns the row from which two blankets are the same, up to the end.
fn first_of_matching(rows: [Row], planned: [Row]) -> Int? {
  require rows.size == planned.size
  claim if result is some(first) {
    0 <= first < rows.size and every row in first..rows.size { rows[row] == planned[row] }
  }

  claim every from in 0..rows.size {
    (any row in from..rows.size { rows[row] != planned[row] })
      or (result is some(first) and first <= from)
  }

  var first = rows.size
  while first > 0 and rows[first - 1] == planned[first - 1] { first -= 1 }

  if first < rows.size { first } else { none }
}
