// Gets a drifting blanket back on its plan, by giving the coming colors a stitch more or less.
import ./fold { Blanket, Row }
import ./yarn { Yarn, nearest_shift }

pub data Recovery {
  // The position along the yarn of every slot, including those that are already worked.
  positions: List<Int>,
  rows: List<Row>,
  // The row from which the blanket is as it was planned, or none if it ends too soon for that.
  back_on_plan: Int?,
}

// `worked` has the position along the yarn of each slot so far.
pub fn recover(blanket: Blanket, worked: [Int]) -> Recovery {
  spec yarn = blanket.yarn
  spec fold = blanket.fold
  require 0 < worked.size <= blanket.fold.slots()

  // No row gains or loses a stitch, and nothing has to be unraveled.
  claim result.rows.size == fold.rows
  claim every row in result.rows {
    row.stitches.size == fold.width and row.turn.size == fold.turn
  }

  claim result.positions.size == fold.slots() and result.positions[..worked.size] == worked

  // The rows are made from the yarn in its own order, and only the lengths of its colors change.
  claim every at, row in result.rows {
    every stitch, shade in row.stitches {
      shade == yarn.dyed(result.positions[at * fold.stride() + stitch])
    }
  }

  claim every at, row in result.rows {
    every link, shade in row.turn {
      shade == yarn.dyed(result.positions[at * fold.stride() + fold.width + link])
    }
  }

  claim every slot in worked.size..fold.slots() { is_gentle(yarn, result.positions, slot) }

  claim if result.back_on_plan is some(first) {
    0 <= first < fold.rows
      and every row in first..fold.rows { result.rows[row] == blanket.rows()[row] }
  }

  positions = steer(blanket.yarn, worked, lead_to_give_back(blanket, worked), blanket.fold.slots())
  rows = rows_at(blanket, positions)
  Recovery { back_on_plan: first_of_matching(rows, blanket.rows()), positions, rows }
}

// A slot takes the next cell, unless it follows the first stitch of a color. There it may take the
// same cell again, or pass over one more of that color. So no color is dropped, added or moved, and
// none changes by more than a stitch.
spec fn is_gentle(yarn: Yarn, positions: [Int], slot: Int) -> Bool {
  last = positions[slot - 1]
  move = positions[slot] - last
  if move == 1 { return true }
  slot >= 2
    and yarn.dyed(last) != yarn.dyed(positions[slot - 2])
    and (move == 0 or (move == 2 and yarn.dyed(last + 1) == yarn.dyed(last)))
}

// How many stitches early the colors are coming at a slot, or how many late if it's negative.
pub fn lead_at(blanket: Blanket, positions: [Int], slot: Int) -> Int {
  nearest_shift(positions[slot] - blanket.start - slot, blanket.yarn.period())
}

// Colors of one stitch can't be shortened, so a yarn that has no others goes the long way round.
fn lead_to_give_back(blanket: Blanket, worked: [Int]) -> Int {
  lead = lead_at(blanket, worked, worked.size - 1)
  can_shorten = blanket.yarn.runs().any(run => run.length > 1)
  if lead < 0 and not can_shorten { lead + blanket.yarn.period() } else { lead }
}

// Carries on from the worked slots, giving back a stitch of the lead at each new color.
fn steer(yarn: Yarn, worked: [Int], lead: Int, slots: Int) -> List<Int> {
  require 0 < worked.size <= slots
  claim result.size == slots and result[..worked.size] == worked
  claim every slot in worked.size..slots { is_gentle(yarn, result, slot) }

  var positions: List<Int> = worked, left = lead
  for slot in worked.size..slots {
    last = positions[slot - 1]
    is_new_color = slot > worked.size and yarn.shade_at(last) != yarn.shade_at(positions[slot - 2])
    move = if is_new_color { move_in_new_color(yarn, last, left) } else { 1 }
    left += move - 1
    positions.push(last + move)
  }

  positions
}

// A change only ever brings the lead nearer to nothing.
fn move_in_new_color(yarn: Yarn, position: Int, lead: Int) -> Int {
  claim result == 1 or (lead + result - 1).abs() == lead.abs() - 1

  if lead > 0 { return 0 }
  if lead < 0 and yarn.shade_at(position + 1) == yarn.shade_at(position) { 2 } else { 1 }
}

pub fn rows_at(blanket: Blanket, positions: [Int]) -> List<Row> {
  blanket.fold.lay(positions.map(position => blanket.yarn.shade_at(position)))
}

// Returns the row from which two blankets are the same, up to the end.
fn first_of_matching(rows: [Row], planned: [Row]) -> Int? {
  require rows.size == planned.size
  claim if result is some(first) {
    0 <= first < rows.size and every row in first..rows.size { rows[row] == planned[row] }
  }

  var first = rows.size
  while first > 0 and rows[first - 1] == planned[first - 1] { first -= 1 }

  if first < rows.size { first } else { none }
}
