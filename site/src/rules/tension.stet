// Works out how the yarn really lay, from the colors that were brushed in.
//
// Tight stitches use less yarn, so a color lasts an extra stitch. Loose ones use it up early.
// Either slip moves every stitch after it, so one brushed stitch says a lot. This looks for the
// least slipping that explains them all, by keeping the cheapest way to reach each cell at each
// slot.
import ./fold { Blanket, max_slots }
import ./yarn { Shade, Yarn, long_color_is_solid, same_cell_same_color }

part proofs/tension

// The colors that were brushed in, by slot.
pub type Marks = Map<Int, Shade>

// A slip costs 1 for each stitch. Ignoring a mark costs more than a whole blanket of slips, so it's
// only done where the mark is at odds with the yarn, or with other marks.
const cost_of_ignoring = 10_000_000
const out_of_reach = 1_000_000_000_000

// The cheapest ways to be at each cell of the repeat, and how far the yarn last moved to get there.
data Ways { costs: List<Int>, moves: List<u8> }

// A slot takes the next cell, or the last cell of a color again, or the first cell of the next
// color. So a color can last any number of stitches, but none is dropped, added or moved.
pub spec fn can_move(yarn: Yarn, from: Int, to: Int) -> Bool {
  to == from + 1
    or (to == from and yarn.dyed(from + 1) != yarn.dyed(from))
    or yarn.lasts_until(from, to)
}

pub spec fn position_before(blanket: Blanket, positions: [Int], slot: Int) -> Int {
  if 0 < slot <= positions.size { positions[slot - 1] } else { blanket.start - 1 }
}

// A reading is a way that the yarn could have lain, from the plan's start.
pub spec fn is_reading(blanket: Blanket, positions: [Int]) -> Bool {
  every slot, position in positions {
    can_move(blanket.yarn, position_before(blanket, positions, slot), position)
  }
}

pub spec fn goes_against(marks: Marks, slot: Int, shade: Shade) -> Bool {
  marks.get(slot) is some(mark) and mark != shade
}

pub spec fn marks_missed(blanket: Blanket, marks: Marks, positions: [Int]) -> Int {
  range_list(0, positions.size)
    .count(slot => goes_against(marks, slot, blanket.yarn.dyed(positions[slot])))
}

pub spec fn stitches_slipped(blanket: Blanket, positions: [Int]) -> Int {
  range_list(0, positions.size)
    .sum(slot => (positions[slot] - position_before(blanket, positions, slot) - 1).abs())
}

// No other reading agrees with more of the marks, or with as many by slipping less.
pub spec fn is_best_reading(blanket: Blanket, marks: Marks, positions: [Int]) -> Bool {
  is_reading(blanket, positions) and every other: List<Int> {
    if other.size == positions.size and is_reading(blanket, other) {
      is_as_good(blanket, marks, positions, other)
    }
  }
}

pub spec fn is_as_good(blanket: Blanket, marks: Marks, one: [Int], other: [Int]) -> Bool {
  more_missed = marks_missed(blanket, marks, one) - marks_missed(blanket, marks, other)
  more_missed < 0
    or (more_missed == 0 and stitches_slipped(blanket, one) <= stitches_slipped(blanket, other))
}

// Returns the position along the yarn of each of the first `slots` slots. A mark that no slip
// could explain is passed over.
pub fn follow_marks(blanket: Blanket, marks: Marks, slots: Size) -> List<Int> {
  require slots <= max_slots
  claim result.size == slots
  claim is_best_reading(blanket, marks, result)

  // She's never told that she slipped unless a mark differs from the plan.
  claim if every slot in 0..slots {
    not goes_against(marks, slot, blanket.yarn.dyed(blanket.start + slot))
  } {
    every slot, position in result { position == blanket.start + slot }
  }

  marked_slots = (marks.keys().filter(slot => 0 <= slot < slots).max() else -1) + 1
  var positions = cheapest_reading(blanket, marks, marked_slots)
  spec marked = positions
  for slot in marked_slots..slots {
    invariant positions.size == slot and positions[..marked_slots] == marked

    positions.push((positions.last() else blanket.start - 1) + 1)
  }

  proof even_work_keeps_it_best(blanket, marks, marked, positions)
  prove if every slot in 0..slots {
    not goes_against(marks, slot, blanket.yarn.dyed(blanket.start + slot))
  } {
    every slot, position in positions { position == blanket.start + slot }
  } by {
    plan_is_best(blanket, marks, positions, List.filled_by(slots, slot => blanket.start + slot))
  }

  positions
}

fn cheapest_reading(blanket: Blanket, marks: Marks, slots: Int) -> List<Int> {
  require 0 <= slots <= max_slots
  claim result.size == slots and is_reading(blanket, result) and is_cheapest(blanket, marks, result)

  yarn = blanket.yarn
  slips = List.filled_by(yarn.size(), cell => slip_from(yarn, cell))
  var costs = List.filled(yarn.size(), out_of_reach), history = List<List<u8>>()
  costs[(blanket.start - 1).floor_mod(yarn.size())] = 0
  spec var tables: [[Int]] = [costs]
  for slot in 0..slots {
    invariant history.size == slot
      and is_search(blanket, marks, tables, history)
      and tables[slot] == costs
    invariant costs.size == yarn.size()
    invariant costs[(blanket.start - 1 + slot).floor_mod(yarn.size())] <= slot * cost_of_ignoring

    Ways { costs: reached, moves } = take advance(costs, slips)
    spec uncharged = reached
    spec arrivals = moves
    costs = reached
    history.push(moves)
    if marks.get(slot) is some(shade) { charge_for_ignoring(edit costs, yarn, shade) }
    proof makes_a_layer(yarn, marks, slot, slips, tables[slot], uncharged, costs, arrivals)
    spec tables += [costs]
  }

  // This walks back from the cheapest cell, and comes out a whole number of repeats from the start.
  var position = costs.find(costs.min() else 0) else 0
  spec last = position
  prove every cost in costs { costs[last] <= cost }
  var traced = List.filled(slots, 0)
  for slot in reverse 0..slots {
    invariant traced.size == slots
      and position
        == if slot == slots { last } else { came_from(yarn, history[slot], traced[slot]) }
    invariant every later in slot..slots {
      traced[later]
        == if later + 1 == slots {
          last
        } else {
          came_from(yarn, history[later + 1], traced[later + 1])
        }
    }

    invariant tables[slot][position.floor_mod(yarn.size())] <= costs[last]

    proof layer_traces(yarn, marks, slot, tables[slot], tables[slot + 1], history[slot], position)
    traced[slot] = position
    position -= history[slot][position.floor_mod(yarn.size())]
  }

  shift = blanket.start - 1 - position
  prove shift.floor_mod(yarn.size()) == 0
  positions = traced.map(at => at + shift)
  prove every slot in 0..slots {
    positions[slot].floor_mod(yarn.size()) == traced[slot].floor_mod(yarn.size())
  }

  prove position_before(blanket, positions, slots).floor_mod(yarn.size()) == last
  proof cheapest_trace_is_cheapest(blanket, marks, tables, history, positions)
  positions
}

// How far the yarn moves if it slips at a cell. On a color's last cell it stays put, which makes
// the color long. On any other it jumps to the next color, which makes this one short.
fn slip_from(yarn: Yarn, cell: Int) -> u8 {
  claim is_slip(yarn, cell, Int(result))

  if yarn.is_solid() { return 1 }
  run = yarn.run_at(cell)
  left = run.from + run.length - cell
  if left == 1 { 0 } else { u8(left) }
}

// The larger slip wins a tie, so that slipping is put as late as the marks allow.
fn advance(costs: [Int], slips: [u8]) -> Ways {
  require costs.size > 0 and slips.size == costs.size
  claim has_advanced(costs, slips, result.costs, result.moves, slips.size)

  size = costs.size
  var ways = Ways {
    costs: List.filled_by(size, cell => costs[(cell + size - 1) % size]),
    moves: List.filled(size, u8(1)),
  }

  for cell, slip in slips {
    invariant has_advanced(costs, slips, ways.costs, ways.moves, cell)

    to = (cell + Int(slip)) % size
    cost = costs[cell] + cost_of(slip)
    if (cost, -cost_of(slip)) < (ways.costs[to], -cost_of(ways.moves[to])) {
      ways.costs[to] = cost
      ways.moves[to] = slip
    }
  }

  ways
}

fn cost_of(move: u8) -> Int { (Int(move) - 1).abs() }

fn charge_for_ignoring(edit costs: List<Int>, yarn: Yarn, mark: Shade) {
  require costs.size == yarn.size()
  claim costs.size == yarn.size()
  claim every cell, cost in costs {
    cost == (old costs)[cell] + if yarn.cells[cell] == mark { 0 } else { cost_of_ignoring }
  }

  for cell, shade in yarn.cells {
    if shade != mark { costs[cell] += cost_of_ignoring }
  }
}
