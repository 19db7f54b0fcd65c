// Works out how the yarn really lay, from the colors that were brushed in.
//
// Tight stitches use less yarn, so a color lasts an extra stitch. Loose ones use it up early.
// Either slip moves every stitch after it, so one brushed stitch says a lot. This looks for the
// least slipping that explains them all, by keeping the cheapest way to reach each cell at each
// slot.
import ./fold { Blanket }
import ./yarn { Shade, Yarn }

// The colors that were brushed in, by slot.
pub type Marks = Map<Int, Shade>

// A slip costs 1 for each stitch. Ignoring a mark costs more than a whole blanket of slips, so it's
// only done where the mark is at odds with the yarn, or with other marks.
const cost_of_ignoring = 10_000_000
const out_of_reach = 1_000_000_000_000

// The cheapest ways to be at each cell of the repeat, and how far the yarn last moved to get there.
data Ways { costs: List<Int>, moves: List<u8> }

// Returns the position along the yarn of each of the first `slots` slots. A mark that no slip
// could explain is passed over.
pub fn follow_marks(blanket: Blanket, marks: Marks, slots: Size) -> List<Int> {
  claim result.size == slots

  marked_slots = (marks.keys().filter(slot => 0 <= slot < slots).max() else -1) + 1
  moves = cheapest_moves(blanket, marks, marked_slots)
  var positions = List<Int>(), position = blanket.start - 1
  for slot in 0..slots {
    position += moves.get(slot) else 1
    positions.push(position)
  }

  positions
}

fn cheapest_moves(blanket: Blanket, marks: Marks, slots: Int) -> List<Int> {
  yarn = blanket.yarn
  slips = List.filled_by(yarn.size(), cell => slip_from(yarn, cell))
  var costs = List.filled(yarn.size(), out_of_reach), history = List<List<u8>>()
  costs[(blanket.start - 1).floor_mod(yarn.size())] = 0
  for slot in 0..slots {
    Ways { costs: reached, moves } = take advance(costs, slips)
    costs = reached
    history.push(moves)
    if marks.get(slot) is some(shade) { charge_for_ignoring(edit costs, yarn, shade) }
  }

  var cell = costs.find(costs.min() else 0) else 0
  var moves = List<Int>()
  for arrivals in reverse history {
    moves.push(arrivals[cell])
    cell = (cell - Int(arrivals[cell])).floor_mod(yarn.size())
  }

  moves.reversed()
}

// How far the yarn moves if it slips at a cell. On a color's last cell it stays put, which makes
// the color long. On any other it jumps to the next color, which makes this one short.
fn slip_from(yarn: Yarn, cell: Int) -> u8 {
  run = yarn.run_at(cell)
  left = run.from + run.length - cell
  if left == 1 { 0 } else { u8(left) }
}

// The larger slip wins a tie, so that slipping is put as late as the marks allow.
fn advance(costs: [Int], slips: [u8]) -> Ways {
  size = costs.size
  var ways = Ways {
    costs: List.filled_by(size, cell => costs[(cell + size - 1) % size]),
    moves: List.filled(size, u8(1)),
  }

  for cell, slip in slips {
    to = (cell + Int(slip)) % size
    cost = costs[cell] + cost_of(slip)
    if (cost, -cost_of(slip)) < (ways.costs[to], -cost_of(ways.moves[to])) {
      ways.costs[to] = cost
      ways.moves[to] = slip
    }
  }

  ways
}

fn cost_of(move: u8) -> Int { (Int(move) - 1).abs() }

fn charge_for_ignoring(edit costs: List<Int>, yarn: Yarn, mark: Shade) {
  for cell, shade in yarn.cells {
    if shade != mark { costs[cell] += cost_of_ignoring }
  }
}
