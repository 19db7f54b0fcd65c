// Why the search finds the best reading. After each slot its table of costs is no higher than any
// reading's, and walking back from a cell gives a reading that costs just what the table says.
part of tension

spec fn is_slip(yarn: Yarn, cell: Int, move: Int) -> Bool {
  if yarn.has_one_color() { return move == 1 }
  if yarn.dyed(cell + 1) != yarn.dyed(cell) {
    move == 0
  } else {
    yarn.lasts_until(cell, cell + move)
  }
}

// What `advance` knows once it has tried the slips of the first `tried` cells.
spec fn has_advanced(before: [Int], slips: [u8], after: [Int], moves: [u8], tried: Int) -> Bool {
  size = before.size
  size > 0
    and slips.size == size
    and after.size == size
    and moves.size == size
    and tried <= size
    and (every cell in 0..size {
      from = (cell - moves[cell]).floor_mod(size)
      (moves[cell] == 1 or moves[cell] == slips[from])
        and after[cell] == before[from] + (Int(moves[cell]) - 1).abs()
    })
    and (every cell in 0..size { after[cell] <= before[(cell - 1).floor_mod(size)] })
    and every cell in 0..tried {
      after[(cell + slips[cell]).floor_mod(size)] <= before[cell] + (Int(slips[cell]) - 1).abs()
    }
}

spec fn price(yarn: Yarn, marks: Marks, slot: Int, from: Int, to: Int) -> Int {
  (to - from - 1).abs()
    + if goes_against(marks, slot, yarn.dyed(to)) { cost_of_ignoring } else { 0 }
}

// The cost of a reading's first slots.
spec fn total(blanket: Blanket, marks: Marks, positions: [Int], slots: Int) -> Int {
  if slots <= 0 or slots > positions.size { return 0 }
  from = position_before(blanket, positions, slots - 1)
  total(blanket, marks, positions, slots - 1)
    + price(blanket.yarn, marks, slots - 1, from, positions[slots - 1])
}

spec fn is_cheapest(blanket: Blanket, marks: Marks, positions: [Int]) -> Bool {
  every other: List<Int> {
    if other.size >= positions.size and is_reading(blanket, other) {
      total(blanket, marks, positions, positions.size)
        <= total(blanket, marks, other, positions.size)
    }
  }
}

spec fn came_from(yarn: Yarn, moves: [u8], position: Int) -> Int {
  if moves.size == yarn.size() {
    position - moves[position.floor_mod(yarn.size())]
  } else {
    position
  }
}

// One slot of the search, from the table before it to the table after it.
spec fn is_layer(
  yarn: Yarn,
  marks: Marks,
  slot: Int,
  before: [Int],
  after: [Int],
  moves: [u8],
) -> Bool {
  opaque
  size = yarn.size()
  before.size == size
    and after.size == size
    and moves.size == size
    and (every cell in 0..size {
      from = cell - moves[cell]
      can_move(yarn, from, cell)
        and after[cell] == before[from.floor_mod(size)] + price(yarn, marks, slot, from, cell)
    })
    and every cell in 0..size {
      every to in cell..=cell + size {
        if can_move(yarn, cell, to) {
          after[to.floor_mod(size)] <= before[cell] + price(yarn, marks, slot, cell, to)
        }
      }
    }
}

spec fn is_search(blanket: Blanket, marks: Marks, tables: [[Int]], history: [List<u8>]) -> Bool {
  size = blanket.yarn.size()
  tables.size == history.size + 1
    and (every table in tables { table.size == size })
    and (every moves in history { moves.size == size })
    and (every cell, cost in tables[0] {
      cost == if cell == (blanket.start - 1).floor_mod(size) { 0 } else { out_of_reach }
    })
    and every slot, moves in history {
      is_layer(blanket.yarn, marks, slot, tables[slot], tables[slot + 1], moves)
    }
}

spec fn is_traced(blanket: Blanket, history: [List<u8>], positions: [Int]) -> Bool {
  positions.size == history.size and every slot, position in positions {
    position_before(blanket, positions, slot) == came_from(blanket.yarn, history[slot], position)
  }
}

// A move can be made in any repeat, and is never longer than one.
proof fn moves_come_again(yarn: Yarn, from: Int, to: Int, again: Int) {
  require can_move(yarn, from, to) and (again - from).floor_mod(yarn.size()) == 0
  claim can_move(yarn, again, again + (to - from))
    and yarn.dyed(again + (to - from)) == yarn.dyed(to)
  claim from <= to <= from + yarn.size()

  prove every at in again..=again + max(to - from, 1) {
    yarn.dyed(at) == yarn.dyed(at - again + from)
  }

  if to > from + yarn.size() { long_color_is_solid(yarn, from) }
}

proof fn makes_a_layer(
  yarn: Yarn,
  marks: Marks,
  slot: Int,
  slips: [u8],
  before: [Int],
  uncharged: [Int],
  after: [Int],
  moves: [u8],
) {
  spec size = yarn.size()

  require before.size == size
    and after.size == size
    and has_advanced(before, slips, uncharged, moves, size)
  require every cell, slip in slips { is_slip(yarn, cell, Int(slip)) }
  require every cell, cost in after {
    cost
      == uncharged[cell]
        + if goes_against(marks, slot, yarn.cells[cell]) { cost_of_ignoring } else { 0 }
  }

  claim is_layer(yarn, marks, slot, before, after, moves)

  prove every cell in 0..size { can_move(yarn, cell - moves[cell], cell) } by {
    spec from = (cell - moves[cell]).floor_mod(size)
    moves_come_again(yarn, from, from + moves[cell], cell - moves[cell])
  }

  prove every cell in 0..size {
    every to in cell..=cell + size {
      if can_move(yarn, cell, to) {
        after[to.floor_mod(size)] <= before[cell] + price(yarn, marks, slot, cell, to)
      }
    }
  }
}

proof fn layer_bounds(
  yarn: Yarn,
  marks: Marks,
  slot: Int,
  before: [Int],
  after: [Int],
  moves: [u8],
  from: Int,
  to: Int,
) {
  spec size = yarn.size()

  require is_layer(yarn, marks, slot, before, after, moves) and can_move(yarn, from, to)

  claim after[to.floor_mod(size)]
    <= before[from.floor_mod(size)] + price(yarn, marks, slot, from, to)

  spec cell = from.floor_mod(size)
  moves_come_again(yarn, from, to, cell)
  prove (cell + (to - from)).floor_mod(size) == to.floor_mod(size)
}

proof fn layer_traces(
  yarn: Yarn,
  marks: Marks,
  slot: Int,
  before: [Int],
  after: [Int],
  moves: [u8],
  to: Int,
) {
  spec (size, from) = (yarn.size(), came_from(yarn, moves, to))

  require is_layer(yarn, marks, slot, before, after, moves)

  claim can_move(yarn, from, to)
  claim after[to.floor_mod(size)]
    == before[from.floor_mod(size)] + price(yarn, marks, slot, from, to)

  spec cell = to.floor_mod(size)
  moves_come_again(yarn, cell - moves[cell], cell, from)
  prove (cell - moves[cell]).floor_mod(size) == from.floor_mod(size)
}

proof fn no_reading_beats_the_table(
  blanket: Blanket,
  marks: Marks,
  tables: [[Int]],
  history: [List<u8>],
  other: [Int],
  slots: Int,
) {
  require is_search(blanket, marks, tables, history) and is_reading(blanket, other)
  require 0 <= slots <= history.size and slots <= other.size
  claim tables[slots][position_before(blanket, other, slots).floor_mod(blanket.yarn.size())]
    <= total(blanket, marks, other, slots)

  if slots > 0 {
    spec slot = slots - 1
    no_reading_beats_the_table(blanket, marks, tables, history, other, slot)
    layer_bounds(
      blanket.yarn,
      marks,
      slot,
      tables[slot],
      tables[slots],
      history[slot],
      position_before(blanket, other, slot),
      other[slot],
    )
  }
}

proof fn trace_matches_the_table(
  blanket: Blanket,
  marks: Marks,
  tables: [[Int]],
  history: [List<u8>],
  positions: [Int],
  slots: Int,
) {
  require is_search(blanket, marks, tables, history) and is_traced(blanket, history, positions)
  require 0 <= slots <= history.size
  claim tables[slots][position_before(blanket, positions, slots).floor_mod(blanket.yarn.size())]
    == total(blanket, marks, positions, slots)

  if slots > 0 {
    spec slot = slots - 1
    trace_matches_the_table(blanket, marks, tables, history, positions, slot)
    layer_traces(
      blanket.yarn,
      marks,
      slot,
      tables[slot],
      tables[slots],
      history[slot],
      positions[slot],
    )
  }
}

proof fn cheapest_trace_is_cheapest(
  blanket: Blanket,
  marks: Marks,
  tables: [[Int]],
  history: [List<u8>],
  positions: [Int],
) {
  spec slots = history.size

  require is_search(blanket, marks, tables, history) and is_traced(blanket, history, positions)
  require every cost in tables[slots] {
    tables[slots][position_before(blanket, positions, slots).floor_mod(blanket.yarn.size())] <= cost
  }

  claim is_reading(blanket, positions) and is_cheapest(blanket, marks, positions)

  prove every slot, position in positions {
    can_move(blanket.yarn, position_before(blanket, positions, slot), position)
  } by {
    layer_traces(blanket.yarn, marks, slot, tables[slot], tables[slot + 1], history[slot], position)
  }

  trace_matches_the_table(blanket, marks, tables, history, positions, slots)
  prove every other: List<Int> {
    if other.size >= slots and is_reading(blanket, other) {
      total(blanket, marks, positions, slots) <= total(blanket, marks, other, slots)
    }
  } by {
    no_reading_beats_the_table(blanket, marks, tables, history, other, slots)
  }
}

proof fn total_splits(blanket: Blanket, marks: Marks, positions: [Int], slots: Int) {
  spec missed = range_list(0, slots)
    .count(slot => goes_against(marks, slot, blanket.yarn.dyed(positions[slot])))
  spec slipped = range_list(0, slots)
    .sum(slot => (positions[slot] - position_before(blanket, positions, slot) - 1).abs())

  require is_reading(blanket, positions) and 0 <= slots <= positions.size

  claim total(blanket, marks, positions, slots) == missed * cost_of_ignoring + slipped
  claim 0 <= slipped <= slots * 96

  if slots > 0 {
    spec from = position_before(blanket, positions, slots - 1)
    total_splits(blanket, marks, positions, slots - 1)
    moves_come_again(blanket.yarn, from, positions[slots - 1], from)
  }
}

proof fn total_only_grows(
  blanket: Blanket,
  marks: Marks,
  positions: [Int],
  fewer: Int,
  slots: Int,
) {
  require 0 <= fewer <= slots <= positions.size
  claim total(blanket, marks, positions, fewer) <= total(blanket, marks, positions, slots)

  if fewer < slots {
    total_only_grows(blanket, marks, positions, fewer, slots - 1)
  }
}

// Even work after the last mark costs nothing.
spec fn carries_on(blanket: Blanket, marks: Marks, marked: [Int], positions: [Int]) -> Bool {
  marked.size <= positions.size
    and positions[..marked.size] == marked
    and every slot in marked.size..positions.size {
      not marks.has(slot) and positions[slot] == position_before(blanket, positions, slot) + 1
    }
}

proof fn even_work_is_free(
  blanket: Blanket,
  marks: Marks,
  marked: [Int],
  positions: [Int],
  slots: Int,
) {
  require carries_on(blanket, marks, marked, positions) and 0 <= slots <= positions.size
  claim total(blanket, marks, positions, slots)
    == total(blanket, marks, marked, min(slots, marked.size))

  if slots > 0 {
    even_work_is_free(blanket, marks, marked, positions, slots - 1)
  }
}

proof fn even_work_keeps_it_best(blanket: Blanket, marks: Marks, marked: [Int], positions: [Int]) {
  require carries_on(blanket, marks, marked, positions) and positions.size <= max_slots
  require is_reading(blanket, marked) and is_cheapest(blanket, marks, marked)
  claim is_best_reading(blanket, marks, positions)

  even_work_is_free(blanket, marks, marked, positions, positions.size)
  total_splits(blanket, marks, positions, positions.size)
  prove every other: List<Int> {
    if other.size == positions.size and is_reading(blanket, other) {
      is_as_good(blanket, marks, positions, other)
    }
  } by {
    total_only_grows(blanket, marks, other, marked.size, other.size)
    total_splits(blanket, marks, other, other.size)
  }
}

proof fn plan_is_best(blanket: Blanket, marks: Marks, positions: [Int], planned: List<Int>) {
  require is_best_reading(blanket, marks, positions) and planned.size == positions.size
  require every slot, position in planned {
    position == blanket.start + slot and not goes_against(marks, slot, blanket.yarn.dyed(position))
  }

  claim every slot, position in positions { position == blanket.start + slot }

  prove is_reading(blanket, planned)
    and marks_missed(blanket, marks, planned) == 0
    and stitches_slipped(blanket, planned) == 0

  without_slips_it_is_the_plan(blanket, positions, positions.size)
}

proof fn without_slips_it_is_the_plan(blanket: Blanket, positions: [Int], slots: Int) {
  spec slipped = range_list(0, slots)
    .sum(slot => (positions[slot] - position_before(blanket, positions, slot) - 1).abs())

  require 0 <= slots <= positions.size

  claim slipped > 0
    or (slipped == 0 and every slot in 0..slots { positions[slot] == blanket.start + slot })

  if slots > 0 { without_slips_it_is_the_plan(blanket, positions, slots - 1) }
}
