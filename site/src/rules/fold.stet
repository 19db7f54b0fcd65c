// Folds yarn back and forth into rows.
//
// A slot counts the yarn as it leaves the hook, a stitch's worth at a time. Each row takes `width`
// slots for its stitches, and then `turn` more for turning. Rows and stitches count from 0 here.
import json { Json }
import ./yarn { Cell, Shade, Yarn }

pub const min_width = 12
pub const max_width = 200
pub const max_rows = 240
pub const max_turn = 4
pub const max_slots = max_rows * (max_width + max_turn)

pub type Width = Int where min_width <= it <= max_width, "Choose from 12 to 200 stitches."
pub type RowCount = Int where 1 <= it <= max_rows, "Choose from 1 to 240 rows."
pub type Turn = Int where 0 <= it <= max_turn

pub data Fold { width: Width, turn: Turn, rows: RowCount }
pub Fold is Json

// Both lists are in the order that they're worked.
pub data Row { stitches: List<Shade>, turn: List<Shade>, is_leftward: Bool }

pub fn Fold.stride(self) -> Int { @width + @turn }

pub fn Fold.slots(self) -> Int { @rows * @stride() }

// The first row is worked from right to left, as in a crochet chart.
pub fn is_leftward(row: Int) -> Bool { row % 2 == 0 }

pub fn Fold.row_of(self, slot: Int) -> Int { slot / @stride() }

// Columns count from the left edge. A turn is beyond the edge at which its row ends.
pub fn Fold.column_of(self, slot: Int) -> Int {
  along = slot % @stride()
  if is_leftward(@row_of(slot)) { @width - 1 - along } else { along }
}

pub fn Fold.slot_at(self, row: Int, column: Int) -> Int? {
  require row >= 0
  claim if result is some(slot) { @row_of(slot) == row and @column_of(slot) == column }

  along = if is_leftward(row) { @width - 1 - column } else { column }
  if 0 <= along < @stride() { row * @stride() + along } else { none }
}

// Whether any of the slots `from..to` is used in turning.
pub fn Fold.has_turn_in(self, from: Int, to: Int) -> Bool {
  @turn > 0 and from % @stride() + (to - from) > @width
}

// Names a slot as a crocheter counts it.
pub fn Fold.place_of(self, slot: Int) -> Text {
  along = slot % @stride()
  "Row {@row_of(slot) + 1}, " + if along < @width { "stitch {along + 1}" } else { "in the turn" }
}

// Lays a strand into rows. Whatever its colors are, each row gets the same number of stitches.
pub fn Fold.lay(self, strand: [Shade]) -> List<Row> {
  require strand.size == @slots()
  claim result.size == @rows
  claim every at, row in result {
    row.stitches.size == @width and row.turn.size == @turn and row.is_leftward == (at % 2 == 0)
  }

  claim every at, row in result {
    every stitch, shade in row.stitches { shade == strand[at * @stride() + stitch] }
  }

  claim every at, row in result {
    every link, shade in row.turn { shade == strand[at * @stride() + @width + link] }
  }

  List.filled_by(@rows, at => {
    from = at * @stride()
    Row {
      stitches: strand[from..from + @width],
      turn: strand[from + @width..from + @stride()],
      is_leftward: is_leftward(at),
    }
  })
}

// The row as it's seen from the front of the blanket.
pub fn Row.left_to_right(self) -> List<Shade> {
  claim result.size == @stitches.size
  claim every column, shade in result {
    shade == @stitches[if @is_leftward { @stitches.size - 1 - column } else { column }]
  }

  if @is_leftward { @stitches.reversed() } else { @stitches }
}

// A blanket that's worked at a perfectly even tension. Its first stitch uses the cell at `start`.
pub data Blanket { yarn: Yarn, fold: Fold, start: Cell }

pub fn Blanket.rows(self) -> List<Row> {
  spec stride = @fold.width + @fold.turn
  claim result.size == @fold.rows
  claim every at, row in result {
    row.stitches.size == @fold.width
      and row.turn.size == @fold.turn
      and row.is_leftward == (at % 2 == 0)
  }

  // The stitches and the turns follow the yarn, with no cell left out or used twice.
  claim every at, row in result {
    every stitch, shade in row.stitches { shade == @yarn.dyed(@start + at * stride + stitch) }
  }

  claim every at, row in result {
    every link, shade in row.turn {
      shade == @yarn.dyed(@start + at * stride + @fold.width + link)
    }
  }

  @fold.lay(List.filled_by(@fold.slots(), slot => @yarn.shade_at(@start + slot)))
}

// The color of one stitch, where columns count from the left edge.
pub fn Blanket.shade_at(self, row: Int, column: Int) -> Shade {
  require 0 <= row < @fold.rows and 0 <= column < @fold.width
  claim result == @rows()[row].left_to_right()[column]

  along = if is_leftward(row) { @fold.width - 1 - column } else { column }
  @yarn.shade_at(@start + row * @fold.stride() + along)
}
