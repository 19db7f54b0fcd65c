// Everything that's chosen before the first stitch.
import json { Json }
import ./design { start_to_center }
import ./fold { Blanket, Fold }
import ./palette { Palette }
import ./yarn { Cell, Shade, Yarn }

pub type Start = centered_on(shade: Shade) | at(cell: Cell)
pub Start is Json

pub type PerSwatch = Int where 4 <= it <= 40, "Choose from 4 to 40."

// How many stitches and rows there are in 4 inches, or 10 centimeters.
pub data Gauge { stitches: PerSwatch, rows: PerSwatch }
pub Gauge is Json

pub data Plan { palette: Palette, yarn: Yarn, fold: Fold, start: Start, gauge: Gauge }
pub Plan is Json

pub fn Plan.blanket(self) -> Blanket { @blanket_for(@fold) }

// The same yarn folded another way, and centered afresh if the plan asks for that.
pub fn Plan.blanket_for(self, fold: Fold) -> Blanket {
  start = match @start {
    :centered_on(shade) => start_to_center(@yarn, fold, shade)
    :at(cell) => Cell(cell % @yarn.size())
  }

  Blanket { yarn: @yarn, fold, start }
}

// Tells someone who has the yarn in her hand where the first stitch comes.
pub fn Plan.how_to_start(self) -> Text {
  if @yarn.is_solid() { return "Start row 1 anywhere." }
  start = @blanket().start
  run = @yarn.run_at(start)
  end = run.from + run.length
  left = (end - start).with_noun("stitch", "stitches")
  (first, second) = (@palette.name(run.shade), @palette.name(@yarn.shade_at(end)))
  "Start row 1 at cell {start + 1}, with {left} of {first} left before {second}."
}

// The height of a row, where a stitch is 1 wide.
pub fn Gauge.row_height(self) -> F64 { F64(@stitches) / F64(@rows) }

pub fn Plan.size_in_inches(self) -> Text { "{@size_in(4.0)} in" }

pub fn Plan.size_in_centimeters(self) -> Text { "{@size_in(10.16)} cm" }

fn Plan.size_in(self, units_per_swatch: F64) -> Text {
  across = F64(@fold.width) / F64(@gauge.stitches) * units_per_swatch
  up = F64(@fold.rows) / F64(@gauge.rows) * units_per_swatch
  "{across.to_fixed(0)} × {up.to_fixed(0)}"
}
