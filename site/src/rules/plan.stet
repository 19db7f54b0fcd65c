// Everything that's chosen before the first stitch.
import json { Json }
import ./design { edges_match, is_centered, look_of, start_to_center, step_of, widths_that_make }
import ./fold { Blanket, Fold, Width }
import ./foundation { cells_in_chains, chain_at, chains_use }
import ./measures { ChainCount, Measures, RepeatInches, SkeinYards }
import ./palette { Palette }
import ./yarn { Cell, Shade, Yarn }

part saved_plan

pub type Start = centered_on(shade: Shade) | at(cell: Cell)
pub Start is Json

pub type PerSwatch = Int where 4 <= it <= 40, "Choose from 4 to 40."

// How many stitches and rows there are in 4 inches, or 10 centimeters.
pub data Gauge { stitches: PerSwatch, rows: PerSwatch }
pub Gauge is Json

pub data Plan {
  palette: Palette,
  yarn: Yarn,
  fold: Fold,
  start: Start,
  gauge: Gauge,
  measures: Measures = Measures {},
}

// Measuring the yarn changes no stitch. So plans that differ only in that are of the same blanket.
pub fn Plan.without_measures(self) -> Plan { Plan { ..self, measures: Measures {} } }

// Whether a blanket is of this plan's yarn, and starts where the plan asks.
pub spec fn Plan.asks_for(self, blanket: Blanket) -> Bool {
  blanket.yarn == @yarn and blanket.start < @yarn.size() and match @start {
    :centered_on(shade) => is_centered(blanket, shade)
    :at(cell) => blanket.start == cell % @yarn.size()
  }
}

pub fn Plan.blanket(self) -> Blanket {
  claim result.fold == @fold and @asks_for(result)

  @blanket_for(@fold)
}

// Whichever of the yarn's colors she picks for the middle, that's the color of the middle stitch.
pub proof fn chosen_color_is_in_the_middle(plan: Plan, shade: Shade) {
  require plan.start == :centered_on(shade) and plan.yarn.cells.has(shade)

  claim plan.blanket().rows()[plan.fold.rows / 2].stitches[plan.fold.width / 2] == shade
}

// The same yarn folded another way, and centered afresh if the plan asks for that.
pub fn Plan.blanket_for(self, fold: Fold) -> Blanket {
  claim result.fold == fold and @asks_for(result)

  start = match @start {
    :centered_on(shade) => start_to_center(@yarn, fold, shade)
    :at(cell) => Cell(cell % @yarn.size())
  }

  Blanket { yarn: @yarn, fold, start }
}

// Of the widths with matching edges that make the tallest diamonds, this is the nearest to her own.
pub fn Plan.nearest_matching_width(self) -> Width? {
  claim if result is some(width) {
    look_of(@yarn, Fold { ..@fold, width }) == :diamonds
      and edges_match(@blanket_for(Fold { ..@fold, width }))
  }

  widths_that_make(:diamonds, @yarn, @fold)
    .filter(width => edges_match(@blanket_for(Fold { ..@fold, width })))
    .min_by(width => (step_of(@yarn, Fold { ..@fold, width }).abs(), (width - @fold.width).abs()))
}

// Tells someone who has the yarn in her hand where the first stitch comes.
pub fn Plan.how_to_start(self) -> Text {
  spec cell = @blanket().start
  claim if @yarn.has_one_color() { result == "Start row 1 anywhere." }
  claim @yarn.has_one_color() or any stitches in 1..=@yarn.size() {
    @yarn.lasts_until(cell, cell + stitches)
      and result
        == "Start row 1 at cell {cell + 1}, with {stitches.with_noun("stitch", "stitches")} of "
          + "{@palette.name(@yarn.cells[cell])} left before {@palette.name(@yarn.dyed(cell + stitches))}."
  }

  if @yarn.is_solid() { return "Start row 1 anywhere." }
  "Start row 1 at {@describe_cell(@blanket().start)}."
}

fn Plan.describe_cell(self, cell: Cell) -> Text {
  run = @yarn.run_at(cell)
  end = run.from + run.length
  left = (end - cell).with_noun("stitch", "stitches")
  (first, second) = (@palette.name(run.shade), @palette.name(@yarn.shade_at(end)))
  "cell {cell + 1}, with {left} of {first} left before {second}"
}

// The cells that the chains and their turn use. None are counted until she says what a repeat
// makes.
pub fn Plan.foundation_cells(self) -> Int {
  claim result >= 0
  claim match @measures.chains_a_repeat {
    some(chains) => chains_use(@yarn, @fold.width, chains, result - @fold.turn)
    none => result == 0
  }

  chains = @measures.chains_a_repeat else return 0
  cells_in_chains(@yarn, @fold.width, chains) + @fold.turn
}

// The cell at which the foundation begins.
fn Plan.chain_start(self) -> Cell {
  claim result < @yarn.size()
  claim (result + @foundation_cells()) % @yarn.size() == @blanket().start

  (@blanket().start - @foundation_cells()).floor_mod(@yarn.size())
}

pub fn Plan.how_to_chain(self) -> Text? {
  spec cell = @chain_start()
  claim (result is none) == (@measures.chains_a_repeat is none)
  claim if result is some(words) and @yarn.has_one_color() {
    words == "Begin the chain anywhere. Chain {@fold.width}, and turn."
  }

  claim if result is some(words) and not @yarn.has_one_color() {
    any stitches in 1..=@yarn.size() {
      @yarn.lasts_until(cell, cell + stitches)
        and words
          == "Begin the chain at cell {cell + 1}, with {stitches.with_noun("stitch", "stitches")} of "
            + "{@palette.name(@yarn.cells[cell])} left before {@palette.name(@yarn.dyed(cell + stitches))}. "
            + "Chain {@fold.width}, and turn."
    }
  }

  if @measures.chains_a_repeat is none { return none }
  place = if @yarn.is_solid() { "anywhere" } else { "at {@describe_cell(@chain_start())}" }
  "Begin the chain {place}. Chain {@fold.width}, and turn."
}

// Someone who begins at the cell that she's told, makes the chains and turns, and works on, gets
// the plan's stitches.
pub proof fn foundation_leads_into_row_1(
  plan: Plan,
  chains: ChainCount,
  cells: Int,
  row: Int,
  stitch: Int,
) {
  spec used = cells + plan.fold.turn

  require plan.measures.chains_a_repeat == chains
    and chains_use(plan.yarn, plan.fold.width, chains, cells)
  require 0 <= row < plan.fold.rows and 0 <= stitch < plan.fold.width

  claim (plan.chain_start() + used) % plan.yarn.size() == plan.blanket().start
  claim plan.yarn.dyed(plan.chain_start() + used + row * plan.fold.stride() + stitch)
    == plan.blanket().rows()[row].stitches[stitch]
}

// Names a slot as a crocheter counts it. Those of the foundation come before 0.
pub fn Plan.place_of(self, slot: Int) -> Text {
  if slot >= 0 { return @fold.place_of(slot) }
  if slot >= -@fold.turn { return "Foundation, in the turn" }
  chains = @measures.chains_a_repeat else panic("only a foundation that's counted has slots")
  "Foundation, chain {chain_at(@yarn, chains, @foundation_cells() + slot)}"
}

pub fn Plan.repeats_used(self) -> Int {
  spec cells = @foundation_cells() + @fold.rows * (@fold.width + @fold.turn)
  claim (result - 1) * @yarn.size() < cells <= result * @yarn.size()

  (@foundation_cells() + @fold.slots()).ceil_div(@yarn.size())
}

// The height of a row, where a stitch is 1 wide.
pub fn Gauge.row_height(self) -> F64 { F64(@stitches) / F64(@rows) }

pub fn Plan.size_in_inches(self) -> Text { "{@size_in(4.0)} in" }

pub fn Plan.size_in_centimeters(self) -> Text { "{@size_in(10.16)} cm" }

fn Plan.size_in(self, units_per_swatch: F64) -> Text {
  across = F64(@fold.width) / F64(@gauge.stitches) * units_per_swatch
  up = F64(@fold.rows) / F64(@gauge.rows) * units_per_swatch
  "{across.to_fixed(0)} × {up.to_fixed(0)}"
}
