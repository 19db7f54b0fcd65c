// What a yarn does at each width, and where to start so that the design is centered.
//
// Every second row is worked in the same direction, so the colors move by a fixed step from each
// row to the one two above it. With no step they stack into stripes. A small step leans the
// leftward rows one way and the rightward rows the other, and they cross in diamonds.
import ./fold { Blanket, Fold, Row, Width, max_width, min_width }
import ./yarn {
  Cell, Run, Shade, Yarn, nearest_shift, run_comes_again, whole_periods_change_nothing,
}

pub table Look | label: Str {
  diamonds     | "Diamonds"
  stripes      | "Stripes"
  scatter      | "Scatter"
}

// How far along the yarn each stitch is from the one two rows below it, ignoring whole repeats.
pub fn step_of(yarn: Yarn, fold: Fold) -> Int { nearest_shift(2 * fold.stride(), yarn.period()) }

// Whether the colors are so long that, on average, each one fills a row.
pub fn makes_bands(yarn: Yarn, fold: Fold) -> Bool {
  yarn.runs().size * fold.stride() <= yarn.size()
}

// How many times the colors come round in the painted repeat, give or take a stitch. Colors that
// come round every ten and a half stitches have to be painted twice, but the eye sees each lap.
fn laps_of(yarn: Yarn) -> Int {
  runs = yarn.runs()
  for laps in reverse 2..=runs.size {
    if runs.size % laps == 0 and are_laps_alike(runs, yarn.size(), laps) { return laps }
  }

  1
}

// Whether each color comes again in every later lap, less than a stitch and a half from where it's
// due. Painting in whole stitches can put it that far out.
fn are_laps_alike(runs: [Run], cells: Int, laps: Int) -> Bool {
  runs_a_lap = runs.size / laps
  for at, run in runs {
    for later in 1..laps - at / runs_a_lap {
      again = runs[at + later * runs_a_lap]
      is_on_time = 2 * (laps * (again.from - run.from) - later * cells).abs() < 3 * laps
      if again.shade != run.shade or not is_on_time { return false }
    }
  }

  true
}

// How far the colors seem to move every two rows, as the fraction `stitches / laps`.
pub data SeenStep { stitches: Int, laps: Int }

pub fn seen_step(yarn: Yarn, fold: Fold) -> SeenStep {
  laps = laps_of(yarn)
  SeenStep { stitches: nearest_shift(2 * fold.stride() * laps, yarn.size()).abs(), laps }
}

pub fn look_of(yarn: Yarn, fold: Fold) -> Look {
  step = seen_step(yarn, fold)
  if yarn.is_solid() or step.stitches == 0 or makes_bands(yarn, fold) { return :stripes }
  if joins_up(yarn, step) { :diamonds } else { :scatter }
}

// Whether the eye joins steps of this size into diamonds. The limits were chosen by looking.
fn joins_up(yarn: Yarn, step: SeenStep) -> Bool {
  colors_touch = step.stitches * yarn.runs().size <= step.laps * yarn.size()

  // Steps of up to two stitches climb steeply, and wider ones need more to a lap to read as a line.
  fewest_steps = if step.stitches <= 2 * step.laps { 4 } else { 7 }
  colors_touch and step.stitches * fewest_steps <= yarn.size()
}

// Whether the design is its own mirror image, give or take a row. That takes rows of about a whole
// number of repeats. With half a repeat over, the two edges show opposite parts of the repeat.
pub fn is_mirrored(yarn: Yarn, fold: Fold) -> Bool {
  2 * nearest_shift(fold.stride(), yarn.period()) == step_of(yarn, fold)
}

// In a mirrored design each row is the one below it, reflected and moved by half a step. That's so
// wherever the yarn is started.
pub proof fn mirrored_rows_reflect(blanket: Blanket, row: Int, column: Int) {
  spec width = blanket.fold.width
  spec half_step = step_of(blanket.yarn, blanket.fold) / 2
  spec opposite = width - 1 - column + if row % 2 == 0 { half_step } else { -half_step }

  require is_mirrored(blanket.yarn, blanket.fold)
  require 0 < row < blanket.fold.rows and 0 <= column < width and 0 <= opposite < width

  claim blanket.rows()[row].left_to_right()[column]
    == blanket.rows()[row - 1].left_to_right()[opposite]

  spec along = if row % 2 == 0 { width - 1 - column } else { column }
  spec position = blanket.start + row * blanket.fold.stride() + along
  whole_periods_change_nothing(blanket.yarn, position - blanket.fold.stride() + half_step, position)
}

// Whether one edge has a color in this row that the other edge doesn't have within a row of it.
pub spec fn is_unmatched(rows: [Row], at: Int, edge: Int, other_edge: Int) -> Bool {
  shade = rows[at].left_to_right()[edge]
  every near in at - 1..=at + 1 { rows[near].left_to_right()[other_edge] != shade }
}

// The first and last rows are left out, since their match may be just beyond the blanket.
pub fn edges_differ(blanket: Blanket) -> Bool {
  spec rows = blanket.rows()
  spec last = blanket.fold.width - 1
  claim result == any at in 1..rows.size - 1 {
    is_unmatched(rows, at, 0, last) or is_unmatched(rows, at, last, 0)
  }

  right = blanket.fold.width - 1
  for row in 1..blanket.fold.rows - 1 {
    if stands_alone(blanket, row, 0, right) or stands_alone(blanket, row, right, 0) { return true }
  }

  false
}

fn stands_alone(blanket: Blanket, row: Int, edge: Int, other_edge: Int) -> Bool {
  require 0 < row < blanket.fold.rows - 1
  require 0 <= edge < blanket.fold.width and 0 <= other_edge < blanket.fold.width
  claim result == is_unmatched(blanket.rows(), row, edge, other_edge)

  shade = blanket.shade_at(row, edge)
  [row - 1, row, row + 1].all(near => blanket.shade_at(near, other_edge) != shade)
}

// Whether to say that the left and right edges match. Being mirrored isn't enough, since an edge
// moves a step along the yarn every two rows, and can pass over a color that's shorter than that.
pub fn edges_match(blanket: Blanket) -> Bool {
  spec rows = blanket.rows()
  spec last = blanket.fold.width - 1
  claim result
    == (is_mirrored(blanket.yarn, blanket.fold) and every at in 1..rows.size - 1 {
      not is_unmatched(rows, at, 0, last) and not is_unmatched(rows, at, last, 0)
    })

  is_mirrored(blanket.yarn, blanket.fold) and not edges_differ(blanket)
}

// Whether to warn that the edges cut the diamonds differently wherever the yarn is started. Half a
// repeat over isn't enough, since a repeat's two halves may be nearly alike, so this tries each
// start.
pub fn is_lopsided(yarn: Yarn, fold: Fold) -> Bool {
  claim result
    == (look_of(yarn, fold) == :diamonds
      and not is_mirrored(yarn, fold)
      and every start in 0..yarn.size() { edges_differ(Blanket { yarn, fold, start }) })

  if look_of(yarn, fold) != :diamonds or is_mirrored(yarn, fold) { return false }
  for start in 0..yarn.size() {
    if not edges_differ(Blanket { yarn: copy yarn, fold, start }) { return false }
  }

  true
}

// Sorts out the widths that give one look, from the narrowest to the widest.
pub fn widths_that_make(look: Look, yarn: Yarn, fold: Fold) -> List<Width> {
  claim every width: Width {
    result.has(width) == (look_of(yarn, Fold { ..fold, width }) == look)
  }

  var widths = List<Width>()
  for width in min_width..=max_width {
    if look_of(yarn, Fold { ..fold, width }) == look { widths.push(width) }
  }

  widths
}

// Whether a run is the longest of a color, or of any color if the yarn has none of that one.
pub spec fn is_feature(yarn: Yarn, shade: Shade, run: Run) -> Bool {
  yarn.has_run(run) and (run.shade == shade or not yarn.cells.has(shade)) and every other: Run {
    if yarn.has_run(other) and (other.shade == shade or not yarn.cells.has(shade)) {
      other.length <= run.length
    }
  }
}

pub fn feature_run(yarn: Yarn, shade: Shade) -> Run {
  claim 0 <= result.from < yarn.size() and 1 <= result.length <= yarn.size()
  claim yarn.has_one_color() or is_feature(yarn, shade, result)

  yarn.runs().max_by(run => (run.shade == shade, run.length)) else panic("a yarn has a run")
}

// Whether the middle stitch of the middle row comes from the middle of that longest run.
pub spec fn is_centered(blanket: Blanket, shade: Shade) -> Bool {
  fold = blanket.fold
  middle = blanket.start + fold.rows / 2 * fold.stride() + fold.width / 2
  blanket.yarn.has_one_color() or any run: Run {
    run.from + run.length / 2 == middle and is_feature(blanket.yarn, shade, run)
  }
}

// Returns the start that puts a cell on the middle stitch of the middle row.
fn centered_start(yarn: Yarn, fold: Fold, cell: Cell) -> Cell {
  claim never panics
  claim result < yarn.size()
  claim (result + fold.rows / 2 * fold.stride() + fold.width / 2 - cell).floor_mod(yarn.size()) == 0

  (cell - (fold.rows / 2 * fold.stride() + fold.width / 2)).floor_mod(yarn.size())
}

// Returns the start that puts the middle of a color in the middle of the blanket.
pub fn start_to_center(yarn: Yarn, fold: Fold, shade: Shade) -> Cell {
  claim result < yarn.size() and is_centered(Blanket { yarn, fold, start: result }, shade)

  run = feature_run(yarn, shade)
  start = centered_start(yarn, fold, (run.from + run.length / 2) % yarn.size())
  spec from = start + fold.rows / 2 * fold.stride() + fold.width / 2 - run.length / 2
  prove yarn.has_one_color() or is_feature(yarn, shade, Run { ..run, from }) by {
    if not yarn.has_one_color() { run_comes_again(yarn, run, from) }
  }

  start
}
