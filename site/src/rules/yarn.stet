// One painted repeat of a yarn. A position counts cells along the endless yarn that it stands for.
import json { Json }

pub const shade_count = 8
pub const max_cells = 96

// One of the paint pots, by its place in the palette.
pub type Shade = Int where 0 <= it < shade_count

// A place in the painted repeat.
pub type Cell = Int where 0 <= it < max_cells

// Each cell is the yarn that makes one stitch.
pub data Yarn { cells: List<Shade> } where 1 <= cells.size <= max_cells
pub Yarn is Json

// A stretch of one color.
pub data Run { shade: Shade, from: Int, length: Int }

pub fn all_shades() -> List<Shade> { List.filled_by(shade_count, shade => Shade(shade)) }

pub fn Yarn.size(self) -> Int { @cells.size }

// What the claims mean by the yarn's color at a position, however far along that is.
pub spec fn Yarn.dyed(self, position: Int) -> Shade { @cells[position.floor_mod(@cells.size)] }

pub fn Yarn.shade_at(self, position: Int) -> Shade {
  claim result == @dyed(position)

  @cells[position.floor_mod(@cells.size)]
}

pub fn Yarn.is_solid(self) -> Bool { @cells.all(shade => shade == @cells[0]) }

// The colors that the yarn has, in the order of their pots.
pub fn Yarn.shades(self) -> List<Shade> { all_shades().filter(shade => @cells.has(shade)) }

pub fn Yarn.repeats_after(self, shift: Int) -> Bool {
  claim result == (every cell in 0..@size() { @dyed(cell + shift) == @dyed(cell) })

  for cell in 0..@size() {
    if @shade_at(cell + shift) != @shade_at(cell) { return false }
  }

  true
}

// The true length of the repeat, which is less than its size if it was painted twice over.
pub fn Yarn.period(self) -> Int {
  claim 1 <= result <= @size()

  for shift in 1..@size() {
    if @repeats_after(shift) { return shift }
  }

  @size()
}

// The whole stretch of color round a position, which may cross the ends of the painted repeat.
pub fn Yarn.run_at(self, position: Int) -> Run {
  shade = @shade_at(position)
  var from = position, to = position + 1
  while to - from < @size() and @shade_at(from - 1) == shade { from -= 1 }
  while to - from < @size() and @shade_at(to) == shade { to += 1 }

  Run { shade, from, length: to - from }
}

// The runs of one repeat, where a color that's split between its two ends counts once.
pub fn Yarn.runs(self) -> List<Run> {
  var runs = runs_of(@cells)
  if runs.size > 1 and @cells.first() == @cells.last() {
    runs[runs.size - 1].length += runs[0].length
    _ = runs.remove(0)
  }

  runs
}

// Groups stitches by color, as a written pattern does.
pub fn runs_of(shades: [Shade]) -> List<Run> {
  claim result.sum(run => run.length) == shades.size

  var runs = List<Run>(), from = 0
  for at, shade in shades {
    invariant runs.sum(run => run.length) == from and (at < shades.size or from == at)

    if at + 1 == shades.size or shades[at + 1] != shade {
      runs.push(Run { shade, from, length: at + 1 - from })
      from = at + 1
    }
  }

  runs
}

// Returns the smallest move, forward or back, that comes to the same place in a repeat.
pub fn nearest_shift(shift: Int, repeat: Int) -> Int {
  require repeat > 0
  claim (shift - result).floor_mod(repeat) == 0
  claim 2 * result.abs() <= repeat

  forward = shift.floor_mod(repeat)
  if 2 * forward > repeat { forward - repeat } else { forward }
}
