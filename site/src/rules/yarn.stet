// One painted repeat of a yarn. A position counts cells along the endless yarn that it stands for.
import json { Json }

part proofs/yarn

pub const shade_count = 8
pub const max_cells = 96

// One of the paint pots, by its place in the palette.
pub type Shade = Int where 0 <= it < shade_count

// A place in the painted repeat.
pub type Cell = Int where 0 <= it < max_cells

// Each cell is the yarn that makes one stitch.
pub data Yarn { cells: List<Shade> } where 1 <= cells.size <= max_cells
pub Yarn is Json

// A stretch of one color.
pub data Run { shade: Shade, from: Int, length: Int }

pub fn all_shades() -> List<Shade> { List.filled_by(shade_count, shade => Shade(shade)) }

pub fn Yarn.size(self) -> Int { @cells.size }

// What the claims mean by the yarn's color at a position, however far along that is.
pub spec fn Yarn.dyed(self, position: Int) -> Shade { @cells[position.floor_mod(@cells.size)] }

pub spec fn Yarn.has_one_color(self) -> Bool {
  every shade in @cells { shade == @cells[0] }
}

// Whether the positions `from..to` are all one color.
pub spec fn Yarn.is_plain(self, from: Int, to: Int) -> Bool {
  every position in from..to { @dyed(position) == @dyed(from) }
}

// Whether `to` is where the color at `from` gives way to the next.
pub spec fn Yarn.lasts_until(self, from: Int, to: Int) -> Bool {
  from < to and @is_plain(from, to) and @dyed(to) != @dyed(from)
}

// How many stitches there are of the color at a position, from there on.
pub spec fn Yarn.stitches_left(self, position: Int) -> Int {
  opaque

  claim result >= 1 and (@has_one_color() or @lasts_until(position, position + result))

  found = range_list(1, @size()).find_where(ahead => @dyed(position + ahead) != @dyed(position))
  prove every at in position + 1..position + (found else @size() - 1) + 1 {
    @dyed(at) == @dyed(position)
  } by {
    prove range_list(1, @size())[at - position - 1] == at - position
  }

  prove if found is none { @has_one_color() } by { long_color_is_solid(self, position) }
  (found else @size() - 1) + 1
}

// Whether this is a whole stretch of one color, with another on each side of it.
pub spec fn Yarn.has_run(self, run: Run) -> Bool {
  @dyed(run.from) == run.shade
    and @dyed(run.from - 1) != run.shade
    and @lasts_until(run.from, run.from + run.length)
}

// Whether some color lasts more than a stitch, so that it could be made shorter.
pub spec fn Yarn.has_long_run(self) -> Bool {
  any run: Run { @has_run(run) and run.length > 1 }
}

pub fn Yarn.shade_at(self, position: Int) -> Shade {
  claim result == @dyed(position)

  @cells[position.floor_mod(@cells.size)]
}

pub fn Yarn.is_solid(self) -> Bool {
  claim result == @has_one_color()

  @cells.all(shade => shade == @cells[0])
}

// The colors that the yarn has, in the order of their pots.
pub fn Yarn.shades(self) -> List<Shade> { all_shades().filter(shade => @cells.has(shade)) }

pub fn Yarn.repeats_after(self, shift: Int) -> Bool {
  claim result == (every cell in 0..@size() { @dyed(cell + shift) == @dyed(cell) })

  for cell in 0..@size() {
    if @shade_at(cell + shift) != @shade_at(cell) { return false }
  }

  true
}

// The true length of the repeat, which is less than its size if it was painted twice over.
pub fn Yarn.period(self) -> Int {
  claim 1 <= result <= @size()
  claim every cell in 0..@size() { @dyed(cell + result) == @dyed(cell) }
  claim every shift in 1..result {
    any cell in 0..@size() { @dyed(cell + shift) != @dyed(cell) }
  }

  for shift in 1..@size() {
    if @repeats_after(shift) { return shift }
  }

  @size()
}

// The whole stretch of color round a position, which may cross the ends of the painted repeat.
pub fn Yarn.run_at(self, position: Int) -> Run {
  claim result.shade == @dyed(position) and 1 <= result.length <= @size()
  claim result.from <= position < result.from + result.length
  claim @has_one_color() or @has_run(result)

  shade = @shade_at(position)
  var from = position, to = position + 1
  while to - from < @size() and @shade_at(from - 1) == shade { from -= 1 }

  while to - from < @size() and @shade_at(to) == shade { to += 1 }

  prove if to - from == @size() { @has_one_color() } by { long_color_is_solid(self, from) }

  Run { shade, from, length: to - from }
}

// The runs of one repeat, where a color that's split between its two ends counts once.
pub fn Yarn.runs(self) -> List<Run> {
  claim result.size > 0
  claim every run in result {
    0 <= run.from < @size() and 1 <= run.length <= @size() and run.shade == @dyed(run.from)
  }

  claim @has_one_color() or every run in result { @has_run(run) }
  claim every other: Run {
    if @has_run(other) {
      any run in result { run.shade == other.shade and run.length == other.length }
    }
  }

  claim every shade in @cells {
    any run in result { run.shade == shade }
  }

  var runs = runs_of(@cells)
  if runs.size > 1 and @cells.first() == @cells.last() {
    spec split = runs
    proof ends_join_up(self, runs[0].length, runs[runs.size - 1].from)
    runs[runs.size - 1].length += runs[0].length
    _ = runs.remove(0)
    prove every i in 1..split.size {
      runs[i - 1].from == split[i].from and runs[i - 1].shade == split[i].shade
    }

    prove runs[runs.size - 1].shade == split[0].shade
    prove every i in 0..runs.size - 1 {
      runs[i] == split[i + 1] and runs[i].from + runs[i].length < @size() and runs[i].from > 0
    }

    prove every i in 0..runs.size - 1 { @has_run(runs[i]) }
    prove @has_run(runs[runs.size - 1])
  }

  prove @has_one_color() or every run in runs { @has_run(run) }
  prove every cell in 0..@size() {
    if @dyed(cell - 1) != @dyed(cell) {
      any run in runs { run.from == cell }
    }
  }

  prove every other: Run {
    if @has_run(other) {
      any run in runs { run.shade == other.shade and run.length == other.length }
    }
  } by {
    run_is_listed(self, runs, other)
  }

  runs
}

// Whether `from..to` is all one color, and has no more of it on either side.
pub spec fn is_stretch(shades: [Shade], from: Int, to: Int) -> Bool {
  0 <= from < to <= shades.size
    and (every at in from..to { shades[at] == shades[from] })
    and (from == 0 or shades[from - 1] != shades[from])
    and (to == shades.size or shades[to] != shades[from])
}

// Groups stitches by color, as a written pattern does.
pub fn runs_of(shades: [Shade]) -> List<Run> {
  claim result.sum(run => run.length) == shades.size
  claim every run in result {
    is_stretch(shades, run.from, run.from + run.length) and run.shade == shades[run.from]
  }

  // Each run begins where the last one ended, and no stitch is left out.
  claim every i, run in result {
    run.from == if i == 0 { 0 } else { result[i - 1].from + result[i - 1].length }
  }

  claim if result.last() is some(run) { run.from + run.length == shades.size }
  claim every at in 0..shades.size {
    any run in result { run.from <= at < run.from + run.length }
  }

  var runs = List<Run>(), from = 0
  for at, shade in shades {
    invariant runs.sum(run => run.length) == from and (at < shades.size or from == at)
    invariant 0 <= from <= at and every other in from..at { shades[other] == shades[at] }

    invariant from == if runs.last() is some(run) { run.from + run.length } else { 0 }
    invariant every other in 0..from {
      any run in runs { run.from <= other < run.from + run.length }
    }

    if at + 1 == shades.size or shades[at + 1] != shade {
      runs.push(Run { shade, from, length: at + 1 - from })
      from = at + 1
    }
  }

  runs
}

// Returns the smallest move, forward or back, that comes to the same place in a repeat.
pub fn nearest_shift(shift: Int, repeat: Int) -> Int {
  require repeat > 0
  claim (shift - result).floor_mod(repeat) == 0
  claim 2 * result.abs() <= repeat

  forward = shift.floor_mod(repeat)
  if 2 * forward > repeat { forward - repeat } else { forward }
}
