// Finds her place again in a yarn that has been repainted.
import diff
import ./yarn { Cell, Run, Shade, Yarn, nearest_shift, run_comes_again, runs_of }

// Whether a place is in the same color as one in the earlier yarn, with as many stitches of it
// left, or else at the first stitch of a run that's too short for that.
pub spec fn is_like_place(yarn: Yarn, place: Int, earlier: Yarn, cell: Int) -> Bool {
  shade = earlier.dyed(cell)
  (left, had_left) = (yarn.stitches_left(place), earlier.stitches_left(cell))
  yarn.dyed(place) == shade
    and (yarn.has_one_color()
      or earlier.has_one_color()
      or left == had_left
      or (left < had_left and yarn.dyed(place - 1) != shade))
}

// Where a cell of the earlier yarn comes in a repainted one. If its color is gone, that's just the
// cell with the same number.
pub fn same_place_in(yarn: Yarn, earlier: Yarn, cell: Cell) -> Cell {
  require cell < earlier.size()
  claim result < yarn.size()
  claim if yarn == earlier { result == cell }
  claim if yarn.cells.has(earlier.dyed(cell)) { is_like_place(yarn, result, earlier, cell) }

  if yarn == earlier { return cell }
  within = cell_of_her_run(yarn, earlier, cell) else return cell % yarn.size()
  like_place(yarn, within, earlier, cell)
}

// Some cell of the run that has taken the place of the one at `cell`.
fn cell_of_her_run(yarn: Yarn, earlier: Yarn, cell: Cell) -> Int? {
  require cell < earlier.size()
  claim match result {
    some(found) => yarn.dyed(found) == earlier.dyed(cell)
    none => not yarn.cells.has(earlier.dyed(cell))
  }

  // If only the lengths have changed, it has the same place in the order.
  (before, after) = (runs_of(earlier.cells), runs_of(yarn.cells))
  if before.map(run => run.shade) == after.map(run => run.shade) {
    at = before.find_where(run => cell < run.from + run.length) else panic("a cell is in a run")
    return after[at].from
  }

  // Cells may have come or gone on either side of hers, so nearness counts from both ends.
  order = colors_from(earlier, cell)
  from_end = cell + yarn.size() - earlier.size()
  best = try after.filter(run => run.shade == earlier.cells[cell]).min_by(run => {
    place = like_place(yarn, run.from, earlier, cell)
    unlike = diff.items(order, colors_from(yarn, place)).count(it => it is not :same(_, _))
    (unlike, min(distance(yarn, place, cell), distance(yarn, place, from_end)))
  })

  best.from
}

fn distance(yarn: Yarn, one: Int, other: Int) -> Int {
  nearest_shift(one - other, yarn.size()).abs()
}

// The colors of one repeat in the order that they come, beginning with the one at a cell.
fn colors_from(yarn: Yarn, cell: Int) -> List<Shade> {
  from = yarn.run_at(cell).from
  runs_of(List.filled_by(yarn.size(), at => yarn.shade_at(from + at))).map(run => run.shade)
}

// The cell of the run round `within` that leaves as many stitches of it as she had, or its first.
fn like_place(yarn: Yarn, within: Int, earlier: Yarn, cell: Int) -> Cell {
  claim result < yarn.size()
  claim if yarn.dyed(within) == earlier.dyed(cell) { is_like_place(yarn, result, earlier, cell) }

  (run, hers) = (yarn.run_at(within), earlier.run_at(cell))

  // The color of a solid yarn never ends.
  left = if earlier.is_solid() { run.length } else { hers.from + hers.length - cell }
  skipped = max(run.length - left, 0)
  place = (run.from + skipped).floor_mod(yarn.size())
  prove yarn.has_one_color() or yarn.has_run(Run { ..run, from: place - skipped }) by {
    if not yarn.has_one_color() { run_comes_again(yarn, run, place - skipped) }
  }

  place
}
