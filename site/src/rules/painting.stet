// The ways to change a painted repeat.
import ./yarn { Shade, Yarn, max_cells }

pub type RepeatSize = Int where 1 <= it <= max_cells, "Choose from 1 to 96 stitches."

// Paints every cell from one to the other, in either order. Cells past the end are left out.
pub fn painted(yarn: Yarn, from: Int, to: Int, shade: Shade) -> Yarn {
  cells = List.filled_by(yarn.size(), cell => {
    if min(from, to) <= cell <= max(from, to) { shade } else { yarn.cells[cell] }
  })

  Yarn { cells }
}

// Cuts the repeat short, or carries its last color on.
pub fn resized(yarn: Yarn, size: RepeatSize) -> Yarn {
  Yarn { cells: List.filled_by(size, cell => yarn.cells[min(cell, yarn.size() - 1)]) }
}

// Gives the color at a cell one more stitch, unless the repeat is as long as it can be.
pub fn lengthened(yarn: Yarn, cell: Int) -> Yarn {
  if_it_fits(yarn.cells[..cell + 1] + yarn.cells[cell..]) else yarn
}

// Takes a cell out, unless it's the only one.
pub fn shortened(yarn: Yarn, cell: Int) -> Yarn {
  if_it_fits(yarn.cells[..cell] + yarn.cells[cell + 1..]) else yarn
}

fn if_it_fits(take cells: List<Shade>) -> Yarn? {
  if 1 <= cells.size <= max_cells { Yarn { cells } } else { none }
}
