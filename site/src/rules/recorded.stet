// The fixes that she has said she worked, which tell a recovery from a slip.
//
// Brushing can move a run of color to other stitches, or get the rows below it read as a whole
// repeat longer or shorter. So a fix knows its run by where that begins in the repeat, on whichever
// lap of the yarn is nearest to the stitch where she worked it.
import json { Json }
import ./changes { Change }
import ./yarn { Cell, Shade, Yarn, nearest_shift }

// `cell` is the first of the color that the fix changed.
pub data Recorded { fix: Change, cell: Cell }
pub Recorded is Json

// Whether a change is of the same run of color as a recorded fix, and by the same amount.
pub spec fn Recorded.is_for(self, yarn: Yarn, positions: [Int], change: Change) -> Bool {
  0 <= change.from < positions.size
    and 0 <= @fix.from < positions.size
    and change.shade == @fix.shade
    and change.extra == @fix.extra
    and (positions[change.from] - @cell).floor_mod(yarn.period()) == 0
    and -yarn.period() < 2 * (positions[change.from] - positions[@fix.from]) <= yarn.period()
}

pub fn slips_among(
  changes: [Change],
  recorded: [Recorded],
  yarn: Yarn,
  positions: [Int],
) -> List<Change> {
  claim every slip in result { changes.has(slip) }
  claim every change in changes {
    result.has(change) == not any record in recorded { record.is_for(yarn, positions, change) }
  }

  period = yarn.period()
  fixed = Set.of(recorded.filter_map(record => record.key_in(positions, period)))
  changes.filter(change => {
    begins = positions.get(change.from) else return true
    not fixed.has((begins, change.shade, change.extra))
  })
}

// The position at which the fix's run now begins, its color, and how much it was changed.
fn Recorded.key_in(self, positions: [Int], period: Int) -> (Int, Shade, Int)? {
  worked_at = try positions.get(@fix.from)
  (nearest_lap(@cell, worked_at, period), @fix.shade, @fix.extra)
}

fn nearest_lap(cell: Int, near: Int, period: Int) -> Int {
  require period > 0
  claim every position: Int {
    (position == result)
      == ((position - cell).floor_mod(period) == 0 and -period < 2 * (position - near) <= period)
  }

  near + nearest_shift(cell - near, period)
}
