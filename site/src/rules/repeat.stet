// How many rows it takes for a blanket to repeat itself.
import ./fold { Blanket, Fold }
import ./yarn { Yarn, repeats_everywhere, whole_repeats_change_nothing }

// The fewest rows after which the yarn is back in step, and heading the same way across the work.
pub fn repeat_height(yarn: Yarn, fold: Fold) -> Int {
  claim 2 <= result <= 2 * yarn.size() and result % 2 == 0
  claim every cell in 0..yarn.size() { yarn.dyed(cell + result * fold.stride()) == yarn.dyed(cell) }
  claim every fewer in 1..result {
    fewer % 2 == 1
      or any cell in 0..yarn.size() { yarn.dyed(cell + fewer * fold.stride()) != yarn.dyed(cell) }
  }

  for pairs in 1..yarn.size() {
    if yarn.repeats_after(2 * pairs * fold.stride()) { return 2 * pairs }
  }

  // This many rows use a whole number of repeats, whatever their width.
  proof whole_repeats_change_nothing(yarn, 2 * fold.stride())
  2 * yarn.size()
}

// Any row is the same as the one a repeat height below it: its stitches, its turn and its
// direction.
pub proof fn repeat_height_is_exact(blanket: Blanket, row: Int) {
  spec height = repeat_height(blanket.yarn, blanket.fold)

  require 0 <= row and row + height < blanket.fold.rows

  claim blanket.rows()[row + height] == blanket.rows()[row]

  spec stride = blanket.fold.stride()
  prove every position: Int {
    blanket.yarn.dyed(position + height * stride) == blanket.yarn.dyed(position)
  } by {
    repeats_everywhere(blanket.yarn, height * stride, position)
  }
}

// The written pattern gives one repeat of rows, and says to work them over and over.
pub proof fn one_repeat_gives_every_row(blanket: Blanket, row: Int) {
  spec height = repeat_height(blanket.yarn, blanket.fold)

  require 0 <= row < blanket.fold.rows

  claim blanket.rows()[row] == blanket.rows()[row % height]

  if row >= height {
    repeat_height_is_exact(blanket, row - height)
    one_repeat_gives_every_row(blanket, row - height)
  }
}

// No smaller height gives the same rows, wherever the yarn is started. It can take a whole repeat
// of yarn to see that, and eight rows always hold one.
pub proof fn no_fewer_rows_would_do(blanket: Blanket, fewer: Int) {
  require 0 < fewer < repeat_height(blanket.yarn, blanket.fold)
  require fewer + 8 <= blanket.fold.rows

  claim any row in 0..8 { blanket.rows()[row + fewer] != blanket.rows()[row] }

  spec yarn = blanket.yarn
  spec stride = blanket.fold.stride()

  // After an odd number of rows the direction differs, and after an even one a color does.
  if fewer % 2 == 0 {
    prove every cell in 0..yarn.size() {
      if yarn.dyed(cell + fewer * stride) != yarn.dyed(cell) {
        any row in 0..8 { blanket.rows()[row + fewer] != blanket.rows()[row] }
      }
    } by {
      spec repeats = (cell - blanket.start).floor_div(yarn.size())
      whole_repeats_change_nothing(yarn, repeats)
      difference_shows(blanket, fewer, (cell - blanket.start).floor_mod(yarn.size()))
    }
  }
}

proof fn difference_shows(blanket: Blanket, fewer: Int, slot: Int) {
  spec stride = blanket.fold.stride()

  require 0 <= slot < 96 and 0 < fewer and fewer + 8 <= blanket.fold.rows
  require blanket.yarn.dyed(blanket.start + slot + fewer * stride)
    != blanket.yarn.dyed(blanket.start + slot)

  claim 0 <= slot / stride < 8
    and blanket.rows()[slot / stride + fewer] != blanket.rows()[slot / stride]
}
