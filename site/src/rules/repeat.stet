// How many rows it takes for a blanket to repeat itself.
import ./fold { Blanket, Fold }
import ./yarn { Yarn }

// The fewest rows after which the yarn is back in step, and heading the same way across the work.
pub fn repeat_height(yarn: Yarn, fold: Fold) -> Int {
  claim 2 <= result <= 2 * yarn.size() and result % 2 == 0
  claim every cell in 0..yarn.size() { yarn.dyed(cell + result * fold.stride()) == yarn.dyed(cell) }

  for pairs in 1..yarn.size() {
    if yarn.repeats_after(2 * pairs * fold.stride()) { return 2 * pairs }
  }

  // This many rows use a whole number of repeats, whatever their width.
  proof whole_repeats_change_nothing(yarn, 2 * fold.stride())
  2 * yarn.size()
}

// Any row is the same as the one a repeat height below it: its stitches, its turn and its
// direction.
pub proof fn repeat_height_is_exact(blanket: Blanket, row: Int) {
  spec height = repeat_height(blanket.yarn, blanket.fold)

  require 0 <= row and row + height < blanket.fold.rows

  claim blanket.rows()[row + height] == blanket.rows()[row]

  spec stride = blanket.fold.stride()
  prove every position: Int {
    blanket.yarn.dyed(position + height * stride) == blanket.yarn.dyed(position)
  } by {
    repeats_everywhere(blanket.yarn, height * stride, position)
  }
}

proof fn whole_repeats_change_nothing(yarn: Yarn, repeats: Int) {
  claim every position: Int {
    yarn.dyed(position + repeats * yarn.size()) == yarn.dyed(position)
  }
}

// A shift that leaves one repeat unchanged leaves all of the yarn unchanged.
proof fn repeats_everywhere(yarn: Yarn, shift: Int, position: Int) {
  require every cell in 0..yarn.size() { yarn.dyed(cell + shift) == yarn.dyed(cell) }
  claim yarn.dyed(position + shift) == yarn.dyed(position)

  whole_repeats_change_nothing(yarn, position.floor_div(yarn.size()))
}
