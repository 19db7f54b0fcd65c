// The chain that row 1 is worked into, which comes from the same unbroken strand.
import ./fold { Width }
import ./measures { ChainCount }
import ./yarn { Yarn }

// Whether `cells` is the nearest whole number to what the chains use, with a half going up.
pub spec fn chains_use(yarn: Yarn, width: Int, chains_a_repeat: Int, cells: Int) -> Bool {
  (2 * cells - 1) * chains_a_repeat <= 2 * width * yarn.size() < (2 * cells + 1) * chains_a_repeat
}

// The cells that are used by a chain for each stitch of the width.
pub fn cells_in_chains(yarn: Yarn, width: Width, chains_a_repeat: ChainCount) -> Int {
  claim result >= 0
  claim every cells: Int {
    chains_use(yarn, width, chains_a_repeat, cells) == (cells == result)
  }

  (2 * width * yarn.size() + chains_a_repeat) / (2 * chains_a_repeat)
}

// The chain that's on the hook once some cells have been used, counting from 1.
pub fn chain_at(yarn: Yarn, chains_a_repeat: ChainCount, used: Int) -> Int {
  require used >= 0
  claim (result - 1) * yarn.size() <= used * chains_a_repeat < result * yarn.size()

  // However the cells were rounded, that's a chain that she makes.
  claim every width: Width {
    if used < cells_in_chains(yarn, width, chains_a_repeat) { 1 <= result <= width }
  }

  used * chains_a_repeat / yarn.size() + 1
}
