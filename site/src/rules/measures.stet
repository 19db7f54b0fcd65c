// How long the yarn really is, in inches and in chains.
import ./yarn { Yarn }

const inches_a_yard = 36
const tail_inches = 12

pub const min_inches = 6
pub const max_inches = 600
pub const min_yards = 40
pub const max_yards = 2000
pub const min_chains = 10
pub const max_chains = 500

pub type RepeatInches = Int where min_inches <= it <= max_inches, "Choose from 6 to 600 inches."
pub type SkeinYards = Int where min_yards <= it <= max_yards, "Choose from 40 to 2,000 yards."
pub type ChainCount = Int where min_chains <= it <= max_chains, "Choose from 10 to 500 chains."

// What she has typed so far. None of it changes a stitch.
pub data Measures {
  repeat_inches: RepeatInches? = none,
  skein_yards: SkeinYards? = none,
  chains_a_repeat: ChainCount? = none,
}

// Takes each number that the newer measures have filled in, and keeps the others.
pub fn Measures.corrected_by(self, newer: Measures) -> Measures {
  claim result.repeat_inches == (newer.repeat_inches else @repeat_inches)
  claim result.skein_yards == (newer.skein_yards else @skein_yards)
  claim result.chains_a_repeat == (newer.chains_a_repeat else @chains_a_repeat)

  Measures {
    repeat_inches: newer.repeat_inches else @repeat_inches,
    skein_yards: newer.skein_yards else @skein_yards,
    chains_a_repeat: newer.chains_a_repeat else @chains_a_repeat,
  }
}

pub data Skein { repeat_inches: RepeatInches, yards: SkeinYards }

pub fn Measures.skein(self) -> Skein? {
  claim (result is none) == (@repeat_inches is none or @skein_yards is none)
  claim if result is some(skein) {
    @repeat_inches == skein.repeat_inches and @skein_yards == skein.yards
  }

  Skein { repeat_inches: try @repeat_inches, yards: try @skein_yards }
}

// Whether some cells, a repeat and 12 inches come to no more than the skein holds. Both sides are
// in inches, times the cells of a repeat.
pub spec fn Skein.lasts_for(self, yarn: Yarn, cells: Int) -> Bool {
  cells * @repeat_inches + (@repeat_inches + 12) * yarn.size() <= @yards * 36 * yarn.size()
}

// Whether that's what the skein is still good for after some cells, rounded down.
pub spec fn Skein.has_left(self, yarn: Yarn, used: Int, yards: Int) -> Bool {
  left = (@good_for(yarn) - used) * @repeat_inches
  0 <= yards * 36 * yarn.size() <= left < (yards + 1) * 36 * yarn.size()
}

// How many whole cells are left, after the tails and the repeat that's wound off to find the place.
pub fn Skein.good_for(self, yarn: Yarn) -> Int {
  claim every cells: Int { @lasts_for(yarn, cells) == (cells <= result) }

  // So it always reaches another change of color.
  claim result >= yarn.size()

  (@yards * inches_a_yard - @repeat_inches - tail_inches) * yarn.size() / @repeat_inches
}

// The whole yards that it's still good for, once some cells have been used.
pub fn Skein.yards_left(self, yarn: Yarn, used: Int) -> Int {
  claim if @lasts_for(yarn, used) { @has_left(yarn, used, result) }

  (@good_for(yarn) - used) * @repeat_inches / (yarn.size() * inches_a_yard)
}
