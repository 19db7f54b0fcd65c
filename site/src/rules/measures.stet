// How long the yarn really is.
import json { Json }
import ./yarn { Yarn }

const inches_a_yard = 36
const tail_inches = 12

pub type RepeatInches = Int where 6 <= it <= 600, "Choose from 6 to 600 inches."
pub type SkeinYards = Int where 40 <= it <= 2000, "Choose from 40 to 2,000 yards."

// What she has typed so far.
pub data Measures { repeat_inches: RepeatInches? = none, skein_yards: SkeinYards? = none }
pub Measures is Json

pub data Skein { repeat_inches: RepeatInches, yards: SkeinYards }

pub fn Measures.skein(self) -> Skein? {
  Skein { repeat_inches: try @repeat_inches, yards: try @skein_yards }
}

// How many whole cells are left, after the tails and the repeat that's wound off to find the place.
pub fn Skein.good_for(self, yarn: Yarn) -> Int {
  (@yards * inches_a_yard - @repeat_inches - tail_inches) * yarn.size() / @repeat_inches
}

// The whole yards that it's still good for, once some cells have been used.
pub fn Skein.yards_left(self, yarn: Yarn, used: Int) -> Int {
  (@good_for(yarn) - used) * @repeat_inches / (yarn.size() * inches_a_yard)
}
