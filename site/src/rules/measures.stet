// How long the yarn really is.
import json { Json }

pub type RepeatInches = Int where 6 <= it <= 600, "Choose from 6 to 600 inches."
pub type SkeinYards = Int where 40 <= it <= 2000, "Choose from 40 to 2,000 yards."

// What she has typed so far.
pub data Measures { repeat_inches: RepeatInches? = none, skein_yards: SkeinYards? = none }
pub Measures is Json
