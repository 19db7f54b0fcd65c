// The chain that row 1 is worked into, which comes from the same unbroken strand.

pub type ChainCount = Int where 10 <= it <= 500, "Choose from 10 to 500 chains."
