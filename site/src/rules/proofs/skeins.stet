// Lemmas about counting skeins.
part of skeins

proof fn furthest_is_fewest(yarn: Yarn, skein: Skein, starts: [Int], from: Int, to: Int) {
  require will_do(yarn, skein, starts, from, to) and go_furthest(yarn, skein, starts, to)
  claim needs_at_least(yarn, skein, starts.size, from, to)

  prove every other: List<Int> {
    if will_do(yarn, skein, other, from, to) { other.size >= starts.size }
  } by {
    if will_do(yarn, skein, other, from, to) and other.size < starts.size {
      stays_ahead(yarn, skein, starts, other, from, to, other.size - 1)
    }
  }
}

// No other way of joining begins any skein further along.
proof fn stays_ahead(
  yarn: Yarn,
  skein: Skein,
  starts: [Int],
  other: [Int],
  from: Int,
  to: Int,
  at: Int,
) {
  require will_do(yarn, skein, starts, from, to) and go_furthest(yarn, skein, starts, to)
  require will_do(yarn, skein, other, from, to) and 0 <= at < min(starts.size, other.size)
  claim other[at] <= starts[at]

  if at > 0 { stays_ahead(yarn, skein, starts, other, from, to, at - 1) }
}

proof fn never_goes_back(yarn: Yarn, positions: [Int], start: Int, slots: Int) {
  require follows(yarn, positions, start) and 0 <= slots <= positions.size
  claim every later in 0..slots {
    every earlier in 0..later { positions[earlier] <= positions[later] }
  }

  if slots > 0 { never_goes_back(yarn, positions, start, slots - 1) }
}

// Neither a slip nor a fix drops a color.
proof fn her_stitches_follow_the_yarn(work: Work) {
  spec positions = work.review().recovery.positions
  claim follows(work.plan.yarn, positions, work.plan.blanket().start)

  spec blanket = work.plan.blanket()
  spec worked = positions[..work.slots_done()]
  prove every slot in worked.size..positions.size { is_gentle(blanket.yarn, positions, slot) }
  slips_and_fixes_follow(blanket, positions, worked.size)
}

proof fn slips_and_fixes_follow(blanket: Blanket, positions: [Int], done: Int) {
  require 0 < done <= positions.size and is_reading(blanket, positions[..done])
  require every slot in done..positions.size { is_gentle(blanket.yarn, positions, slot) }
  claim follows(blanket.yarn, positions, blanket.start)
}
