// How many skeins a blanket takes, and where each one is joined.
//
// Yarn is counted by positions and not by slots, so a color uses its painted length however many
// stitches it made. The foundation comes from the same skeins, and its slots are those before 0.
//
// Throughout, `start` is the position at which row 1 is planned to begin. Counting sets out from
// the skein with some `number`, which begins at the position `from`.
import ./fold { Blanket, Fold, RowCount }
import ./measures { Skein }
import ./plan { Plan }
import ./recovery { is_gentle, recover }
import ./tension { is_reading }
import ./work { Joined, Work }
import ./yarn { Cell, Yarn }

part proofs/skeins

pub const max_skeins = 99

// The new skein's number, its first slot, and the position along the yarn at which it takes up.
pub data Join { skein: Int, slot: Int, position: Int }
pub data Tally { skeins: Int, spare_yards: Int, joins: List<Join> }
pub type SkeinCount = unmeasured | too_many | counted(Tally)

// Two strands can be matched where the color changes, or anywhere if it never does.
pub spec fn can_match(yarn: Yarn, position: Int) -> Bool {
  yarn.has_one_color() or yarn.dyed(position - 1) != yarn.dyed(position)
}

// Whether `found` is the last position, up to `limit`, at which they can.
pub spec fn is_last_match(yarn: Yarn, found: Int, limit: Int) -> Bool {
  found <= limit
    and can_match(yarn, found)
    and every later in found + 1..=limit { not can_match(yarn, later) }
}

// Whether skeins that begin at `starts` cover the positions `from..to`. Each takes up where the
// last left off, at a match, and none is asked for more than it's good for.
pub spec fn will_do(yarn: Yarn, skein: Skein, starts: [Int], from: Int, to: Int) -> Bool {
  starts.size > 0
    and starts[0] == from
    and skein.lasts_for(yarn, to - starts[starts.size - 1])
    and every at in 1..starts.size {
      starts[at - 1] < starts[at] < to
        and can_match(yarn, starts[at])
        and skein.lasts_for(yarn, starts[at] - starts[at - 1])
    }
}

// Whether each skein but the last can't finish the blanket, and goes as far as it can.
pub spec fn go_furthest(yarn: Yarn, skein: Skein, starts: [Int], to: Int) -> Bool {
  every at in 1..starts.size {
    not skein.lasts_for(yarn, to - starts[at - 1])
      and is_last_match(yarn, starts[at], starts[at - 1] + skein.good_for(yarn))
  }
}

pub spec fn needs_at_least(yarn: Yarn, skein: Skein, skeins: Int, from: Int, to: Int) -> Bool {
  every starts: List<Int> {
    if will_do(yarn, skein, starts, from, to) { starts.size >= skeins }
  }
}

// Whether slots at these positions carry on from `start`, and never go back along the yarn, or pass
// over a match.
pub spec fn follows(yarn: Yarn, positions: [Int], start: Int) -> Bool {
  positions.size > 0
    and is_step(yarn, start - 1, positions[0])
    and every slot in 1..positions.size { is_step(yarn, positions[slot - 1], positions[slot]) }
}

pub spec fn is_step(yarn: Yarn, from: Int, to: Int) -> Bool {
  from <= to and every passed in from + 1..to { not can_match(yarn, passed) }
}

// Whether a join's slot is at its position, and parts the old skein's slots from the new one's.
// The foundation is worked evenly, up to `start`.
pub spec fn Join.is_placed(self, positions: [Int], start: Int) -> Bool {
  @slot < positions.size
    and (@slot < 0) == (@position < start)
    and @position == (if @slot < 0 { start + @slot } else { positions[@slot] })
    and every slot, position in positions { (slot < @slot) == (position < @position) }
}

// Whether this is the count for slots at `positions`.
pub spec fn is_count(
  count: SkeinCount,
  yarn: Yarn,
  skein: Skein,
  positions: [Int],
  number: Int,
  from: Int,
  start: Int,
) -> Bool {
  to = positions[positions.size - 1] + 1
  used_up = number - 1
  match count {
    :unmeasured => false
    // With the skeins that she has used up, it comes to more than 99.
    :too_many => needs_at_least(yarn, skein, 100 - used_up, from, to)
    :counted(tally) => {
      starts = [from] + tally.joins.map(join => join.position)
      will_do(yarn, skein, starts, from, to)
        and go_furthest(yarn, skein, starts, to)
        and needs_at_least(yarn, skein, starts.size, from, to)
        and tally.skeins == number + tally.joins.size
        and tally.skeins <= 99
        and skein.has_left(yarn, to - starts[starts.size - 1], tally.spare_yards)
        and every at, join in tally.joins {
          join.skein == number + at + 1 and join.is_placed(positions, start)
        }
    }
  }
}

pub fn Join.is_in_foundation(self) -> Bool { @slot < 0 }

// The cell at which she's told to begin the new skein. From there it has the old one's colors.
pub fn Join.cell(self, yarn: Yarn) -> Cell {
  claim result < yarn.size() and (@position - result).floor_mod(yarn.size()) == 0
  claim every ahead: Int { yarn.dyed(result + ahead) == yarn.dyed(@position + ahead) }

  @position.floor_mod(yarn.size())
}

fn last_match(yarn: Yarn, position: Int) -> Int {
  claim is_last_match(yarn, result, position) and position - result < yarn.size()

  if yarn.is_solid() { position } else { yarn.run_at(position).from }
}

// The position at which each skein begins, to cover the positions `from..to`.
fn skein_starts(yarn: Yarn, skein: Skein, from: Int, to: Int) -> List<Int> {
  claim will_do(yarn, skein, result, from, to) and go_furthest(yarn, skein, result, to)
  claim needs_at_least(yarn, skein, result.size, from, to)

  good_for = skein.good_for(yarn)
  var starts: List<Int> = [from], start = from
  while to - start > good_for {
    invariant starts.size > 0 and starts[0] == from and starts[starts.size - 1] == start

    // Each skein so far couldn't finish the blanket, and went as far as it could.
    invariant every at in 1..starts.size {
      starts[at - 1] < starts[at] < to
        and to - starts[at - 1] > good_for
        and is_last_match(yarn, starts[at], starts[at - 1] + good_for)
    }

    start = last_match(yarn, start + good_for)
    starts.push(start)
  }

  proof furthest_is_fewest(yarn, skein, starts, from, to)
  starts
}

// `positions` has the position of each slot. Any yarn before `start` goes into the foundation.
fn count_along(
  yarn: Yarn,
  skein: Skein,
  positions: [Int],
  number: Int,
  from: Int,
  start: Int,
) -> SkeinCount {
  require positions.size > 0
  claim if follows(yarn, positions, start) {
    is_count(result, yarn, skein, positions, number, from, start)
  }

  to = positions[positions.size - 1] + 1
  starts = skein_starts(yarn, skein, from, to)
  skeins = number + starts.size - 1
  if skeins > max_skeins { return :too_many }
  joins = List.filled_by(starts.size - 1, at => {
    position = starts[at + 1]
    slot = if position < start {
      position - start
    } else {
      positions.partition_point(it => it < position)
    }

    Join { skein: number + at + 1, slot, position }
  })

  prove [from] + joins.map(join => join.position) == starts
  prove every join in joins {
    if follows(yarn, positions, start) { join.is_placed(positions, start) }
  } by {
    if follows(yarn, positions, start) { never_goes_back(yarn, positions, start, positions.size) }
  }

  spare_yards = skein.yards_left(yarn, to - starts[starts.size - 1])
  :counted(Tally { skeins, spare_yards, joins })
}

pub fn count_for_plan(plan: Plan) -> SkeinCount {
  spec blanket = plan.blanket()
  spec even = range_list(blanket.start, blanket.start + plan.fold.slots())
  spec from = blanket.start - plan.foundation_cells()
  claim match plan.measures.skein() {
    some(skein) => is_count(result, plan.yarn, skein, even, 1, from, blanket.start)
    none => result == :unmeasured
  }

  skein = plan.measures.skein() else return :unmeasured
  start = plan.blanket().start
  positions = List.filled_by(plan.fold.slots(), slot => start + slot)
  count_along(plan.yarn, skein, positions, 1, start - plan.foundation_cells(), start)
}

// Someone who begins a new skein at the cell that she's told, and works on, gets the plan's
// stitches.
pub proof fn joining_changes_no_stitch(
  plan: Plan,
  tally: Tally,
  join: Join,
  row: Int,
  stitch: Int,
) {
  spec ahead = row * plan.fold.stride() + stitch - join.slot

  require count_for_plan(plan) == :counted(tally) and tally.joins.has(join)
  require 0 <= row < plan.fold.rows and 0 <= stitch < plan.fold.width

  claim plan.yarn.dyed(join.cell(plan.yarn) + ahead) == plan.blanket().rows()[row].stitches[stitch]

  prove join.position == plan.blanket().start + join.slot
}

// Whether so many skeins will do for a blanket and the cells of its foundation, and no fewer.
pub spec fn takes(blanket: Blanket, foundation: Int, skein: Skein, skeins: Int) -> Bool {
  (from, to) = (blanket.start - foundation, blanket.start + blanket.fold.slots())
  needs_at_least(blanket.yarn, skein, skeins, from, to)
    and not needs_at_least(blanket.yarn, skein, skeins + 1, from, to)
}

fn skeins_for(blanket: Blanket, foundation: Int, skein: Skein) -> Int {
  claim takes(blanket, foundation, skein, result)

  (from, to) = (blanket.start - foundation, blanket.start + blanket.fold.slots())
  skein_starts(blanket.yarn, skein, from, to).size
}

// The skeins that a plan takes at another length, from the start that this length would get.
spec fn skeins_at(plan: Plan, skein: Skein, rows: RowCount) -> Int {
  skeins_for(plan.blanket_for(Fold { ..plan.fold, rows }), plan.foundation_cells(), skein)
}

spec fn saves_none_from(plan: Plan, skein: Skein, shortest: Int) -> Bool {
  every rows: RowCount {
    if shortest <= rows < plan.fold.rows {
      skeins_at(plan, skein, rows) >= skeins_at(plan, skein, plan.fold.rows)
    }
  }
}

pub data Shorter { rows: RowCount, skeins: Int }

// The longest blanket that needs fewer skeins. Each length is centered afresh, so all are tried.
pub fn with_fewer_skeins(plan: Plan) -> Shorter? {
  claim match (plan.measures.skein(), result) {
    (some(skein), some(offer)) => offer.rows < plan.fold.rows
      and offer.skeins == skeins_at(plan, skein, offer.rows)
      and offer.skeins < skeins_at(plan, skein, plan.fold.rows) <= 99
      and saves_none_from(plan, skein, offer.rows + 1)
    (some(skein), none) =>
      skeins_at(plan, skein, plan.fold.rows) > 99 or saves_none_from(plan, skein, 1)
    (none, _) => result is none
  }

  skein = try plan.measures.skein()
  foundation = plan.foundation_cells()
  planned = skeins_for(plan.blanket(), foundation, skein)
  if planned > max_skeins { return none }
  for rows in reverse 1..plan.fold.rows {
    skeins = skeins_for(plan.blanket_for(Fold { ..plan.fold, rows }), foundation, skein)
    if skeins < planned { return Shorter { rows, skeins } }
  }

  none
}

// Whether this is the count for her work, if its slots are at `positions`.
spec fn is_count_for_work(count: SkeinCount, work: Work, positions: [Int]) -> Bool {
  (yarn, start) = (work.plan.yarn, work.plan.blanket().start)
  match (work.plan.measures.skein(), work.joined) {
    (none, _) => count == :unmeasured
    (some(skein), Joined { skein: some(number), row: some(row) })
      if row <= work.rows_done => any color_start: Int {
        from = max(color_start, min(start, positions[0]))
        is_last_match(yarn, color_start, positions[(row - 1) * work.plan.fold.stride()])
          and is_count(count, yarn, skein, positions, number, from, start)
      }
    (some(skein), _) => {
      from = min(start - work.plan.foundation_cells(), positions[0])
      is_count(count, yarn, skein, positions, 1, from, start)
    }
  }
}

// `positions` follows her stitches as they're read, and then the recovery. The caller has them from
// the review already, and that's slow to work out again.
pub fn count_for_work(work: Work, positions: [Int]) -> SkeinCount {
  require positions.size == work.plan.fold.slots()

  // Nothing is promised of other positions, which needn't follow the yarn. A `require` would say
  // that too, but its guard would make the review again at each call.
  claim if positions == work.review().recovery.positions {
    is_count_for_work(result, work, positions)
  }

  proof her_stitches_follow_the_yarn(work)
  skein = work.plan.measures.skein() else return :unmeasured
  (yarn, start) = (work.plan.yarn, work.plan.blanket().start)

  // Her very first stitch, at `positions[0]`, may be of the color before the start.
  if work.shown_joined() is Joined { skein: some(number), row: some(row) } {
    // A long color may reach back to before the blanket began.
    color_start = last_match(yarn, positions[(row - 1) * work.plan.fold.stride()])
    from = max(color_start, min(start, positions[0]))
    count_along(yarn, skein, positions, number, from, start)
  } else {
    from = min(start - work.plan.foundation_cells(), positions[0])
    count_along(yarn, skein, positions, 1, from, start)
  }
}

// How many more skeins it takes because of the one that she says she's on.
pub fn more_than_planned(work: Work, positions: [Int]) -> Int {
  :counted(now) = count_for_work(work, positions) else return 0
  :counted(planned) = count_for_work(Work { ..work, joined: Joined {} }, positions) else return 0
  max(now.skeins - planned.skeins, 0)
}
