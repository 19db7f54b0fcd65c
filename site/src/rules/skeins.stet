// How many skeins a blanket takes, and where each one is joined.
//
// Yarn is counted by positions and not by slots, so a color uses its painted length however many
// stitches it made.
import ./fold { Blanket, Fold, RowCount }
import ./measures { Skein }
import ./plan { Plan }
import ./work { Joined, Work }
import ./yarn { Yarn }

pub const max_skeins = 99

// The new skein's number, its first slot, and the position along the yarn at which it takes up.
pub data Join { skein: Int, slot: Int, position: Int }
pub data Tally { skeins: Int, spare_yards: Int, joins: List<Join> }
pub type SkeinCount = unmeasured | too_many | counted(Tally)

// The last position, up to this one, at which two strands can be matched.
fn last_match(yarn: Yarn, position: Int) -> Int {
  if yarn.is_solid() { position } else { yarn.run_at(position).from }
}

// The position at which each skein begins, to cover the positions `from..to`.
fn skein_starts(yarn: Yarn, skein: Skein, from: Int, to: Int) -> List<Int> {
  good_for = skein.good_for(yarn)
  var starts: List<Int> = [from], start = from
  while to - start > good_for {
    start = last_match(yarn, start + good_for)
    starts.push(start)
  }

  starts
}

// `positions` has the position of each slot, and the skein numbered `first` begins at `from`.
fn count_along(yarn: Yarn, skein: Skein, positions: [Int], first: Int, from: Int) -> SkeinCount {
  to = positions[positions.size - 1] + 1
  starts = skein_starts(yarn, skein, from, to)
  skeins = first + starts.size - 1
  if skeins > max_skeins { return :too_many }
  joins = List.filled_by(starts.size - 1, at => {
    position = starts[at + 1]
    Join { skein: first + at + 1, slot: positions.partition_point(it => it < position), position }
  })

  spare_yards = skein.yards_left(yarn, to - starts[starts.size - 1])
  :counted(Tally { skeins, spare_yards, joins })
}

pub fn count_for_plan(plan: Plan) -> SkeinCount {
  skein = plan.measures.skein() else return :unmeasured
  start = plan.blanket().start
  count_along(plan.yarn, skein, List.filled_by(plan.fold.slots(), slot => start + slot), 1, start)
}

fn skeins_for(blanket: Blanket, skein: Skein) -> Int {
  skein_starts(blanket.yarn, skein, blanket.start, blanket.start + blanket.fold.slots()).size
}

pub data Shorter { rows: RowCount, skeins: Int }

// The longest blanket that needs fewer skeins. Each length is centered afresh, so all are tried.
pub fn with_fewer_skeins(plan: Plan) -> Shorter? {
  skein = try plan.measures.skein()
  planned = skeins_for(plan.blanket(), skein)
  if planned > max_skeins { return none }
  for rows in reverse 1..plan.fold.rows {
    skeins = skeins_for(plan.blanket_for(Fold { ..plan.fold, rows }), skein)
    if skeins < planned { return Shorter { rows, skeins } }
  }

  none
}

// `positions` follows her stitches as they're read, and then the recovery.
pub fn count_for_work(work: Work, positions: [Int]) -> SkeinCount {
  skein = work.plan.measures.skein() else return :unmeasured

  // Her very first stitch may be of the color before the start.
  start = min(work.plan.blanket().start, positions[0])
  Joined { skein: some(number), row: some(row) } =
    work.shown_joined() else return count_along(work.plan.yarn, skein, positions, 1, start)

  // A long color may reach back to before the blanket began.
  began = last_match(work.plan.yarn, positions[(row - 1) * work.plan.fold.stride()])
  count_along(work.plan.yarn, skein, positions, number, max(began, start))
}

// How many more skeins it takes because of the one that she says she's on.
pub fn more_than_planned(work: Work, positions: [Int]) -> Int {
  :counted(now) = count_for_work(work, positions) else return 0
  :counted(planned) = count_for_work(Work { ..work, joined: Joined {} }, positions) else return 0
  max(now.skeins - planned.skeins, 0)
}
