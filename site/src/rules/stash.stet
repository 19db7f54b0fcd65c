// The yarns that she has painted and then left for another, each with the rest of its plan.
import json { Json }
import ./plan { Plan }
import ./samples { Sample }

pub const stash_size = 8

// The newest comes first.
pub data Stash { plans: List<Plan> = [] } where plans.size <= stash_size
pub Stash is Json

// Plans are of the same yarn if they have the same cells and pots, however those are folded.
pub fn is_same_yarn(one: Plan, other: Plan) -> Bool {
  claim result == (one.yarn.cells == other.yarn.cells and one.palette.dyes == other.palette.dyes)

  one.yarn == other.yarn and one.palette == other.palette
}

// A sample or a yarn of one color takes no test row to get back.
fn is_her_own(plan: Plan) -> Bool {
  claim result
    == (not plan.yarn.has_one_color()
      and every sample: Sample { not is_same_yarn(plan, sample.plan()) })

  not plan.yarn.is_solid() and not Sample.all.any(sample => is_same_yarn(plan, sample.plan()))
}

// Keeps a plan that she's leaving. Returns the one that's pushed out to make room, if any.
pub fn Stash.keep(edit self, left: Plan) -> Plan? {
  spec before = old @plans
  spec others = before.filter(plan => not is_same_yarn(plan, left))
  claim if is_her_own(left) {
    @plans == [left] + others[..min(others.size, stash_size - 1)]
  } else {
    @plans == before and result is none
  }

  // No yarn is lost but the one that's returned, and that's only ever the oldest of nine.
  claim every plan in before {
    result == plan or any kept in @plans { is_same_yarn(kept, plan) }
  }

  claim if result is some(dropped) {
    before.size == 8
      and dropped == before[7]
      and @plans == [left] + before[..7]
      and every plan in before { not is_same_yarn(plan, left) }
  }

  if not is_her_own(left) { return none }
  var plans = [left] + @plans.filter(plan => not is_same_yarn(plan, left))
  dropped = if plans.size > stash_size { plans.pop() } else { none }
  @plans = plans
  dropped
}
