// All that she has: the plan, the work and her other yarns, and the rules that tie them together.
import json { Json }
import ./fold { RowCount }
import ./measures { Measures }
import ./plan { Plan }
import ./stash { Stash, is_same_yarn }
import ./work { Work }

part beginning

// There's no work until she has begun.
pub data Project { plan: Plan, work: Work? = none, stash: Stash = Stash {} }
pub Project is Json

// What she measures is of the yarn, so it goes to each plan that has the same cells and pots.
// Unlike `in_step`, this also passes on a number that she empties.
pub fn Project.measured(self, measure: fn(Measures) -> Measures) -> Project {
  var project = self
  project.plan.measures = measure(@plan.measures)
  if edit project.work is some(work) and is_same_yarn(work.plan, @plan) {
    work.plan.measures = measure(work.plan.measures)
  }

  for edit kept in project.stash.plans {
    if is_same_yarn(kept, @plan) { kept.measures = measure(kept.measures) }
  }

  project
}

// Passes on the numbers that are filled in on Plan, whenever they were typed.
pub fn Project.in_step(self) -> Project {
  claim result.plan == @plan and (result.work is none) == (@work is none)
  claim if (@work, result.work) is (some(before), some(after)) {
    Work { ..after, plan: after.plan.without_measures() }
        == Work { ..before, plan: before.plan.without_measures() }
      and if is_same_yarn(before.plan, @plan) {
        after.plan.measures == before.plan.measures.corrected_by(@plan.measures)
      } else {
        after == before
      }
  }

  @measured(other => other.corrected_by(@plan.measures))
}

// The plan takes the work's start, so that the written rows are the ones that she's stitching.
pub fn Project.with_work_moved_to_plan(self) -> Project {
  moved = @shown_work().moved_to(@plan)
  Project { ..self, plan: moved.plan, work: moved }
}
