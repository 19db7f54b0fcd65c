// What's saved in the browser, and the history of changes to it.
import json { Json }
import storage
import extra/undo
import widgets/toasts
import ./rules/fold { Fold }
import ./rules/measures { Measures }
import ./rules/plan { Plan }
import ./rules/samples { Sample }
import ./rules/skeins { count_for_plan }
import ./rules/stash { Stash, is_same_yarn }
import ./rules/work { Work }

// There's no work until a row has been counted or a stitch brushed.
data Project { plan: Plan, work: Work? = none, stash: Stash = Stash {} }
Project is Json

// What she measures is of the yarn, so it goes to each plan that has the same cells and pots.
fn Project.measured(self, measure: fn(Measures) -> Measures) -> Project {
  var project = self
  project.plan.measures = measure(@plan.measures)
  if edit project.work is some(work) and is_same_yarn(work.plan, @plan) {
    work.plan.measures = measure(work.plan.measures)
  }

  for edit kept in project.stash.plans {
    if is_same_yarn(kept, @plan) { kept.measures = measure(kept.measures) }
  }

  project
}

// Passes on the numbers that are filled in on Plan, whenever they were typed.
fn Project.in_step(self) -> Project {
  claim result.plan == @plan and (result.work is none) == (@work is none)
  claim if (@work, result.work) is (some(before), some(after)) {
    Work { ..after, plan: after.plan.without_measures() }
        == Work { ..before, plan: before.plan.without_measures() }
      and if is_same_yarn(before.plan, @plan) {
        after.plan.measures == before.plan.measures.corrected_by(@plan.measures)
      } else {
        after == before
      }
  }

  @measured(other => other.corrected_by(@plan.measures))
}

const first_project = Project { plan: Sample.rose_garden.plan() }

// Earlier versions of the page saved in :local, which a killed browser can set back. That copy is
// only read, and only stands in while nothing newer has been saved. It isn't copied over as the
// page opens, since after a crash the newer work is missing for a moment.
live earlier = storage.slot("project", first_project)

// Newer work counts even if it can't be read.
var has_newer = Storage.get(:unsent, "project") is not none

live saved = storage.slot(
  "project",
  if @has_newer { first_project } else { @earlier.value },
  area: :unsent,
  on.outside_change: forget_history(),
)

var history = undo.History<Project>.new(max_steps: 200)

// A gesture is a stroke, a slide or a burst of typing, which is undone as one step.
var before_gesture: Project? = none

// An earlier version may have saved work that was out of step with its plan.
live current = @saved.value.in_step()

pub live plan = @current.plan
pub live blanket = @plan.blanket()
pub live skein_count = count_for_plan(@plan)
pub live work = @current.work else Work.begin(@plan)
pub live is_begun = @current.work is not none
pub live stash = @current.stash

live has_open_step = @before_gesture is some(before) and before != @saved.value
pub live can_undo = @history.can_undo() or @has_open_step
pub live can_redo = @history.can_redo() and not @has_open_step

// Changes the plan as a step of its own.
pub fn set_plan(next: Plan) { change(Project { ..@current, plan: next }) }

// Leaves the plan for another, and keeps it in the stash if it's of her own yarn.
pub fn switch_plan(next: Plan) {
  var project = Project { ..@current, plan: next }
  dropped = project.stash.keep(@plan)
  change(project)
  if dropped is some(oldest) and project.in_step() == @current {
    toasts.show(
      "Yarns keeps eight of your own, so the oldest, of {oldest.yarn.size()} stitches, was dropped.",
      kind: :warning,
      duration: 15s,
    )
  }
}

pub fn set_fold(fold: Fold) { set_plan(Plan { ..@plan, fold }) }

// Emptying a field empties that number for the work too, which `in_step` alone wouldn't.
pub fn change_measures(measure: fn(Measures) -> Measures) { change(@current.measured(measure)) }

// Changes the plan as part of a gesture.
pub fn adjust_plan(next: Plan) { adjust(Project { ..@current, plan: next }) }

pub fn set_work(next: Work) {
  if next != @work { change(Project { ..@current, work: next }) }
}

pub fn adjust_work(next: Work) {
  if next != @work { adjust(Project { ..@current, work: next }) }
}

// The plan takes the work's start, so that the written rows are the ones that she's stitching.
pub fn move_work_to_plan() {
  moved = @work.moved_to(@plan)
  change(Project { ..@current, plan: moved.plan, work: moved })
}

// If nothing of hers is left, as after trying the example, the work follows the plan again.
pub fn rub_out_marks() {
  bare = Work { ..@work.without_warning(), marks: Map(), recorded: [] }
  change(Project { ..@current, work: if bare == Work.begin(@plan) { none } else { bare } })
}

pub fn end_gesture() {
  if @before_gesture is some(before) and @has_open_step { @history.record(before) }
  @before_gesture = none
}

pub fn cancel_gesture() {
  if @before_gesture is some(before) { save(before) }
  @before_gesture = none
}

pub fn go_back() {
  end_gesture()
  var project = copy @saved.value
  if @history.undo(edit project) { save(project) }
}

pub fn go_forward() {
  end_gesture()
  var project = copy @saved.value
  if @history.redo(edit project) { save(project) }
}

fn change(next: Project) {
  end_gesture()
  adjust(next)
  end_gesture()
}

fn adjust(next: Project) {
  if next == @current { return }
  if @before_gesture is none { @before_gesture = @saved.value }
  save(next.in_step())
}

// A tab that was asleep may have missed another's changes. Then `next` was made from an old copy of
// the project, and saving it would erase them.
fn save(next: Project) {
  seen = copy @saved.value
  @earlier.read_again()  // The other tab may be of an earlier version.
  was_current = @saved.change(newest => {
    is_current = newest == seen
    if is_current { newest = copy next }
    is_current
  })

  if not was_current {
    forget_history()
    toasts.show("This blanket was changed in another tab. It's up to date now, so try that again.")
  }
}

// Undoing past another tab's change would erase it.
fn forget_history() {
  @history.clear()
  @before_gesture = none
}
