// Saves the project, and keeps its history for Undo. rules/project.stet has its rules.
import storage
import extra/undo
import widgets/toasts
import ./rules/fold { Fold, RowCount }
import ./rules/measures { Measures }
import ./rules/plan { Plan }
import ./rules/project { Project }
import ./rules/samples { Sample }
import ./rules/skeins { count_for_plan }
import ./rules/work { Work }

const first_project = Project { plan: Sample.rose_garden.plan() }

// Earlier versions of the page saved in :local, which a killed browser can set back. That copy is
// only read, and only stands in while nothing newer has been saved. It isn't copied over as the
// page opens, since after a crash the newer work is missing for a moment.
live earlier = storage.slot("project", first_project)

// Newer work counts even if it can't be read.
var has_newer = Storage.get(:unsent, "project") is not none

live saved = storage.slot(
  "project",
  if @has_newer { first_project } else { @earlier.value },
  area: :unsent,
  on.outside_change: forget_history(),
)

var history = undo.History<Project>.new(max_steps: 200)

// A gesture is a stroke, a slide or a burst of typing, which is undone as one step.
var before_gesture: Project? = none

// An earlier version may have saved work that was out of step with its plan.
live current = @saved.value.in_step()

pub live plan = @current.plan
pub live blanket = @plan.blanket()
pub live skein_count = count_for_plan(@plan)
pub live work = @current.shown_work()
pub live is_begun = @current.is_begun()
pub live stash = @current.stash

live has_open_step = @before_gesture is some(before) and before != @saved.value
pub live can_undo = @history.can_undo() or @has_open_step
pub live can_redo = @history.can_redo() and not @has_open_step

// Changes the plan as a step of its own.
pub fn set_plan(next: Plan) { change(Project { ..@current, plan: next }) }

// Leaves the plan for another, and keeps it in the stash if it's of her own yarn. Returns whether
// she's now on the new one.
pub fn switch_plan(next: Plan) -> ignorable Bool {
  var project = Project { ..@current, plan: next }
  dropped = project.stash.keep(@plan)
  was_taken = change(project)
  if was_taken and dropped is some(oldest) {
    toasts.show(
      "Yarns keeps eight of your own, so the oldest, of {oldest.yarn.size()} stitches, was dropped.",
      kind: :warning,
      duration: 15s,
    )
  }

  // Another tab that got in first may have picked the same plan.
  was_taken or @plan == next
}

pub fn set_fold(fold: Fold) { set_plan(Plan { ..@plan, fold }) }

pub fn change_measures(measure: fn(Measures) -> Measures) { change(@current.measured(measure)) }

// Changes the plan as part of a gesture.
pub fn adjust_plan(next: Plan) { adjust(Project { ..@current, plan: next }) }

pub fn set_work(next: Work) {
  if @current.with_work(next) is some(project) { change(project) }
}

pub fn adjust_work(next: Work) {
  if @current.with_work(next) is some(project) { adjust(project) }
}

// Typing a count is a gesture, which entering it ends.
pub fn begin_by_typing() { adjust(@current.begun_by_typing()) }

pub fn enter_count(rows_done: RowCount) {
  adjust(@current.with_count(rows_done))
  end_gesture()
}

pub fn move_work_to_plan() { change(@current.with_work_moved_to_plan()) }

pub fn start_over() { change(@current.started_over()) }

pub fn end_gesture() {
  if @before_gesture is some(before) and @has_open_step { @history.record(before) }
  @before_gesture = none
}

pub fn cancel_gesture() {
  if @before_gesture is some(before) { save(before) }
  @before_gesture = none
}

pub fn go_back() {
  end_gesture()
  var project = copy @saved.value
  if @history.undo(edit project) { save(project) }
}

pub fn go_forward() {
  end_gesture()
  var project = copy @saved.value
  if @history.redo(edit project) { save(project) }
}

// This and `adjust` return what `save` does.
fn change(next: Project) -> ignorable Bool {
  end_gesture()
  was_taken = adjust(next)
  end_gesture()
  was_taken
}

fn adjust(next: Project) -> ignorable Bool {
  if next == @current { return true }
  if @before_gesture is none { @before_gesture = @saved.value }
  save(next.in_step())
}

// A tab that was asleep may have missed another's changes. Then `next` was made from an old copy of
// the project, and saving it would erase them. Returns whether `next` is what's now saved.
fn save(next: Project) -> ignorable Bool {
  seen = copy @saved.value
  @earlier.read_again()  // The other tab may be of an earlier version.
  was_current = @saved.change(newest => {
    is_current = newest == seen
    if is_current { newest = copy next }
    is_current
  })

  if not was_current {
    forget_history()
    toasts.show("This blanket was changed in another tab. It's up to date now, so try that again.")
  }

  was_current or @current == next
}

// Undoing past another tab's change would erase it.
fn forget_history() {
  @history.clear()
  @before_gesture = none
}
