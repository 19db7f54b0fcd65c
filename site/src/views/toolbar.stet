// Her own yarns, the samples, Undo and Redo.
import icons { Icon }
import widgets/menus
import widgets/toasts
import ../project
import ../rules/plan { Plan }
import ../rules/samples { Sample }
import ../rules/stash { is_same_yarn }
import ../rules/yarn { Shade, Yarn }
import ./pots { Swatch }

pub view Toolbar() {
  <div class="row toolbar screen-only">
    <menus.Menu>
      view label() { "Yarns" <Icon name={icons.chevron_down}/> }
      for at, plan in project.stash.plans key at {
        <menus.MenuItem
          on.click={if not is_same_yarn(plan, project.plan) { load(plan, "Your yarn") }}
        >
          <Swatches plan={plan}/>
          "My yarn, {plan.yarn.size()} stitches"
        </menus.MenuItem>
      }
      for sample in Sample.all {
        plan = sample.plan()
        <menus.MenuItem on.click={load(plan, sample.label)}>
          <Swatches plan={plan}/>
          {sample.label}
        </menus.MenuItem>
      }
      <menus.MenuItem on.click={load(undyed(), "A blank yarn")}>
        "Start from a blank yarn"
      </menus.MenuItem>
    </menus.Menu>
    <button
      class="ghost icon"
      aria-label="Undo"
      data-tip="Undo"
      disabled={not project.can_undo}
      on.click={project.go_back()}
    >
      <Icon name={icons.undo_2}/>
    </button>
    <button
      class="ghost icon"
      aria-label="Redo"
      data-tip="Redo"
      disabled={not project.can_redo}
      on.click={project.go_forward()}
    >
      <Icon name={icons.redo_2}/>
    </button>
  </div>
}

view Swatches(plan: Plan) {
  <span class="swatches">
    for at, run in plan.yarn.runs() key at { <Swatch dye={plan.palette.dyes[run.shade]}/> }
  </span>
}

fn load(plan: Plan, name: Str) {
  if plan == project.plan { return }
  if project.switch_plan(plan) {
    toasts.show("{name} is ready. Undo brings back the yarn that you had.")
  }
}

fn undyed() -> Plan {
  Plan { ..project.plan.without_measures(), yarn: Yarn { cells: List.filled(30, Shade(0)) } }
}
