// Compares the blanket on the hook with its plan.
import browser
import widgets/toasts
import ../project
import ../rules/fold { RowCount }
import ../rules/work { Work }
import ./advice { Advice }
import ./chart { Chart }
import ./findings { Findings }
import ./pots { Pots }
import ./supply { Supply }

live work = project.work

pub view Tension() {
  live review = @work.review()
  live shades = @work.plan.yarn.shades()

  // Only the yarn's own colors are offered here, so the brush has to start on one of them.
  task dip_in_the_yarn {
    restart on @shades

    if not @shades.has(pots.brush) { pots.dip(@shades[0]) }
  }

  <div class="tension">
    if @work.plan.without_measures() != project.plan.without_measures() { <OtherPlanNote/> }
    <section class="card stack step brushing">
      <header>
        <h2>"Brush in what you stitched"</h2>
        <RowsFinished/>
      </header>
      <p class="hint">
        "Start at the bottom, find the first stitch that differs from your blanket, and brush it the "
        "color that you see. The stitches after it move along to match, so a few touches are enough."
      </p>
      <div class="row tools">
        <Pots palette={@work.plan.palette} shades={@shades} has_eraser={true}/>
        if @work.marks.is_empty() {
          <button class="end" on.click={show_example()}>"Show me an example"</button>
        } else {
          <button class="end" on.click={project.start_over()}>"Start over"</button>
        }
      </div>
      <Chart review={@review}/>
      // These are below the chart, which would otherwise move from under the pointer.
      if @work.unfixed_after is some(before) { <UnfixedNote before={before}/> }
      if not project.is_begun {
        <p id="following" class="note">
          "This chart is following the plan. To hold it to the blanket that you've begun, type in "
          "“Rows finished” or brush a stitch."
        </p>
      }
    </section>
    <Findings review={@review}/>
    <Advice review={@review}/>
    <Supply review={@review}/>
  </div>
}

// The label hears the keys, since a handler of the field's own would put its number back each time.
view RowsFinished() {
  <label
    class="inline"
    on.focusin={project.end_gesture()}
    on.input={hear_typing(event.handle)}
    on.keyup.enter={project.end_gesture()}
  >
    "Rows finished"
    <input
      type="number"
      min="1"
      max={@work.plan.fold.rows}
      value={@work.rows_done}
      on.change={set_rows_done(value)}
    />
  </label>
}

// Undo doesn't outlast a reload, so this gives the count to go back to as well.
view UnfixedNote(before: RowCount) {
  <p id="unfixed" class="note" role="alert">
    if @work.rows_done == before + 1 {
      "Row {@work.rows_done} was counted without its fixes. "
    } else {
      "Rows {before + 1} to {@work.rows_done} were counted without their fixes. "
    }
    "If you're working them, Undo, or go back to {before.with_noun("row")} finished, and press the "
    "“I've worked” button once its rows are done."
  </p>
}

view OtherPlanNote() {
  <div id="other-plan" class="note row">
    <p>
      "The plan has changed since you began. This is still the blanket that you were stitching, "
      "{@work.plan.fold.width} stitches wide."
      if @work.fits(project.plan) { {about_her_start()} }
    </p>
    <button class="small" on.click={project.switch_plan(@work.plan)}>"Go back to its plan"</button>
    if @work.fits(project.plan) {
      <button class="small" on.click={project.move_work_to_plan()}>
        "Check it against the new plan"
      </button>
    }
    <button class="small" on.click={project.set_work(Work.fresh(project.plan))}>
      "Start over with the new plan"
    </button>
  </div>
}

fn about_her_start() -> Text {
  if @work.lost_color(project.plan) is some(color) {
    " You began in {color}, which the new yarn doesn't have. So checking it against the new plan may move your rows."
  } else if @work.with_her_start(project.plan) != project.plan {
    " If you check it against the new plan, that will start where you did, and may be off center."
  } else {
    ""
  }
}

// The chart is wider than a phone, and so the rings may all be out of sight.
fn show_example() {
  project.set_work(@work.with_example())
  Window.scroll_into_view("first-slip")
}

// Typing the number that's already there is no change to the browser, so the work begins at the
// key. A further key that spoils the number takes that back.
fn hear_typing(event: EventHandle) {
  field = browser.event_of(event)?.target?.as<HTMLInputElement>() else panic("a field was typed in")
  if field.value.to_int() is some(rows) and 1 <= rows <= @work.plan.fold.rows {
    project.begin_by_typing()
  } else {
    project.cancel_gesture()
  }
}

// The field itself explains a number that's too large for any blanket.
fn set_rows_done(rows_done: RowCount) {
  length = @work.plan.fold.rows
  if rows_done <= length {
    project.enter_count(rows_done)
  } else {
    toasts.show(
      "This blanket is only {length.with_noun("row", "rows")} long, so “Rows finished” stays at {@work.rows_done}.",
      kind: :warning,
    )
  }
}
