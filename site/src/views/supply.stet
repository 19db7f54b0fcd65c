// The skeins that the blanket on the hook takes.
import widgets/toasts
import ../project
import ../rules/skeins { count_for_work, max_skeins, more_than_planned }
import ../rules/work { JoinRow, Joined, Review }
import ./joins { Joins }

live work = project.work
live joined = @work.shown_joined()

pub view Supply(review: Review) {
  live count = count_for_work(@work, review.recovery.positions)
  live extra = more_than_planned(@work, review.recovery.positions)

  <section class="card stack step">
    <h2>"Your skeins"</h2>
    if @count is :unmeasured {
      <p class="hint">"To count them, fill in this yarn's measures in the last step of Plan."</p>
    } else {
      <p class="hint">
        "If a skein had a knot or ran short, say where you joined the one you're on."
      </p>
      <JoinedFields/>
      <Joins plan={@work.plan} count={@count} verb="This blanket takes" extra={@extra}/>
    }
  </section>
}

view JoinedFields() {
  <div class="row fields">
    <label class="inline">
      "I'm on skein"
      <input
        type="number"
        min="2"
        max={max_skeins}
        value={@joined.skein}
        on.change={project.set_work(@work.with_joined(Joined { ..@joined, skein: value }))}
      />
    </label>
    <label class="inline">
      "joined in row"
      <input
        type="number"
        min="2"
        max={@work.rows_done}
        value={@joined.row}
        on.change={set_row(value)}
      />
    </label>
  </div>
}

// The field itself explains a number that's too large for any blanket.
fn set_row(row: JoinRow?) {
  if row is some(typed) and typed > @work.rows_done {
    toasts.show(
      "You've only finished {@work.rows_done.with_noun("row")}, so that skein can't have been joined in row {typed}.",
      kind: :warning,
    )
  } else {
    project.set_work(@work.with_joined(Joined { ..@joined, row }))
  }
}
