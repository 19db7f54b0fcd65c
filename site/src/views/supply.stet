// The skeins that the blanket on the hook takes.
import ../project
import ../rules/skeins { count_for_work }
import ../rules/work { Review }
import ./joins { Joins }

live work = project.work

pub view Supply(review: Review) {
  live count = count_for_work(@work, review.recovery.positions)

  <section class="card stack step">
    <h2>"Your skeins"</h2>
    if @count is :unmeasured {
      <p class="hint">"To count them, fill in this yarn's measures in the last step of Plan."</p>
    } else {
      <Joins plan={@work.plan} count={@count} verb="This blanket takes"/>
    }
  </section>
}
