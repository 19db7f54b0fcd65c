// How to get back on the plan.
import icons { Icon }
import ../project
import ../rules/changes { Change }
import ../rules/work { Review }
import ./pots { Swatch }
import ./written { WrittenRow }

live work = project.work
live plan = @work.plan

pub view Advice(review: Review) {
  <section class="card stack step">
    <h2>"How to recover"</h2>
    <p id="advice" class="lede" tabindex="-1">{summary(review)}</p>
    if review.rows_after_fixes(@plan.fold) is some(end) {
      <ol id="fixes" class="changes">
        for fix in review.fixes key fix.from {
          <li>
            <Swatch dye={@plan.palette.dyes[fix.shade]}/>
            <span><b>"{@plan.fold.place_of(fix.from)}: "</b> {describe(fix)}</span>
          </li>
        }
      </ol>
      <ol class="rows">
        for at in @work.rows_done..end {
          <WrittenRow
            at={at}
            row={review.recovery.rows[at]}
            palette={@plan.palette}
            fixes={review.fixes}
          />
        }
      </ol>
      <p id="promise">{promise(review)}</p>
      <div>
        <button class="primary" on.click={finish_recovery()}>
          <Icon name={icons.check}/>
          if end == @work.rows_done + 1 {
            "I've worked row {end}"
          } else {
            "I've worked rows {@work.rows_done + 1} to {end}"
          }
        </button>
      </div>
    }
  </section>
}

// The button goes once it's pressed, so the focus moves to the news.
fn finish_recovery() {
  project.set_work(@work.after_recovery())
  Window.focus("advice")
}

fn summary(review: Review) -> Text {
  if review.lead() == 0 { return "There's nothing to fix." }
  fix = review.fixes.first() else return "There's no room left in this blanket to make that up."
  colors = review.fixes.size.with_noun("color", "colors")
  "Work {colors} a little {if fix.extra > 0 { "tighter" } else { "looser" }}."
}

fn describe(fix: Change) -> Text {
  length = (fix.painted + fix.extra).with_noun("stitch", "stitches")
  "make {@plan.palette.name(fix.shade)} last {length} instead of {fix.painted}"
    + if @plan.fold.has_turn_in(fix.from, fix.to) { ", counting the turn." } else { "." }
}

fn promise(review: Review) -> Text {
  "Every row keeps its {@plan.fold.width} stitches. " + match review.recovery.back_on_plan {
    some(row) => "From row {row + 1} on, the blanket is just as you planned it."
    none if review.recovery.lead_at_end == 0 => "The colors come back in step during the last row."
    none => "This brings the colors closer, but the blanket ends before they're back in step."
  }
}
