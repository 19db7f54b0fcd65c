// Where the tension drifted, and what that does to the blanket.
import ../project
import ../rules/changes { Change }
import ../rules/fold { Row }
import ../rules/work { Review }
import ./fabric { Fabric }
import ./pots { Swatch }

// The pictures show this many rows below the hook, and this many above it.
const rows_behind = 14
const rows_ahead = 50

live plan = project.work.plan

pub view Findings(review: Review) {
  live slips = Set.of(review.slips)

  <section class="card stack step">
    <h2>"Where it drifted"</h2>
    <p id="drift" class="lede" role="status">{summary(review)}</p>
    if not review.changes.is_empty() {
      <ol id="slips" class="changes">
        for change in review.changes key change.from {
          <li>
            <Swatch dye={@plan.palette.dyes[change.shade]}/>
            <span>
              <b>"{@plan.fold.place_of(change.shows_at())}: "</b>
              {describe(change, is_slip: @slips.has(change))}
            </span>
          </li>
        }
      </ol>
    }
    if review.strays.first() is some(first) {
      <p id="strays" class="note">
        "No change of tension explains {review.strays.size.with_noun("brushed stitch", "brushed stitches")}, "
        "ringed in red. See {@plan.fold.place_of(first).lower_ascii()}, and check the painted repeat."
      </p>
    }
    if not review.fixes.is_empty() {
      <div class="outlooks">
        <Outlook id="carried-on" caption="If you carry on" rows={review.carried_on}/>
        <Outlook id="recovered" caption="With the recovery" rows={review.recovery.rows}/>
      </div>
    }
  </section>
}

// The rows round the hook, with a dashed line above the last one that's finished.
view Outlook(caption: Str, rows: [Row], ...svg) {
  live done = project.work.rows_done
  live from = max(@done - rows_behind, 0)
  live to = min(@done + rows_ahead, rows.size)
  live margin = @plan.fold.turn + 1
  live width = @plan.fold.width + 2 * @margin

  <figure>
    <svg
      role="img"
      aria-label="Rows {@from + 1} to {@to}"
      viewBox="{-@margin} -1 {@width} {@to - @from + 2}"
      ...
    >
      <Fabric rows={rows[@from..@to]} palette={@plan.palette}/>
      <path class="hook" d="M{-@margin} {@to - @done}h{@width}"/>
    </svg>
    <figcaption>{caption}</figcaption>
  </figure>
}

fn summary(review: Review) -> Text {
  stitches = review.lead().abs().with_noun("stitch", "stitches")
  if review.lead() < 0 { return "Your colors are coming {stitches} late." }
  if review.lead() > 0 { return "Your colors are coming {stitches} early." }
  if review.changes.is_empty() {
    "No drift so far."
  } else {
    "Your tension slipped, but you're back in step."
  }
}

fn describe(change: Change, is_slip: Bool) -> Text {
  name = @plan.palette.name(change.shade)
  stitches = change.extra.abs().with_noun("stitch", "stitches")
  if not is_slip {
    "{name} was made {stitches} {if change.extra > 0 { "longer" } else { "shorter" }}, to recover."
  } else if change.extra > 0 {
    "{name} ran {stitches} long, so it was worked tight."
  } else {
    "{name} ran {stitches} short, so it was worked loose."
  }
}
