// The whole blanket, and the figures that describe it.
import extra/zoomable { Zoomable }
import ../project
import ../rules/design { SeenStep, look_of, makes_bands, seen_step, step_of }
import ../rules/fold { Fold }
import ../rules/repeat { repeat_height }
import ../rules/yarn { Yarn }
import ./fabric { Fabric }

pub view Preview() {
  live plan = project.plan
  live look = look_of(@plan.yarn, @plan.fold)

  <section class="preview" aria-label="Your blanket">
    <hgroup>
      <h2 id="verdict">"{@look.label} at {@plan.fold.width} stitches"</h2>
      <p id="reason">{reason(@plan.yarn, @plan.fold)}</p>
    </hgroup>
    <div class="bed">
      <Zoomable label="Blanket preview" fills={true}><Picture/></Zoomable>
    </div>
    <dl class="figures">
      <div>
        <dt>"Repeats every"</dt>
        <dd id="repeat-height">"{repeat_height(@plan.yarn, @plan.fold)} rows"</dd>
      </div>
      <div>
        <dt>"Measures about"</dt>
        <dd id="size">{@plan.size_in_inches()} " " <small>{@plan.size_in_centimeters()}</small></dd>
      </div>
      <div>
        <dt>"Uses"</dt>
        <dd id="yarn-used">
          {@plan.repeats_used().with_noun("repeat", "repeats")} " "
          <small>"of yarn"</small>
        </dd>
      </div>
    </dl>
  </section>
}

view Picture() {
  live fold = project.plan.fold
  live row_height = project.plan.gauge.row_height()
  live margin = @fold.turn + 3

  <svg
    id="blanket"
    role="img"
    aria-label="A blanket of {@fold.width} stitches by {@fold.rows} rows"
    viewBox="{-@margin} {-3.0 * @row_height} {@fold.width + 2 * @margin} {F64(@fold.rows + 6) * @row_height}"
  >
    <g transform="scale(1 {@row_height})">
      <Fabric rows={project.blanket.rows()} palette={project.plan.palette}/>
      <path class="middle" d={middle_marks(@fold)}/>
    </g>
    if project.skein_count is :counted(tally) {
      for join in tally.joins key join.skein {
        if join.is_in_foundation() { continue }
        x = F64(@fold.column_of(join.slot)) + 0.5
        y = (F64(@fold.rows - @fold.row_of(join.slot)) - 0.5) * @row_height
        <circle class="join" cx={x} cy={y} r="1.6"><title>"Join skein {join.skein}"</title></circle>
      }
    }
  </svg>
}

// Four arrowheads outside the edges point at the middle stitch of the middle row.
fn middle_marks(fold: Fold) -> Text {
  row = fold.rows / 2
  x = F64(fold.column_of(row * fold.stride() + fold.width / 2)) + 0.5
  y = F64(fold.rows - row) - 0.5
  "M{x} -0.4l-1 -1.4h2z"
    + "M{x} {fold.rows}.4l-1 1.4h2z"
    + "M-{fold.turn}.4 {y}l-1.4 -1v2z"
    + "M{fold.width + fold.turn}.4 {y}l1.4 -1v2z"
}

fn reason(yarn: Yarn, fold: Fold) -> Text {
  if yarn.is_solid() {
    return "This yarn is all one color. Paint a second to see it pool."
  }

  step = in_words(seen_step(yarn, fold))
  match look_of(yarn, fold) {
    :stripes if makes_bands(yarn, fold) => "The colors are long enough to fill whole rows."
    :stripes if step_of(yarn, fold) != 0 =>
      "Every second row is nearly the same, so the colors stack in columns."
    :stripes => "Every second row is the same, so the colors stack in columns."
    :diamonds => "The colors step {step} every two rows, and cross as the rows turn."
    :scatter => "The colors jump {step} every two rows, too far to join up."
  }
}

fn in_words(step: SeenStep) -> Text {
  if step.stitches < step.laps { return "less than a stitch" }
  whole = (step.stitches / step.laps).with_noun("stitch", "stitches")
  if step.stitches % step.laps == 0 { whole } else { "more than {whole}" }
}
