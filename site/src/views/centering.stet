// The blanket's length, and where in the yarn to start.
import icons { Icon }
import ../project
import ../rules/design { feature_run, is_lopsided }
import ../rules/fold { Fold, max_rows }
import ../rules/measures { Measures, max_chains, min_chains }
import ../rules/plan { Gauge, PerSwatch, Plan, Start }
import ../rules/yarn { Cell }
import ./measure_field { MeasureField }
import ./pots { Swatch }

live plan = project.plan

pub view Centering() {
  // If the chosen color has been painted out, another has taken its place.
  live centered = match @plan.start {
    :centered_on(shade) => some(feature_run(@plan.yarn, shade).shade)
    :at(_) => none
  }

  <section class="card stack step">
    <header>
      <h2>"Center the design"</h2>
      <label class="inline">
        <input
          type="number"
          min="1"
          max={max_rows}
          value={@plan.fold.rows}
          on.change={project.set_fold(Fold { ..@plan.fold, rows: value })}
        />
        "rows long"
      </label>
    </header>
    <div class="row" role="group" aria-label="Color for the middle">
      "In the middle"
      for shade in @plan.yarn.shades() {
        <button
          class="small"
          aria-label="Center on {@plan.palette.name(shade)}"
          aria-pressed={@centered == shade}
          on.click={set_start(:centered_on(shade))}
        >
          <Swatch dye={@plan.palette.dyes[shade]}/>
          {@plan.palette.name(shade)}
        </button>
      }
    </div>
    <div class="row fields">
      <MeasureField
        label="One repeat makes"
        unit="chains"
        min={min_chains}
        max={max_chains}
        value={@plan.measures.chains_a_repeat}
        on.change={project.change_measures(it => Measures { ..it, chains_a_repeat: value })}
      />
    </div>
    <div class="start">
      <button
        class="icon"
        aria-label="Start a stitch earlier"
        data-tip="Start a stitch earlier"
        on.click={nudge(-1)}
      >
        <Icon name={icons.chevron_left}/>
      </button>
      <button
        class="icon"
        aria-label="Start a stitch later"
        data-tip="Start a stitch later"
        on.click={nudge(1)}
      >
        <Icon name={icons.chevron_right}/>
      </button>
      <div>
        if @plan.how_to_chain() is some(words) { <p id="chain" role="status">{words}</p> }
        <p id="start" role="status">{@plan.how_to_start()}</p>
      </div>
    </div>
    <LopsidedNote/>
    <GaugeFields/>
  </section>
}

view LopsidedNote() {
  if not is_lopsided(@plan.yarn, @plan.fold) { return }
  <p id="lopsided" class="note">
    "At this width the left and right edges cut the diamonds differently, wherever you start. "
    if @plan.nearest_matching_width() is some(width) {
      <button class="link" on.click={project.set_fold(Fold { ..@plan.fold, width })}>
        "Try {width} stitches"
      </button>
    }
  </p>
}

view GaugeFields() {
  <div class="row muted gauge" role="group" aria-label="Gauge">
    "In 4 inches (10 cm) I get"
    <GaugeField
      label="stitches"
      count={@plan.gauge.stitches}
      on.set={set_gauge(Gauge { ..@plan.gauge, stitches: value })}
    />
    <GaugeField
      label="rows"
      count={@plan.gauge.rows}
      on.set={set_gauge(Gauge { ..@plan.gauge, rows: value })}
    />
  </div>
}

view GaugeField(label: Str, count: PerSwatch, on.set: PerSwatch) {
  <label class="inline">
    <input type="number" min="4" max="40" value={count} on.change={on.set(value)}/>
    {label}
  </label>
}

fn nudge(cells: Int) {
  set_start(:at(Cell((project.blanket.start + cells).floor_mod(@plan.yarn.size()))))
}

fn set_start(start: Start) { project.set_plan(Plan { ..@plan, start }) }

fn set_gauge(gauge: Gauge) { project.set_plan(Plan { ..@plan, gauge }) }
