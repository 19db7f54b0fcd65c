// Where one repeat of the yarn is painted.
import icons { Icon }
import ../project
import ../rules/painting { RepeatSize, lengthened, resized, shortened }
import ../rules/palette { Dye }
import ../rules/plan { Plan }
import ../rules/yarn { Yarn, all_shades, max_cells, runs_of }
import ./pots { Pots, Swatch }
import ./strand { Strand }

live palette = project.plan.palette
live yarn = project.plan.yarn

pub view Painter() {
  live size = RepeatSize(@yarn.size())

  <section class="card stack step">
    <header>
      <h2>"Paint one repeat"</h2>
      <label class="inline">
        "Stitches in the repeat"
        <input
          type="number"
          min="1"
          max={max_cells}
          value={@size}
          on.change={set_yarn(resized(@yarn, value))}
        />
      </label>
    </header>
    <p class="hint">
      "Crochet a test row, and paint a cell for each stitch until the colors come round again."
    </p>
    <div class="brushes">
      <Pots palette={@palette} shades={all_shades()}/>
      <PotEditor key={pots.brush}/>
    </div>
    <Strand/>
    <Lengths/>
  </section>
}

view PotEditor() {
  live dye = @palette.dyes[pots.brush]

  <div class="pot-editor" on.change={project.end_gesture()}>
    <input
      type="color"
      aria-label="Color of this pot"
      value={@dye.hex()}
      on.input={if @dye.with_hex(value) is some(dye) { redye(dye) }}
    />
    <input
      aria-label="Name of this color"
      maxlength="20"
      placeholder="Color {pots.brush + 1}"
      value={@dye.name}
      on.input={redye(Dye { ..@dye, name: value })}
    />
  </div>
}

// Each color's length can be changed without repainting the colors after it.
view Lengths() {
  <ol class="lengths" aria-label="Color lengths" tabindex="-1">
    for at, run in runs_of(@yarn.cells) key at {
      name = @palette.name(run.shade)
      <li>
        <button
          class="plain"
          aria-label="Shorten {name} at cell {run.from + 1}"
          disabled={@yarn.size() == 1}
          on.click={set_yarn(shortened(@yarn, run.from))}
        >
          <Icon name={icons.minus}/>
        </button>
        <Swatch dye={@palette.dyes[run.shade]}/>
        "{run.length}" <span class="sr-only">" {name}"</span>
        <button
          class="plain"
          aria-label="Lengthen {name} at cell {run.from + 1}"
          disabled={@yarn.size() == max_cells}
          on.click={set_yarn(lengthened(@yarn, run.from))}
        >
          <Icon name={icons.plus}/>
        </button>
      </li>
    }
  </ol>
}

fn set_yarn(yarn: Yarn) { project.set_plan(Plan { ..project.plan, yarn }) }

fn redye(dye: Dye) {
  var plan = copy project.plan
  plan.palette.dyes[pots.brush] = dye
  project.adjust_plan(plan)
}
