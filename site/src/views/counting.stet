// How long the yarn is, and how many skeins of it to buy.
import ../project
import ../rules/fold { Fold }
import ../rules/measures { Measures, max_inches, max_yards, min_inches, min_yards }
import ../rules/skeins { Shorter, with_fewer_skeins }
import ./joins { Joins }
import ./measure_field { MeasureField }

live measures = project.plan.measures

pub view Counting() {
  <section class="card stack step">
    <h2>"Count the skeins"</h2>
    <p class="hint">
      "Lay one repeat along a tape, and read the yards from the label. Buy them all from one dye lot."
    </p>
    <div class="row fields">
      <MeasureField
        label="One repeat measures"
        unit="inches"
        min={min_inches}
        max={max_inches}
        value={@measures.repeat_inches}
        on.change={project.change_measures(it => Measures { ..it, repeat_inches: value })}
      />
      <MeasureField
        label="A skein holds"
        unit="yards"
        min={min_yards}
        max={max_yards}
        value={@measures.skein_yards}
        on.change={project.change_measures(it => Measures { ..it, skein_yards: value })}
      />
    </div>
    <Joins plan={project.plan} count={project.skein_count} verb="Buy"/>
    <Offer/>
  </section>
}

view Offer() {
  Shorter { rows, skeins } = with_fewer_skeins(project.plan) else return

  <div>
    <button id="offer" on.click={project.set_fold(Fold { ..project.plan.fold, rows })}>
      "Make it {rows.with_noun("row")}, for {skeins.with_noun("skein")}"
    </button>
  </div>
}
