// How long the yarn is, and how many skeins of it to buy.
import ../project
import ../rules/fold { Fold }
import ../rules/measures { Measures }
import ../rules/skeins { Shorter, with_fewer_skeins }
import ./joins { Joins }

live measures = project.plan.measures

pub view Counting() {
  <section class="card stack step">
    <h2>"Count the skeins"</h2>
    <p class="hint">
      "Lay one repeat along a tape, and read the yards from the label. Buy them all from one dye lot."
    </p>
    <div class="row fields">
      <label class="inline">
        "One repeat measures"
        <input
          type="number"
          aria-label="One repeat measures"
          aria-describedby="inches"
          min="6"
          max="600"
          value={@measures.repeat_inches}
          on.change={project.change_measures(it => Measures { ..it, repeat_inches: value })}
        />
        <span id="inches">"inches"</span>
      </label>
      <label class="inline">
        "A skein holds"
        <input
          type="number"
          aria-label="A skein holds"
          aria-describedby="yards"
          min="40"
          max="2000"
          value={@measures.skein_yards}
          on.change={project.change_measures(it => Measures { ..it, skein_yards: value })}
        />
        <span id="yards">"yards"</span>
      </label>
    </div>
    <Joins plan={project.plan} count={project.skein_count} verb="Buy"/>
    <Offer/>
  </section>
}

view Offer() {
  Shorter { rows, skeins } = with_fewer_skeins(project.plan) else return

  <div>
    <button id="offer" on.click={project.set_fold(Fold { ..project.plan.fold, rows })}>
      "Make it {rows.with_noun("row")}, for {skeins.with_noun("skein")}"
    </button>
  </div>
}
