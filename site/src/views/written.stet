// A row in words, as a crochet pattern gives it.
import ../rules/fold { Row }
import ../rules/palette { Palette }
import ../rules/yarn { Run, runs_of }
import ./pots { Swatch }

// `at` counts rows from 0.
pub view WrittenRow(at: Int, row: Row, palette: Palette) {
  <li class="written">
    <b>
      "Row {at + 1} "
      <span aria-hidden="true">
        if row.is_leftward { "←" } else { "→" }
      </span>
    </b>
    <p>
      for run in runs_of(row.stitches) key run.from { <Count run={run} palette={palette}/> }
      if not row.turn.is_empty() {
        <i>"turn with "</i>
        for run in runs_of(row.turn) key run.from { <Count run={run} palette={palette}/> }
      }
    </p>
    <small>"{row.stitches.size} sts"</small>
  </li>
}

view Count(run: Run, palette: Palette) {
  <span class="count">
    <Swatch dye={palette.dyes[run.shade]}/>
    "{run.length} {palette.name(run.shade)}"
  </span>
  " "
}
