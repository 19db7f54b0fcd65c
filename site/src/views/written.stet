// A row in words, as a crochet pattern gives it.
import ../rules/changes { Change }
import ../rules/fold { Row }
import ../rules/palette { Palette }
import ../rules/yarn { Run, runs_of }
import ./pots { Swatch }

// `at` counts rows from 0. The colors that `fixes` change are highlighted.
pub view WrittenRow(at: Int, row: Row, palette: Palette, fixes: [Change] = []) {
  live first_slot = at * (row.stitches.size + row.turn.size)

  <li class="written">
    <b>
      "Row {at + 1} "
      <span aria-hidden="true">
        if row.is_leftward { "←" } else { "→" }
      </span>
    </b>
    <p>
      for run in runs_of(row.stitches) key run.from {
        <Count run={run} palette={palette} is_fixed={covers(fixes, @first_slot + run.from)}/>
      }
      if not row.turn.is_empty() {
        <i>"turn with "</i>
        for run in runs_of(row.turn) key run.from {
          <Count
            run={run}
            palette={palette}
            is_fixed={covers(fixes, @first_slot + row.stitches.size + run.from)}
          />
        }
      }
    </p>
    <small>"{row.stitches.size} sts"</small>
  </li>
}

fn covers(fixes: [Change], slot: Int) -> Bool { fixes.any(fix => fix.from <= slot < fix.to) }

view Count(run: Run, palette: Palette, is_fixed: Bool) {
  <span class="count" class.fixed={is_fixed}>
    <Swatch dye={palette.dyes[run.shade]}/>
    "{run.length} {palette.name(run.shade)}"
  </span>
  " "
}
