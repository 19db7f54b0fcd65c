// The plan as a written pattern, to follow or to print.
import icons { Icon }
import ../project
import ../rules/repeat { repeat_height }
import ./fabric { Fabric }
import ./joins { Joins }
import ./written { WrittenRow }

pub view Pattern() {
  live plan = project.plan
  live fold = @plan.fold
  live height = min(repeat_height(@plan.yarn, @fold), @fold.rows)
  live rows = project.blanket.rows()[..@height].list()

  <section class="card stack step pattern">
    <header>
      <h2>"{@fold.width} stitches by {@fold.rows.with_noun("row", "rows")}"</h2>
      <button class="screen-only" on.click={Window.print()}>
        <Icon name={icons.printer}/>"Print"
      </button>
    </header>
    if @plan.how_to_chain() is some(words) { <p id="chain">{words}</p> }
    <p id="directions">
      "{@plan.how_to_start()} Each row's colors are in the order that you work them. "
      {how_to_go_on(@height, @fold.rows)}
    </p>
    <Joins plan={@plan} count={project.skein_count} verb="Buy"/>
    <svg
      id="one-repeat"
      role="img"
      aria-label="Rows 1 to {@height}"
      viewBox="{-@fold.turn - 1} -1 {@fold.width + 2 * @fold.turn + 2} {@height + 2}"
    >
      <Fabric rows={@rows} palette={@plan.palette}/>
    </svg>
    <ol class="rows">
      for at, row in @rows key at {
        <WrittenRow at={at} row={row} palette={@plan.palette}/>
      }
    </ol>
  </section>
}

fn how_to_go_on(height: Int, rows: Int) -> Text {
  if height == rows { return "Finish after row {rows}." }
  times = if rows / height == 1 { "once" } else { "{rows / height} times" }
  match rows % height {
    0 => "Work these {height} rows {times}."
    1 => "Work these {height} rows {times}, and then row 1 once more."
    else => "Work these {height} rows {times}, and then rows 1 to {rows % height}."
  }
}
