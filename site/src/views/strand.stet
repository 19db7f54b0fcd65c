// The cells of the repeat, which are painted by dragging, tapping or the keys.
import ../project
import ../rules/painting { painted }
import ../rules/plan { Plan }
import ./pots

// strand.css has as many columns.
const columns = 15

pub view Strand() {
  // While the pointer is down, this is the cell that it was last over.
  var stroke: Int? = none
  var last_focused = 0

  live yarn = project.plan.yarn
  live tab_stop = min(@last_focused, @yarn.size() - 1)

  fn cell_under(event: PointerEvent) -> Int {
    lines = @yarn.size().ceil_div(columns)
    column = (event.x / event.width * F64(columns)).to_int_clamped(0, columns - 1)
    (event.y / event.height * F64(lines)).to_int_clamped(0, lines - 1) * columns + column
  }

  fn begin_stroke(event: PointerEvent) {
    if event.button != 0 { return }
    project.end_gesture()
    @stroke = cell_under(event)
    continue_stroke(event)
  }

  // A quick drag skips cells, so this fills in the ones between, as long as it stays on one line.
  fn continue_stroke(event: PointerEvent) {
    last = @stroke else return
    cell = cell_under(event)
    from = if last / columns == cell / columns { last } else { cell }
    project.adjust_plan(with_paint(from, cell))
    @stroke = cell
  }

  fn move_focus(event: KeyEvent) {
    distance = match event.key {
      "ArrowLeft" => -1
      "ArrowRight" => 1
      "ArrowUp" => -columns
      "ArrowDown" => columns
      else => return
    }

    event.prevent_default()
    Window.focus("cell-{(@tab_stop + distance).clamp(0, @yarn.size() - 1)}")
  }

  <div
    id="strand"
    role="group"
    aria-label="One repeat of the yarn"
    on.pointerdown={begin_stroke(event)}
    on.pointermove={continue_stroke(event)}
    on.pointerup={if @stroke.take() is not none { project.end_gesture() }}
    on.pointercancel={if @stroke.take() is not none { project.cancel_gesture() }}
    on.keydown={move_focus(event)}
  >
    for cell, shade in @yarn.cells key cell {
      dye = project.plan.palette.dyes[shade]
      <button
        id="cell-{cell}"
        class="plain cell"
        class.first={cell == project.blanket.start}
        aria-label="Cell {cell + 1}, {project.plan.palette.name(shade)}"
        tabindex={if cell == @tab_stop { 0 } else { -1 }}
        style.background-color="rgb({dye.red} {dye.green} {dye.blue})"
        on.focus={@last_focused = cell}
        on.click={paint_by_key(event, cell)}
      ></button>
    }
  </div>
}

// A pointer has already painted by the time of its click.
fn paint_by_key(event: PointerEvent, cell: Int) {
  if event.click_count == 0 { project.set_plan(with_paint(cell, cell)) }
}

fn with_paint(from: Int, to: Int) -> Plan {
  Plan { ..project.plan, yarn: painted(project.plan.yarn, from, to, pots.brush) }
}
