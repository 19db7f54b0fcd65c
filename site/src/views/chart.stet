// The finished rows, large enough to brush a stitch at a time.
import ../project
import ../rules/fold { Fold, is_leftward }
import ../rules/paths { stitch_paths }
import ../rules/work { Review, Work }
import ./fabric { Fabric, Paths }
import ./pots

// These are in stitch widths. The gutters hold the row numbers and the drift.
const row_height = 1.7
const gutter = 4

live work = project.work
live fold = @work.plan.fold
live margin = @fold.turn + gutter
live chart_width = @fold.width + 2 * @margin

pub view Chart(review: Review) {
  // The slot that the pointer or the arrow keys are on.
  var cursor: Int? = none
  var is_stroking = false
  var is_finger = false

  live shown_cursor = if @cursor is some(slot) and slot < @work.slots_done() {
    some(slot)
  } else {
    none
  }

  live planned = @work.plan.blanket().rows()[..@work.rows_done].list()

  // A finger scrolls the chart, and so only brushes with a tap.
  fn begin_stroke(event: PointerEvent) {
    @is_finger = event.touch
    if event.button != 0 or event.touch { return }
    project.end_gesture()
    @is_stroking = true
    @cursor = none
    follow_pointer(event)
  }

  fn follow_pointer(event: PointerEvent) {
    last = @cursor
    @cursor = slot_under(event)
    if @is_stroking and @cursor is some(slot) {
      from = if last is some(other) and @fold.row_of(other) == @fold.row_of(slot) {
        other
      } else {
        slot
      }

      project.adjust_work(brushed(from, slot))
    }
  }

  fn end_stroke() {
    @is_stroking = false
    project.end_gesture()
  }

  fn brush_one(slot: Int?) {
    @cursor = slot
    if slot is some(found) { project.set_work(brushed(found, found)) }
  }

  fn hear_key(event: KeyEvent) {
    match event.key {
      "ArrowLeft" => @cursor = moved(@shown_cursor, 0, -1)
      "ArrowRight" => @cursor = moved(@shown_cursor, 0, 1)
      "ArrowUp" => @cursor = moved(@shown_cursor, 1, 0)
      "ArrowDown" => @cursor = moved(@shown_cursor, -1, 0)
      " " | "Enter" => brush_one(@shown_cursor)
      else => return
    }

    event.prevent_default()
    if @shown_cursor is not none { Window.scroll_into_view("cursor") }
  }

  <div
    class="scroller"
    role="application"
    aria-label="Finished rows. The arrow keys choose a stitch, and Enter brushes it."
    tabindex="0"
    on.keydown={hear_key(event)}
  >
    <svg
      id="chart"
      role="presentation"
      aria-hidden="true"
      viewBox="{-@margin} 0 {@chart_width} {F64(@work.rows_done) * row_height}"
      style.--stitches={@chart_width}
      on.pointerdown={begin_stroke(event)}
      on.pointermove={follow_pointer(event)}
      on.pointerup={end_stroke()}
      on.pointercancel={end_stroke()}
      on.pointerleave={if not event.touch and not @is_stroking { @cursor = none }}
      on.click={if @is_finger { brush_one(slot_under(event)) }}
    >
      <g transform="scale(1 {row_height})">
        <Fabric rows={review.carried_on[..@work.rows_done]} palette={@work.plan.palette}/>
        <g class="planned" transform="translate(0 0.9)">
          <Paths paths={stitch_paths(@planned)} palette={@work.plan.palette}/>
        </g>
        <path class="grid" d={grid(@fold.width, @work.rows_done)}/>
      </g>
      <Annotations review={review}/>
      if @shown_cursor is some(slot) {
        <rect
          id="cursor"
          x={@fold.column_of(slot)}
          y={top_of(@fold.row_of(slot))}
          width="1"
          height={row_height}
        />
      }
    </svg>
  </div>
  <p id="readout" class="hint" role="status">
    if @shown_cursor is some(slot) {
      {describe(slot, review)}
    } else {
      "A dot is a stitch that you brushed, and a ring is a slip. A bar under a stitch is the color that the plan had there."
    }
  </p>
}

view Annotations(review: Review) {
  for row, lead in review.leads key row {
    y = top_of(row) + row_height / 2.0
    <text class="row-number" x={F64(gutter - @margin) - 0.4} y={y}>
      "{row + 1}" if is_leftward(row) { "←" } else { "→" }
    </text>
    if lead != 0 {
      <text class="lead" x={F64(@fold.width + @fold.turn) + 0.2} y={y}>
        "{lead.abs()} " if lead > 0 { "early" } else { "late" }
      </text>
    }
  }
  <path class="marks" d={dots(@work.marks.keys().filter(slot => 0 <= slot < @work.slots_done()))}/>
  for at, slip in review.slips key slip.from {
    <Ring slot={slip.shows_at()} id={if at == 0 { some("first-slip") } else { none }} class="slip"/>
  }
  for slot in review.strays { <Ring slot={slot} class="stray"/> }
}

view Ring(slot: Int, ...circle) {
  (x, y) = middle_of(slot)
  <circle cx={x} cy={y} r="1.05" .../>
}

fn grid(width: Int, rows: Int) -> Text {
  lines = List.filled_by(width, x => "M{x} 0v{rows}") + List.filled_by(rows, y => "M0 {y}h{width}")
  lines.join("")
}

fn dots(slots: [Int]) -> Text {
  slots.map(middle_of).map(((x, y)) => "M{x} {y.to_fixed(2)}h0").join("")
}

fn top_of(row: Int) -> F64 { F64(@work.rows_done - 1 - row) * row_height }

fn middle_of(slot: Int) -> (F64, F64) {
  (F64(@fold.column_of(slot)) + 0.5, top_of(@fold.row_of(slot)) + row_height / 2.0)
}

fn slot_under(event: PointerEvent) -> Int? {
  across = try (event.x / event.width * F64(@chart_width)).floor().to_int()
  down = try (event.y / event.height * F64(@work.rows_done)).floor().to_int()
  finished_slot(@work.rows_done - 1 - down, across - @margin)
}

// The first press of an arrow goes to the start of the newest row.
fn moved(cursor: Int?, up: Int, right: Int) -> Int {
  slot = cursor else return @work.slots_done() - @fold.stride()
  finished_slot(@fold.row_of(slot) + up, @fold.column_of(slot) + right) else slot
}

fn finished_slot(row: Int, column: Int) -> Int? {
  if 0 <= row < @work.rows_done { @fold.slot_at(row, column) } else { none }
}

fn brushed(from: Int, to: Int) -> Work {
  @work.brushed(from, to, if pots.is_erasing { none } else { some(pots.brush) })
}

fn describe(slot: Int, review: Review) -> Text {
  plan = @work.plan
  stitched = plan.yarn.shade_at(review.recovery.positions[slot])
  planned = plan.yarn.shade_at(plan.blanket().start + slot)
  verdict = if stitched == planned {
    "as planned"
  } else {
    "where the plan has {plan.palette.name(planned)}"
  }

  "{@fold.place_of(slot)}: {plan.palette.name(stitched)}, {verdict}."
}
