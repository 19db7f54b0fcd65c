// Every width, sorted by what it does with the yarn.
import icons { Icon }
import extra/data_table/pagination { Pagination }
import widgets/tabs
import ../project
import ../rules/design { Look, edges_match, widths_that_make }
import ../rules/fold { Fold, Turn, Width, max_turn, max_width, min_width }
import ../rules/plan { Plan }
import ./fabric { Stitches }

const shelf_size = 10

// A finger can move this far, and still be tapping.
const tap_pixels = 16.0

live yarn = project.plan.yarn
live fold = project.plan.fold

// Only the turn matters to the sorting, so choosing a width doesn't sort them again.
live any_fold = Fold { width: min_width, turn: @fold.turn, rows: 1 }
live sorted_widths = Look.all.map(look => widths_that_make(look, @yarn, @any_fold))

pub view Widths() {
  var look = Look.diamonds

  <section class="card stack step">
    <header>
      <h2>"Pick a width"</h2>
      <label class="inline">
        "Turning uses"
        <select value={@fold.turn} on.change={project.set_fold(Fold { ..@fold, turn: value })}>
          <option value="0">"no yarn"</option>
          for turn in 1..=max_turn {
            <option value={turn}>{turn.with_noun("stitch", "stitches")}</option>
          }
        </select>
      </label>
    </header>
    <Ruler/>
    <tabs.Tabs
      id="looks"
      aria-label="Widths by look"
      items={Look.all}
      selected={@look}
      on.select={@look = value}
    >
      view label(item) {
        <span class="key {item.name}"></span>
        "{item.label} " <small>{@sorted_widths[Int(item)].size}</small>
      }
    </tabs.Tabs>
    <tabs.Panel id="looks"><Shelf key={@look} look={@look}/></tabs.Panel>
  </section>
}

// A slider over a tick for each width, which is colored by its look.
view Ruler() {
  <div class="ruler">
    <div class="slider">
      <svg
        viewBox="{min_width} 0 {max_width - min_width} 10"
        preserveAspectRatio="none"
        aria-hidden="true"
      >
        for look in Look.all {
          <path class={look.name} d={ticks(@sorted_widths[Int(look)], look)}/>
        }
      </svg>
      <Slider/>
    </div>
    <label class="inline">
      <input
        type="number"
        min={min_width}
        max={max_width}
        value={@fold.width}
        on.change={set_width(value)}
      />
      "stitches wide"
    </label>
  </div>
}

type Finger = free | landed(x: F64, y: F64) | scrolling

// A browser moves the thumb as soon as a finger lands, though that may be the start of a scroll. So
// a finger's width is held back until it lifts, or has moved along the slider.
view Slider() {
  var finger = Finger.free
  var held: Width? = none

  fn press(event: PointerEvent) {
    project.end_gesture()
    @finger = if event.touch or event.pen { :landed(event.client_x, event.client_y) } else { :free }
    @held = none
  }

  fn follow(event: PointerEvent) {
    :landed(x, y) = @finger else return
    (along, across) = ((event.client_x - x).abs(), (event.client_y - y).abs())
    if max(along, across) <= tap_pixels { return }
    if along > across { let_through() } else { @finger = :scrolling }
  }

  fn let_through() {
    if @finger is :landed(_, _) and @held is some(width) { slide_to(width) }
    @finger = :free
  }

  fn lift() {
    let_through()
    project.end_gesture()
  }

  // The browser has taken the finger to scroll, but may go on moving the thumb until it lifts.
  fn give_up() {
    @finger = :scrolling
    project.cancel_gesture()
  }

  <input
    type="range"
    aria-label="Slide through the widths"
    min={min_width}
    max={max_width}
    value={@fold.width}
    on.pointerdown={press(event)}
    on.pointermove={follow(event)}
    on.pointerup={lift()}
    on.pointercancel={give_up()}
    on.touchend={@finger = :free}
    on.touchcancel={@finger = :free}
    on.keydown={@finger = :free}
    on.input={if @finger is :free { slide_to(value) } else { @held = value }}
    on.change={project.end_gesture()}
  />
}

fn slide_to(width: Width) {
  project.adjust_plan(Plan { ..project.plan, fold: Fold { ..@fold, width } })
}

fn ticks(widths: [Width], look: Look) -> Text {
  height = match look {
    :scatter => 3
    :diamonds => 7
    :stripes => 10
  }

  widths.map(width => "M{width} 10v-{height}").join("")
}

// A page of small blankets. It stays on the widths near the chosen one, until it's paged by hand.
view Shelf(look: Look) {
  var paged_to: Int? = none

  live widths = @sorted_widths[Int(look)]
  live chosen = @fold.width
  live page_count = @widths.size.ceil_div(shelf_size)
  live nearest_page = @widths.count(width => width < @chosen) / shelf_size + 1
  live page = min(@paged_to else @nearest_page, @page_count)

  task follow_the_width {
    restart on @chosen

    @paged_to = none
  }

  if @widths.is_empty() {
    <p class="empty">{why_none(look)}</p>
    return
  }
  <ul class="shelf">
    for width in @widths[(@page - 1) * shelf_size..min(@page * shelf_size, @widths.size)] {
      <li><Thumbnail width={width} shows_mirror={look == :diamonds}/></li>
    }
  </ul>
  <div class="below">
    <small class="muted">
      if look == :diamonds {
        <Icon name={icons.arrow_left_right}/> " Left and right edges match"
      }
    </small>
    if @page_count > 1 {
      <Pagination
        label="More widths"
        page={@page}
        page_count={@page_count}
        on.change={@paged_to = value}
      />
    }
  </div>
}

view Thumbnail(width: Width, shows_mirror: Bool) {
  live blanket = project.plan.blanket_for(Fold { ..@fold, width })
  live row_height = project.plan.gauge.row_height()
  live mirrors = shows_mirror and edges_match(@blanket)

  <button
    class="plain thumbnail"
    aria-label={if @mirrors { "{width} stitches, edges match" } else { "{width} stitches" }}
    aria-pressed={width == @fold.width}
    on.click={set_width(width)}
  >
    <svg viewBox="0 0 {width} {F64(@fold.rows) * @row_height}" aria-hidden="true">
      <g transform="scale(1 {@row_height})">
        <Stitches rows={@blanket.rows()} palette={project.plan.palette}/>
      </g>
    </svg>
    <span>
      "{width}" if @mirrors { <Icon name={icons.arrow_left_right}/> }
    </span>
  </button>
}

fn why_none(look: Look) -> Text {
  if @yarn.is_solid() { return "A yarn of one color looks the same at every width." }
  match look {
    :diamonds => "No width makes diamonds. They need colors that last a few stitches each."
    :stripes => "No width makes stripes with this yarn."
    :scatter => "No width scatters. This yarn pools whichever you pick."
  }
}

fn set_width(width: Width) { project.set_fold(Fold { ..@fold, width }) }
