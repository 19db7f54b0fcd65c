// Reads drawings back from the page. A picture is a list of rows from the bottom up, each spelled
// from left to right, where "a" is the first paint pot.
import json
import test_tabs { BrowserTab, css, open_tab }
import ./rules/plan { Plan }
import ./rules/project { Project }
import ./rules/work { Work }

// What an earlier version saved: a repeat of 33, with 40 rows finished and three marks.
pub const earlier_project: Str = embed "earlier_project.json"

// Only a tab that has the page open can reach :unsent.
pub fn open_with(saved: Str) -> BrowserTab {
  tab = open_tab("/")
  tab.store(:unsent, "project", saved, is_heard: false)
  tab.reload()
  tab
}

pub fn project_text(plan: Plan, work: Work) -> Text {
  `{"plan":` + json.encode(plan) + `,"work":` + json.encode(work) + "}"
}

pub fn open_work(work: Work) -> BrowserTab { open_with(project_text(work.plan, work)) }

pub fn saved_in(tab: BrowserTab) -> Project {
  json.try_decode<Project>(tab.stored(:unsent, "project") else "") else panic("a project is saved")
}

pub fn text_of(tab: BrowserTab, selector: Str) -> Text { tab.texts(css(selector)).join("|") }

pub fn enter_text(tab: BrowserTab, field: Str, text: Str) {
  tab.type(field, text)
  tab.press("enter")
}

pub fn enter(tab: BrowserTab, field: Str, number: Int?) {
  enter_text(tab, field, if number is some(typed) { "{typed}" } else { "" })
}

// These two set out from any stage, and end on "Check my tension".
pub fn finish_rows(tab: BrowserTab, rows: Int) {
  tab.click("Check my tension")
  enter(tab, "Rows finished", rows)
}

pub fn change_length(tab: BrowserTab, rows: Int) {
  tab.click("Plan")
  enter(tab, "rows long", rows)
  tab.click("Check my tension")
}

pub fn pick(tab: BrowserTab, yarn: Str) {
  tab.click("Yarns")
  tab.click(yarn)
}

pub fn measure(tab: BrowserTab, inches: Int = 108, yards: Int = 236) {
  enter(tab, "One repeat measures", inches)
  enter(tab, "A skein holds", yards)
}

pub fn open_measured(inches: Int = 108, yards: Int = 236) -> BrowserTab {
  tab = open_tab("/")
  measure(tab, inches, yards)
  tab
}

pub fn open_chained(chains: Int = 75) -> BrowserTab {
  tab = open_tab("/")
  enter(tab, "One repeat makes", chains)
  tab
}

// What the page says for its first yarn, with 75 chains to a repeat.
pub const rose_garden_chain =
  "Begin the chain at cell 5, with 1 stitch of Cream left before Blush. Chain 89, and turn."

// Opens Plan, with the example's marks on the hook.
pub fn open_example() -> BrowserTab {
  tab = open_tab("/")
  for target in ["Check my tension", "Show me an example", "Plan"] { tab.click(target) }
  tab
}

// Where each listed join is, as in "Row 26, stitch 47".
pub fn join_places(tab: BrowserTab) -> List<Text> {
  tab.texts(css("#joins li")).map(line => "{line.cut(':').0}")
}

// What the page lists for its first yarn, with the usual measures.
pub const rose_garden_joins: List<Text> = [
  "Row 26, stitch 47: join skein 2 where Cream turns to Sage, at cell 24.",
  "Row 52, stitch 7: join skein 3 where Blush turns to Berry, at cell 10.",
  "Row 77, stitch 56: join skein 4 where Cream turns to Sage, at cell 24.",
]

// Reads the stitches of the drawing that `selector` finds, with its turns on either side of them.
pub fn picture(tab: BrowserTab, selector: Str) -> List<Text> {
  var marks = List<(Int, Int, u8)>()
  for layer in ["stitches", "turns"] {
    for pot in 0..8 {
      target = css("{selector} .{layer} path:nth-of-type({pot + 1})")
      if tab.count(target) == 0 { continue }
      for piece in (tab.attribute(target, "d") else "").split('M') {
        [x, y, length] =
          piece.replace("h", " ").words().list().filter_map(n => n.to_int()) else continue
        for along in 0..max(length, 1) { marks.push((-y, x + along, 'a' + u8(pot))) }
      }
    }
  }

  var rows = Map<Int, Text>()
  for (y, _, letter) in marks.sorted() { rows.get_or_insert(y, "").push(letter) }
  rows.values()
}

// Crochets a strand a stitch at a time, sharing no code with the page.
pub fn crochet(strand: Str, width: Int, turn: Int, rows: Int) -> List<Text> {
  var made = List<Text>(), next = 0
  for row in 0..rows {
    var line = ""
    for _ in 0..width + turn {
      letter = "{Char(strand[next % strand.size])}"
      line = if row % 2 == 0 { letter + line } else { line + letter }
      next += 1
    }

    made.push(line)
  }

  made
}

// The yarn that the page opens with.
pub const rose_garden = "aaaaabbbbcccccbbbbaaaaaddddddd"

pub fn starting_at(cell: Int, yarn: Str) -> Text { yarn[cell..] + yarn[..cell] }

// Opens the tension chart on a blanket that's 14 stitches wide, with two rows finished. Its rows
// begin "abbbbcccccbbbb" and "aaadddddddaaaa", and they turn with "aa" and "ab".
pub fn open_small_chart() -> BrowserTab {
  tab = open_tab("/")
  enter(tab, "stitches wide", 14)
  finish_rows(tab, 2)
  tab
}

fn numbers_in(tab: BrowserTab, selector: Str, attribute: Str) -> List<F64> {
  text = tab.attribute(css(selector), attribute) else panic("{selector} has no {attribute}")
  text.words().list().filter_map(word => word.to_float())
}

// The middle of a stitch on whatever chart is shown, in the chart's own units. Rows and stitches
// count from 1, as she counts them, and a turn comes after its row's last stitch.
fn middle_of_stitch(tab: BrowserTab, row: Int, stitch: Int) -> (F64, F64) {
  [left, _, across, height] = numbers_in(tab, "#chart", "viewBox") else panic("it has four numbers")
  (width, rows) = (across + 2.0 * left, F64(tab.count(css("#chart .row-number"))))
  along = F64(stitch) - 0.5
  (if row % 2 == 1 { width - along } else { along }, (rows - F64(row) + 0.5) * height / rows)
}

pub fn point_at_stitch(tab: BrowserTab, row: Int, stitch: Int) {
  (x, y) = middle_of_stitch(tab, row, stitch)
  tab.point_at(css("#chart"), x, y)
}

pub fn brush_by_mouse(tab: BrowserTab, row: Int, stitch: Int, color: Str) {
  tab.click("Paint with {color}")
  point_at_stitch(tab, row, stitch)
  tab.pointer_down()
  tab.pointer_up()
}

// This uses the keys, which don't need Chromium. The first press brings up the cursor.
pub fn brush(tab: BrowserTab, row: Int, stitch: Int, color: Str) {
  tab.click("Paint with {color}")
  tab.press_in(css(".scroller"), "left")
  (x, y) = middle_of_stitch(tab, row, stitch)
  move_cursor(tab, y, "y", "height", ("up", "down"))
  move_cursor(tab, x, "x", "width", ("left", "right"))
  tab.press("enter")
}

// Moves it along one axis, until it covers `place`.
fn move_cursor(tab: BrowserTab, place: F64, axis: Str, size: Str, keys: (Str, Str)) {
  away = (place - numbers_in(tab, "#cursor", axis)[0]) / numbers_in(tab, "#cursor", size)[0]
  presses = away.floor().to_int() else panic("the cursor has a size")
  for _ in 0..presses.abs() {
    tab.press(if presses < 0 { keys.0 } else { keys.1 })
  }
}

// Paints cells of the repeat, which count from 1.
pub fn paint(tab: BrowserTab, cells: [Int], color: Str) {
  tab.click("Paint with {color}")
  for cell in cells { tab.press_in(css("#cell-{cell - 1}"), "enter") }
}
