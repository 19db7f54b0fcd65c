import json
import test_tabs { BrowserTab, css, open_tab }
import ../helpers {
  brush, brush_by_mouse, change_length, crochet, enter, finish_rows, open_small_chart, open_with,
  paint, pick, picture, point_at_stitch, project_text, rose_garden, saved_in, starting_at, text_of,
}
import ../rules/fold { Fold }
import ../rules/plan { Plan }
import ../rules/project as project_rules { Project }
import ../rules/samples { Sample }

with test_tabs

test "brushed stitches outlast a look at other widths, and a reload" {
  tab = open_small_chart()
  brush(tab, row: 2, stitch: 11, color: "Sage")
  brushed = picture(tab, "#chart")
  tab.click("Plan")
  tab.click("27 stitches, edges match")
  tab.reload()
  tab.click("Check my tension")
  expect picture(tab, "#chart") == brushed and tab.has_text(css("#other-plan"), "14 stitches wide")
  expect tab.attribute(css(".planned path:nth-of-type(3)"), "d") == "M4 1h5"
  tab.click("Go back to its plan")
  expect not tab.is_visible(css("#other-plan"))
  tab.click("Plan")
  expect tab.value("stitches wide") == "14"
}

test "starting over with another width can be undone" {
  tab = open_small_chart()
  brush(tab, row: 2, stitch: 11, color: "Sage")
  tab.click("Plan")
  tab.click("27 stitches, edges match")
  tab.click("Check my tension")
  tab.click("Start over with the new plan")
  expect picture(tab, "#chart").map(row => row.size) == List.filled(8, 29)
  expect text_of(tab, ".lead") == ""
  tab.click("Undo")
  expect text_of(tab, ".lead") == "1 late"
}

test "a corrected yarn is checked against the same brushed stitches" {
  tab = open_small_chart()
  brush(tab, row: 2, stitch: 11, color: "Sage")
  tab.click("Plan")
  tab.click("Lengthen Sage at cell 24")
  tab.click("Check my tension")
  tab.click("Check it against the new plan")
  expect text_of(tab, ".lead") == "" and tab.is_visible("Start over")
}

test "more rows than the blanket has are refused" {
  tab = open_small_chart()
  enter(tab, "Rows finished", each(92, 0))
  expect picture(tab, "#chart").size == 2
}

test "the brush starts on a color that's in the yarn" {
  tab = open_tab("/")
  tab.click("Paint with Denim")
  tab.click("Check my tension")
  expect tab.attribute("Paint with Cream", "aria-pressed") == "true"
}

test "erasing nothing leaves nothing to undo" {
  tab = open_tab("/")
  tab.click("Check my tension")
  tab.click("Eraser")
  tab.press_in(css(".scroller"), "left")
  tab.press("enter")
  expect tab.is_disabled("Undo")
}

test "starting over keeps her yarn, though she has looked at another since" {
  tab = open_small_chart()
  planned = picture(tab, "#chart")
  brush(tab, row: 2, stitch: 11, color: "Sage")
  pick(tab, "Woodland")
  tab.click("Start over")
  tab.reload()
  tab.click("Check my tension")
  expect picture(tab, "#chart") == planned
}

test "the example keeps her count of rows, and shows in the newest of them" {
  (rows, first_slip) = each((41, "Row 36,"), (8, "Row 3,"), (1, "Row 1,"))
  tab = open_tab("/")
  finish_rows(tab, rows)
  tab.click("Show me an example")
  expect tab.value("Rows finished") == "{rows}"
  expect text_of(tab, "#slips li").starts_with(first_slip) and tab.count(css("#slips li")) == 3
}

test "a button only changes her plan or her count of rows if it says so" {
  begun = Work { ..Work.fresh(Sample.tide_pool.plan()), rows_done: 11 }
  hers = each(begun, begun.brushed(5, 5, 0))
  tab = open_with(project_text(Sample.woodland.plan(), hers))
  tab.click("Check my tension")
  for label in tab.texts(css(".tension button:not(.pot)")) {
    tab.click(label)
    kept = saved_in(tab).work else panic("{label} dropped the work")
    expect kept.plan == hers.plan or label.contains("new plan")
    expect kept.rows_done == 11 or label.contains("new plan") or label.contains("row")
    tab.click("Undo")
  }
}

test "after trying the example and starting over, the chart follows the plan again" {
  tab = open_tab("/")
  for target in ["Check my tension", "Show me an example", "Start over", "Yarns", "Woodland"] {
    tab.click(target)
  }

  expect tab.is_visible("Paint with Moss") and not tab.is_visible(css("#other-plan"))
}

test "making the blanket longer doesn't change the rows that she has worked" {
  tab = open_small_chart()
  brush(tab, row: 2, stitch: 11, color: "Sage")
  worked = picture(tab, "#chart")
  change_length(tab, 101)
  expect tab.has_text(css("#other-plan"), "will start where you did")
  tab.click("Check it against the new plan")
  expect text_of(tab, "#drift") == "Your colors are coming 1 stitch late."
  expect picture(tab, "#chart") == worked and not tab.is_visible(css("#other-plan"))
  tab.click("Row by row")
  expect text_of(tab, "#directions").starts_with("Start row 1 at cell 5, with 1 stitch of Cream")
  expect text_of(tab, ".pattern h2") == "14 stitches by 101 rows"
}

test "a count above the blanket's length is refused with a message that names the length" {
  tab = open_tab("/")
  tab.click("Check my tension")
  for rows in [92, 100] {
    enter(tab, "Rows finished", rows)
    expect text_of(tab, ".toast").contains("91") and picture(tab, "#chart").size == 8
    tab.click("Dismiss")
  }

  enter(tab, "Rows finished", 91)
  expect text_of(tab, ".toast") == "" and picture(tab, "#chart").size == 91
}

// She has worked row 1 evenly, from cell 13 of the first yarn, and is back on Plan.
fn open_begun() -> BrowserTab {
  tab = open_tab("/")
  tab.click("Check my tension")
  brush_by_mouse(tab, row: 1, stitch: 2, color: "Berry")
  brush_by_mouse(tab, row: 1, stitch: 3, color: "Blush")
  expect text_of(tab, "#drift") == "No drift so far."
  tab.click("Plan")
  tab
}

fn expect_even_from(tab: BrowserTab, start: Str) {
  tab.click("Check my tension")
  expect tab.has_text(css("#other-plan"), "will start where you did")
  tab.click("Check it against the new plan")
  expect text_of(tab, "#drift") == "No drift so far."
  tab.click("Plan")
  expect text_of(tab, "#start") == "Start row 1 at {start}."
  tab.click("Row by row")
  expect text_of(tab, "#directions").starts_with("Start row 1 at {start}.")
}

test "adding a color that she missed doesn't move her start" {
  tab = open_begun()
  for _ in 0..3 { tab.click("Lengthen Cream at cell 1") }
  paint(tab, [6, 7, 8], "Charcoal")
  expect_even_from(tab, "cell 16, with 2 stitches of Berry left before Blush")
}

test "a color that becomes split between the repeat's ends doesn't move her start" {
  tab = open_begun()
  tab.click("Lengthen Cream at cell 1")
  paint(tab, [31], "Cream")
  expect_even_from(tab, "cell 14, with 2 stitches of Berry left before Blush")
}

test "lengthening the split color that she began in doesn't move her start" {
  tab = open_tab("/")
  paint(tab, [29, 30], "Cream")
  enter(tab, "rows long", 58)
  expect text_of(tab, "#start").starts_with("Start row 1 at cell 29, with 7 stitches of Cream")
  tab.click("Check my tension")
  brush_by_mouse(tab, row: 1, stitch: 7, color: "Cream")
  brush_by_mouse(tab, row: 1, stitch: 8, color: "Blush")
  for target in ["Plan", "Lengthen Cream at cell 1"] { tab.click(target) }
  expect_even_from(tab, "cell 31, with 7 stitches of Cream left before Blush")
}

test "her color isn't gone because she has renamed it" {
  tab = open_begun()
  tab.click("Lengthen Cream at cell 1")
  tab.click("Paint with Berry")
  tab.type("Name of this color", "Plum")
  expect_even_from(tab, "cell 14, with 2 stitches of Plum left before Blush")
}

test "the note doesn't promise her start once her color is gone" {
  tab = open_begun()
  match each("painted out", "cut off", "another yarn") {
    "painted out" => paint(tab, [10, 11, 12, 13, 14], "Charcoal")
    "cut off" => enter(tab, "Stitches in the repeat", 9)
    else => {
      // This has Navy in Berry's pot.
      pick(tab, "Tide pool")
      enter(tab, "stitches wide", 89)
    }
  }

  tab.click("Check my tension")
  expect not tab.has_text(css("#other-plan"), "where you did")
  expect tab.has_text(css("#other-plan"), "You began in Berry, which the new yarn doesn't have.")
}

fn is_following(tab: BrowserTab) -> Bool {
  text_of(tab, "#following").starts_with("This chart is following the plan.")
}

test "typing the 8 that's already in “Rows finished” begins the work" {
  tab = open_tab("/")
  finish_rows(tab, 8)
  change_length(tab, 101)
  expect text_of(tab, "#other-plan").starts_with("The plan has changed since you began.")
  brush_by_mouse(tab, row: 1, stitch: 1, color: "Berry")
  brush_by_mouse(tab, row: 1, stitch: 2, color: "Berry")
  brush_by_mouse(tab, row: 1, stitch: 3, color: "Blush")
  expect text_of(tab, "#drift") == "No drift so far."
}

test "until she types or brushes, the chart follows the plan, and says so" {
  tab = open_tab("/")
  tab.click("Check my tension")
  tab.press_in("Rows finished", "enter")
  change_length(tab, 101)
  expect picture(tab, "#chart") == crochet(starting_at(7, rose_garden), 89, 2, 8)
  expect is_following(tab) and not tab.is_visible(css("#other-plan"))
  tab.press_in(css(".scroller"), "left")
  tab.press("enter")
  expect not is_following(tab)
}

// Opens the chart of a narrow blanket that hasn't been begun.
fn open_unbegun(rows: RowCount) -> BrowserTab {
  plan = Plan { ..Sample.rose_garden.plan(), fold: Fold { width: 14, turn: 2, rows } }
  tab = open_with(json.encode(Project { plan }))
  tab.click("Check my tension")
  tab
}

fn leave_the_field(tab: BrowserTab) {
  match each("Enter", "a click", "a reload") {
    "Enter" => tab.press("enter")
    "a click" => tab.click("Eraser")
    else => tab.reload()
  }

  tab.click("Check my tension")
}

test "once she has typed any count, however she goes on, no change of plan moves her rows unsaid" {
  set_time_limit(120s)
  (rows, count) = each((20, "1"), (20, "8"), (20, "08"), (20, "20"), (5, "5"))
  tab = open_unbegun(rows)
  if each(false, true) { tab.click("Show me an example") }
  tab.type("Rows finished", count)
  leave_the_field(tab)
  if tab.is_visible("Start over") { tab.click("Start over") }
  hers = picture(tab, "#chart")
  change_length(tab, 101)
  expect picture(tab, "#chart") == hers
  expect tab.is_visible(css("#other-plan")) and not is_following(tab)
}

test "a count that's refused doesn't begin the work, though its first digits would" {
  set_time_limit(120s)
  tab = open_unbegun(20)
  tab.type("Rows finished", each("0", "21", "80", "800", "8.5", ""))
  leave_the_field(tab)
  expect is_following(tab) and saved_in(tab).work is none and tab.is_disabled("Undo")
}

test "typing a count is one step, which Undo takes back" {
  tab = open_unbegun(20)
  enter(tab, "Rows finished", each(8, 12))
  expect not is_following(tab)
  tab.click("Undo")
  expect is_following(tab) and tab.value("Rows finished") == "8" and tab.is_disabled("Undo")
}

test "a count that was entered stays, though the next one is refused" {
  tab = open_unbegun(20)
  tab.type("Rows finished", "8")
  leave_the_field(tab)
  enter(tab, "Rows finished", 800)
  expect not is_following(tab)
}

test "a count that's left without Enter isn't undone along with her next change" {
  tab = open_unbegun(20)
  tab.type("Rows finished", "8")
  tab.click("Plan")
  tab.type("Slide through the widths", "20")
  tab.click("Undo")
  expect tab.value("stitches wide") == "14" and saved_in(tab).work is not none
}

test "a stroke that takes the focus from “Rows finished” is one step" {
  tab = open_unbegun(20)
  has_typed = each(true, false)
  if has_typed { tab.type("Rows finished", "8") } else { tab.focus("Rows finished") }
  point_at_stitch(tab, row: 7, stitch: 11)
  tab.pointer_down()
  point_at_stitch(tab, row: 7, stitch: 7)
  tab.pointer_up()
  tab.click("Undo")
  expect tab.is_visible("Show me an example") and is_following(tab) != has_typed
}
