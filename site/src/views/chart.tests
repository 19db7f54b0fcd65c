import test_tabs { BrowserTab, css, open_tab }
import ../helpers { brush, enter, open_small_chart, open_work, picture, point_at_stitch, text_of }
import ../rules/plan { Plan }
import ../rules/samples { Sample }
import ../rules/yarn { Shade, Yarn }

with test_tabs

const as_planned: List<Text> = ["aabbbbcccccbbbba", "aaadddddddaaaaab"]

test "a click brushes the stitch under it, and the stitches after it move along" {
  tab = open_small_chart()
  expect picture(tab, "#chart") == as_planned
  expect text_of(tab, ".row-number") == "1←|2→"
  point_at_stitch(tab, row: 1, stitch: 11)
  expect text_of(tab, "#readout") == "Row 1, stitch 11: Blush, as planned."
  tab.pointer_down()
  tab.pointer_up()
  expect picture(tab, "#chart") == ["abbbbccccccbbbba", "aaaadddddddaaaaa"]
  expect text_of(tab, "#readout") == "Row 1, stitch 11: Berry, where the plan has Blush."
  expect text_of(tab, ".lead") == "1 late|1 late"
  expect tab.attribute(css(".slip"), "cx") == "3.5"
  expect tab.attribute(css(".marks"), "d") == "M3.5 2.55h0"
  expect tab.attribute(css(".planned path:nth-of-type(3)"), "d") == "M4 1h5"
}

test "a drag brushes every stitch that it passes, even if it ends off the chart" {
  tab = open_small_chart()
  tab.click("Paint with Cream")
  point_at_stitch(tab, row: 2, stitch: 11)
  tab.pointer_down()
  point_at_stitch(tab, row: 2, stitch: 8)
  point_at_stitch(tab, row: 5, stitch: 7)
  tab.pointer_up()
  point_at_stitch(tab, row: 2, stitch: 5)
  expect picture(tab, "#chart")[1] == "aaaddddaaaaabbbb"
  expect text_of(tab, ".lead") == "3 early"
  tab.click("Undo")
  expect picture(tab, "#chart") == as_planned
}

test "a tap brushes a stitch, and a finger that scrolls doesn't" {
  tab = open_small_chart()
  tab.finger_down(css("#chart"), 3.5, 2.5)
  tab.cancel_touch()
  expect picture(tab, "#chart") == as_planned
  tab.finger_down(css("#chart"), 3.5, 2.5)
  tab.finger_up()
  expect text_of(tab, ".lead") == "1 late|1 late"
}

test "the keys reach the turn, and the eraser takes a mark off" {
  tab = open_small_chart()
  brush(tab, row: 2, stitch: 16, color: "Cream")
  expect text_of(tab, "#readout") == "Row 2, in the turn: Cream, where the plan has Blush."
  expect picture(tab, "#chart")[1] == "aaadddddddaaaaaa"
  tab.click("Eraser")
  tab.press_in(css(".scroller"), "space")
  expect picture(tab, "#chart") == as_planned
}

test "the cursor goes with its row when there are fewer rows" {
  tab = open_small_chart()
  brush(tab, row: 2, stitch: 11, color: "Sage")
  enter(tab, "Rows finished", 1)
  tab.press_in(css(".scroller"), "enter")
  expect picture(tab, "#chart") == as_planned[..1] and tab.count(css("#cursor")) == 0
}

test "the key to the chart comes back when the pointer leaves" {
  tab = open_small_chart()
  point_at_stitch(tab, row: 2, stitch: 1)
  expect text_of(tab, "#readout") == "Row 2, stitch 1: Cream, as planned."
  tab.hover("Eraser")
  expect text_of(tab, "#readout").starts_with("A dot is a stitch that you brushed")
}

fn shows_the_cursor(tab: BrowserTab) -> Bool {
  (frame, spot) = (tab.bounding_box(css(".scroller")), tab.bounding_box(css("#cursor")))
  frame.x <= spot.x + spot.width / 2.0 <= frame.x + frame.width
    and frame.y <= spot.y + spot.height / 2.0 <= frame.y + frame.height
}

test "the chart scrolls to wherever the arrow keys go" {
  wide = Plan { ..Sample.sherbet.plan(), fold: Fold { width: 200, turn: 2, rows: 50 } }
  tab = open_work(Work { ..Work.fresh(wide), rows_done: 25 })
  tab.click("Check my tension")
  tab.press_in(css(".scroller"), "left")
  expect shows_the_cursor(tab)
  for _ in 0..24 { tab.press("down") }
  expect text_of(tab, "#readout").starts_with("Row 1, stitch 1:") and shows_the_cursor(tab)
}

test "her first press brushes one stitch, though the mouse wobbles, in a narrow window" {
  tab = open_tab("/")
  tab.resize(370, 900)
  tab.click("Check my tension")
  tab.point_at(css("#chart"), 5.5, 7.6)
  before = tab.bounding_box(css("#chart"))
  tab.pointer_down()

  // This is a pixel to the right on the screen, wherever the chart is now. A stitch is 11 pixels.
  tab.point_at(css("#chart"), 5.6, 7.6 + (before.y - tab.bounding_box(css("#chart")).y) / 11.0)
  tab.pointer_up()
  expect tab.attribute(css(".marks"), "d") == "M5.5 7.65h0"
}

test "the chart stays put while it's brushed, whatever the window and the number of colors" {
  set_time_limit(120s)
  yarn = Yarn { cells: List.filled_by(each(8, 24, 32), cell => Shade(cell / 4)) }
  small = Plan { ..Sample.sherbet.plan(), yarn, fold: Fold { width: 14, turn: 2, rows: 9 } }
  tab = open_work(Work { ..Work.fresh(small), rows_done: 2 })
  tab.click("Check my tension")
  for width in 320..640 by 50 {
    tab.resize(width, 900)
    point_at_stitch(tab, row: 2, stitch: 4)
    before = tab.bounding_box(css("#chart"))
    tab.pointer_down()
    expect tab.bounding_box(css("#chart")) == before and tab.is_visible("Start over")
    tab.pointer_up()
    tab.click("Undo")
  }
}

test "on a phone, the example scrolls the chart to its first ring" {
  set_time_limit(120s)
  (rows, height) = each((8, 800), (8, 420), (41, 800))
  tab = open_work(Work { ..Work.fresh(Sample.rose_garden.plan()), rows_done: rows })
  tab.resize(390, height)
  tab.click("Check my tension")
  tab.scroll_by(css(".scroller"), 0, 2000)
  tab.click("Show me an example")
  expect rows > 8 or text_of(tab, "#slips li").starts_with("Row 3, stitch 22:")
  (frame, ring) = (tab.bounding_box(css(".scroller")), tab.bounding_boxes(css(".slip"))[0])
  expect 0.0 <= frame.x <= ring.x and ring.x + ring.width <= frame.x + frame.width <= 390.0
  expect max(frame.y, 0.0) <= ring.y
    and ring.y + ring.height <= min(frame.y + frame.height, F64(height))
  expect not tab.overflows_horizontally(css("html"))
}

test "the chart stays put at her first stroke, though the page is scrolled to its end" {
  tab = open_tab("/")
  tab.resize(each(320, 1280), 700)
  tab.click("Check my tension")
  tab.scroll_by(css("#following"), 0, 2000)

  // This stitch is Berry already, so no slip is listed to make the page longer.
  point_at_stitch(tab, row: 1, stitch: 89)
  before = tab.bounding_box(css("#chart"))
  tab.pointer_down()
  expect tab.bounding_box(css("#chart")) == before and not tab.is_visible(css("#following"))
  expect text_of(tab, "#drift") == "No drift so far."
}
