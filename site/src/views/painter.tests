import test_tabs { BrowserTab, css, open_tab }
import ../helpers { crochet, enter, enter_text, pick, picture, starting_at, text_of }

with test_tabs

const opening = "5 Cream|4 Blush|5 Berry|4 Blush|5 Cream|7 Sage"

fn lengths(tab: BrowserTab) -> Text { text_of(tab, ".lengths li") }

// The middle of a column of the strand, in pixels.
fn across(tab: BrowserTab, column: Int) -> F64 {
  tab.bounding_box(css("#strand")).width * (F64(column) + 0.5) / 15.0
}

test "a click paints one cell with the chosen pot" {
  tab = open_tab("/")
  expect lengths(tab) == opening
  tab.click("Paint with Denim")
  tab.click("Cell 17, Blush")
  expect lengths(tab) == "5 Cream|4 Blush|5 Berry|2 Blush|1 Denim|1 Blush|5 Cream|7 Sage"
  tab.click("Undo")
  expect lengths(tab) == opening and tab.is_disabled("Undo")
}

test "a quick drag paints every cell that it passes, and is undone as one step" {
  tab = open_tab("/")
  tab.point_at(css("#strand"), across(tab, 1), 20.0)
  tab.pointer_down()
  tab.point_at(css("#strand"), across(tab, 6), 20.0)
  tab.pointer_up()
  tab.point_at(css("#strand"), across(tab, 14), 20.0)
  painted = "1 Cream|6 Berry|2 Blush|5 Berry|4 Blush|5 Cream|7 Sage"
  expect lengths(tab) == painted
  tab.press("ctrl+z")
  expect lengths(tab) == opening
  tab.press("ctrl+shift+z")
  expect lengths(tab) == painted and tab.is_disabled("Redo")
}

test "a touch that's interrupted leaves no paint" {
  tab = open_tab("/")
  tab.finger_down(css("#strand"), across(tab, 1), 20.0)
  expect lengths(tab) != opening
  tab.cancel_touch()
  expect lengths(tab) == opening and tab.is_disabled("Undo")
}

test "the keys pick a pot, move along the yarn and paint it" {
  tab = open_tab("/")
  tab.press_in("Cell 1, Cream", "4")
  for key in ["left", "right", "down", "enter"] { tab.press(key) }
  expect lengths(tab) == "5 Cream|4 Blush|5 Berry|2 Blush|1 Sage|1 Blush|5 Cream|7 Sage"
}

test "the blanket follows a color that's made longer or shorter" {
  tab = open_tab("/")
  tab.click("Lengthen Cream at cell 1")
  tab.click("Shorten Sage at cell 25")
  tab.click("Shorten Sage at cell 25")
  expect tab.value("Stitches in the repeat") == "29"

  // The middle of the berry is cell 12, and the middle stitch is 4139 % 29 = 21 cells along.
  changed = "aaaaaabbbbcccccbbbbaaaaaddddd"
  expect picture(tab, "#blanket") == crochet(starting_at(20, changed), 89, 2, 91)
}

test "a repeat of an impossible size is refused" {
  tab = open_tab("/")
  enter_text(tab, "Stitches in the repeat", each("0", "97", "", "ten"))
  expect lengths(tab) == opening
  enter(tab, "Stitches in the repeat", 7)
  expect lengths(tab) == "5 Cream|2 Blush"
}

test "a pot can be renamed and given another color" {
  tab = open_tab("/")
  tab.type("Name of this color", "Plum 2")
  tab.type("Color of this pot", "#102030")
  expect tab.is_visible("Cell 10, Plum 2")
  expect tab.attribute(css("#blanket .stitches path:nth-of-type(3)"), "stroke") == "rgb(16 32 48)"
  tab.type("Name of this color", " ")
  expect tab.is_visible("Cell 10, Color 3")
}

test "a blank yarn asks for a second color, and Undo brings back the old one" {
  tab = open_tab("/")
  pick(tab, "Start from a blank yarn")
  expect lengths(tab) == "30 Cream" and tab.has_text(css("#reason"), "Paint a second")
  tab.click("Undo")
  expect lengths(tab) == opening
}

test "the yarn is kept after a reload, and Undo can't erase another tab's work" {
  (first, second) = (open_tab("/"), open_tab("/"))
  first.click("Lengthen Cream at cell 1")
  expect first.is_enabled("Undo")
  second.click("Lengthen Cream at cell 1")
  expect first.is_disabled("Undo")
  first.reload()
  expect lengths(first).starts_with("7 Cream|")
}
