import test_tabs { BrowserTab, css, open_blank_tab, open_tab, role }
import ../helpers { crochet, enter, enter_text, pick, picture, rose_garden, starting_at, text_of }

with test_tabs

fn shelf(tab: BrowserTab) -> Text { text_of(tab, ".thumbnail") }

// With 30 cells and a turn of 2, a width of 13, 28, 43 and so on makes stripes. Up to two stitches
// either side makes diamonds.
test "the widths are sorted into three looks" {
  tab = open_tab("/")
  expect text_of(tab, "#looks [role=tab]") == "Diamonds 51|Stripes 13|Scatter 125"
  expect shelf(tab) == "87|89|90|101|102|104|105|116|117|119"
  expect tab.is_visible("119 stitches, edges match") and tab.is_visible("104 stitches")
  tab.click(role(:tab, "Stripes 13"))
  expect shelf(tab) == "13|28|43|58|73|88|103|118|133|148"
  expect tab.attribute(css(".slider path.stripes"), "d")?.starts_with("M13 10v-10M28 10v-10M43 ")
    == true
  tab.click(role(:tab, "Scatter 125"))
  expect shelf(tab) == "91|92|93|94|95|96|97|98|99|100"
}

test "a small blanket is the one that picking it gives" {
  tab = open_tab("/")
  small = picture(tab, ".shelf li:nth-of-type(5)")
  tab.click("102 stitches")
  expect text_of(tab, "#verdict") == "Diamonds at 102 stitches"
  expect tab.value("stitches wide") == "102"

  // The middle stitch is 45 * 104 + 51 = 4731 along, which is 21 cells into a repeat.
  whole = crochet(starting_at(20, rose_garden), 102, 2, 91)
  expect picture(tab, "#blanket") == whole
  for row, line in whole {
    expect small[row] == if row % 2 == 0 { line[2..] } else { line[..102] }
  }
}

test "the yarn that's used in turning changes which widths work" {
  tab = open_tab("/")
  tab.type("Turning uses", "1 stitch")
  expect text_of(tab, "#verdict") == "Stripes at 89 stitches"
  expect text_of(tab, "#repeat-height") == "2 rows"
  tab.type("Turning uses", "4 stitches")
  expect text_of(tab, "#verdict") == "Scatter at 89 stitches"
  expect text_of(tab, "#reason").starts_with("The colors jump 6 stitches")
  expect text_of(tab, "#repeat-height") == "10 rows"
}

test "the shelf can be paged, and goes back to the width when that changes" {
  tab = open_tab("/")
  tab.click("Next page")
  expect shelf(tab) == "120|131|132|134|135|146|147|149|150|161"
  tab.type("Slide through the widths", "20")
  expect shelf(tab).starts_with("12|14|15|26|")
  tab.type("Slide through the widths", "200")
  expect shelf(tab) == "195"
  tab.click("Undo")
  expect tab.value("stitches wide") == "20"
}

test "a width that's out of range is refused" {
  tab = open_tab("/")
  enter_text(tab, "stitches wide", each("11", "201", "-5", "8.5"))
  expect text_of(tab, "#verdict") == "Diamonds at 89 stitches"
}

test "an empty shelf says why" {
  tab = open_tab("/")
  enter(tab, "Stitches in the repeat", 4)
  expect tab.is_visible("A yarn of one color looks the same at every width.")
}

test "edges aren't said to match when one has a color that the other misses" {
  tab = open_tab("/")
  pick(tab, "Woodland")
  enter(tab, "stitches wide", 90)

  // Rows 1, 3 and so on have their turn on the left, and the others on the right.
  rows = picture(tab, "#blanket")
  left = List.filled_by(rows.size, at => rows[at][1 - at % 2])
  right = List.filled_by(rows.size, at => rows[at][90 - at % 2])
  expect List.filled_by(rows.size - 2, at => right[at..at + 3].has(left[at + 1])).has(false)
  expect tab.name_of(css(".thumbnail[aria-pressed=true]")) == "90 stitches"
  expect tab.is_visible("93 stitches, edges match")
}

const slider = "Slide through the widths"

fn open_phone() -> BrowserTab {
  tab = open_blank_tab()
  tab.add_touch_screen()
  tab.resize(390, 800)
  tab.visit("/")
  center_the_slider(tab)
  tab
}

fn center_the_slider(tab: BrowserTab) {
  tab.hover(slider)
  tab.scroll_by(slider, 0, tab.bounding_box(slider).y - 400.0)
}

test "a swipe up from the slider only scrolls" {
  tab = open_phone()
  before = tab.bounding_box(slider)
  (x, y) = (before.width * 0.75, before.height / 2.0)
  tab.finger_down(slider, x, y)
  tab.finger_move(slider, x, y - 150.0)
  tab.finger_up()
  expect tab.bounding_box(slider).y < before.y - 50.0
  expect text_of(tab, "#verdict") == "Diamonds at 89 stitches" and tab.is_disabled("Undo")
  tab.reload()
  expect text_of(tab, "#verdict") == "Diamonds at 89 stitches"
}

// Puts a finger this far along the slider, and moves it by some pixels.
fn touch(tab: BrowserTab, along: F64, right: F64, down: F64) {
  box = tab.bounding_box(slider)
  (x, y) = (box.width * along, box.height / 2.0)
  tab.finger_down(slider, x, y)
  if (right, down) != (0.0, 0.0) { tab.finger_move(slider, x + right, y + down) }
}

test "no swipe up or down from the slider changes anything, even for a moment" {
  set_time_limit(120s)
  tab = open_phone()
  for target in ["102 stitches", "Undo"] { tab.click(target) }
  saved = tab.stored(:unsent, "project")

  // The thumb is at 0.41.
  for along in [0.05, 0.41, 0.75] {
    for (right, down) in [(0.0, -90.0), (0.0, 90.0), (30.0, -90.0), (-10.0, 40.0)] {
      center_the_slider(tab)
      top = tab.bounding_box(slider).y
      always(
        () => tab.stored(:unsent, "project") == saved,
        () => {
          touch(tab, along, right, down)
          tab.finger_up()
        },
      )

      expect (tab.bounding_box(slider).y - top) * down > 0.0 and tab.value(slider) == "89"
    }
  }

  expect tab.is_disabled("Undo") and not tab.is_disabled("Redo")
}

test "a swipe that sets off sideways, and so drags the thumb as it scrolls, changes nothing" {
  tab = open_phone()
  box = tab.bounding_box(slider)
  (x, y) = (box.width * 0.75, box.height / 2.0)
  tab.finger_down(slider, x, y)
  for (right, up) in [(10.0, 10.0), (12.0, 12.0), (40.0, 150.0)] {
    tab.finger_move(slider, x + right, y - up)
  }

  tab.finger_up()
  expect tab.bounding_box(slider).y < box.y - 50.0
  expect tab.value(slider) == "89" and tab.is_disabled("Undo")
}

test "a tap, a slide, the mouse and the keys each set the width as one step, even after a swipe" {
  set_time_limit(120s)
  tab = open_phone()
  if each(false, true) {
    touch(tab, 0.1, 0.0, -60.0)
    tab.finger_up()
  }

  box = tab.bounding_box(slider)
  way = each("tap", "slide", "mouse", "key")
  match way {
    "tap" => {
      touch(tab, 0.75, 0.0, 0.0)
      tab.finger_up()
    }
    "slide" => {
      touch(tab, 0.25, box.width / 2.0, 0.0)
      expect text_of(tab, "#verdict") == "Scatter at 156 stitches"
      tab.finger_up()
    }
    "mouse" => {
      tab.point_at(slider, box.width * 0.25, box.height / 2.0)
      tab.pointer_down()
      tab.point_at(slider, box.width * 0.75, box.height / 2.0)
      tab.pointer_up()
    }
    else => tab.press_in(slider, "right")
  }

  width = if way == "key" { "90" } else { "156" }
  expect [slider, "stitches wide"].all(field => tab.value(field) == width)
  tab.click("Undo")
  expect tab.value("stitches wide") == "89" and tab.is_disabled("Undo")
}
