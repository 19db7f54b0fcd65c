import test_tabs { BrowserTab, css, open_tab }
import ../helpers { saved_in, text_of }

with test_tabs

const sample_items: List<Text> = [
  "Rose garden",
  "Tide pool",
  "Sherbet",
  "Woodland",
  "Start from a blank yarn",
]

fn enter(tab: BrowserTab, field: Str, number: Int) {
  tab.type(field, "{number}")
  tab.press("enter")
}

fn pick(tab: BrowserTab, yarn: Str) {
  tab.click("Yarns")
  tab.click(yarn)
}

fn menu(tab: BrowserTab) -> List<Text> {
  tab.click("Yarns")
  items = tab.texts(css("[role=menuitem]"))
  tab.press("escape")
  items
}

fn entries(sizes: [Int]) -> List<Text> { sizes.map(size => "My yarn, {size} stitches") }

test "her yarn outlasts a look at a sample, and a reload" {
  tab = open_tab("/")
  enter(tab, "Stitches in the repeat", 33)
  enter(tab, "stitches wide", 98)
  (hers, start) = (saved_in(tab).plan, text_of(tab, "#start"))
  pick(tab, "Sherbet")
  tab.reload()
  expect menu(tab) == entries([33]) + sample_items
  pick(tab, "My yarn, 33 stitches")
  expect text_of(tab, ".lengths li") == "5 Cream|4 Blush|5 Berry|4 Blush|5 Cream|10 Sage"
  expect ["stitches wide", "rows long", "Turning uses"].map(field => tab.value(field))
    == ["98", "91", "2"]
  expect text_of(tab, "#start") == start and saved_in(tab).plan == hers
  expect menu(tab) == entries([33]) + sample_items
}

test "however she paints a yarn and leaves it, she can pick it again, whole" {
  set_time_limit(120s)
  tab = open_tab("/")
  tab.click("Check my tension")
  enter(tab, "Rows finished", 2)
  tab.click("Plan")
  match each("cell", "length", "name", "color") {
    "cell" => tab.press_in("Cell 1, Cream", "enter")
    "length" => tab.click("Shorten Sage at cell 24")
    "name" => tab.type("Name of this color", "Plum")
    else => tab.type("Color of this pot", "#102030")
  }

  enter(tab, "stitches wide", 14)
  enter(tab, "rows long", 20)
  enter(tab, "rows", 9)
  tab.type("Turning uses", "1 stitch")
  tab.click("Start a stitch later")
  hers = saved_in(tab).plan
  way_out = each(
    "Yarns|Rose garden",
    "Yarns|Start from a blank yarn",
    "Check my tension|Go back to its plan",
  )
  for target in way_out.split('|') { tab.click(target) }
  expect saved_in(tab).plan != hers
  tab.reload()
  expect menu(tab) == entries([hers.yarn.size()]) + sample_items
  pick(tab, menu(tab)[0])
  expect saved_in(tab).plan == hers
}
