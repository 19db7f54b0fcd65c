import test_tabs { BrowserTab, css, open_tab }
import ../helpers { saved_in, text_of }

with test_tabs

const sample_items: List<Text> = [
  "Rose garden",
  "Tide pool",
  "Sherbet",
  "Woodland",
  "Start from a blank yarn",
]

fn enter(tab: BrowserTab, field: Str, number: Int) {
  tab.type(field, "{number}")
  tab.press("enter")
}

fn pick(tab: BrowserTab, yarn: Str) {
  tab.click("Yarns")
  tab.click(yarn)
}

fn menu(tab: BrowserTab) -> List<Text> {
  tab.click("Yarns")
  items = tab.texts(css("[role=menuitem]"))
  tab.press("escape")
  items
}

fn entries(sizes: [Int]) -> List<Text> { sizes.map(size => "My yarn, {size} stitches") }

test "her yarn outlasts a look at a sample, and a reload" {
  tab = open_tab("/")
  enter(tab, "Stitches in the repeat", 33)
  enter(tab, "stitches wide", 98)
  (hers, start) = (saved_in(tab).plan, text_of(tab, "#start"))
  pick(tab, "Sherbet")
  tab.reload()
  expect menu(tab) == entries([33]) + sample_items
  pick(tab, "My yarn, 33 stitches")
  expect text_of(tab, ".lengths li") == "5 Cream|4 Blush|5 Berry|4 Blush|5 Cream|10 Sage"
  expect ["stitches wide", "rows long", "Turning uses"].map(field => tab.value(field))
    == ["98", "91", "2"]
  expect text_of(tab, "#start") == start and saved_in(tab).plan == hers
  expect menu(tab) == entries([33]) + sample_items
}
