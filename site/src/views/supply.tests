import test_tabs { BrowserTab, css, open_tab }
import ../helpers { join_places, measure, open_measured, pick, rose_garden_joins, text_of }

with test_tabs

fn is_as_planned(tab: BrowserTab) -> Bool {
  text_of(tab, "#skeins") == "This blanket takes 4 skeins, with about 101 yards to spare."
    and tab.texts(css("#joins li")) == rose_garden_joins
}

test "even work takes the plan's skeins, whatever yarn she looks at next" {
  tab = open_measured()
  tab.click("Check my tension")
  expect is_as_planned(tab)
  tab.click("Show me an example")
  hers = text_of(tab, "#skeins, #joins li")
  pick(tab, "Sherbet")
  expect text_of(tab, "#skeins, #joins li") == hers
  tab.click("Start over with the new plan")
  expect text_of(tab, "#skeins, #joins li") == ""
}

test "the joins follow her slips, and then the recovery" {
  tab = open_tab("/")
  tab.click("Check my tension")
  tab.click("Show me an example")
  advice = text_of(tab, "#slips li, #fixes li")
  tab.click("Plan")
  measure(tab, yards: 60)
  expect text_of(tab, "#skeins") == "Buy 15 skeins, with about 19 yards to spare."
  expect join_places(tab)[..2] == ["Row 7, stitch 18", "Row 13, stitch 37"]

  tab.click("Check my tension")
  expect not tab.is_visible(css("#other-plan")) and text_of(tab, "#slips li, #fixes li") == advice
  expect text_of(tab, "#skeins") == "This blanket takes 15 skeins, with about 19 yards to spare."
  expect join_places(tab)[..2] == ["Row 7, stitch 21", "Row 13, stitch 37"]

  before = text_of(tab, "#skeins, #joins li")
  tab.click("I've worked row 9")
  expect text_of(tab, "#skeins, #joins li") == before
}
