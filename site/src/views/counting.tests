import test_tabs { BrowserTab, css, open_tab }
import ../helpers { enter, measure, open_measured, open_with, pick, saved_in, text_of }

with test_tabs

const earlier_project: Str = embed "../earlier_project.json"

fn typed(tab: BrowserTab) -> List<Text> {
  [tab.value("One repeat measures"), tab.value("A skein holds")]
}

fn on_the_hook(tab: BrowserTab) -> Measures? { saved_in(tab).work?.plan.measures }

test "the measures are saved, can be emptied, and are undone one at a time" {
  tab = open_measured()
  tab.reload()
  expect typed(tab) == ["108", "236"] and saved_in(tab).work is none
  enter(tab, "One repeat measures", none)
  enter(tab, "A skein holds", none)
  expect saved_in(tab).plan.measures == Measures {}
  tab.click("Undo")
  expect typed(tab) == ["", "236"]
  tab.click("Undo")
  expect typed(tab) == ["108", "236"]
}

test "the measures are empty in a sample and in an older save" {
  expect typed(open_tab("/")) == ["", ""] and typed(open_with(earlier_project)) == ["", ""]
}

test "a measure that's out of range or isn't whole is refused, and she's told why" {
  set_time_limit(120s)
  (field, entry, reason) = each(
    ("One repeat measures", "5", " 6."),
    ("One repeat measures", "601", " 600."),
    ("One repeat measures", "10.5", "10 and 11"),
    ("A skein holds", "39", " 40."),
    ("A skein holds", "2001", " 2000."),
  )
  tab = open_measured()
  tab.type(field, entry)
  tab.press("tab")
  expect text_of(tab, ".toast, [role=alert]").contains(reason) and typed(tab) == ["108", "236"]
  expect saved_in(tab).plan.measures == Measures { repeat_inches: 108, skein_yards: 236 }
}

test "the least and the greatest measures are taken" {
  (inches, yards) = each((6, 40), (600, 2000))
  tab = open_measured(inches, yards)
  tab.reload()
  expect typed(tab) == ["{inches}", "{yards}"]
}

test "the measures outlast repainting, and are kept in Yarns" {
  tab = open_measured()
  enter(tab, "Stitches in the repeat", 33)
  expect typed(tab) == ["108", "236"]
  pick(tab, "Start from a blank yarn")
  expect typed(tab) == ["", ""]
  measure(tab)
  pick(tab, "Sherbet")
  expect typed(tab) == ["", ""]
  pick(tab, "My yarn, 33 stitches")
  expect typed(tab) == ["108", "236"]
}

fn open_example() -> BrowserTab {
  tab = open_tab("/")
  for target in ["Check my tension", "Show me an example", "Plan"] { tab.click(target) }
  tab
}

test "the work takes the measures if it has the same cells and pots, however it's folded" {
  tab = open_example()
  (field, entry, is_same_yarn) = each(
    ("stitches wide", "20", true),
    ("Stitches in the repeat", "33", false),
    ("Name of this color", "Plum", false),
  )
  tab.type(field, entry)
  tab.press("enter")
  measure(tab)
  expect on_the_hook(tab) == if is_same_yarn { saved_in(tab).plan.measures } else { Measures {} }
  tab.click("Undo")
  expect on_the_hook(tab)?.skein_yards is none
}

test "measures alone don't change the plan, and the work keeps its own" {
  tab = open_example()
  measure(tab)
  pick(tab, "Rose garden")
  expect typed(tab) == ["", ""]
  tab.click("Check my tension")
  expect not tab.is_visible(css("#other-plan"))
  tab.click("Start over")
  expect on_the_hook(tab) == Measures { repeat_inches: 108, skein_yards: 236 }
  pick(tab, "Sherbet")
  expect tab.is_visible(css("#other-plan"))
}

test "after starting over, work that only lacked the measures follows the plan again" {
  tab = open_example()
  enter(tab, "Stitches in the repeat", 33)
  measure(tab)
  enter(tab, "Stitches in the repeat", 30)
  tab.click("Check my tension")
  expect not tab.is_visible(css("#other-plan"))
  tab.click("Start over")
  expect saved_in(tab).work is none
}
