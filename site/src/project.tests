import json
import test_tabs { BrowserTab, TabStorageArea, css, open_blank_tab, open_tab }
import ./helpers { earlier_project, finish_rows, open_with, pick, project_text, saved_in, text_of }

with test_tabs

// A save from January 2027 that uses every field. The plan, the work and the entry in "Yarns" each
// have their own numbers.
const full_project: Str = embed "full_project.json"

// A tab that's frozen in the background doesn't hear of what another one saves.
fn save_unheard(tab: BrowserTab, area: TabStorageArea = :unsent) -> Work {
  theirs = Work { ..Work.fresh(Sample.tide_pool.plan()), rows_done: 40 }.brushed(5, 5, 0)
  tab.store(area, "project", project_text(theirs.plan, theirs), is_heard: false)
  theirs
}

test "a tab that was asleep doesn't erase the stitches that were brushed in another" {
  tab = open_tab("/")
  theirs = save_unheard(tab)
  tab.click("Start a stitch later")
  expect saved_in(tab).work == theirs
  expect text_of(tab, "#verdict") == "Diamonds at 83 stitches"
  expect tab.has_text(css("body"), "changed in another tab")
}

test "nothing that's done to an old copy of the project is saved over a newer one" {
  set_time_limit(120s)
  steps = each(
    "Undo",
    "Redo",
    "Cell 1, Cream",
    "Center on Sage",
    "Yarns|Woodland",
    "Check my tension|{css("#chart")}",
    "Check my tension|Start over",
    "Check my tension|I've worked row 9",
    "Check my tension|Check it against the new plan",
  )
  tab = open_tab("/")
  for target in ["Check my tension", "Show me an example", "Plan"] { tab.click(target) }
  for target in ["Start a stitch later", "Start a stitch later", "Undo"] { tab.click(target) }
  theirs = save_unheard(tab)
  for target in steps.split('|') { tab.click(target) }
  expect saved_in(tab) == Project { plan: theirs.plan, work: theirs }
  expect tab.is_disabled("Undo") and tab.is_disabled("Redo")
}

test "a yarn that's picked in a tab that was asleep is only called ready if she's now on it" {
  yarn = each("Woodland", "Tide pool")
  tab = open_tab("/")
  _ = save_unheard(tab)
  pick(tab, yarn)
  expect tab.has_text(css("body"), "changed in another tab")
  expect tab.has_text(css("body"), "{yarn} is ready") == (yarn == "Tide pool")
}

test "she can go on working while the browser's storage is full" {
  tab = open_tab("/")
  tab.click("Lengthen Cream at cell 1")
  tab.set_storage_full(true)
  for _ in 0..2 { tab.click("Lengthen Cream at cell 1") }
  expect text_of(tab, ".lengths li").starts_with("8 Cream|")
  tab.set_storage_full(false)
  tab.click("Lengthen Cream at cell 1")
  tab.reload()
  expect text_of(tab, ".lengths li").starts_with("9 Cream|")
}

test "every kind of change is saved only where it outlasts a killed browser" {
  tab = open_tab("/")
  for target in [
    "Shorten Sage at cell 24",
    "Yarns",
    "Sherbet",
    "Check my tension",
    "Show me an example",
    "I've worked row 9",
    "Undo",
    "Redo",
  ] {
    tab.click(target)
    expect tab.stored_keys(:local) == [] and tab.stored_keys(:session) == []
    expect tab.stored_keys(:unsent) == ["project"]
  }
}

fn open_earlier_project() -> BrowserTab {
  tab = open_blank_tab()
  tab.store(:local, "project", earlier_project)
  tab.visit("/")
  tab
}

fn rows_finished(tab: BrowserTab) -> Text {
  tab.click("Check my tension")
  tab.value("Rows finished")
}

test "what an earlier version saved opens whole, and gives way to newer work" {
  tab = open_earlier_project()
  expect tab.value("Stitches in the repeat") == "33" and rows_finished(tab) == "40"
  expect tab.texts(css("#slips li")) == [
    "Row 35, stitch 26: Berry ran 1 stitch long, so it was worked tight.",
    "Row 37, stitch 47: Blush ran 1 stitch long, so it was worked tight.",
    "Row 38, stitch 28: Cream ran 1 stitch long, so it was worked tight.",
  ]
  expect tab.stored(:unsent, "project") is none
  finish_rows(tab, 41)
  for _ in 0..2 { tab.reload() }
  expect rows_finished(tab) == "41"
  expect saved_in(tab) == json.decode<Project>(
    earlier_project.replace(`"rows_done":40`, `"rows_done":41,"is_counted":true,"unfixed_after":40`)
  )
}

test "a tab of the earlier version that's still open can't replace newer work" {
  tab = open_earlier_project()
  finish_rows(tab, 41)
  tab.store(
    :local,
    "project",
    earlier_project.replace("Cream", "Ivory"),
    is_heard: each(true, false),
  )
  finish_rows(tab, 42)
  tab.reload()
  expect rows_finished(tab) == "42" and tab.is_visible("Paint with Cream")
}

test "until there's newer work, what a tab of the earlier version saves isn't passed over" {
  tab = open_earlier_project()
  theirs = save_unheard(tab, area: :local)
  tab.click("Start a stitch later")
  expect text_of(tab, "#verdict") == "Diamonds at 83 stitches"
  expect tab.has_text(css("body"), "changed in another tab")
  tab.click("Start a stitch later")
  expect saved_in(tab).work == theirs
}

test "newer work that can't be read doesn't bring back the earlier copy" {
  tab = open_earlier_project()
  tab.store(:unsent, "project", "damaged")
  tab.reload()
  expect tab.value("Stitches in the repeat") == "30"
}

test "a save that uses every field opens whole, and is written back to the letter" {
  tab = open_with(full_project)
  expect tab.value("One repeat makes") == "80" and tab.value("A skein holds") == ""
  pick(tab, "My yarn, 31 stitches")
  expect ["One repeat measures", "A skein holds", "One repeat makes"].map(field => tab.value(field))
    == ["108", "236", "75"]
  expect rows_finished(tab) == "14"
  expect text_of(tab, "#unfixed").starts_with("Rows 12 to 14 were counted without their fixes.")
  expect tab.count(css("#slips li")) == 7 and tab.count(css(".slip")) == 4
  expect text_of(tab, "#skeins")
    == "This blanket takes 5 skeins, with about 53 yards to spare. That's 1 more than planned."
  expect tab.stored(:unsent, "project") != full_project
  tab.click("Undo")
  expect tab.stored(:unsent, "project") == full_project
}
