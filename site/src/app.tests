import json
import test_tabs { BrowserTab, css, open_tab }
import ./helpers {
  enter, enter_text, join_places, measure, open_measured, open_with, open_work, project_text,
  text_of,
}
import ./rules/fold { Fold, RowCount }
import ./rules/plan { Plan }
import ./rules/samples { Sample }
import ./rules/work { Work }
import ./rules/yarn { Yarn }

with test_tabs

test "every stage fits a phone" {
  tab = open_tab("/")
  tab.resize(360, 740)
  for target in ["Plan", "Row by row", "Check my tension", "Show me an example"] {
    tab.click(target)
    expect not tab.overflows_horizontally(css("html"))
  }
}

test "the skeins and their joins fit a phone" {
  tab = open_measured(600, 2000)
  tab.resize(360, 740)
  for target in ["Plan", "Row by row", "Check my tension"] {
    tab.click(target)
    expect tab.is_visible(css("#skeins")) and not tab.overflows_horizontally(css("html"))
  }
}

test "the chain, and the joins in it, fit a phone" {
  tab = open_measured(600, 104)
  enter(tab, "One repeat makes", 10)
  tab.resize(360, 740)
  for target in ["Plan", "Row by row"] {
    tab.click(target)
    expect tab.is_visible(css("#chain")) and join_places(tab)[0].starts_with("Foundation")
    expect not tab.overflows_horizontally(css("html"))
  }
}

test "a saved project that breaks the rules gives way to the sample" {
  saved = json.encode(Sample.sherbet.plan())
  expect text_of(open_with(`{"plan":` + saved + "}"), "#verdict") == "Diamonds at 87 stitches"
  broken = saved.replace(`"width":87`, `"width":0`)
  expect text_of(open_with(`{"plan":` + broken + "}"), "#verdict") == "Diamonds at 89 stitches"
}

test "the smallest project shows in every stage" {
  fold = Fold { width: 12, turn: 0, rows: 1 }
  plan = Plan { ..Sample.sherbet.plan(), yarn: Yarn { cells: [0] }, fold }
  tab = open_work(Work.fresh(plan))
  expect text_of(tab, "#verdict") == "Stripes at 12 stitches"
  tab.click("Row by row")
  expect text_of(tab, ".written") == "Row 1 ← 12 Lemon 12 sts"
  tab.click("Check my tension")
  expect text_of(tab, "#drift") == "No drift so far."
}

fn open_largest(rows_done: RowCount) -> BrowserTab {
  yarn = Yarn { cells: List.filled_by(96, cell => Shade(cell / 4 % 7)) }
  fold = Fold { width: 200, turn: 4, rows: 240 }
  plan = Plan { ..Sample.sherbet.plan(), yarn, fold, start: :at(0) }
  open_work(Work { ..Work.fresh(plan), rows_done })
}

test "the largest project can be painted and brushed" {
  set_time_limit(120s)
  tab = open_largest(rows_done: 239)
  tab.click("Cell 1, Lemon")
  tab.click("Undo")
  tab.click("Check my tension")

  // Row 239 starts 238 * 204 slots along, which is at cell 72 and the first of a run of Mint.
  tab.click("Paint with Lilac")
  tab.press_in(css(".scroller"), "left")
  tab.press("enter")
  expect text_of(tab, "#slips li")
    == "Row 239, stitch 1: Lilac ran 1 stitch long, so it was worked tight."
}

test "the largest project's skeins are counted in every stage" {
  set_time_limit(120s)
  tab = open_largest(rows_done: 240)

  // A skein is good for 501 cells, and reaches the change at 500. There are 48,960 in all.
  measure(tab, 600, 104)
  expect text_of(tab, "#offer") == "Make it 237 rows, for 97 skeins"
  for stage in ["Plan", "Row by row", "Check my tension"] {
    tab.click(stage)
    expect text_of(tab, "#skeins").ends_with(" 98 skeins, with about 7 yards to spare.")
    expect join_places(tab).size == 97 and join_places(tab)[96] == "Row 238, stitch 153"
  }

  enter(tab, "joined in row", 237)
  enter(tab, "I'm on skein", 98)
  expect join_places(tab) == ["Row 239, stitch 93"]
  enter(tab, "I'm on skein", 99)
  expect tab.is_visible(css("#too-many")) and text_of(tab, "#skeins, #joins") == ""
}

test "the largest project's longest foundation is counted in every stage" {
  set_time_limit(120s)
  tab = open_largest(rows_done: 240)

  // The foundation uses 1,924 cells, which makes 50,884 in all. Each skein reaches 516 of them.
  measure(tab, 600, 107)
  enter(tab, "One repeat makes", 10)
  expect text_of(tab, "#chain").starts_with("Begin the chain at cell 93, with 4 stitches")
  expect text_of(tab, "#yarn-used") == "531 repeats of yarn"
  for stage in ["Plan", "Row by row", "Check my tension"] {
    tab.click(stage)
    expect text_of(tab, "#skeins").ends_with(" 99 skeins, with about 35 yards to spare.")
    expect join_places(tab)[2..4] == ["Foundation, chain 162", "Row 1, stitch 141"]
  }
}

test "nothing that's done at random breaks a page that counts skeins" {
  set_time_limit(120s)
  tab = open_measured()
  if each(false, true) { enter(tab, "One repeat makes", 10) }
  tab.click(each("Plan", "Check my tension"))
  tab.run_random_steps(40)
}

test "nothing that's done at random breaks the page" {
  set_time_limit(120s)
  tab = open_tab("/")
  tab.click(each("Plan", "Check my tension"))
  tab.run_random_steps(40)
}

test "a number that's too large for any field changes nothing, and she's told the limit" {
  set_time_limit(120s)
  (stage, field, limit) = each(
    ("Plan", "Stitches in the repeat", 96),
    ("Plan", "stitches wide", 200),
    ("Plan", "rows long", 240),
    ("Plan", "stitches", 40),
    ("Plan", "rows", 40),
    ("Check my tension", "Rows finished", 17),
  )

  // The work has its own length, which isn't the plan's.
  plan = Plan { ..Sample.sherbet.plan(), fold: Fold { width: 12, turn: 0, rows: 23 } }
  work = Work.fresh(Plan { ..plan, fold: Fold { ..plan.fold, rows: 17 } })
  tab = open_with(project_text(plan, work))
  tab.click(stage)
  for number in [
    "{limit + 1}",
    "{limit}.5",
    "{max(240, limit + 2)}",
    "300",
    "1e3",
    "9".repeat(25),
  ] {
    enter_text(tab, field, number)
    expect text_of(tab, ".toast, [role=alert]").contains(" {limit}") and tab.is_disabled("Undo")
    tab.click("Dismiss")
  }
}
