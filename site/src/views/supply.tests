import json
import random
import test_tabs { BrowserTab, css, open_tab }
import ../helpers {
  change_length, enter, enter_text, finish_rows, join_places, measure, open_example, open_measured,
  open_with, pick, project_text, rose_garden_joins, saved_in, text_of,
}
import ../rules/fold { Fold }
import ../rules/measures { Measures }
import ../rules/painting { resized }
import ../rules/plan { Plan }
import ../rules/project as project_rules { Project }
import ../rules/samples { Sample }
import ../rules/stash { Stash }
import ../rules/work { Work }

with test_tabs

fn is_as_planned(tab: BrowserTab) -> Bool {
  text_of(tab, "#skeins") == "This blanket takes 4 skeins, with about 101 yards to spare."
    and tab.texts(css("#joins li")) == rose_garden_joins
}

test "even work takes the plan's skeins, whatever yarn she looks at next" {
  tab = open_measured()
  tab.click("Check my tension")
  expect is_as_planned(tab)
  tab.click("Show me an example")
  hers = text_of(tab, "#skeins, #joins li")
  pick(tab, "Sherbet")
  expect text_of(tab, "#skeins, #joins li") == hers
  tab.click("Start over with the new plan")
  expect text_of(tab, "#skeins, #joins li") == ""
}

test "the joins follow her slips, and then the recovery" {
  tab = open_tab("/")
  tab.click("Check my tension")
  tab.click("Show me an example")
  advice = text_of(tab, "#slips li, #fixes li")
  tab.click("Plan")
  measure(tab, yards: 60)
  expect text_of(tab, "#skeins") == "Buy 15 skeins, with about 19 yards to spare."
  expect join_places(tab)[..2] == ["Row 7, stitch 18", "Row 13, stitch 37"]

  tab.click("Check my tension")
  expect not tab.is_visible(css("#other-plan")) and text_of(tab, "#slips li, #fixes li") == advice
  expect text_of(tab, "#skeins") == "This blanket takes 15 skeins, with about 19 yards to spare."
  expect join_places(tab)[..2] == ["Row 7, stitch 21", "Row 13, stitch 37"]

  before = text_of(tab, "#skeins, #joins li")
  tab.click("I've worked row 9")
  expect text_of(tab, "#skeins, #joins li") == before
}

// She has finished 30 rows, and is on skein 2.
fn open_joined(row: Int) -> BrowserTab {
  tab = open_measured()
  finish_rows(tab, 30)
  enter(tab, "I'm on skein", 2)
  expect is_as_planned(tab)
  enter(tab, "joined in row", row)
  tab
}

fn typed(tab: BrowserTab) -> List<Text> { [tab.value("I'm on skein"), tab.value("joined in row")] }

const joined_in_row_24 = "This blanket takes 4 skeins, with about 78 yards to spare."

test "a skein that was joined early is counted from there, and the plan's count stays" {
  tab = open_joined(12)
  tab.reload()
  tab.click("Check my tension")
  expect text_of(tab, "#skeins")
    == "This blanket takes 5 skeins, with about 202 yards to spare. That's 1 more than planned."
  expect tab.texts(css("#joins li")).map(line => "{line.cut_text(" where").0}") == [
    "Row 37, stitch 52: join skein 3",
    "Row 63, stitch 10: join skein 4",
    "Row 88, stitch 61: join skein 5",
  ]

  for stage in ["Plan", "Row by row"] {
    tab.click(stage)
    expect text_of(tab, "#skeins") == "Buy 4 skeins, with about 101 yards to spare."
    expect tab.texts(css("#joins li")) == rose_garden_joins
  }

  tab.click("Check my tension")
  enter(tab, "joined in row", 24)
  expect text_of(tab, "#skeins") == joined_in_row_24
  expect join_places(tab) == ["Row 49, stitch 49", "Row 75, stitch 5"]
  tab.click("Undo")
  expect typed(tab) == ["2", "12"]
  enter(tab, "I'm on skein", none)
  expect typed(tab) == ["", "12"] and is_as_planned(tab)
}

test "a row that isn't finished, or a skein that can't be, is refused with its limit" {
  set_time_limit(120s)
  (field, entry, limit) = each(
    ("joined in row", "31", " 30"),
    ("joined in row", "300", " 30"),
    ("joined in row", "1", " 2"),
    ("I'm on skein", "1", " 2"),
    ("I'm on skein", "100", " 99"),
  )
  tab = open_joined(30)
  enter_text(tab, field, entry)
  expect text_of(tab, ".toast, [role=alert]").contains(limit)
  expect saved_in(tab).work?.joined == Joined { skein: 2, row: 30 }
}

test "a join is hidden and kept while its row isn't finished, and goes with a new plan" {
  tab = open_joined(24)
  enter(tab, "Rows finished", 20)
  expect is_as_planned(tab) and typed(tab) == ["", ""]

  // Taking back a refused entry isn't filling in another.
  enter(tab, "joined in row", 300)
  enter(tab, "joined in row", none)
  enter(tab, "Rows finished", 30)
  expect text_of(tab, "#skeins") == joined_in_row_24 and typed(tab) == ["2", "24"]
  change_length(tab, 101)
  tab.click("Start over with the new plan")
  enter(tab, "Rows finished", 30)
  expect typed(tab) == ["", ""]
}

test "filling in a field replaces a hidden join" {
  tab = open_joined(24)
  enter(tab, "Rows finished", 20)
  enter(tab, "I'm on skein", 3)
  enter(tab, "Rows finished", 30)
  expect typed(tab) == ["3", ""]
}

test "starting over and checking against a new plan keep the join" {
  tab = open_joined(8)
  enter(tab, "Rows finished", 8)
  for target in ["Show me an example", "Start over", "Plan"] { tab.click(target) }
  enter(tab, "rows long", 101)
  tab.click("Check my tension")
  tab.click("Check it against the new plan")
  expect typed(tab) == ["2", "8"]
}

test "working a recovery keeps a join in a finished row, and drops a hidden one" {
  row = each(8, 9)
  tab = open_joined(row)
  enter(tab, "Rows finished", 8)
  tab.click("Show me an example")
  tab.click("I've worked row 9")
  expect typed(tab).join(",") == if row == 8 { "2,8" } else { "," }
}

test "a skein that she corrected while a color was longer reaches her work" {
  tab = open_tab("/")
  finish_rows(tab, 10)
  tab.click("Plan")
  measure(tab, yards: 400)
  tab.click("Lengthen Cream at cell 1")
  enter(tab, "A skein holds", 236)
  for target in ["Shorten Cream at cell 1", "Check my tension"] { tab.click(target) }
  expect is_as_planned(tab)
  tab.reload()
  tab.click("Check my tension")
  expect is_as_planned(tab)
  for yarn in ["Woodland", "Rose garden"] {
    pick(tab, yarn)
    expect is_as_planned(tab)
  }
}

test "chains that she counted while the repeat was longer reach her work" {
  tab = open_example()
  measure(tab, yards: 832)
  enter(tab, "Stitches in the repeat", 31)
  enter(tab, "One repeat makes", 75)
  enter(tab, "Stitches in the repeat", 30)
  for stage in ["Plan", "Check my tension"] {
    tab.click(stage)
    expect text_of(tab, "#skeins").ends_with(" 2 skeins, with about 825 yards to spare.")
    expect join_places(tab) == ["Row 91, stitch 58"]
  }
}

table Number | field: Str            | least: Int {
  inches     | "One repeat measures" | 100
  yards      | "A skein holds"       | 40
  chains     | "One repeat makes"    | 70
}

type Step = fill | empty | repaint | pick_sample | pick_hers | reload

fn numbers_of(plan: Plan) -> List<Int?> {
  [
    plan.measures.repeat_inches.map(n => Int(n)),
    plan.measures.skein_yards.map(n => Int(n)),
    plan.measures.chains_a_repeat.map(n => Int(n)),
  ]
}

// Her work is of a yarn of her own, of 33 stitches, which is in "Yarns" with its first numbers.
test "whatever she does on Plan, her work has the last numbers that she gave its yarn" {
  set_time_limit(120s)
  rose = Sample.rose_garden.plan()
  hers = Plan {
    ..rose,
    yarn: resized(rose.yarn, 33),
    fold: Fold { width: 14, turn: 2, rows: 9 },
    measures: Measures { repeat_inches: 108, skein_yards: 400 },
  }

  tab = open_with(json.encode(Project {
    plan: hers,
    work: Work.fresh(hers),
    stash: Stash { plans: [hers] },
  }))

  var right = numbers_of(hers), dice = random.new(each(1, 2, 3))
  for _ in 0..50 {
    step = (Step.all[..] + [Step.fill, :fill, :repaint])[dice.below(9)]
    number = Number.all[dice.below(3)]
    was_hers = tab.value("Stitches in the repeat") == "33"
    was_filled = tab.value(number.field) != ""
    match step {
      :fill => enter(tab, number.field, number.least + dice.below(30))
      :empty => {
        enter(tab, number.field, none)
        if was_hers and was_filled { right[Int(number)] = none }
      }
      :repaint => enter(tab, "Stitches in the repeat", if was_hers { 34 } else { 33 })
      :pick_sample => pick(tab, "Rose garden")
      :pick_hers => pick(tab, "My yarn, 33 stitches")
      :reload => tab.reload()
    }

    // Picking her yarn gives no number, and so mustn't bring back one that she has corrected.
    if tab.value("Stitches in the repeat") == "33" {
      for at, other in Number.all {
        shown = tab.value(other.field).to_int() else continue
        if step != :pick_hers { right[at] = shown }
        expect right[at] == shown
      }
    }

    expect saved_in(tab).work.map(work => numbers_of(work.plan)) == right
  }
}

test "work that was saved with a number that she had corrected opens with the right one" {
  plan = Plan {
    ..Sample.rose_garden.plan(),
    measures: Measures { repeat_inches: 108, skein_yards: 236 },
  }

  stale = Work.fresh(Plan { ..plan, measures: Measures { repeat_inches: 108, skein_yards: 400 } })
  tab = open_with(project_text(plan, stale))
  tab.click("Check my tension")
  expect is_as_planned(tab) and tab.is_disabled("Undo")
  pick(tab, "Woodland")
  expect is_as_planned(tab)
  tab.click("Undo")
  expect is_as_planned(tab)
}
