import test_tabs { BrowserTab, css, open_tab }
import ../helpers {
  earlier_project, enter, enter_text, join_places, measure, open_example, open_measured, open_with,
  pick, rose_garden_joins, saved_in, text_of,
}
import ../rules/measures { Measures }

with test_tabs

fn typed(tab: BrowserTab) -> List<Text> {
  [tab.value("One repeat measures"), tab.value("A skein holds")]
}

fn on_the_hook(tab: BrowserTab) -> Measures? { saved_in(tab).work?.plan.measures }

test "the measures are saved, can be emptied, and are undone one at a time" {
  tab = open_measured()
  tab.reload()
  expect typed(tab) == ["108", "236"] and saved_in(tab).work is none
  enter(tab, "One repeat measures", none)
  enter(tab, "A skein holds", none)
  expect saved_in(tab).plan.measures == Measures {}
  tab.click("Undo")
  expect typed(tab) == ["", "236"]
  tab.click("Undo")
  expect typed(tab) == ["108", "236"]
}

test "the measures are empty in a sample and in an older save" {
  expect typed(open_tab("/")) == ["", ""] and typed(open_with(earlier_project)) == ["", ""]
}

test "a measure that's out of range or isn't whole is refused, and she's told why" {
  set_time_limit(120s)
  (field, entry, reason) = each(
    ("One repeat measures", "5", " 6."),
    ("One repeat measures", "601", " 600."),
    ("One repeat measures", "10.5", "10 and 11"),
    ("A skein holds", "39", " 40."),
    ("A skein holds", "2001", " 2000."),
  )
  tab = open_measured()
  tab.type(field, entry)
  tab.press("tab")
  expect text_of(tab, ".toast, [role=alert]").contains(reason) and typed(tab) == ["108", "236"]
  expect saved_in(tab).plan.measures == Measures { repeat_inches: 108, skein_yards: 236 }
}

test "the least and the greatest measures are taken" {
  (inches, yards) = each((6, 40), (600, 2000))
  tab = open_measured(inches, yards)
  tab.reload()
  expect typed(tab) == ["{inches}", "{yards}"]
}

test "the measures outlast repainting, and are kept in Yarns" {
  tab = open_measured()
  enter(tab, "Stitches in the repeat", 33)
  expect typed(tab) == ["108", "236"]
  pick(tab, "Start from a blank yarn")
  expect typed(tab) == ["", ""]
  measure(tab)
  pick(tab, "Sherbet")
  expect typed(tab) == ["", ""]
  pick(tab, "My yarn, 33 stitches")
  expect typed(tab) == ["108", "236"]
}

test "the work takes the measures if it has the same cells and pots, however it's folded" {
  tab = open_example()
  (field, entry, is_same_yarn) = each(
    ("stitches wide", "20", true),
    ("Stitches in the repeat", "33", false),
    ("Name of this color", "Plum", false),
  )
  enter_text(tab, field, entry)
  measure(tab)
  expect on_the_hook(tab) == if is_same_yarn { saved_in(tab).plan.measures } else { Measures {} }
  tab.click("Undo")
  expect on_the_hook(tab)?.skein_yards is none
}

test "measures alone don't change the plan, and the work keeps its own" {
  tab = open_example()
  measure(tab)
  pick(tab, "Rose garden")
  expect typed(tab) == ["", ""]
  tab.click("Check my tension")
  expect not tab.is_visible(css("#other-plan"))
  tab.click("Start over")
  expect on_the_hook(tab) == Measures { repeat_inches: 108, skein_yards: 236 }
  pick(tab, "Sherbet")
  expect tab.is_visible(css("#other-plan"))
}

test "after starting over, work that has taken the measures follows the plan again" {
  tab = open_example()
  enter(tab, "Stitches in the repeat", 33)
  measure(tab)
  enter(tab, "Stitches in the repeat", 30)
  expect on_the_hook(tab) == Measures { repeat_inches: 108, skein_yards: 236 }
  tab.click("Check my tension")
  expect not tab.is_visible(css("#other-plan"))
  tab.click("Start over")
  expect saved_in(tab).work is none
}

test "once both measures are filled, it says what to buy and where to join" {
  tab = open_tab("/")
  enter(tab, "One repeat measures", 108)
  expect text_of(tab, "#skeins, #joins, #too-many") == ""
  enter(tab, "A skein holds", 236)
  for _ in 0..2 {
    expect text_of(tab, "#skeins") == "Buy 4 skeins, with about 101 yards to spare."
    expect tab.texts(css("#joins li")) == rose_garden_joins
    tab.reload()
  }

  enter(tab, "One repeat measures", none)
  expect text_of(tab, "#skeins, #joins, #too-many") == ""
}

test "a join can be in a turn" {
  expect open_measured(yards: 231).texts(css("#joins li"))[0]
    == "Row 25, in the turn: join skein 2 where Cream turns to Blush, at cell 6."
}

test "a skein that just lasts needs no join, and one a yard shorter does" {
  tab = open_measured(yards: 832)
  expect text_of(tab, "#skeins") == "Buy 1 skein, with about 0 yards to spare."
  expect join_places(tab) == [] and text_of(tab, "#offer") == ""
  enter(tab, "A skein holds", 831)
  expect text_of(tab, "#skeins") == "Buy 2 skeins, with about 826 yards to spare."
  expect join_places(tab) == ["Row 91, stitch 84"]
}

test "above 99 skeins, she's asked to check the measures" {
  tab = open_measured(600, 40)
  expect text_of(tab, "#too-many").ends_with("check the measures.")
  expect text_of(tab, "#skeins, #joins, #offer") == ""
}

test "the count follows a repainted yarn, and one color joins where it runs out" {
  tab = open_measured()
  enter(tab, "Stitches in the repeat", 33)
  expect text_of(tab, "#skeins") == "Buy 4 skeins, with about 176 yards to spare."
  expect join_places(tab)[0] == "Row 29, stitch 11"
  pick(tab, "Start from a blank yarn")
  measure(tab)
  expect tab.texts(css("#joins li")) == [
    "Row 26, stitch 52: join skein 2.",
    "Row 52, stitch 12: join skein 3.",
    "Row 77, stitch 63: join skein 4.",
  ]
}

test "the offer shortens the blanket and centers it afresh, as one step" {
  tab = open_measured()
  tab.click("Make it 76 rows, for 3 skeins")
  expect tab.value("rows long") == "76"
  expect text_of(tab, "#start").starts_with("Start row 1 at cell 20,")
  expect text_of(tab, "#skeins") == "Buy 3 skeins, with about 5 yards to spare."
  expect tab.texts(css("#joins li")) == [
    "Row 26, stitch 52: join skein 2 where Cream turns to Blush, at cell 6.",
    "Row 52, stitch 9: join skein 3 where Blush turns to Cream, at cell 19.",
  ]
  tab.click("Undo")
  expect tab.value("rows long") == "91" and text_of(tab, "#skeins").starts_with("Buy 4 skeins,")
}

test "the offer goes by the start that the shorter blanket would get" {
  tab = open_measured(yards: 231)
  tab.click("Make it 75 rows, for 3 skeins")
  expect text_of(tab, "#start").starts_with("Start row 1 at cell 21,")
  expect text_of(tab, "#skeins") == "Buy 3 skeins, with about 0 yards to spare."

  // This pins the old start.
  for target in ["Undo", "Start a stitch later", "Start a stitch earlier"] { tab.click(target) }
  expect text_of(tab, "#offer") == "Make it 74 rows, for 3 skeins"
}

test "the first skein makes the foundation too, and so is joined sooner" {
  tab = open_measured()
  enter(tab, "One repeat makes", 75)

  // It's good for 2,326 cells, and the foundation takes 38. So it reaches the change at 2,286.
  for stage in ["Plan", "Row by row", "Check my tension"] {
    tab.click(stage)
    expect text_of(tab, "#skeins").ends_with(" 4 skeins, with about 97 yards to spare.")
    expect join_places(tab) == ["Row 26, stitch 12", "Row 51, stitch 59", "Row 77, stitch 17"]
  }
}

test "a skein that just lasts without the foundation needs another with it" {
  tab = open_measured(yards: 832)
  enter(tab, "One repeat makes", 75)
  expect text_of(tab, "#skeins").starts_with("Buy 2 skeins,")
  tab.click("Make it 90 rows, for 1 skein")
  expect text_of(tab, "#skeins").starts_with("Buy 1 skein,")
}

test "a join in the foundation is listed by its chain, and isn't marked" {
  tab = open_tab("/")
  enter(tab, "rows long", 1)
  pick(tab, "Start from a blank yarn")
  measure(tab, 600, 40)
  enter(tab, "stitches wide", 27)
  enter(tab, "One repeat makes", 10)

  // A skein is good for 41 cells. Each chain takes 3, which makes 81, and the turn takes 2.
  expect join_places(tab) == ["Foundation, chain 14", "Foundation, in the turn"]
  expect tab.count(css("#blanket .join")) == 0
  enter(tab, "rows long", 2)
  expect join_places(tab)[2..] == ["Row 2, stitch 12"] and tab.count(css("#blanket .join")) == 1
}
