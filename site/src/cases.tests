// Whole visits to the page, each from a fresh one with Rose garden.
import test_tabs { BrowserTab, css, open_tab, role }
import ./helpers { enter, finish_rows, join_places, measure, open_chained, paint, text_of }

with test_tabs

fn begin(tab: BrowserTab) {
  finish_rows(tab, 10)
  tab.click("Plan")
}

fn measure_all(tab: BrowserTab) {
  measure(tab)
  enter(tab, "One repeat makes", 75)
}

fn take_the_new_plan(tab: BrowserTab) {
  for target in ["Check my tension", "Check it against the new plan", "Plan"] { tab.click(target) }
}

fn takes_four_skeins(tab: BrowserTab, spare_yards: Int) -> Bool {
  text_of(tab, "#skeins") == "This blanket takes 4 skeins, with about {spare_yards} yards to spare."
}

test "if her color becomes too short for her start, she starts at its first stitch" {
  tab = open_tab("/")
  begin(tab)
  for _ in 0..4 { tab.click("Shorten Berry at cell 10") }
  take_the_new_plan(tab)
  expect text_of(tab, "#start")
    == "Start row 1 at cell 10, with 1 stitch of Berry left before Blush."
}

test "a start that she chooses after beginning is taken, and the note says nothing of her old one" {
  tab = open_tab("/")
  begin(tab)
  for target in ["Lengthen Cream at cell 1", "Start a stitch later", "Check my tension"] {
    tab.click(target)
  }

  expect text_of(tab, "#other-plan p")
    == "The plan has changed since you began. This is still the blanket that you were stitching, "
      + "89 stitches wide."
  take_the_new_plan(tab)
  expect text_of(tab, "#start")
    == "Start row 1 at cell 29, with 3 stitches of Sage left before Cream."
}

test "the chain can begin in a color that she added after beginning" {
  tab = open_chained()
  begin(tab)
  for _ in 0..3 { tab.click("Lengthen Cream at cell 1") }
  paint(tab, [6, 7, 8], "Charcoal")
  take_the_new_plan(tab)
  expect text_of(tab, "#chain")
    == "Begin the chain at cell 8, with 1 stitch of Charcoal left before Blush. Chain 89, and turn."
}

test "emptying the number of chains takes the foundation out of the work's count" {
  tab = open_tab("/")
  measure_all(tab)
  begin(tab)
  tab.click("Check my tension")
  expect takes_four_skeins(tab, spare_yards: 97) and join_places(tab)[0] == "Row 26, stitch 12"
  tab.click("Plan")
  enter(tab, "One repeat makes", none)
  tab.click("Check my tension")
  expect takes_four_skeins(tab, spare_yards: 101) and join_places(tab)[0] == "Row 26, stitch 47"
  expect text_of(tab, ".note") == ""
  tab.click("Undo")
  expect takes_four_skeins(tab, spare_yards: 97)
}

test "a measure that's emptied for another yarn stays with the work until it takes the new plan" {
  tab = open_tab("/")
  measure_all(tab)
  begin(tab)
  tab.click("Lengthen Sage at cell 24")
  enter(tab, "A skein holds", none)
  tab.click("Check my tension")
  expect takes_four_skeins(tab, spare_yards: 97)
  tab.click("Check it against the new plan")
  expect text_of(tab, "#skeins, #joins") == ""
  expect tab.is_visible("To count them, fill in this yarn's measures in the last step of Plan.")
}

test "a pot with no name goes by its number in the chain, the start and the joins" {
  tab = open_tab("/")
  measure_all(tab)
  tab.click("Paint with Blush")
  tab.type("Name of this color", "")
  expect text_of(tab, "#chain").contains("with 1 stitch of Cream left before Color 2.")
  expect text_of(tab, "#start").ends_with("with 2 stitches of Berry left before Color 2.")
  expect tab.texts(css("#joins li"))[0]
    == "Row 26, stitch 12: join skein 2 where Color 2 turns to Cream, at cell 19."
}

test "a repeat of two stitches makes stripes at every width, and the other shelves say why" {
  tab = open_tab("/")
  enter(tab, "Stitches in the repeat", 2)
  paint(tab, [2], "Berry")
  expect text_of(tab, "#looks [role=tab]") == "Diamonds 0|Stripes 189|Scatter 0"
  expect text_of(tab, "#repeat-height") == "2 rows"
  expect tab.is_visible("No width makes diamonds. They need colors that last a few stitches each.")
  tab.click(role(:tab, "Scatter 0"))
  expect tab.is_visible("No width scatters. This yarn pools whichever you pick.")
}

test "with one row finished, a join in row 2 is refused and the count stays" {
  tab = open_tab("/")
  finish_rows(tab, 1)
  tab.click("Plan")
  measure_all(tab)
  tab.click("Check my tension")
  enter(tab, "joined in row", 2)
  expect tab.is_visible(
    "You've only finished 1 row, so that skein can't have been joined in row 2."
  )
  expect tab.value("joined in row") == "" and takes_four_skeins(tab, spare_yards: 97)
}
