import test_tabs { BrowserTab, css, open_tab }
import ../helpers {
  crochet, earlier_project, enter, measure, open_chained, open_example, open_with, pick, picture,
  rose_garden, rose_garden_chain, saved_in, starting_at, text_of,
}

with test_tabs

test "the start that's given is the one that's drawn and marked" {
  tab = open_tab("/")
  expect text_of(tab, "#start")
    == "Start row 1 at cell 13, with 2 stitches of Berry left before Blush."
  expect tab.name_of(css(".cell.first")) == "Cell 13, Berry"
  tab.click("Center on Sage")
  expect text_of(tab, "#start")
    == "Start row 1 at cell 28, with 3 stitches of Sage left before Cream."
  expect tab.name_of(css(".cell.first")) == "Cell 28, Sage"
  expect picture(tab, "#blanket") == crochet(starting_at(27, rose_garden), 89, 2, 91)
}

test "the design stays centered when the length changes" {
  tab = open_tab("/")
  enter(tab, "rows long", 53)
  rows = picture(tab, "#blanket")
  expect rows.size == 53

  // Row 27 turns at the left, so its middle stitch is 2 + 44 letters in.
  expect rows[26][43..50] == "bcccccb"
}

test "a start that's moved by hand stays put, and wraps round the repeat" {
  tab = open_tab("/")
  tab.click("Center on Sage")
  for _ in 0..3 { tab.click("Start a stitch later") }
  expect text_of(tab, "#start").starts_with("Start row 1 at cell 1, with 5 stitches of Cream")
  expect tab.attribute("Center on Sage", "aria-pressed") == "false"
  tab.click("Start a stitch earlier")
  tab.click("87 stitches, edges match")
  expect picture(tab, "#blanket") == crochet(starting_at(29, rose_garden), 87, 2, 91)
}

test "a width that can't be made even says so, and offers one that can" {
  tab = open_tab("/")
  tab.click("105 stitches")
  expect tab.is_visible(css("#lopsided"))
  tab.click("Try 117 stitches")
  expect text_of(tab, "#verdict") == "Diamonds at 117 stitches"
  expect not tab.is_visible(css("#lopsided"))
}

test "edges that look alike aren't said to differ, though the row is half a repeat over" {
  tab = open_tab("/")
  enter(tab, "Stitches in the repeat", 21)
  for cell, letter in "aaaaabbbbbaaaaabbbbbb".bytes {
    tab.click(if letter == 'a' { "Paint with Cream" } else { "Paint with Blush" })
    tab.click(css(".cell:nth-of-type({cell + 1})"))
  }

  enter(tab, "stitches wide", 71)
  expect text_of(tab, "#verdict") == "Diamonds at 71 stitches"
  expect text_of(tab, ".lengths li") == "5 Cream|5 Blush|5 Cream|6 Blush"
  expect not tab.is_visible(css("#lopsided"))
}

test "the gauge sets the size and the shape" {
  tab = open_tab("/")
  tab.type("stitches", "20")
  enter(tab, "rows", 7)
  expect text_of(tab, "#size") == "18 × 52 in 45 × 132 cm"
  expect tab.attribute(css("#blanket > g"), "transform")?.starts_with("scale(1 2.857") == true
}

test "when the centered color is painted out, the longest one takes its place" {
  tab = open_tab("/")
  for _ in 0..5 { tab.click("Shorten Berry at cell 10") }
  expect tab.attribute("Center on Blush", "aria-pressed") == "true"
}

fn chains(tab: BrowserTab) -> Text { tab.value("One repeat makes") }

test "the number of chains is empty in a sample and in an older save" {
  expect chains(open_tab("/")) == "" and chains(open_with(earlier_project)) == ""
}

test "the number of chains is saved, can be emptied, and comes back with one Undo" {
  tab = open_chained()
  tab.reload()
  expect chains(tab) == "75" and saved_in(tab).work is none
  enter(tab, "One repeat makes", none)
  expect saved_in(tab).plan.measures.chains_a_repeat is none
  expect text_of(tab, "#chain, #yarn-used") == "277 repeats of yarn"
  tab.click("Undo")
  expect chains(tab) == "75" and text_of(tab, "#chain") == rose_garden_chain
}

test "a number of chains that's out of range or isn't whole is refused, and she's told why" {
  set_time_limit(120s)
  (entry, reason) = each(("9", " 10."), ("501", " 500."), ("75.5", "75 and 76"))
  tab = open_chained()
  tab.type("One repeat makes", entry)
  tab.press("tab")
  expect text_of(tab, ".toast, [role=alert]").contains(reason) and chains(tab) == "75"
  expect saved_in(tab).plan.measures.chains_a_repeat == 75
    and text_of(tab, "#chain") == rose_garden_chain
}

test "the number of chains outlasts repainting, and is kept in Yarns" {
  tab = open_chained()
  enter(tab, "Stitches in the repeat", 33)
  expect chains(tab) == "75"
  pick(tab, each("Woodland", "Start from a blank yarn"))
  expect chains(tab) == ""
  enter(tab, "One repeat makes", 80)
  pick(tab, "My yarn, 33 stitches")
  expect chains(tab) == "75"
}

test "the number of chains doesn't change the plan, the slips or the fixes" {
  tab = open_example()
  tab.click("Check my tension")
  advice = text_of(tab, "#slips li, #fixes li")
  tab.click("Plan")
  enter(tab, "One repeat makes", 75)
  tab.click("Check my tension")
  expect not tab.is_visible(css("#other-plan")) and text_of(tab, "#slips li, #fixes li") == advice

  // Now only the work has it.
  pick(tab, "Rose garden")
  expect not tab.is_visible(css("#other-plan"))
  tab.click("Start over")
  expect saved_in(tab).work?.plan.measures.chains_a_repeat == 75
}

test "the work takes the number of chains only if it has the same cells and pots" {
  tab = open_example()
  (field, entry, is_same_yarn) =
    each(("stitches wide", 20, true), ("Stitches in the repeat", 33, false))
  enter(tab, field, entry)
  enter(tab, "One repeat makes", 75)
  expect (saved_in(tab).work?.plan.measures.chains_a_repeat == 75) == is_same_yarn
  tab.click("Undo")
  expect saved_in(tab).work?.plan.measures.chains_a_repeat is none
}

test "the number of chains and the measures don't take each other from the work" {
  tab = open_example()
  measure(tab)
  pick(tab, "Rose garden")
  enter(tab, "One repeat makes", 75)
  expect saved_in(tab).work?.plan.measures.skein_yards == 236
  pick(tab, "Rose garden")
  measure(tab)
  expect saved_in(tab).work?.plan.measures.chains_a_repeat == 75
}

test "after starting over, work that has taken the number of chains follows the plan again" {
  tab = open_example()
  if each(true, false) { measure(tab) }
  enter(tab, "Stitches in the repeat", 33)
  enter(tab, "One repeat makes", 75)
  enter(tab, "Stitches in the repeat", 30)
  expect saved_in(tab).work?.plan.measures.chains_a_repeat == 75
  for target in ["Check my tension", "Start over"] { tab.click(target) }
  expect saved_in(tab).work is none
}

test "it says where to begin the chain, just above a start that hasn't moved" {
  tab = open_chained()
  for _ in 0..2 {
    expect tab.texts(css("#chain, #start"))
      == [rose_garden_chain, "Start row 1 at cell 13, with 2 stitches of Berry left before Blush."]
    expect picture(tab, "#blanket") == crochet(starting_at(12, rose_garden), 89, 2, 91)
    expect text_of(tab, "#repeat-height, #yarn-used") == "30 rows|278 repeats of yarn"
    tab.reload()
  }
}

test "the chain's cell and the yarn that's used follow the number" {
  (number, place, repeats) = each(
    (60, "cell 26, with 5 stitches of Sage left before Cream", 278),
    (96, "cell 13, with 2 stitches of Berry left before Blush", 278),
    (10, "cell 14, with 1 stitch of Berry left before Blush", 285),
    (500, "cell 6, with 4 stitches of Blush left before Berry", 277),
  )
  tab = open_chained(number)
  expect text_of(tab, "#chain") == "Begin the chain at {place}. Chain 89, and turn."
  expect text_of(tab, "#yarn-used") == "{repeats} repeats of yarn"
}

fn begins_at(tab: BrowserTab, row: Int, chain: Int) -> Bool {
  text_of(tab, "#start").starts_with("Start row 1 at cell {row},")
    and text_of(tab, "#chain").starts_with("Begin the chain at cell {chain},")
}

test "the chain follows the start, the width and the turn" {
  tab = open_chained()
  tab.click("Center on Sage")
  expect begins_at(tab, row: 28, chain: 20)
  tab.click("Undo")
  tab.click("Start a stitch later")
  expect begins_at(tab, row: 14, chain: 6)
  tab.click("Undo")
  enter(tab, "stitches wide", 104)
  expect begins_at(tab, row: 20, chain: 6)
    and text_of(tab, "#chain").ends_with("Chain 104, and turn.")
  tab.click("Undo")
  tab.type("Turning uses", "no yarn")
  expect begins_at(tab, row: 13, chain: 7)
  tab.click("Undo")
  expect begins_at(tab, row: 13, chain: 5)
}

test "the chain follows the yarn, and begins anywhere in one color" {
  tab = open_chained()
  enter(tab, "Stitches in the repeat", 33)
  expect text_of(tab, "#chain")
    == "Begin the chain at cell 23, with 1 stitch of Cream left before Sage. Chain 89, and turn."
  pick(tab, "Woodland")
  enter(tab, "One repeat makes", 80)
  expect text_of(tab, "#chain")
    == "Begin the chain at cell 9, with 4 stitches of Moss left before Bark. Chain 93, and turn."
  pick(tab, "Start from a blank yarn")
  enter(tab, "One repeat makes", 75)
  expect text_of(tab, "#chain") == "Begin the chain anywhere. Chain 93, and turn."
}

test "the blank yarn keeps the width that's chained" {
  tab = open_chained()
  pick(tab, "Start from a blank yarn")
  expect text_of(tab, "#chain") == ""
  enter(tab, "One repeat makes", 75)
  expect text_of(tab, "#chain") == "Begin the chain anywhere. Chain 89, and turn."
}
