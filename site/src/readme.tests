import test_tabs { css, open_tab }
import ./helpers { brush, enter, finish_rows, measure, text_of }

with test_tabs

test "the example in README.md runs as it's shown" {
  tab = open_tab("/")
  expect text_of(tab, ".lengths li") == "5 Cream|4 Blush|5 Berry|4 Blush|5 Cream|7 Sage"

  expect tab.value("Turning uses") == "2"
  enter(tab, "stitches wide", 88)
  expect text_of(tab, "#verdict") == "Stripes at 88 stitches"
  enter(tab, "stitches wide", 89)
  expect text_of(tab, "#verdict, #repeat-height") == "Diamonds at 89 stitches|30 rows"

  expect tab.value("rows long") == "91"
  tab.click("Center on Sage")
  enter(tab, "One repeat makes", 75)
  expect tab.texts(css("#chain, #start")) == [
    "Begin the chain at cell 20, with 4 stitches of Cream left before Sage. Chain 89, and turn.",
    "Start row 1 at cell 28, with 3 stitches of Sage left before Cream.",
  ]

  measure(tab, inches: 108, yards: 236)
  expect text_of(tab, "#skeins") == "Buy 4 skeins, with about 97 yards to spare."

  tab.click("Row by row")
  expect tab.texts(css(".written"))[1].starts_with("Row 2 → 2 Sage 5 Cream ")

  finish_rows(tab, 2)
  brush(tab, row: 2, stitch: 3, color: "Sage")
  expect tab.texts(css("#drift, #slips li")) == [
    "Your colors are coming 1 stitch late.",
    "Row 2, stitch 3: Sage ran 1 stitch long, so it was worked tight.",
  ]

  expect tab.texts(css("#fixes li, #promise")) == [
    "Row 3, stitch 3: make Cream last 4 stitches instead of 5.",
    "Every row keeps its 89 stitches. From row 4 on, the blanket is just as you planned it.",
  ]
  tab.click("I've worked row 3")
  expect text_of(tab, "#drift") == "Your tension slipped, but you're back in step."
}
