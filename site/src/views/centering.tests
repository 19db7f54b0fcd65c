import test_tabs { css, open_tab }
import ../helpers { crochet, picture, rose_garden, starting_at, text_of }

with test_tabs

test "the start that's given is the one that's drawn and marked" {
  tab = open_tab("/")
  expect text_of(tab, "#start")
    == "Start row 1 at cell 13, with 2 stitches of Berry left before Blush."
  expect tab.name_of(css(".cell.first")) == "Cell 13, Berry"
  tab.click("Center on Sage")
  expect text_of(tab, "#start")
    == "Start row 1 at cell 28, with 3 stitches of Sage left before Cream."
  expect tab.name_of(css(".cell.first")) == "Cell 28, Sage"
  expect picture(tab, "#blanket") == crochet(starting_at(27, rose_garden), 89, 2, 91)
}

test "the design stays centered when the length changes" {
  tab = open_tab("/")
  tab.type("rows long", "53")
  tab.press("enter")
  rows = picture(tab, "#blanket")
  expect rows.size == 53

  // Row 27 turns at the left, so its middle stitch is 2 + 44 letters in.
  expect rows[26][43..50] == "bcccccb"
}

test "a start that's moved by hand stays put, and wraps round the repeat" {
  tab = open_tab("/")
  tab.click("Center on Sage")
  for _ in 0..3 { tab.click("Start a stitch later") }
  expect text_of(tab, "#start").starts_with("Start row 1 at cell 1, with 5 stitches of Cream")
  expect tab.attribute("Center on Sage", "aria-pressed") == "false"
  tab.click("Start a stitch earlier")
  tab.click("87 stitches, edges match")
  expect picture(tab, "#blanket") == crochet(starting_at(29, rose_garden), 87, 2, 91)
}

test "a width that can't be made even says so, and offers one that can" {
  tab = open_tab("/")
  tab.click("105 stitches")
  expect tab.is_visible(css("#lopsided"))
  tab.click("Try 117 stitches")
  expect text_of(tab, "#verdict") == "Diamonds at 117 stitches"
  expect not tab.is_visible(css("#lopsided"))
}

test "edges that look alike aren't said to differ, though the row is half a repeat over" {
  tab = open_tab("/")
  tab.type("Stitches in the repeat", "21")
  tab.press("enter")
  for cell, letter in "aaaaabbbbbaaaaabbbbbb".bytes {
    tab.click(if letter == 'a' { "Paint with Cream" } else { "Paint with Blush" })
    tab.click(css(".cell:nth-of-type({cell + 1})"))
  }

  tab.type("stitches wide", "71")
  tab.press("enter")
  expect text_of(tab, "#verdict") == "Diamonds at 71 stitches"
  expect text_of(tab, ".lengths li") == "5 Cream|5 Blush|5 Cream|6 Blush"
  expect not tab.is_visible(css("#lopsided"))
}

test "the gauge sets the size and the shape" {
  tab = open_tab("/")
  tab.type("stitches", "20")
  tab.type("rows", "7")
  tab.press("enter")
  expect text_of(tab, "#size") == "18 × 52 in 45 × 132 cm"
  expect tab.attribute(css("#blanket > g"), "transform")?.starts_with("scale(1 2.857") == true
}

test "when the centered color is painted out, the longest one takes its place" {
  tab = open_tab("/")
  for _ in 0..5 { tab.click("Shorten Berry at cell 10") }
  expect tab.attribute("Center on Blush", "aria-pressed") == "true"
}
