import test_tabs { css, open_tab }
import ../helpers {
  crochet, enter, join_places, open_chained, open_measured, picture, rose_garden, rose_garden_chain,
  rose_garden_joins, starting_at, text_of,
}

with test_tabs

test "the pattern spells out one repeat of rows, with their turns" {
  tab = open_tab("/")
  enter(tab, "stitches wide", 14)
  tab.click("Row by row")

  // The middle stitch is 45 * 16 + 7 = 727 along, which is 7 cells into a repeat.
  rows = tab.texts(css(".written"))
  expect rows.size == 30
  expect rows[0] == "Row 1 ← 1 Cream 4 Blush 5 Berry 4 Blush turn with 2 Cream 14 sts"
  expect rows[1] == "Row 2 → 3 Cream 7 Sage 4 Cream turn with 1 Cream 1 Blush 14 sts"
  expect picture(tab, "#one-repeat") == crochet(starting_at(4, rose_garden), 14, 2, 30)
}

test "the directions add up to the blanket's length" {
  (rows, written, ending) = each(
    (91, 30, "Work these 30 rows 3 times, and then row 1 once more."),
    (60, 30, "Work these 30 rows 2 times."),
    (47, 30, "Work these 30 rows once, and then rows 1 to 17."),
    (8, 8, "Finish after row 8."),
  )
  tab = open_tab("/")
  enter(tab, "rows long", rows)
  tab.click("Row by row")
  expect text_of(tab, "#directions").ends_with(ending)
  expect tab.count(css(".written")) == written
}

test "the pattern has the count and the joins, by the blanket's own rows" {
  tab = open_measured()
  tab.click("Row by row")
  expect text_of(tab, "#skeins") == "Buy 4 skeins, with about 101 yards to spare."
  expect tab.texts(css("#joins li")) == rose_garden_joins
  expect text_of(tab, "#directions").contains("Work these 30 rows 3 times")
}

test "every join is printed, however many there are" {
  tab = open_measured(inches: 400, yards: 45)
  tab.click("Row by row")
  tab.set_printing(true)
  (list, lines) = (tab.bounding_box(css("#joins")), tab.bounding_boxes(css("#joins li")))
  expect tab.is_visible(css("#skeins")) and join_places(tab).size > 90
  expect lines.all(line => line.height > 0.0 and line.y + line.height <= list.y + list.height)
}

test "the chain is shown and printed before the start, and adds no row" {
  tab = open_tab("/")
  tab.click("Row by row")
  (before, drawn) = (text_of(tab, "#chain, #directions, .written"), picture(tab, "#one-repeat"))
  chained = open_chained()
  chained.click("Row by row")
  chained.set_printing(each(false, true))
  expect chained.is_visible(css("#chain")) and picture(chained, "#one-repeat") == drawn
  expect text_of(chained, "#chain, #directions, .written") == "{rose_garden_chain}|{before}"
}
