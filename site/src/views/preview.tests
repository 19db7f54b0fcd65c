import test_tabs { open_tab }
import ../helpers { crochet, picture, rose_garden, starting_at, text_of }

with test_tabs

test "the preview follows the yarn stitch for stitch, turns included" {
  tab = open_tab("/")

  // The middle stitch is 45 * 91 + 44 = 4139 along, which is 29 cells into a repeat. The middle of
  // the berry is cell 11, so the yarn starts at cell 12.
  expect picture(tab, "#blanket") == crochet(starting_at(12, rose_garden), 89, 2, 91)
}

test "the figures describe the blanket" {
  tab = open_tab("/")
  expect text_of(tab, "#verdict") == "Diamonds at 89 stitches"
  expect text_of(tab, "#reason").starts_with("The colors step 2 stitches every two rows")
  expect text_of(tab, "#repeat-height") == "30 rows"
  expect text_of(tab, "#size") == "30 × 33 in 75 × 84 cm"
  expect text_of(tab, "#yarn-used") == "277 repeats of yarn"
}
