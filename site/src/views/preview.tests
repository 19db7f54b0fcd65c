import test_tabs { BrowserTab, css, open_tab }
import ../helpers {
  crochet, enter, measure, open_measured, open_work, picture, rose_garden, starting_at, text_of,
}
import ../rules/helpers as letters { yarn_of }
import ../rules/plan { Plan }
import ../rules/samples { Sample }
import ../rules/work { Work }

with test_tabs

test "the preview follows the yarn stitch for stitch, turns included" {
  tab = open_tab("/")

  // The middle stitch is 45 * 91 + 44 = 4139 along, which is 29 cells into a repeat. The middle of
  // the berry is cell 11, so the yarn starts at cell 12.
  expect picture(tab, "#blanket") == crochet(starting_at(12, rose_garden), 89, 2, 91)
}

test "the figures describe the blanket" {
  tab = open_tab("/")
  expect text_of(tab, "#verdict") == "Diamonds at 89 stitches"
  expect text_of(tab, "#reason").starts_with("The colors step 2 stitches every two rows")
  expect text_of(tab, "#repeat-height") == "30 rows"
  expect text_of(tab, "#size") == "30 × 33 in 75 × 84 cm"
  expect text_of(tab, "#yarn-used") == "277 repeats of yarn"
}

test "the arrowheads point at the middle stitch" {
  tab = open_tab("/")
  tab.type("stitches wide", "20")
  enter(tab, "rows long", 8)

  // That's stitch 11 of row 5, which is worked from the right and has three rows above it.
  expect tab.attribute(css(".middle"), "d")
    == "M9.5 -0.4l-1 -1.4h2zM9.5 8.4l-1 1.4h2zM-2.4 3.5l-1.4 -1v2zM22.4 3.5l1.4 -1v2z"
  expect picture(tab, "#blanket")[4][8..15] == "bcccccb"
}

test "the reason goes by the half of a repeat whose halves are nearly alike" {
  (painted, width, opening) = each(
    ("aaaaabbbbbaaaaabbbbbb", 87, "The colors step less than a stitch every two rows"),
    ("aaaaabbbbbaaaaabbbbbb", 88, "The colors step more than 1 stitch every two rows"),
    ("aaaaabbbbbaaaaabbbbbb", 89, "The colors jump more than 3 stitches every two rows"),
    ("aaaaabbbbbaaaabbbbbb", 83, "Every second row is nearly the same"),
    ("aaaaabbbbbaaaabbbbbb", 88, "Every second row is the same"),
  )
  fold = Fold { width, turn: 2, rows: 9 }
  tab = open_work(Work.fresh(Plan { ..Sample.sherbet.plan(), yarn: yarn_of(painted), fold }))
  expect text_of(tab, "#reason").starts_with(opening)
}

// The middle of each join's mark, in stitches from the left edge and from the top.
fn marks(tab: BrowserTab) -> List<Text> {
  List.filled_by(tab.count(css("#blanket .join")), at => {
    mark = css("#blanket circle:nth-of-type({at + 1})")
    "{tab.attribute(mark, "cx") else ""} {tab.attribute(mark, "cy") else ""}"
  })
}

test "each join is marked at its new skein's first stitch" {
  tab = open_measured()
  enter(tab, "rows", 24)  // So that a row is half a stitch high.

  // Rows 26 and 52 are worked from the left, and row 77 from the right.
  expect marks(tab) == ["46.5 32.75", "6.5 19.75", "33.5 7.25"]

  // Row 25 turns at the left edge.
  enter(tab, "A skein holds", 231)
  expect marks(tab)[0] == "-0.5 33.25"
  measure(tab, 600, 40)
  expect marks(tab) == []
}
