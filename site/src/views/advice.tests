import test_tabs { BrowserTab, css, open_tab }
import ../helpers {
  brush, change_length, crochet, enter, finish_rows, open_small_chart, open_work, picture,
  rose_garden, starting_at, text_of,
}
import ../rules/fold { Fold }
import ../rules/helpers as letters { yarn_of }
import ../rules/plan { Plan }
import ../rules/samples { Sample }
import ../rules/work { Work }
import ../rules/yarn { Shade }

with test_tabs

test "even work needs no recovery" {
  tab = open_small_chart()
  expect text_of(tab, ".lede") == "No drift so far.|There's nothing to fix."
}

test "tight work is found, and is made up by shortening the next colors" {
  tab = open_small_chart()
  brush(tab, row: 2, stitch: 12, color: "Sage")
  expect text_of(tab, ".lede")
    == "Your colors are coming 2 stitches late.|Work 2 colors a little looser."
  expect text_of(tab, "#slips li")
    == "Row 2, stitch 11: Sage ran 2 stitches long, so it was worked tight."
  expect tab.texts(css("#fixes li")) == [
    "Row 3, stitch 2: make Blush last 3 stitches instead of 4.",
    "Row 3, stitch 5: make Berry last 4 stitches instead of 5.",
  ]
  expect text_of(tab, ".written")
    == "Row 3 ← 1 Cream 3 Blush 4 Berry 4 Blush 2 Cream turn with 2 Cream 14 sts"
  expect text_of(tab, ".fixed") == "3 Blush|4 Berry"
  expect text_of(tab, "#promise")
    == "Every row keeps its 14 stitches. From row 4 on, the blanket is just as you planned it."

  worked = "abbbbcccccbbbbaaaaadddddddddaaaaa"
  onward = starting_at(5, rose_garden).repeat(30)
  expect picture(tab, "#carried-on") == crochet(worked + onward, 14, 2, 52)
  expect picture(tab, "#recovered") == crochet(worked + "bbbcccc" + onward[9..], 14, 2, 52)
  expect picture(tab, "#recovered")[3..] == crochet(starting_at(4, rose_garden), 14, 2, 52)[3..]
}

test "loose work is made up by stretching colors, which may run through a turn" {
  tab = open_small_chart()
  brush(tab, row: 2, stitch: 9, color: "Cream")
  expect text_of(tab, ".lede")
    == "Your colors are coming 2 stitches early.|Work 2 colors a little tighter."
  expect text_of(tab, "#slips li")
    == "Row 2, stitch 9: Sage ran 2 stitches short, so it was worked loose."
  brush(tab, row: 2, stitch: 8, color: "Cream")
  expect tab.texts(css("#fixes li")) == [
    "Row 3, stitch 1: make Berry last 6 stitches instead of 5.",
    "Row 3, stitch 7: make Blush last 5 stitches instead of 4.",
    "Row 3, stitch 12: make Cream last 6 stitches instead of 5, counting the turn.",
  ]
  expect text_of(tab, ".fixed") == "6 Berry|5 Blush|3 Cream|2 Cream|1 Cream"
  expect tab.is_visible("I've worked rows 3 to 4")
}

test "once the recovery is worked, there's nothing left to fix" {
  tab = open_tab("/")
  tab.click("Check my tension")
  tab.click("Show me an example")
  expect text_of(tab, "#drift") == "Your colors are coming 3 stitches late."
  promised = picture(tab, "#recovered")
  tab.click("I've worked row 9")
  expect tab.value("Rows finished") == "9" and picture(tab, "#chart") == promised[..9]
  expect text_of(tab, ".lede")
    == "Your tension slipped, but you're back in step.|There's nothing to fix."
  expect tab.is_focused(css("#advice"))
  tab.click("Start over")
  expect text_of(tab, "#drift") == "No drift so far."
}

test "it says when the blanket ends too soon" {
  tab = open_small_chart()
  brush(tab, row: 2, stitch: 15, color: "Sage")
  change_length(tab, 3)
  tab.click("Check it against the new plan")
  expect text_of(tab, "#promise").ends_with("the blanket ends before they're back in step.")
  change_length(tab, 2)
  tab.click("Check it against the new plan")
  expect text_of(tab, "#advice") == "There's no room left in this blanket to make that up."
}

test "fixes that end in the last row aren't said to come too late" {
  tab = open_small_chart()
  brush(tab, row: 2, stitch: 12, color: "Sage")
  change_length(tab, 3)
  tab.click("Check it against the new plan")
  expect text_of(tab, "#promise")
    == "Every row keeps its 14 stitches. The colors come back in step during the last row."
}

test "she isn't sent the long way round when the blanket would end on the way" {
  fold = Fold { width: 12, turn: 0, rows: 2 }
  speckled = Plan {
    ..Sample.sherbet.plan(),
    yarn: yarn_of("abcdabcdabcdabcdabce"),
    fold,
    start: :at(0),
  }

  tab = open_work(Work {
    plan: speckled,
    rows_done: 1,
    marks: Map.of([1], slot => (slot, Shade(0))),
  })

  tab.click("Check my tension")
  expect text_of(tab, ".lede")
    == "Your colors are coming 1 stitch late.|There's no room left in this blanket to make that up."
  expect tab.count(css("#fixes")) == 0
}

test "she isn't asked to change a color that outlasts the blanket" {
  yarn = yarn_of("a".repeat(4) + "b".repeat(10) + "c".repeat(14))
  fold = Fold { width: 12, turn: 0, rows: 2 }
  long_colors = Plan { ..Sample.sherbet.plan(), yarn, fold, start: :at(0) }
  tab = open_work(Work { ..Work.fresh(long_colors), rows_done: 1 }.brushed(4, 4, 0))
  tab.click("Check my tension")
  expect text_of(tab, "#promise") == ""
  expect text_of(tab, ".lede")
    == "Your colors are coming 1 stitch late.|There's no room left in this blanket to make that up."
}

test "a color that isn't in the yarn is pointed out" {
  tab = open_small_chart()
  tab.press_in(css(".scroller"), "right")
  tab.press("8")
  tab.press("enter")
  expect text_of(tab, "#strays").starts_with(
    "No change of tension explains 1 brushed stitch, ringed in red. See row 2, stitch 1,"
  )
  expect text_of(tab, "#drift") == "No drift so far." and tab.count(css(".stray")) == 1
}

test "far up the blanket, the pictures show the rows round the hook" {
  tab = open_small_chart()
  brush(tab, row: 2, stitch: 12, color: "Sage")
  enter(tab, "Rows finished", 60)
  expect picture(tab, "#carried-on") == crochet(starting_at(2, rose_garden), 14, 2, 91)[46..]
  expect tab.attribute(css("#carried-on .hook"), "d") == "M-3 31h20"
}

// Pulls a picture out into the strand that it was worked from.
fn unraveled(rows: [Text]) -> List<u8> {
  List
    .filled_by(rows.size, at => if at % 2 == 0 {
      rows[at].bytes.reversed()
    } else {
      rows[at].bytes.list()
    })
    .flat_map(row => row)
}

test "doing just what the list says turns the drifting blanket into the recovered one" {
  (stitch, color) =
    each((11, "Sage"), (14, "Sage"), (16, "Sage"), (10, "Cream"), (5, "Cream"), (3, "Berry"))
  tab = open_small_chart()
  brush(tab, row: 2, stitch: stitch, color: color)
  var fixes = tab.texts(css("#fixes li")), made = ""
  expect not fixes.is_empty()

  yarn = unraveled(picture(tab, "#carried-on"))
  var from = 0
  for to in 1..yarn.size {
    if yarn[to] == yarn[from] { continue }
    name = ["Cream", "Blush", "Berry", "Sage"][Int(yarn[from] - 'a')]
    (row, along) = (made.size / 16 + 1, made.size % 16)
    place = if along < 14 { "stitch {along + 1}" } else { "in the turn" }
    var length = to - from
    if fixes.first()?.strip_prefix("Row {row}, {place}: make {name} last ") is some(rest) {
      length = rest.cut(' ').0.to_int() else panic("a fix gives a length")
      ending = if along + length > 14 { ", counting the turn." } else { "." }
      expect rest.ends_with("instead of {to - from}{ending}")
      _ = fixes.remove(0)
    }

    made.add("{Char(yarn[from])}".repeat(length))
    from = to
  }

  expect fixes.is_empty()
  expect crochet(made, 14, 2, 48) == picture(tab, "#recovered")[..48]
}

const example_slips: List<Text> = [
  "Row 3, stitch 22: Cream ran 1 stitch long, so it was worked tight.",
  "Row 5, stitch 46: Sage ran 1 stitch long, so it was worked tight.",
  "Row 6, stitch 30: Berry ran 1 stitch long, so it was worked tight.",
]

const example_fixes: List<Text> = [
  "Row 9, stitch 6: Cream was made 1 stitch shorter, to recover.",
  "Row 9, stitch 12: Sage was made 1 stitch shorter, to recover.",
  "Row 9, stitch 16: Cream was made 1 stitch shorter, to recover.",
]

fn open_recovered_example() -> BrowserTab {
  tab = open_tab("/")
  for target in ["Check my tension", "Show me an example", "I've worked row 9"] {
    tab.click(target)
  }

  tab
}

// The rows of a chart of nine that have a slip's ring, in order.
fn ringed_rows(tab: BrowserTab) -> List<Int> {
  List.filled_by(tab.count(css(".slip")), at => {
    y = tab.attribute(css("#chart circle:nth-of-type({at + 1})"), "cy")?.to_float()
    9 - ((y else panic("a ring has a place")) / 1.7).floor().to_int_clamped(0, 8)
  })
}

test "the fixes that she worked are listed as a recovery, and only her slips are ringed" {
  tab = open_recovered_example()
  tab.reload()
  tab.click("Check my tension")
  expect text_of(tab, "#drift") == "Your tension slipped, but you're back in step."
  expect tab.texts(css("#slips li")) == example_slips + example_fixes
  expect ringed_rows(tab) == [3, 5, 6]
}

test "a fix that she brushes to another length is a slip again" {
  tab = open_recovered_example()
  brush(tab, row: 9, stitch: 15, color: "Blush")
  expect tab.texts(css("#slips li"))[..6]
    == example_slips
      + example_fixes[..2]
      + ["Row 9, stitch 15: Cream ran 2 stitches short, so it was worked loose."]
  expect tab.count(css(".slip")) == tab.count(css("#slips li")) - 2
}

test "starting over forgets the recorded fixes" {
  tab = open_recovered_example()
  tab.click("Start over")
  expect tab.value("Rows finished") == "9"
  brush(tab, row: 9, stitch: 3, color: "Sage")
  expect text_of(tab, "#slips li")
    == "Row 9, stitch 3: Cream ran 1 stitch short, so it was worked loose."
  expect ringed_rows(tab) == [9]
}

test "a color that she stretched to recover is said to be longer" {
  tab = open_small_chart()
  brush(tab, row: 2, stitch: 10, color: "Cream")
  tab.click("I've worked row 3")
  expect tab.texts(css("#slips li")) == [
    "Row 2, stitch 10: Sage ran 1 stitch short, so it was worked loose.",
    "Row 3, stitch 8: Berry was made 1 stitch longer, to recover.",
  ]
}

test "fixes that were worked before they could be recorded are still slips" {
  worked = Work.fresh(Sample.rose_garden.plan()).with_example().after_recovery()
  tab = open_work(Work { ..worked, recorded: [] })
  tab.click("Check my tension")
  expect tab.texts(css("#slips li"))[3]
    == "Row 9, stitch 6: Cream ran 1 stitch short, so it was worked loose."
  expect ringed_rows(tab) == [3, 5, 6, 9, 9, 9]
}

test "she's warned when she counts a row without its fixes" {
  tab = open_tab("/")
  for target in ["Check my tension", "Show me an example"] { tab.click(target) }
  enter(tab, "Rows finished", 9)
  expect text_of(tab, "#drift") == "Your colors are coming 3 stitches late."
  expect text_of(tab, "#unfixed")
    == "Row 9 was counted without its fixes. If you're working them, Undo, or go back to 8 rows "
      + "finished, and press the “I've worked” button once its rows are done."
  tab.click("Undo")
  expect text_of(tab, "#unfixed") == ""
  tab.click("I've worked row 9")
  expect text_of(tab, "#advice, #unfixed") == "There's nothing to fix."
  enter(tab, "Rows finished", 12)
  expect text_of(tab, "#advice, #unfixed") == "There's nothing to fix."
}

// Two rows are finished, of 12 stitches and a turn of 2, and the first color, of 4, lasted 5.
fn open_late(letters: Str) -> BrowserTab {
  fold = Fold { width: 12, turn: 2, rows: 9 }
  narrow = Plan { ..Sample.sherbet.plan(), yarn: yarn_of(letters), fold, start: :at(0) }
  tab = open_work(Work { ..Work.fresh(narrow), rows_done: 2 }.brushed(4, 4, 0))
  tab.click("Check my tension")
  tab
}

test "she's warned just when a new count takes in a row where a listed fix begins" {
  set_time_limit(120s)

  // The first fix begins on row 3's first stitch, in its turn, on row 4's first, or in row 5.
  long = each(23, 35, 37, 55)
  tab = open_late("aaaa" + "b".repeat(long) + "cccddd")
  rows = tab.texts(css("#fixes li")).filter_map(fix => fix[4..].cut(',').0.to_int())
  expect not rows.is_empty()
  for count in [1, 2, 3, 4, 5, 9, 10] {
    enter(tab, "Rows finished", count)
    counted = if count == 3 { "Row 3 was" } else { "Rows 3 to {count} were" }
    expect if count <= 9 and rows.any(row => row <= count) {
      text_of(tab, "#unfixed").starts_with("{counted} counted without")
    } else {
      text_of(tab, "#unfixed") == ""
    }

    enter(tab, "Rows finished", 2)
    expect text_of(tab, "#unfixed") == ""
  }
}

test "the warning lasts as long as the count, and goes with the fixes" {
  tab = open_late("aaaabbbcccddd")
  enter(tab, "Rows finished", 3)
  for target in ["Undo", "Redo", "Plan"] { tab.click(target) }
  tab.reload()
  finish_rows(tab, 3)
  expect tab.is_visible(css("#unfixed"))
  match each("worked", "start over", "shorter") {
    "worked" => tab.click(css(".step .primary"))
    "start over" => tab.click("Start over")
    else => {
      change_length(tab, 2)
      tab.click("Check it against the new plan")
    }
  }

  expect text_of(tab, "#unfixed") == ""
}
