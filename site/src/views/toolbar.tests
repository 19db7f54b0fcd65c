import json
import test_tabs { BrowserTab, css, open_tab }
import ../helpers { enter, finish_rows, open_with, open_work, pick, saved_in, text_of }
import ../rules/fold { Fold }
import ../rules/painting { RepeatSize, resized }
import ../rules/plan { Gauge }
import ../rules/project as project_rules { Project }
import ../rules/stash { Stash }
import ../rules/work { Work }

with test_tabs

const sample_items: List<Text> = [
  "Rose garden",
  "Tide pool",
  "Sherbet",
  "Woodland",
  "Start from a blank yarn",
]

fn menu(tab: BrowserTab) -> List<Text> {
  tab.click("Yarns")
  items = tab.texts(css("[role=menuitem]"))
  tab.press("escape")
  items
}

fn entries(sizes: [Int]) -> List<Text> { sizes.map(size => "My yarn, {size} stitches") }

test "her yarn outlasts a look at a sample, and a reload" {
  tab = open_tab("/")
  enter(tab, "Stitches in the repeat", 33)
  enter(tab, "stitches wide", 98)
  (hers, start) = (saved_in(tab).plan, text_of(tab, "#start"))
  pick(tab, "Sherbet")
  tab.reload()
  expect menu(tab) == entries([33]) + sample_items
  pick(tab, "My yarn, 33 stitches")
  expect text_of(tab, ".lengths li") == "5 Cream|4 Blush|5 Berry|4 Blush|5 Cream|10 Sage"
  expect ["stitches wide", "rows long", "Turning uses"].map(field => tab.value(field))
    == ["98", "91", "2"]
  expect text_of(tab, "#start") == start and saved_in(tab).plan == hers
  expect menu(tab) == entries([33]) + sample_items
}

test "however she paints a yarn and leaves it, she can pick it again, whole" {
  set_time_limit(120s)
  small = Plan {
    ..Sample.rose_garden.plan(),
    fold: Fold { width: 14, turn: 1, rows: 20 },
    start: :at(7),
    gauge: Gauge { stitches: 15, rows: 9 },
  }

  tab = open_work(Work.fresh(small))
  match each("cell", "length", "name", "color") {
    "cell" => tab.press_in("Cell 1, Cream", "enter")
    "length" => tab.click("Shorten Sage at cell 24")
    "name" => tab.type("Name of this color", "Plum")
    else => tab.type("Color of this pot", "#102030")
  }

  hers = saved_in(tab).plan
  way_out = each(
    "Yarns|Rose garden",
    "Yarns|Start from a blank yarn",
    "Check my tension|Go back to its plan",
  )
  for target in way_out.split('|') { tab.click(target) }
  expect saved_in(tab).plan != hers
  tab.reload()
  expect menu(tab) == entries([hers.yarn.size()]) + sample_items
  pick(tab, menu(tab)[0])
  expect saved_in(tab).plan == hers
}

test "samples and blank yarns aren't kept, and a yarn that's left again goes to the top" {
  tab = open_tab("/")
  enter(tab, "Stitches in the repeat", 33)
  enter(tab, "stitches wide", 98)
  for yarn in ["Sherbet", "My yarn, 33 stitches", "Tide pool"] { pick(tab, yarn) }
  enter(tab, "stitches wide", 62)
  for yarn in ["Woodland", "Start from a blank yarn", "Rose garden"] { pick(tab, yarn) }
  expect menu(tab) == entries([33]) + sample_items

  pick(tab, "Tide pool")
  enter(tab, "Stitches in the repeat", 22)
  pick(tab, "Sherbet")
  expect menu(tab) == entries([22, 33]) + sample_items
  pick(tab, "My yarn, 33 stitches")
  expect menu(tab) == entries([22, 33]) + sample_items
  enter(tab, "stitches wide", 65)
  pick(tab, "Sherbet")
  expect menu(tab) == entries([33, 22]) + sample_items
  pick(tab, "My yarn, 33 stitches")
  expect tab.value("stitches wide") == "65"
}

// Rose garden with each of these repeats is in the stash, and she's on the repeat `size`.
fn open_stash(size: Int, sizes: [Int]) -> BrowserTab {
  rose = Sample.rose_garden.plan()
  plans = ([size] + sizes).map(each => Plan { ..rose, yarn: resized(rose.yarn, RepeatSize(each)) })
  open_with(json.encode(Project { plan: plans[0], stash: Stash { plans: plans[1..] } }))
}

fn warnings(tab: BrowserTab) -> Text { text_of(tab, ".toast[data-kind=warning]") }

test "picking the yarn that she's on does nothing, though she has changed its width" {
  tab = open_stash(33, [32, 33])
  enter(tab, "stitches wide", 65)
  before = saved_in(tab)
  pick(tab, "My yarn, 33 stitches")
  expect saved_in(tab) == before and tab.count(css(".toast")) == 0
  tab.click("Undo")
  expect tab.value("stitches wide") == "89" and tab.is_disabled("Undo")
}

test "a ninth yarn pushes out the oldest, the page says so, and Undo brings it back" {
  set_time_limit(120s)
  tab = open_tab("/")
  for size in 31..=39 {
    pick(tab, "Rose garden")
    enter(tab, "Stitches in the repeat", size)
    expect warnings(tab) == ""
    pick(tab, "Sherbet")
  }

  expect warnings(tab)
    .starts_with("Yarns keeps eight of your own, so the oldest, of 31 stitches, was dropped.")
  expect menu(tab) == entries([39, 38, 37, 36, 35, 34, 33, 32]) + sample_items
  tab.click("Undo")
  expect tab.value("Stitches in the repeat") == "39"
  expect menu(tab) == entries([38, 37, 36, 35, 34, 33, 32, 31]) + sample_items
}

test "picking the oldest from a ninth yarn loses neither, nor any other" {
  tab = open_stash(39, [38, 37, 36, 35, 34, 33, 32, 31])
  pick(tab, "My yarn, 31 stitches")
  expect tab.value("Stitches in the repeat") == "31" and warnings(tab).contains("of 31 stitches")
  expect menu(tab) == entries([39, 38, 37, 36, 35, 34, 33, 32]) + sample_items
}

test "a tab that was asleep only says that a yarn was dropped if her pick is what's now saved" {
  tab = open_stash(39, [38, 37, 36, 35, 34, 33, 32, 31])
  before = tab.stored(:unsent, "project") else panic("a project is saved")
  other_tab_picked = each("Sherbet", "Woodland")
  pick(tab, other_tab_picked)
  theirs = tab.stored(:unsent, "project") else panic("a project is saved")
  asleep = open_with(before)
  asleep.store(:unsent, "project", theirs, is_heard: false)
  pick(asleep, "Sherbet")
  expect asleep.has_text(css("body"), "changed in another tab")
  expect warnings(asleep).contains("was dropped") == (other_tab_picked == "Sherbet")
}

test "going back to the work's plan keeps her yarn, and picking it leaves the work alone" {
  tab = open_tab("/")
  finish_rows(tab, 40)
  tab.click("Show me an example")
  work = saved_in(tab).work
  tab.click("Plan")
  enter(tab, "Stitches in the repeat", 33)
  tab.click("Check my tension")
  tab.click("Go back to its plan")
  expect tab.value("Rows finished") == "40" and menu(tab) == entries([33]) + sample_items
  tab.click("Plan")
  expect tab.value("Stitches in the repeat") == "30"
  pick(tab, "My yarn, 33 stitches")
  expect saved_in(tab).work == work
}

test "no button on the tension chart empties the stash" {
  tab = open_stash(33, [32])
  for target in ["Check my tension", "Show me an example", "Plan", "Start a stitch later"] {
    tab.click(target)
  }

  tab.click("Check my tension")
  for label in tab.texts(css(".tension button:not(.pot)")) {
    tab.click(label)
    expect menu(tab).has("My yarn, 32 stitches")
    tab.click("Undo")
  }
}

test "an entry has a swatch for each color, and they stay clear of its name on a phone" {
  speckled = Plan {
    ..Sample.sherbet.plan(),
    yarn: Yarn { cells: List.filled_by(96, at => Shade(at % 8)) },
  }

  tab = open_with(json.encode(Project { plan: speckled }))
  tab.resize(360, 740)
  pick(tab, "Sherbet")
  tab.click("Yarns")
  swatches = tab.bounding_boxes(css("[role=menuitem]:first-child .swatch"))
  room = tab.bounding_box(css("[role=menuitem]:first-child .swatches"))
  expect swatches.size == 96
  expect swatches.all(swatch => swatch.x + swatch.width <= room.x + room.width)
}
