import ./design { look_of, is_mirrored }
import ./helpers { yarn_of }
import ./samples { Sample }

test "every sample opens on mirrored diamonds" (sample: Sample) {
  plan = sample.plan()
  expect look_of(plan.yarn, plan.fold) == :diamonds and is_mirrored(plan.yarn, plan.fold)
}

test "the size comes from the gauge" {
  plan = Plan {
    ..Sample.sherbet.plan(),
    fold: Fold { width: 100, turn: 3, rows: 90 },
    gauge: Gauge { stitches: 16, rows: 10 },
  }

  expect plan.size_in_inches() == "25 × 36 in"
  expect plan.size_in_centimeters() == "64 × 91 cm"
}

test "a start that's past the end of a shortened repeat wraps round" {
  expect Plan { ..Sample.rose_garden.plan(), start: :at(47) }.blanket().start == 17
}

fn opening(letters: Str, cell: Cell) -> Text {
  Plan { ..Sample.rose_garden.plan(), yarn: yarn_of(letters), start: :at(cell) }.how_to_start()
}

test opening {
  "aabbca", 5 => "Start row 1 at cell 6, with 3 stitches of Cream left before Blush."
  "aabbca", 1 => "Start row 1 at cell 2, with 1 stitch of Cream left before Blush."
  "aabbcc", 4 => "Start row 1 at cell 5, with 2 stitches of Berry left before Cream."
  "bbb", 1    => "Start row 1 anywhere."
}

// Makes the chains one at a time from the cell that she's told, sharing no code with the page.
test "a foundation that's begun where she's told ends where row 1 starts" (
  yarn: Yarn,
  fold: Fold,
  start: Start,
  chains: ChainCount,
) {
  plan = Plan {
    ..Sample.sherbet.plan(),
    yarn,
    fold,
    start,
    measures: Measures { chains_a_repeat: chains },
  }

  words = plan.how_to_chain() else panic("the number is filled in")
  if yarn.is_solid() { return }
  told =
    words.cut(',').0.strip_prefix("Begin the chain at cell ")?.to_int() else panic("it has a cell")

  // A cell has `chains` parts, so that each chain uses a whole number of them.
  var cell = told - 1, parts = 0
  for _ in 0..fold.width {
    parts += yarn.cells.size
    while parts >= chains {
      parts -= chains
      cell += 1
    }
  }

  if parts >= chains - parts { cell += 1 }
  expect plan.how_to_start()
    .starts_with("Start row 1 at cell {(cell + fold.turn) % yarn.cells.size + 1},")
}
