import ./design { look_of, is_mirrored }
import ./samples { Sample }

test "every sample opens on mirrored diamonds" (sample: Sample) {
  plan = sample.plan()
  expect look_of(plan.yarn, plan.fold) == :diamonds and is_mirrored(plan.yarn, plan.fold)
}

test "the size comes from the gauge" {
  plan = Plan {
    ..Sample.sherbet.plan(),
    fold: Fold { width: 100, turn: 3, rows: 90 },
    gauge: Gauge { stitches: 16, rows: 10 },
  }

  expect plan.size_in_inches() == "25 × 36 in"
  expect plan.size_in_centimeters() == "64 × 91 cm"
}

test "a start that's past the end of a shortened repeat wraps round" {
  expect Plan { ..Sample.rose_garden.plan(), start: :at(47) }.blanket().start == 17
}
