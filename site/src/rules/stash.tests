import ./fold { Fold, Width }
import ./helpers { yarn_of }
import ./yarn { Shade, Yarn }

fn painted(stitches: Int, width: Width = 89) -> Plan {
  rose = Sample.rose_garden.plan()
  Plan { ..rose, yarn: yarn_of("a" + "b".repeat(stitches - 1)), fold: Fold { ..rose.fold, width } }
}

test "a sample isn't kept, however it's folded, until a pot is changed" (
  sample: Sample,
  fold: Fold,
  pot: Shade,
) {
  var stash = Stash {}, plan = Plan { ..sample.plan(), fold }
  expect stash.keep(plan) is none and stash.plans.is_empty()
  plan.palette.dyes[pot].name.add("!")
  expect stash.keep(plan) is none and stash.plans == [plan]
}

test "a yarn of one color isn't kept" (shade: Shade) {
  var stash = Stash {}
  _ = stash.keep(Plan { ..painted(2), yarn: Yarn { cells: List.filled(each(1, 30), shade) } })
  expect stash.plans.is_empty()
}

type Stitches = Int where 2 <= it <= 13

test "the stash has the last eight yarns that she left, each as she last left it" (
  visits: [(Stitches, Width); 20],
) {
  var stash = Stash {}, expected = List<(Stitches, Width)>()
  for (stitches, width) in visits { _ = stash.keep(painted(stitches, width)) }
  for visit in visits.reversed() {
    if expected.size < 8 and not expected.any(seen => seen.0 == visit.0) { expected.push(visit) }
  }

  expect stash.plans == expected.map(((stitches, width)) => painted(stitches, width))
}
