import ./helpers { shades, spell, yarn_of }

test "the yarn goes on past both ends of the repeat" {
  yarn = yarn_of("aabc")
  expect spell(List.filled_by(10, at => yarn.shade_at(at - 3))) == "abcaabcaab"
}

test "a repeat that was painted twice has half the period" {
  expect yarn_of("aabaab").period() == 3
  expect yarn_of("aabaac").period() == 6
  expect yarn_of("aaaa").period() == 1
}

test "a color that's split between the ends of the repeat is one run" {
  yarn = yarn_of("abbcaa")
  expect yarn.runs().map(run => (run.shade, run.from, run.length))
    == [(1, 1, 2), (2, 3, 1), (0, 4, 3)]
  expect yarn.run_at(6) == Run { shade: 0, from: 4, length: 3 }
  expect yarn.run_at(0) == Run { shade: 0, from: -2, length: 3 }
}

test "a solid yarn is one run" {
  expect yarn_of("ccc").runs() == [Run { shade: 2, from: 0, length: 3 }]
  expect yarn_of("ccc").run_at(1).length == 3
}

test "runs spell out the stitches that they came from" (stitches: List<Shade>) {
  runs = runs_of(stitches)
  expect runs.flat_map(run => List.filled(run.length, run.shade)) == stitches
  for at in 1..runs.size { expect runs[at].shade != runs[at - 1].shade }
}

expect runs_of(shades("")).is_empty()
expect nearest_shift(23, 24) == -1 and nearest_shift(-47, 24) == 1 and nearest_shift(12, 24) == 12
