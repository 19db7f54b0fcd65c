import ../helpers { small_plan, spell, work_with }

test "work with no marks is on its plan" {
  review = work_with([]).review()
  expect review.carried_on == small_plan().blanket().rows()
  expect review.leads == [0, 0] and review.slips.is_empty() and review.fixes.is_empty()
}

test "a long color is found, and the next new color is cut to make up for it" {
  review = work_with([(18, 2)]).review()
  expect review.slips == [Change { shade: 2, from: 15, to: 19, painted: 3, extra: 1 }]
  expect review.slips[0].shows_at() == 18 and review.leads == [0, -1]
  expect review.fixes == [Change { shade: 0, from: 28, to: 30, painted: 3, extra: -1 }]
  expect spell(review.carried_on[2].stitches) == "ccaaabbbccca"
  expect spell(review.recovery.rows[2].stitches) == "ccaabbbcccaa"
  expect review.recovery.back_on_plan == 3
}

test "slips that cancel out need no recovery" {
  review = work_with([(3, 0), (18, 0)]).review()
  expect review.slips.map(slip => (slip.shade, slip.extra, slip.shows_at()))
    == [(0, 1, 3), (2, -1, 18)]
  expect review.leads == [-1, 0] and review.fixes.is_empty()
}

test "only marks in finished rows can be strays" {
  expect work_with([(30, 7), (20, 7), (4, 7)]).review().strays == [4, 20]
}
