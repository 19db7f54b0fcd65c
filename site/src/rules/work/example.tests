import ../samples { Sample }

test "the example has three tight colors" (sample: Sample) {
  review = Work.fresh(sample.plan()).with_example().review()
  expect review.slips.map(slip => slip.extra) == [1, 1, 1] and review.lead() == -3
}
