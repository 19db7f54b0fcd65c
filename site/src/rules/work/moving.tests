import ../helpers { small_plan, work_with }
import ../samples { Sample }

test "marks move to a new plan only if its rows are the same length" {
  work = work_with([(3, 0)], rows_done: 5)
  expect work.moved_to(small_plan(rows: 3))
    == Work { plan: small_plan(rows: 3), rows_done: 3, marks: work.marks }
  expect work.moved_to(Sample.sherbet.plan()).marks.is_empty()
}
