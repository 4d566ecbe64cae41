import ./samples { SmallJob, bars, oak, offcuts, order, pattern, usual_saw }

test "the old module cuts the longest piece first, from an offcut if it can" {
  group = oak([order(300.5, 2), order(800, 1)], [bars(1000, 5), offcuts(850, 1)])
  expect old_plan(group, usual_saw).layouts.map(layout => layout.pattern)
    == [pattern(1, 1, [(1, 1)]), pattern(0, 1, [(0, 2)])]
}

test "the old module's plan always passes the check" (job: SmallJob) {
  _ = old_plan(job.group(), job.saw())
}

test "it passes with lengths and counts of any size" (
  orders: List<Order>,
  rack: List<Stock>,
  saw: Saw,
) {
  group = oak(
    orders.map(it => Order { ..it, material: "oak" }),
    rack.map(it => Stock { ..it, material: "oak" }),
  )
  _ = old_plan(group, saw)
}

test "an old plan that uses an offcut twice is refused" {
  OldModule.longest_first.answer_next(:ok([pattern(0, 2, [(0, 1)])]))
  expect old_plan(oak([order(800, 2)], [offcuts(850, 1)]), usual_saw) fails Rejection.wrong(
    :too_many_bars
  )
}

test "a piece is never cut from another material" {
  plans = plan_all([Order { ..order(100, 2), material: "pine" }], [bars(1000, 1)], usual_saw)
  expect plans.map(plan => plan.short) == [[2], []] and plans.all(plan => plan.layouts.is_empty())
}
