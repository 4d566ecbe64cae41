import ./planning
import ./samples { bars, listing, oak, offcuts, order, pattern, usual_saw }

test "a remainder is saved if it's at least as long as the saw keeps" {
  group = oak([order(697, 2), order(697.01, 1)], [bars(1000, 5)])
  plan = Plan.checked(group, usual_saw, [pattern(0, 2, [(0, 1)]), pattern(0, 1, [(1, 1)])])
  expect updated_rack(plan) == [bars(1000, 2), offcuts(300, 2)]
}

test "a new offcut joins others of its length, and a row that's used up goes" {
  group = oak([order(497, 1)], [offcuts(1000, 1), bars(500, 1), offcuts(500, 2), offcuts(40, 1)])
  plan = Plan.checked(group, usual_saw, [pattern(0, 1, [(0, 1)])])
  expect updated_rack(plan) == [bars(500, 1), offcuts(500, 3), offcuts(40, 1)]
}

test "the updated rack gains what's saved from bought bars, and never a bar that's on sale" {
  group = oak([order(1497, 2)], [bars(1000, 1), offcuts(500, 1)])
  plan =
    Plan.checked(group, usual_saw, [pattern(2, 2, [(0, 1)])], [listing(2000, 9), listing(1000, 4)])
  expect updated_rack(plan) == [bars(1000, 1), offcuts(500, 3)]
}

test "rows stay apart if together they'd be too many to read back" {
  rack = [bars(500, 1_000_000_000), bars(500, 1)]
  expect updated_rack(Plan.checked(oak([], rack), usual_saw, [])) == rack
}

test "the whole rack keeps materials apart, and has those that nobody ordered" {
  (ash, pine) =
    (Stock { ..offcuts(500, 1), material: "ash" }, Stock { ..bars(1000, 2), material: "pine" })
  orders = [order(497, 1), Order { ..order(497, 1), material: "pine" }]
  expect whole_rack(planning.plan_all(orders, [ash, pine, bars(1000, 1)], usual_saw))
    == [offcuts(500, 1), Stock { ..pine, count: 1 }, Stock { ..ash, material: "pine" }, ash]
}
