import random
import ./job { Order, Saw, Stock }
import ./needless_model
import ./samples { bars, listing, oak, offcuts, order, pattern, usual_saw }

// One bar has a piece of 3000, and leaves 997. The other has the given piece.
fn is_needless(piece: Order, stock: Stock, saw: Saw = usual_saw) -> Bool {
  group = oak([order(3000, 1), piece], [bars(4000, 1), stock])
  has_needless_bar(Plan.checked(group, saw, [pattern(0, 1, [(0, 1)]), pattern(1, 1, [(1, 1)])]))
}

test "a piece needs no room for the blade at the end of a remainder" {
  expect is_needless(order(997, 1), bars(1000, 1))
  expect not is_needless(order(997.01, 1), bars(1000, 1))
}

test "an offcut isn't needless if the move would spoil a remainder that's worth more" {
  expect not is_needless(order(700, 1), offcuts(996.99, 1))
  expect is_needless(order(700, 1), offcuts(997, 1))  // The cost is the same, from a bar fewer.
  expect is_needless(order(700, 1), offcuts(703, 1), Saw { kerf: 3, keep: 294 })
}

test "a bought bar is needless whatever the move spoils" {
  group = oak([order(3000, 1), order(100, 1)], [bars(4000, 1)])
  patterns = [pattern(0, 1, [(0, 1)]), pattern(1, 1, [(1, 1)])]
  expect has_needless_bar(Plan.checked(group, Saw { kerf: 3, keep: 997 }, patterns, [
    listing(100, 1),
  ]))
}

test "a bar's pieces may go to others that are cut alike, but not to itself" {
  group = oak([order(400, 2)], [bars(1000, 2)])
  expect has_needless_bar(Plan.checked(group, usual_saw, [pattern(0, 2, [(0, 1)])]))
  expect not has_needless_bar(Plan.checked(group, usual_saw, [pattern(0, 1, [(0, 2)])]))
}

test "a hundred million bars are emptied into one at once" {
  many = 99_999_999
  group = oak([order(0.01, many + 1)], [offcuts(0.01, many), bars(1_000_000, 1)])
  patterns = [pattern(0, many, [(0, 1)]), pattern(1, 1, [(0, 1)])]
  expect thinned(Plan.checked(group, Saw { kerf: 0, keep: 0.01 }, patterns))
    == [pattern(1, 1, [(0, many + 1)])]
}

test "the look for needless bars agrees with moving the pieces one at a time" {
  var rng = random.new(each(0..4)), found = 0
  for _ in 0..500 {
    plan = samples.careless_plan(edit rng, most_bars: 4)
    expect has_needless_bar(plan) == needless_model.can_spare_a_bar(plan)
    if has_needless_bar(plan) { found += 1 }
  }

  expect 100 <= found <= 400
}
