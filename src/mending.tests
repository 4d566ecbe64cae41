import random
import ./job { Saw }
import ./needless_model
import ./samples { bars, listing, oak, offcuts, order, pattern, usual_saw }

fn patterns_of(plan: Plan) -> List<Pattern> { plan.layouts.map(layout => layout.pattern) }

// The offcut's two pieces of 400 fit what's left of the two bars.
const wasteful: List<Pattern> = [pattern(0, 2, [(0, 1)]), pattern(1, 1, [(1, 2)])]
const filled = pattern(0, 2, [(0, 1), (1, 1)])

test "a bar that's freed gives a piece that was short, to the first order that's waiting" {
  orders = [order(1500, 2), order(400, 2), order(900, 1), order(900, 1)]
  plan = Plan.checked(oak(orders, [bars(2000, 2), offcuts(1000, 1)]), usual_saw, wasteful)
  expect patterns_of(mended(plan)) == [filled, pattern(1, 1, [(2, 1)])]
}

test "a bar that's freed takes the place of one that was bought" {
  group = oak([order(1500, 2), order(400, 2), order(900, 2)], [bars(2000, 2), offcuts(1000, 1)])
  plan = Plan.checked(group, usual_saw, wasteful + [pattern(2, 2, [(2, 1)])], [listing(900, 5)])
  expect patterns_of(mended(plan)) == [filled, pattern(2, 1, [(2, 1)]), pattern(1, 1, [(2, 1)])]
}

test "a bar that's no longer bought from a cheap row takes the place of a dear one" {
  group = oak([order(1500, 2), order(400, 2), order(900, 1)], [bars(2000, 2)])
  on_sale = [listing(1000, 5, 1), listing(1000, 9)]
  plan = Plan.checked(group, usual_saw, wasteful + [pattern(2, 1, [(2, 1)])], on_sale)
  expect patterns_of(mended(plan)) == [filled, pattern(1, 1, [(2, 1)])]
}

test "a chain of bars, of which each frees the next, is followed in bulk" {
  // A bar of 1000 that's freed gives a 550 that was short. Then it has room for the next one's 440,
  // whose three 50s fit a bar of 2000, which has room for five.
  many = 100_000_000
  orders = [
    order(440, many),
    order(50, 3 * many),
    order(1730, many),
    order(550, many),
    order(50, 10),
  ]
  group = oak(orders, [bars(1000, many + 1), bars(2000, many)])
  patterns = [
    pattern(0, many, [(0, 1), (1, 3)]),
    pattern(1, many, [(2, 1)]),
    pattern(0, 1, [(4, 10)]),
  ]
  expect mended(Plan.checked(group, usual_saw, patterns)).short == [0, 0, 0, 0, 0]
}

// This was found among random plans. Repeating just the latest pass is too slow for it.
test "a cycle of several passes that free bars is followed in bulk" {
  orders = [
    order(750, 58_521_082),
    order(650, 27_568_064),
    order(500, 20_408_151),
    order(3200, 72_494_982),
    order(2900, 45_705_617),
  ]
  patterns = [
    pattern(0, 3_063_118, [(1, 9)]),
    pattern(0, 1, [(1, 2), (2, 9)]),
    pattern(0, 2_040_814, [(0, 1), (2, 10)]),
    pattern(0, 2, [(0, 7), (2, 1)]),
    pattern(0, 8_068_607, [(0, 7)]),
    pattern(0, 1, [(4, 1), (0, 4)]),
    pattern(0, 22_852_808, [(4, 2)]),
    pattern(0, 1, [(3, 1), (0, 1)]),
    pattern(0, 53_594_681, [(3, 1)]),
    pattern(1, 2, [(3, 1)]),
  ]
  group = oak(orders, [offcuts(5900, 89_620_033), bars(3750, 2)])
  plan = Plan.checked(group, Saw { kerf: 0, keep: 352 }, patterns)
  expect Cost.of(mended(plan)) < Cost.of(plan)
}

test "a mended plan has no needless bar, and is cheaper if it had one" {
  var rng = random.new(each(0..4))
  for _ in 0..200 {
    plan = samples.careless_plan(edit rng, most_bars: 4)
    better = mended(plan)
    expect not needless_model.can_spare_a_bar(better)
    expect if needless_model.can_spare_a_bar(plan) {
      Cost.of(better) < Cost.of(plan)
    } else {
      better == plan
    }
  }
}

test "plans of a hundred million bars are mended" {
  var rng = random.new(each(0..4))
  for _ in 0..200 {
    expect mended(samples.careless_plan(edit rng, most_bars: 100_000_000)) succeeds
  }
}
