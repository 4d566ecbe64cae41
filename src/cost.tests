import ./job { Stock }
import ./plan { Pattern }
import ./samples { bars, listing, oak, offcuts, order, pattern, usual_saw }

// The cost of cutting two pieces of 400.
fn cost_of(rack: [Stock], patterns: [Pattern]) -> Cost {
  Cost.of(Plan.checked(oak([order(400, 2)], rack), usual_saw, patterns))
}

test "scrap is lost, and a saved remainder gives back half of its length" {
  both = [pattern(0, 1, [(0, 2)])]
  expect cost_of([bars(1105, 1)], both) == Cost { short: 0, worth_used: 1_105_000, bars: 1 }
  expect cost_of([bars(1106, 1)], both) == Cost { short: 0, worth_used: 956_000, bars: 1 }
  expect cost_of([offcuts(1106, 1)], both) == Cost { short: 0, worth_used: 403_000, bars: 1 }
}

test "starting a bar for each piece is dearer, though it leaves no scrap" {
  rack = [bars(1000, 2)]
  expect cost_of(rack, [pattern(0, 1, [(0, 2)])]) < cost_of(rack, [pattern(0, 2, [(0, 1)])])
}

test "no saving makes up for a piece that's short" {
  short = cost_of([offcuts(400, 1)], [pattern(0, 1, [(0, 1)])])
  expect short == Cost { short: 40_000, worth_used: 200_000, bars: 1 }
  expect cost_of([bars(9000, 2)], [pattern(0, 2, [(0, 1)])]) < short
}

test "of two plans that cost the same, the one with fewer bars is cheaper" {
  rack = [bars(450, 2), bars(900, 1)]
  expect cost_of(rack, [pattern(1, 1, [(0, 2)])]) == Cost { short: 0, worth_used: 900_000, bars: 1 }
  expect cost_of(rack, [pattern(0, 2, [(0, 1)])]) == Cost { short: 0, worth_used: 900_000, bars: 2 }
  expect cost_of(rack, [pattern(1, 1, [(0, 2)])]) < cost_of(rack, [pattern(0, 2, [(0, 1)])])
}

// The cost of cutting two pieces of 400, with an offcut that takes one and two bars on sale.
fn cost_of_buying(patterns: [Pattern]) -> Cost {
  group = oak([order(400, 2)], [offcuts(450, 1)])
  Cost.of(Plan.checked(group, usual_saw, patterns, [listing(3000, 2.5), listing(850, 2.51)]))
}

test "a bought bar counts as a full bar, and less to pay comes before a lower cost" {
  long = cost_of_buying([pattern(1, 1, [(0, 2)])])
  snug = cost_of_buying([pattern(2, 1, [(0, 2)])])
  expect long == Cost { short: 0, to_pay: 250, worth_used: 1_903_000, bars: 1 }
  expect snug == Cost { short: 0, to_pay: 251, worth_used: 850_000, bars: 1 }
  expect long < snug
  expect snug < cost_of([offcuts(450, 1)], [pattern(0, 1, [(0, 1)])])
}

expect "{Cost { short: 700_000, to_pay: 2450, worth_used: 6_000_000, bars: 1 }}"
  == "cost 6000 from 1 bar, 24.50 to pay, 7000 short"

expect money(1) == "0.01" and money(100_000_000_000_000_000_000) == "1000000000000000000.00"
expect "{Cost { short: 0, worth_used: 3_000_000, bars: 1 }}" == "cost 3000 from 1 bar"
expect "{Cost { short: 1050, worth_used: 5, bars: 2 }}" == "cost 0.005 from 2 bars, 10.5 short"
