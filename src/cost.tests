import ./job { Stock }
import ./plan { Pattern }
import ./samples { bars, oak, offcuts, order, pattern, usual_saw }

// The cost of cutting two pieces of 400.
fn cost_of(rack: [Stock], patterns: [Pattern]) -> Cost {
  Cost.of(Plan.checked(oak([order(400, 2)], rack), usual_saw, patterns))
}

test "scrap is lost, and a saved remainder gives back half of its length" {
  both = [pattern(0, 1, [(0, 2)])]
  expect cost_of([bars(1105, 1)], both) == Cost { short: 0, stock: 1_105_000, bars: 1 }
  expect cost_of([bars(1106, 1)], both) == Cost { short: 0, stock: 956_000, bars: 1 }
  expect cost_of([offcuts(1106, 1)], both) == Cost { short: 0, stock: 403_000, bars: 1 }
}

test "starting a bar for each piece is dearer, though it leaves no scrap" {
  rack = [bars(1000, 2)]
  expect cost_of(rack, [pattern(0, 1, [(0, 2)])]) < cost_of(rack, [pattern(0, 2, [(0, 1)])])
}

test "no saving makes up for a piece that's short" {
  short = cost_of([offcuts(400, 1)], [pattern(0, 1, [(0, 1)])])
  expect short == Cost { short: 40_000, stock: 200_000, bars: 1 }
  expect cost_of([bars(9000, 2)], [pattern(0, 2, [(0, 1)])]) < short
}

test "of two plans that cost the same, the one with fewer bars is cheaper" {
  rack = [bars(450, 2), bars(900, 1)]
  expect cost_of(rack, [pattern(1, 1, [(0, 2)])]) == Cost { short: 0, stock: 900_000, bars: 1 }
  expect cost_of(rack, [pattern(0, 2, [(0, 1)])]) == Cost { short: 0, stock: 900_000, bars: 2 }
  expect cost_of(rack, [pattern(1, 1, [(0, 2)])]) < cost_of(rack, [pattern(0, 2, [(0, 1)])])
}

expect "{Cost { short: 0, stock: 3_000_000, bars: 1 }}" == "cost 3000 from 1 bar"
expect "{Cost { short: 1050, stock: 5, bars: 2 }}" == "cost 0.005 from 2 bars, 10.5 short"
