import ./job { Order, Stock }
import ./plan { Plan }
import ./samples { SmallJob, bars, listing, oak, offcuts, order, pattern, usual_saw }

fn even_ratings(group: Group, favors_saving: Bool) -> Ratings {
  Ratings { densities: Map.of(group.orders, it => (it.length, 10.0)), favors_saving }
}

fn patterns_for(orders: [Order], rack: [Stock], favors_saving: Bool = true) -> List<Pattern> {
  group = oak(orders, rack)
  propose(group, usual_saw, even_ratings(group, favors_saving)).patterns
}

test "a good pattern is repeated" {
  expect patterns_for([order(300, 4), order(400, 2)], [bars(1006, 9)])
    == [pattern(0, 2, [(1, 1), (0, 2)])]
}

test "an offcut that fits well is used before a full bar" {
  expect patterns_for([order(500, 1)], [bars(500, 1), offcuts(780, 1), offcuts(510, 1)])
    == [pattern(2, 1, [(0, 1)])]
}

test "a bar that leaves a remainder to save is preferred to one that leaves scrap" {
  rack = [bars(780, 1), bars(820, 1)]
  expect patterns_for([order(500, 1)], rack) == [pattern(1, 1, [(0, 1)])]
  expect patterns_for([order(500, 1)], rack, favors_saving: false) == [pattern(0, 1, [(0, 1)])]
}

test "orders of one length are served in turn" {
  expect patterns_for([order(300, 7), order(300, 5)], [bars(906, 3)])
    == [pattern(0, 2, [(0, 3)]), pattern(0, 1, [(0, 1), (1, 2)])]
}

test "a round that doesn't favor saving always passes the check" (job: SmallJob) {
  group = job.group()
  _ = Plan.checked(group, job.saw(), propose(group, job.saw(), even_ratings(group, false)).patterns)
}

// Bars of 1000 and 600 are on sale.
fn patterns_buying(orders: [Order], rack: [Stock], sale_worths: [F64]) -> List<Pattern> {
  group = oak(orders, rack)
  ratings = Ratings { ..even_ratings(group, false), sale_worths }
  propose(group, usual_saw, ratings, [listing(1000, 1), listing(600, 1)]).patterns
}

test "the bar that's bought gives the most for its worth, whatever it leaves" {
  expect patterns_buying([order(500, 1)], [], [99.0, 100.0]) == [pattern(0, 1, [(0, 1)])]
  expect patterns_buying([order(500, 1)], [], [100.0, 99.0]) == [pattern(1, 1, [(0, 1)])]
}

test "however low its worth, no bar is bought for pieces that fit one in the rack" {
  expect patterns_buying([order(400, 2)], [offcuts(803, 1)], [1.0, 1.0])
    == [pattern(0, 1, [(0, 2)])]
  expect patterns_buying([order(400, 2)], [offcuts(802.99, 1)], [1.0, 1.0])
    == [pattern(1, 1, [(0, 2)])]
}
