import ./cost { Cost }
import ./job { Kind, Millimetres, Money }
import ./plan { Plan }
import ./samples { Few, SmallJob, Tens, bars, listing, oak, offcuts, order, pattern, usual_saw }
import ./supplier

test "a batch gets the mix of patterns that fits, and its orders are served in turn" {
  group = oak([order(650, 100), order(1700, 39), order(650, 15)], [bars(5000, 29)])
  expect propose(group, usual_saw) == [
    pattern(0, 19, [(1, 1), (0, 5)]),
    pattern(0, 2, [(1, 2), (0, 2)]),
    pattern(0, 1, [(1, 2), (0, 1), (2, 1)]),
    pattern(0, 7, [(1, 2), (2, 2)]),
  ]
}

test "offcuts are used before full bars of their length" {
  group = oak([order(900, 2)], [bars(1000, 5), offcuts(1000, 5)])
  expect propose(group, usual_saw) == [pattern(1, 2, [(0, 1)])]
}

test "a batch has up to 2,000 pieces of two lengths, and one length on sale" {
  rack = [bars(1000, 1_000_000_000)]
  largest = oak([order(900, 1999), order(50, 0), order(0.01, 1)], rack)
  expect propose(largest, usual_saw) is not none
  expect propose(oak([order(900, 1999), order(0.01, 2)], rack), usual_saw) is none
  expect propose(oak([order(900, 1), order(50, 1), order(9, 1)], rack), usual_saw) is none
  expect propose(largest, usual_saw, [listing(2000, 9), listing(1000, 5)]) is none
}

// Tries every way to cut each single bar, which is a length and a price, and returns the least
// length short and then the least to pay. `sizes` has the two lengths of piece.
fn least(sizes: [Int; 2], wanted: [Int; 2], singles: [(Int, Int)], kerf: Int) -> (Int, Int) {
  var paid = Map.of_pairs([((wanted[0], wanted[1]), 0)])
  for (length, price) in singles {
    for (firsts, seconds), so_far in copy paid {
      for a in 0..=firsts {
        for b in 0..=seconds {
          if a * (sizes[0] + kerf) + b * (sizes[1] + kerf) - kerf > length { break }
          edit to_pay = paid.get_or_insert((firsts - a, seconds - b), so_far + price)
          to_pay = min(to_pay, so_far + price)
        }
      }
    }
  }

  outcomes = paid.map((left, to_pay) => (left.0 * sizes[0] + left.1 * sizes[1], to_pay))
  outcomes.min() else panic("cutting nothing is one way")
}

test "with any rack, a batch leaves the least short, and pays the least for that" (
  job: SmallJob,
  lengths: [Tens; 2],
  length_on_sale: Tens,
  prices: List<(Tens, Few)>,
) {
  var orders = job.orders.first_items(4).map(((_, count)) => (lengths[0], count)), wanted = [0, 0]
  for at in 0..orders.size {
    orders[at].0 = lengths[at % 2]
    wanted[at % 2] += orders[at].1
  }

  if wanted == [0, 0] { return }
  (group, saw) = (SmallJob { ..job, orders, rack: job.rack.first_items(3) }.group(), job.saw())
  listed = prices.first_items(2)
    .map(((price, few)) => listing(Millimetres(length_on_sale * 15), Money(price), few))
  on_sale = supplier.bars_on_sale(listed, "oak")

  var singles = List<(Int, Int)>()
  for stock in group.rack { singles.grow_by(stock.count, (stock.length.units, 0)) }
  for bar in listed {
    singles.grow_by(bar.available, (bar.length.units, bar.price.units))
  }

  patterns = propose(group, saw, on_sale) else panic("it's a batch")
  found = Cost.of(Plan.checked(group, saw, patterns, on_sale))
  expect (Int(found.short), Int(found.to_pay))
    == least([lengths[0] * 1000, lengths[1] * 1000], wanted, singles, saw.kerf.units)
}
