import ./job { Millimetres, Money, Order, Stock }
import ./old_module { OldModule }
import ./samples {
  AnySizeJob, SmallJob, SmallPrices, bars, listing, oak, offcuts, order, usual_saw,
}
import ./supplier

test "later rounds find the plan that the first one misses" {
  // The four short pieces fill a bar best, but then each long one needs a bar to itself.
  group = oak([order(700, 4), order(247, 4)], [bars(1000, 9)])
  var steps = 0
  expect Cost.of(
    run_round(group, usual_saw, Ratings { densities: first_densities(group) }, edit steps)
  ).bars == 5
  expect Cost.of(best_plan(group, usual_saw)).bars == 4
}

test "an offcut is left alone if its pieces fit in what would be scrap" {
  orders = [order(2300, 4), order(1820, 8), order(640, 4)]
  plan = best_plan(oak(orders, [bars(6000, 10), offcuts(1350, 1)]), usual_saw)
  expect plan.unused == [5, 1]
}

test "a remainder isn't saved while a piece that fits it is short" {
  plan = best_plan(oak([order(650, 1), order(60, 1)], [bars(1000, 1)]), usual_saw)
  expect plan.short == [0, 0] and plan.layouts[0].remainder == 284
}

test "remainders aren't saved at the price of a piece that fuller bars would have held" {
  orders = [
    order(3100, 1),
    order(2650, 1),
    order(1900, 1),
    order(1800, 1),
    order(1500, 1),
    order(1250, 1),
  ]
  rack = [offcuts(3600, 1), offcuts(4000, 1), offcuts(5000, 1)]
  expect best_plan(oak(orders, rack), usual_saw).short == [0, 0, 0, 0, 0, 0]
}

test "a scarce rack is used for as much of the order as it can hold" {
  plan = best_plan(oak([order(600, 1), order(498, 2)], [offcuts(1000, 1)]), usual_saw)
  expect plan.short == [1, 0]
}

test "the search's plan always passes the check" (job: SmallJob) {
  _ = best_plan(job.group(), job.saw())
}

test "the search's plan passes the check with lengths and counts of any size" (job: AnySizeJob) {
  _ = best_plan(job.first_rows(orders: 6, rack: 6), job.saw)
}

fn workshop_job(edit rng: random.Rng) -> Group {
  var orders = List<Order>(), rack: List<Stock> = [bars(6000, 100)]
  for _ in 0..12 {
    orders.push(order(Millimetres(rng.between(200, 3000)), rng.between(1, 8)))
  }

  for _ in 0..8 { rack.push(offcuts(Millimetres(rng.between(300, 3500)), 1)) }
  oak(orders, rack)
}

// Falling back on the old plan would hide a search that had got worse, so this measures it alone.
test "on ordinary jobs the search is no dearer than the old module, and saves at least 2% in all" {
  var rng = random.new(7), old_total: i128 = 0, new_total: i128 = 0
  for _ in 0..20 {
    group = workshop_job(edit rng)
    :ok(patterns) =
      OldModule.longest_first(group, usual_saw.kerf) else panic("the old module answers")
    before = Cost.of(Plan.checked(group, usual_saw, patterns))
    after = Cost.of(best_plan(group, usual_saw))
    expect after <= before
    old_total += before.worth_used
    new_total += after.worth_used
  }

  expect new_total * 100 <= old_total * 98
}

// Tries every way to share the pieces among single bars, with the usual saw. `loads` has the length
// that's gone from each bar so far.
fn least_cost(pieces: [Int], rack: [Stock], edit loads: [Int]) -> Int? {
  piece = pieces.first() else {
    var total = 0
    for at, stock in rack {
      if loads[at] == 0 { continue }
      remainder = stock.length.units - loads[at]
      total += stock.length.units * (if stock.kind == :bar { 10 } else { 5 })
      if remainder >= 30_000 { total -= remainder * 5 }
    }

    return total
  }

  var best: Int? = none
  for at, stock in rack {
    if loads[at] + piece > stock.length.units { continue }
    loads[at] += piece + 300
    if least_cost(pieces[1..], rack, edit loads) is some(total) {
      best = min(best else total, total)
    }

    loads[at] -= piece + 300
  }

  best
}

test "on small jobs the search costs within 0.1% of the best plans, in all" {
  var rng = random.new(3), found: i128 = 0, least = 0
  for _ in 0..100 {
    var orders = List<Order>(), rack: List<Stock> = List.filled(4, bars(6000, 1))
    for _ in 0..7 { orders.push(order(Millimetres(rng.between(200, 2900)), 1)) }
    for _ in 0..3 { rack.push(offcuts(Millimetres(rng.between(300, 3500)), 1)) }
    var loads = List.filled(rack.size, 0)
    best =
      least_cost(orders.map(it => it.length.units), rack, edit loads) else panic("two fit each bar")
    searched = Cost.of(best_plan(oak(orders, rack), usual_saw)).worth_used
    expect searched >= best
    found += searched
    least += best
  }

  expect found * 1000 <= least * 1001
}

// Tries every way to give each piece to a bar or leave it short, with the usual blade, and lowers
// `least` to the least length short. `rooms` has what's left of each bar.
fn find_least_short(pieces: [Int], edit rooms: [Int], short: Int, edit least: Int) {
  if short >= least { return }
  piece = pieces.first() else {
    least = short
    return
  }

  for at in 0..rooms.size {
    if piece > rooms[at] { continue }
    rooms[at] -= piece + 300
    find_least_short(pieces[1..], edit rooms, short, edit least)
    rooms[at] += piece + 300
  }

  find_least_short(pieces[1..], edit rooms, short + piece, edit least)
}

test "on small jobs the search cuts all that a scarce rack can give, whatever is worth saving" {
  saw = Saw { ..usual_saw, keep: each(50, 300, 1_000_000) }
  var rng = random.new(5)
  for _ in 0..500 {
    var orders = List<Order>(), rack = List<Stock>()
    for _ in 0..10 { orders.push(order(Millimetres(rng.between(600, 3200)), 1)) }
    for _ in 0..2 {
      rack.push(bars(Millimetres(rng.between(4000, 6000)), 1))
      rack.push(offcuts(Millimetres(rng.between(3000, 5000)), 1))
    }

    var rooms = rack.map(it => it.length.units), least = Int.max_value()
    find_least_short(orders.map(it => it.length.units), edit rooms, 0, edit least)
    expect Cost.of(best_plan(oak(orders, rack), saw)).short == least
  }
}

fn purchase_for(orders: [Order], rack: [Stock], on_sale: [Listing]) -> Plan {
  best_purchase(best_plan(oak(orders, rack), usual_saw), on_sale)
}

test "the rack is used for the pieces that save buying, though others would fill it better" {
  orders = [order(3500, 1), order(2000, 2)]
  plan = purchase_for(orders, [offcuts(4003, 1)], [listing(3500, 50), listing(2000, 10)])
  expect Cost.of(plan).to_pay == 2000
}

test "the rack is kept for a piece that's too long for any bar on sale, at any price" {
  on_sale = [listing(3500, each(0.01, 1_000_000))]
  expect purchase_for([order(3500, 2), order(4000, 1)], [bars(7003, 1)], on_sale).short == [0, 0]
}

test "the few long bars on sale are kept for the pieces that need them, at any price" {
  on_sale = [listing(6000, each(0.01, 5, 1_000_000), 4), listing(3000, 13)]
  expect purchase_for([order(2990, 8), order(3100, 4)], [], on_sale).short == [0, 0]

  mixed = [order(1900, 8), order(2200, 5), order(4500, 4)]
  expect purchase_for(mixed, [], on_sale).short == [0, 0, 0]
}

test "one longer bar is bought in place of two that are better value" {
  plan = purchase_for([order(1000, 4)], [], [listing(4200, 15), listing(3006, 10)])
  expect Cost.of(plan).to_pay == 1500
}

test "the search's purchase always passes the check" (job: SmallJob, prices: SmallPrices) {
  _ = best_purchase(best_plan(job.group(), job.saw()), prices.on_sale())
}

test "the search's purchase passes the check with lengths, counts and prices of any size" (
  job: AnySizeJob,
  price_list: List<Listing>,
) {
  (group, saw) = (job.first_rows(orders: 6, rack: 4), job.saw)
  listed = price_list.first_items(4).map(it => Listing { ..it, material: "oak" })
  _ = best_purchase(best_plan(group, saw), supplier.bars_on_sale(listed, "oak"))
}

test "the search finds a plan when the supplier runs out, with prices as far apart as can be" {
  most = 1_000_000_000
  orders = [
    order(1_000_000, most),
    order(404.03, 2_188_628),
    order(1.28, most),
    order(22.52, 1),
    order(1_000_000, 5),
    order(0.01, most),
    order(20.24, 163_804),
  ]
  from_rack = best_plan(oak(orders, []), Saw { kerf: 3, keep: 9.92 })
  expect best_purchase(from_rack, [listing(1_000_000, 0.01), listing(0.01, 1_000_000)]) succeeds
}

// The least length short, and then the least to pay, with the usual blade. It works that out for
// every set of the pieces, which has a bit for each, as more and more bars are allowed.
fn least_to_pay(pieces: [Int], rack: [Stock], price_list: [Listing]) -> (Int, Int) {
  var least: List<(Int, Int)> = [(0, 0)], needed: List<Int> = [-300]
  for piece in pieces {
    least.append(least.map(((short, _)) => (short + piece, 0)))
    needed.append(needed.map(length => length + piece + 300))
  }

  for bar in price_list {
    if bar.available >= pieces.size {
      // It may be used again for the rest of a set, so it takes the smaller sets first.
      for set in 0..least.size {
        try_bar(edit least, set, needed, bar.length, bar.price.units)
      }

      continue
    }

    for _ in 0..bar.available {
      for set in reverse 0..least.size {
        try_bar(edit least, set, needed, bar.length, bar.price.units)
      }
    }
  }

  for stock in rack {
    for _ in 0..stock.count {
      for set in reverse 0..least.size { try_bar(edit least, set, needed, stock.length, 0) }
    }
  }

  least[least.size - 1]
}

// Tries each part of the set on the bar.
fn try_bar(edit least: [(Int, Int)], set: Int, needed: [Int], length: Length, price: Int) {
  var on_bar = set
  while on_bar > 0 {
    (short, to_pay) = least[set - on_bar]
    if needed[on_bar] <= length.units and (short, to_pay + price) < least[set] {
      least[set] = (short, to_pay + price)
    }

    on_bar = (on_bar - 1) & set
  }
}

// Draws a small job that the rack leaves short. Returns the search's length short and amount to
// pay, and then the least there are.
fn drawn_purchase(edit rng: random.Rng, is_scarce: Bool) -> ((Int, Int), (Int, Int)) {
  loop {
    var orders = List<Order>(), rack = List<Stock>(), price_list = List<Listing>()
    for _ in 0..rng.between(5, 10) { orders.push(order(Millimetres(rng.between(300, 4000)), 1)) }
    for _ in 0..rng.between(0, 3) { rack.push(offcuts(Millimetres(rng.between(500, 5500)), 1)) }
    rack.push(bars(6000, rng.between(0, 1)))
    for _ in 0..rng.between(1, 3) {
      length = rng.between(6, 14) * 500
      price = Money.units(length * rng.between(30, 50) / 100)
      is_limited = is_scarce and (price_list.is_empty() or rng.chance(0.6))
      available = if is_limited { rng.between(1, 3) } else { job.plenty }
      price_list.push(listing(Millimetres(length), price, available))
    }

    from_rack = best_plan(oak(orders, rack), usual_saw)
    if not from_rack.has_shortage() { continue }
    found = Cost.of(best_purchase(from_rack, supplier.bars_on_sale(price_list, "oak")))
    least = least_to_pay(orders.map(it => it.length.units), rack, price_list)
    return ((Int(found.short), Int(found.to_pay)), least)
  }
}

test "on small jobs the search cuts all that can be cut, and pays the least there is" {
  var rng = random.new(each(0..4))
  for _ in 0..50 {
    (found, least) = drawn_purchase(edit rng, is_scarce: false)
    expect found == least
  }
}

test "the search cuts the most and pays the least on small jobs with only a few bars on sale" {
  var rng = random.new(each(0..4))
  for _ in 0..50 {
    (found, least) = drawn_purchase(edit rng, is_scarce: true)
    expect found == least
  }
}
