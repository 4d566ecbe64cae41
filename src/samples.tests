// Short ways to write a job, for the other tests.
import random
import ./job { Count, Group, Kind, Length, Listing, Millimetres, Money, Order, Price, Saw, Stock }
import ./plan { Cut, Fault, Pattern, Plan, Positive }
import ./supplier

pub const usual_saw = Saw { kerf: 3, keep: 300 }

pub fn order(length: Length, quantity: Count) -> Order {
  Order { material: "oak", length, quantity }
}

pub fn bars(length: Length, count: Count) -> Stock {
  Stock { material: "oak", kind: :bar, length, count }
}

pub fn offcuts(length: Length, count: Count) -> Stock {
  Stock { material: "oak", kind: :offcut, length, count }
}

pub fn listing(length: Length, price: Price, available: Count = 1_000_000_000) -> Listing {
  Listing { material: "oak", length, price, available }
}

pub fn oak(orders: [Order], rack: [Stock]) -> Group { Group { material: "oak", orders, rack } }

// Each cut is an order's position and a count.
pub fn pattern(row: Size, times: Positive, cuts: [(Size, Positive)]) -> Pattern {
  Pattern { row, bars: times, cuts: cuts.map(((at, count)) => Cut { order: at, count }) }
}

// Generated jobs have few lengths, so that they often tie and fit exactly.
pub type Few = Int where 0 <= it <= 6
pub type Tens = Int where 1 <= it <= 20

pub data SmallJob {
  orders: List<(Tens, Few)>,
  rack: List<(Kind, Tens, Few)>,
  kerf: Few,
  keep: Tens,
}

pub fn SmallJob.group(self) -> Group {
  oak(
    @orders.map(((tens, quantity)) => order(Millimetres(tens * 10), quantity)),
    @rack.map(((kind, tens, count)) => Stock { ..bars(Millimetres(tens * 20), count), kind }),
  )
}

pub fn SmallJob.saw(self) -> Saw {
  Saw { kerf: Millimetres.units(@kerf * 250), keep: Millimetres(@keep * 5) }
}

// Each row is a length, a price and perhaps how many are available. Some pieces of a SmallJob are
// too long for the shorter bars.
pub data SmallPrices { rows: List<(Tens, Tens, Few?)> }

pub fn SmallPrices.price_list(self) -> List<Listing> {
  @rows.map(
    ((tens, price, few)) => listing(Millimetres(tens * 15), Money(price), few else job.plenty)
  )
}

pub fn SmallPrices.on_sale(self) -> List<Listing> { supplier.bars_on_sale(@price_list(), "oak") }

// A job whose lengths and counts may be anywhere up to their limits.
pub data AnySizeJob { orders: List<Order>, rack: List<Stock>, saw: Saw }

pub fn AnySizeJob.group(self) -> Group {
  oak(
    @orders.map(it => Order { ..it, material: "oak" }),
    @rack.map(it => Stock { ..it, material: "oak" }),
  )
}

// Just the first rows of each list, for tests that run the search.
pub fn AnySizeJob.first_rows(self, orders: Size, rack: Size) -> Group {
  group = @group()
  oak(group.orders.first_items(orders), group.rack.first_items(rack))
}

// A sound plan whose bars are loosely filled. Its last row is bought, and a piece may be short.
pub fn careless_plan(edit rng: random.Rng, most_bars: Int) -> Plan {
  loop {
    saw = Saw {
      kerf: Millimetres(rng.between(0, 1) * 10),
      keep: Millimetres(rng.between(1, 9) * 50),
    }

    var orders = List<Order>(), rack = List<Stock>(), patterns = List<Pattern>()
    for row in 0..rng.between(1, 5) {
      times = rng.between(1, if rng.chance(0.3) { 1 } else { most_bars })
      var cuts = List<Cut>(), length = Millimetres(rng.between(0, 8) * 50) - saw.kerf
      for _ in 0..rng.between(1, 2) {
        (piece, count) = (Millimetres(rng.between(1, 14) * 50), rng.between(1, 3))
        cuts.push(Cut { order: orders.size, count })
        orders.push(order(piece, times * count))
        length += (piece + saw.kerf) * count
      }

      rack.push(if rng.chance(0.5) { bars(length, times) } else { offcuts(length, times) })
      patterns.push(Pattern { row, bars: times, cuts })
    }

    orders.push(order(Millimetres(rng.between(5, 20) * 50), rng.between(0, most_bars)))
    bought = rack.pop() else panic("there's a row for each pattern")
    on_sale = [listing(bought.length, 5, bought.count)]
    return Plan.checked(oak(orders, rack), saw, patterns, on_sale) catch Fault.needless_shortage {
      continue
    }
  }
}
