// One round of the search. It builds a whole plan, a pattern at a time, by asking the knapsack
// search how to fill each sort of bar and taking the one that gives the most value for its cost.
import ./cost
import ./job { Count, Group, Length, Listing, Millimetres, Saw }
import ./knapsack { Fill, Item, Saving }
import ./plan { Cut, Pattern }
import ./supply { Supply }

// How a round rates things, all on the scale of `cost.worth`. `densities` has the value per unit of
// each length that's ordered. An offcut's yield is multiplied by `offcut_appeal`. `sale_worths` has
// the worth that each bar on sale is taken to use up.
pub data Ratings {
  densities: Map<Length, F64>,
  favors_saving: Bool = true,
  offcut_appeal: F64 = 1.0,
  sale_worths: List<F64> = [],
}

// `steps` is the work that it took.
pub data Proposal { patterns: List<Pattern>, steps: Int }

// A way to cut a bar, with the value that it gives for each unit of its cost.
type Offer { fill: Fill, yield: F64 }

// Orders of one length are one item to the knapsack search, which would otherwise try them in every
// combination. For each item, `lengths` has its length, and `queues` its unfinished orders, with
// the next to be cut last.
type Round {
  group: read Group,
  supply: Supply,
  saw: Saw,
  saving: Saving,
  offcut_appeal: F64,
  sale_worths: List<F64>,
  items: List<Item>,
  lengths: List<Length>,
  queues: List<List<Size>>,
  wanted: List<Int>,
  held: List<Count>,
  steps: Int = 0,
}

const steps_per_fill = 5000

// Without `favors_saving`, every bar is filled until nothing more fits, so the plan passes its
// check. With it, a piece may end up short although it fits a remainder.
pub fn propose(group: Group, saw: Saw, ratings: Ratings, on_sale: [Listing] = []) -> Proposal {
  require ratings.sale_worths.size == on_sale.size

  var round = Round.new(group, saw, ratings, on_sale), patterns = List<Pattern>()
  var offers = List<Offer?>()
  for row in 0..round.supply.rows.size { offers.push(round.offer(row)) }

  // An offer only gets worse as pieces run out, so it needn't be renewed until it seems the best.
  while round.next_row(offers) is some(row) {
    round.steps += offers.size
    offer = offers[row] else panic("the best row has an offer")
    if round.can_cut(row, offer.fill) {
      patterns.push(round.cut(row, offer.fill))
      if round.is_second_choice(row + 1) { offers[row + 1] = round.offer(row + 1) }
    } else {
      offers[row] = round.offer(row)
    }
  }

  Proposal { patterns, steps: round.steps }
}

// The row with the best offer, except that no bar is bought for pieces that fit one in the rack.
fn Round.next_row(self, offers: [Offer?]) -> Size? {
  row = try best_row(offers)
  if not @supply.is_bought(row) { return row }

  offer = offers[row] else panic("the best row has an offer")
  needed = @saw.length_needed(offer.fill.picks, pick => (@lengths[pick.item], pick.count))
  if not @supply.rack_holds(needed, @held) { return row }
  best_row(@supply.rack_part(offers)) else row
}

fn best_row(offers: [Offer?]) -> Size? {
  row = try offers.find_max_by(offer => offer?.yield else 0.0)
  if offers[row] is none { none } else { row }
}

fn Round.new(group: Group, saw: Saw, ratings: Ratings, on_sale: [Listing]) -> Round {
  var by_length = Map<Length, List<Size>>()
  for at, order in reverse group.orders {
    if order.quantity > 0 { by_length.get_or_insert(order.length, []).push(at) }
  }

  var lengths = by_length.keys(), items = List<Item>(), queues = List<List<Size>>()
  lengths.sort_by(it => (-ratings.densities[it], -it.units))
  for length in lengths {
    queue = by_length[length]
    available = queue.sum(at => group.orders[at].quantity)
    items.push(Item {
      size: length.units + saw.kerf.units,
      density: ratings.densities[length],
      available,
    })

    queues.push(queue)
  }

  supply = Supply.new(group.rack, on_sale)
  held: List<Count> = supply.rows.map(stock => stock.count)
  Round {
    group,
    supply,
    saw,
    saving: Saving {
      least: saw.keep.units + saw.kerf.units,
      density: if ratings.favors_saving { F64(cost.worth_per_hundredth(:offcut)) } else { 0.0 },
    },
    offcut_appeal: ratings.offcut_appeal,
    sale_worths: ratings.sale_worths,
    items,
    lengths,
    queues,
    wanted: group.orders.map(order => order.quantity),
    held,
  }
}

// Whether this row and the one before it have the same length on sale. That one is no dearer, so
// this one makes no offer until that's sold out.
fn Round.is_second_choice(self, row: Size) -> Bool {
  at = @supply.sale_position(row) else return false
  on_sale = @supply.sale_part(@supply.rows)
  0 < at < on_sale.size and on_sale[at - 1].length == on_sale[at].length
}

fn Round.offer(edit self, row: Size) -> Offer? {
  if @held[row] == 0 or (@is_second_choice(row) and @held[row - 1] > 0) { return none }
  stock = @supply.rows[row]

  // Every item has a kerf in its size, but the last piece needs none, so the bar gets one extra.
  var steps = steps_per_fill
  found = knapsack.best_fill(@items, stock.length.units + @saw.kerf.units, @saving, edit steps)
  @steps += steps_per_fill - steps
  fill = try found

  // A bought bar is paid for in full, whatever is saved from it.
  if @supply.sale_position(row) is some(at) {
    return Offer { fill, yield: fill.value / @sale_worths[at] }
  }

  remainder = Millimetres.units(fill.room - @saw.kerf.units)
  saved = if @saving.value(fill.room) > 0.0 { cost.worth(:offcut, remainder) } else { 0 }
  appeal = if stock.kind == :offcut { @offcut_appeal } else { 1.0 }
  Offer { fill, yield: appeal * fill.value / F64(cost.worth(stock.kind, stock.length) - saved) }
}

fn Round.can_cut(self, row: Size, fill: Fill) -> Bool {
  @held[row] > 0 and fill.picks.all(pick => pick.count <= @items[pick.item].available)
}

// Gives the fill's pieces to orders, and cuts as many bars like that as it can.
fn Round.cut(edit self, row: Size, fill: Fill) -> Pattern {
  var cuts = List<Cut>()
  for pick in fill.picks {
    var left = pick.count
    for order in reverse @queues[pick.item] {
      count = min(left, @wanted[order])
      cuts.push(Cut { order, count })
      left -= count
      if left == 0 { break }
    }
  }

  var bars = @held[row]
  for cut in cuts { bars = min(bars, @wanted[cut.order] / cut.count) }

  @held[row] -= bars
  for cut in cuts { @wanted[cut.order] -= bars * cut.count }
  for pick in fill.picks {
    @items[pick.item].available -= bars * pick.count
    edit queue = @queues[pick.item]
    while queue.last() is some(order) and @wanted[order] == 0 { _ = queue.pop() }
  }

  cuts.sort_by(cut => -@group.orders[cut.order].length.units)
  Pattern { row: row, bars, cuts }
}
