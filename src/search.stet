// Repeats rounds of knapsack searches, and keeps the cheapest plan. A round by itself spends the
// easy pieces early and is left with the awkward ones. So after each, the pieces that ended up on
// wasteful bars are given more value, and the next round places them sooner. The method is known as
// sequential value correction.
import random
import ./cost { Cost, length_short }
import ./job { Group, Length, Listing, Millimetres, Saw, plenty }
import ./mending
import ./needless { has_needless_bar }
import ./plan { Fault, Plan, is_for }
import ./round { Ratings }
import ./two_lengths

// The search counts steps and not time, so that the same job always gets the same plan.
const max_rounds = 400
const max_steps = 200_000_000

// Fails only if the check finds a mistake in one of its plans, or if mending is stuck.
pub fn best_plan(group: Group, saw: Saw) -> Plan {
  claim if succeeds {
    is_for(result, group, saw, []) and not has_needless_bar(result)
  }

  var ratings = Ratings { densities: first_densities(group) }, rng = random.new(1), steps = 0
  var best = run_round(group, saw, ratings, edit steps), latest = copy best
  for _ in 1..max_rounds {
    if steps >= max_steps { break }
    correct(edit ratings.densities, latest, edit rng)
    ratings.offcut_appeal = draw_offcut_appeal(edit rng)
    latest = run_round(group, saw, ratings, edit steps)
    if Cost.of(latest) < Cost.of(best) { best = latest }
  }

  mending.mended(exact_if_cheaper(best))
}

// Plans the rack and the bars on sale together. The plan to beat is `from_rack` with bars bought
// for what that leaves short, so a price list can't make a shortage worse.
pub fn best_purchase(from_rack: Plan, on_sale: [Listing]) -> Plan {
  claim if succeeds { is_for(result, from_rack.group, from_rack.saw, on_sale) }
  claim if succeeds { length_short(result) <= length_short(from_rack) }
  claim if succeeds { not has_needless_bar(result) }

  (group, saw) = (from_rack.group, from_rack.saw)
  sale_worths = worths_of_prices(on_sale)
  var densities = first_densities(group), rng = random.new(1), steps = 0
  var ratings = Ratings { densities, favors_saving: false, sale_worths }
  rest = Group { ..group, orders: from_rack.still_short(), rack: [] }
  var best = from_rack.followed_by(round.propose(rest, saw, ratings, on_sale).patterns, on_sale)
  proof cost.fewer_short_is_less_length(best, from_rack)
  for rounds_run in 0..max_rounds {
    invariant length_short(best) <= length_short(from_rack)

    if steps >= max_steps { break }
    if rounds_run > 0 {
      ratings = draw_buying_ratings(densities, sale_worths, edit rng)
    }

    // Every other round treats the few bars of a row that has run out as it does the rack's.
    reach = longest_to_rely_on(best, spares_scarce: rounds_run % 2 == 1)
    put_longer_pieces_first(edit ratings.densities, reach)

    // Prices can be so far apart that a piece's value is lost in rounding, and then even a packed
    // bar may have room for it. Such a round has no plan to offer.
    latest = run_round(group, saw, ratings, edit steps, on_sale) catch Fault.needless_shortage {
      continue
    }

    if Cost.of(latest) < Cost.of(best) { best = latest }
    correct(edit densities, latest, edit rng)
  }

  mending.mended(exact_if_cheaper(best))
}

// A batch of two lengths has an exact answer, though the rounds may find one that saves more.
fn exact_if_cheaper(best: Plan) -> Plan {
  claim if succeeds { is_for(result, best.group, best.saw, best.on_sale) }
  claim if succeeds { length_short(result) <= length_short(best) }

  patterns = two_lengths.propose(best.group, best.saw, best.on_sale) else return best
  exact = Plan.checked(best.group, best.saw, patterns, best.on_sale)
  if Cost.of(exact) < Cost.of(best) { exact } else { best }
}

// No remainder is worth a piece. So if favoring them leaves any piece short, the round is also
// tried with the bars packed full.
fn run_round(
  group: Group,
  saw: Saw,
  ratings: Ratings,
  edit steps: Int,
  on_sale: [Listing] = [],
) -> Plan {
  claim if succeeds { is_for(result, group, saw, on_sale) }

  packing = Ratings { ..ratings, favors_saving: false }
  thrifty = checked_round(group, saw, ratings, edit steps, on_sale) catch Fault.needless_shortage {
    return checked_round(group, saw, packing, edit steps, on_sale)
  }

  if not ratings.favors_saving or not thrifty.has_shortage() { return thrifty }
  packed = checked_round(group, saw, packing, edit steps, on_sale)
  if Cost.of(packed) < Cost.of(thrifty) { packed } else { thrifty }
}

fn checked_round(
  group: Group,
  saw: Saw,
  ratings: Ratings,
  edit steps: Int,
  on_sale: [Listing] = [],
) -> Plan {
  claim if succeeds { is_for(result, group, saw, on_sale) }

  proposal = round.propose(group, saw, ratings, on_sale)
  steps += proposal.steps
  Plan.checked(group, saw, proposal.patterns, on_sale)
}

// These numbers were tuned on random jobs, whose costs changed little with any of them.
const length_exponent = 0.02
const short_premium = 1.5
const jitter = 0.04
const out_of_reach_premium = 1000.0

const bar_density = F64(cost.worth_per_hundredth(:bar))

// Long pieces are harder to place, so they get a little more value for their length.
fn long_piece_premium(length: Length) -> F64 { F64(length).pow(length_exponent) }

fn first_densities(group: Group) -> Map<Length, F64> {
  Map.of(group.orders, order => (order.length, bar_density * long_piece_premium(order.length)))
}

// An offcut is so cheap that it always gets the first pick of the pieces, even of those that would
// have fitted in a full bar's scrap. So half of the rounds hold offcuts back.
fn draw_offcut_appeal(edit rng: random.Rng) -> F64 {
  if rng.chance(0.5) { 1.0 } else { 0.3 + 0.5 * rng.float() }
}

// Puts prices on the scale of `cost.worth`, so that the bar that's the best value costs its worth.
fn worths_of_prices(on_sale: [Listing]) -> List<F64> {
  rates = on_sale.map(bar => F64(bar.price.units) / F64(cost.worth(:bar, bar.length)))
  best_rate = rates.min() else return []
  on_sale.map(bar => F64(bar.price.units) / best_rate)
}

// Bars are paid for whole, so the one that's the best value now may leave a dear one to buy last.
// Rounds therefore vary how dear buying seems beside the rack, and each bar beside the others.
fn draw_buying_ratings(
  densities: Map<Length, F64>,
  sale_worths: [F64],
  edit rng: random.Rng,
) -> Ratings {
  markup = 0.7 + 2.0 * rng.float()
  spread = if rng.chance(0.5) { 1.0 } else { 0.0 }
  shake = if rng.chance(0.5) { 0.3 } else { 0.0 }
  var ratings = Ratings {
    densities,
    favors_saving: rng.chance(0.3),
    offcut_appeal: draw_offcut_appeal(edit rng),
    sale_worths: sale_worths.map(worth => worth * markup * (1.0 + spread * rng.float())),
  }

  for length in densities.keys() { ratings.densities[length] *= 1.0 + shake * rng.float() }
  ratings
}

// The longest bar on sale. With `spares_scarce`, a row doesn't count if the price list limits it
// and the plan buys all that it has.
fn longest_to_rely_on(plan: Plan, spares_scarce: Bool) -> Millimetres {
  for at, bar in plan.on_sale {
    is_scarce = bar.available < plenty and plan.unsold()[at] == 0
    if not (spares_scarce and is_scarce) { return bar.length }
  }

  0
}

// No price is worth a piece, so one that's too long for the bars on sale outbids all that aren't.
fn put_longer_pieces_first(edit densities: Map<Length, F64>, reach: Millimetres) {
  premium = out_of_reach_premium * (densities.values().max() else return) / bar_density
  for length in densities.keys() {
    if length > reach { densities[length] *= premium }
  }
}

// Moves each length's value part of the way toward what its pieces cost in this plan. The random
// part keeps the rounds from going in circles.
fn correct(edit densities: Map<Length, F64>, plan: Plan, edit rng: random.Rng) {
  rate = 0.1 + 0.4 * rng.float()
  for length, share in shares_of_cost(plan) {
    noise = 1.0 + jitter * (2.0 * rng.float() - 1.0)
    target = share.total / share.pieces * long_piece_premium(length) * noise
    densities[length] += rate * (target - densities[length])
  }
}

type Share { total: F64 = 0.0, pieces: F64 = 0.0 }

fn Share.add(edit self, density: F64, pieces: Int) {
  @total += density * F64(pieces)
  @pieces += F64(pieces)
}

// Shares each bar's cost among its pieces. A piece that's short counts as a dear one.
fn shares_of_cost(plan: Plan) -> Map<Length, Share> {
  sale_worths = worths_of_prices(plan.on_sale)
  var shares = Map<Length, Share>()
  for layout in plan.layouts {
    stock = plan.supply.rows[layout.pattern.row]
    used = stock.length - layout.remainder
    spent = match plan.supply.sale_position(layout.pattern.row) {
      some(at) => sale_worths[at]
      none => F64(cost.of_bar(stock, layout.remainder, plan.saw))
    }

    density = spent / F64(used.units)
    for cut in layout.pattern.cuts {
      length = plan.group.orders[cut.order].length
      shares.get_or_insert(length, Share {}).add(density, layout.pattern.bars * cut.count)
    }
  }

  for at, order in plan.group.orders {
    if plan.short[at] == 0 { continue }
    shares.get_or_insert(order.length, Share {}).add(bar_density * short_premium, plan.short[at])
  }

  shares
}
