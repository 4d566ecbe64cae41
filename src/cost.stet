// What a plan costs, so that two can be compared.
import ./job { Kind, Millimetres, Saw, Stock }
import ./plan { Layout, Plan }
import ./supply { Supply, listing_of_row }

// Costs are compared a field at a time, so no saving makes up for cutting less of the order.
pub data Cost {
  short: i128,       // the length of the pieces that are short, in hundredths of a millimetre
  to_pay: i128 = 0,  // the price of the bars that are bought, in cents
  // the worth of the bars that are cut, less that of the remainders that are saved
  worth_used: i128,
  bars: i128,  // how many bars and offcuts go to the saw
}

pub Cost is Ordered

// README.md's "Which plan is cheaper", in terms that share no code with `Cost.of`.
pub spec fn is_cheaper(a: Plan, b: Plan) -> Bool {
  if length_short(a) != length_short(b) { return length_short(a) < length_short(b) }
  if amount_due(a) != amount_due(b) { return amount_due(a) < amount_due(b) }
  if worth_lost(a) != worth_lost(b) { return worth_lost(a) < worth_lost(b) }
  bars_sawn(a.layouts) < bars_sawn(b.layouts)
}

pub spec fn is_cost_of(cost: Cost, plan: Plan) -> Bool {
  cost.short == length_short(plan)
    and cost.to_pay == amount_due(plan)
    and cost.worth_used == worth_lost(plan)
    and cost.bars == bars_sawn(plan.layouts)
}

pub spec fn length_short(plan: Plan) -> Int {
  range_list(0, plan.short.size).sum(at => plan.short[at] * plan.group.orders[at].length.units)
}

pub proof fn fewer_short_is_less_length(a: Plan, b: Plan) {
  require a.group == b.group
  require every at, count in b.short { a.short[at] <= count }
  claim length_short(a) <= length_short(b)

  sum_le(
    range_list(0, a.short.size),
    at => a.short[at] * a.group.orders[at].length.units,
    at => b.short[at] * b.group.orders[at].length.units,
  )
}

// This is in cents.
pub spec fn amount_due(plan: Plan) -> Int {
  plan.layouts.sum(layout => layout.pattern.bars * price_of_row(plan, layout.pattern.row))
}

pub spec fn price_of_row(plan: Plan, row: Int) -> Int {
  bar = listing_of_row(plan.supply, plan.on_sale, row) else return 0
  bar.price.units
}

// The length taken or bought less the length saved to the rack, with offcuts counted at half.
// Lengths are in hundredths of a millimetre and this is in thousandths, so 10 is whole and 5 half.
pub spec fn worth_lost(plan: Plan) -> Int {
  10 * length_taken(plan.layouts, plan.supply, :bar)
    + 5 * length_taken(plan.layouts, plan.supply, :offcut)
    - 5 * length_saved(plan.layouts, plan.saw)
}

pub spec fn length_taken(layouts: [Layout], supply: Supply, kind: Kind) -> Int {
  layouts.sum(
    layout => if supply.rows.get(layout.pattern.row) is some(stock) and stock.kind == kind {
      layout.pattern.bars * stock.length.units
    } else {
      0
    }
  )
}

pub spec fn length_saved(layouts: [Layout], saw: Saw) -> Int {
  layouts.sum(layout => if layout.remainder >= saw.keep {
    layout.pattern.bars * layout.remainder.units
  } else {
    0
  })
}

pub spec fn bars_sawn(layouts: [Layout]) -> Int { layouts.sum(layout => layout.pattern.bars) }

pub Cost is Shown {
  fn text(self) -> Text {
    var text = "cost {decimal(@worth_used, 3).without_trailing_zeros()} from {@bars} "
    text.add(if @bars == 1 { "bar" } else { "bars" })
    if @to_pay > 0 { text.add(", {money(@to_pay)} to pay") }
    if @short > 0 {
      text.add(", {decimal(@short, 2).without_trailing_zeros()} short")
    }

    text
  }
}

pub fn money(cents: i128) -> Text { decimal(cents, 2) }

// A total can be too large for a Decimal.
fn decimal(units: i128, places: Int) -> Text {
  scale = 10.pow(places)
  "{units / scale}.{Int(units % scale).zero_pad(places)}"
}

// Worth is counted in thousandths of a millimetre of full bar, and an offcut has half. At full
// worth it would cost nothing to start a new bar for every piece, and at none there'd be no reason
// to save a remainder.
pub table worth_per_hundredth(kind: Kind) -> Int {
  :bar    => 10
  :offcut => 5
}

pub fn worth(kind: Kind, length: Millimetres) -> Int { length.units * worth_per_hundredth(kind) }

// The worth that the rack gets back from a remainder.
pub fn saved(remainder: Millimetres, saw: Saw) -> Int {
  if saw.saves(remainder) { worth(:offcut, remainder) } else { 0 }
}

// The worth that the rack loses when one bar is cut down to `remainder`.
pub fn of_bar(stock: Stock, remainder: Millimetres, saw: Saw) -> Int {
  worth(stock.kind, stock.length) - saved(remainder, saw)
}

pub fn Cost.of(plan: Plan) -> Cost {
  claim is_cost_of(result, plan)

  // No plan seems to make stock out of nothing, or to get its bars for free.
  claim result.worth_used >= result.bars >= 0 and result.short >= 0 and result.to_pay >= 0

  var cost = Cost { short: 0, worth_used: 0, bars: 0 }
  for at, order in plan.group.orders { cost.short += i128(plan.short[at]) * order.length.units }

  for layout in plan.layouts {
    stock = plan.supply.rows[layout.pattern.row]
    cost.worth_used += i128(layout.pattern.bars) * of_bar(stock, layout.remainder, plan.saw)
    if plan.listing(layout.pattern.row) is some(bar) {
      cost.to_pay += i128(layout.pattern.bars) * bar.price.units
    }

    cost.bars += layout.pattern.bars
  }

  cost
}
