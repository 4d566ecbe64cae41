// What a plan costs, so that two can be compared.
import ./job { Kind, Millimetres, Saw, Stock }
import ./plan { Plan }

// Costs are compared a field at a time, so no saving makes up for cutting less of the order.
pub data Cost {
  short: i128,  // the length of the pieces that are short, in hundredths of a millimetre
  stock: i128,  // the worth that the rack loses
  bars: i128,   // how many bars and offcuts go to the saw
}

pub Cost is Ordered

pub Cost is Shown {
  fn text(self) -> Text {
    shortage = if @short > 0 { ", {decimal(@short, 2)} short" } else { "" }
    "cost {decimal(@stock, 3)} from {@bars} {if @bars == 1 { "bar" } else { "bars" }}{shortage}"
  }
}

// A total can be too large for a Decimal.
fn decimal(units: i128, places: Int) -> Text {
  scale = 10.pow(places)
  "{units / scale}.{Int(units % scale).zero_pad(places)}".without_trailing_zeros()
}

// Worth is counted in thousandths of a millimetre of full bar. NOTES.md says why an offcut has
// half.
pub table worth_per_hundredth(kind: Kind) -> Int {
  :bar    => 10
  :offcut => 5
}

pub fn worth(kind: Kind, length: Millimetres) -> Int { length.units * worth_per_hundredth(kind) }

// The worth that the rack loses when one bar is cut down to `remainder`.
pub fn of_bar(stock: Stock, remainder: Millimetres, saw: Saw) -> Int {
  worth(stock.kind, stock.length) - if saw.saves(remainder) { worth(:offcut, remainder) } else { 0 }
}

pub fn Cost.of(plan: Plan) -> Cost {
  var cost = Cost { short: 0, stock: 0, bars: 0 }
  for at, order in plan.group.orders { cost.short += i128(plan.short[at]) * order.length.units }

  for layout in plan.layouts {
    stock = plan.group.rack[layout.pattern.stock]
    cost.stock += i128(layout.pattern.bars) * of_bar(stock, layout.remainder, plan.saw)
    cost.bars += layout.pattern.bars
  }

  cost
}
