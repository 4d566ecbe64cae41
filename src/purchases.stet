// The order for the supplier.
import ./choosing { Choice }
import ./cost { amount_due, price_of_row }
import ./job { Listing }
import ./plan { Layout, Plan, Positive, bars_taken }
import ./supply { row_of_listing }

// One line of the order. Amounts are in cents.
pub data Purchase { bar: Listing, count: Positive, amount: Int }

// `purchases` has a line for each bar on sale that the plan buys, in the same order, and no others.
pub spec fn is_order_for(purchases: [Purchase], plan: Plan) -> Bool {
  rows = range_list(0, plan.on_sale.size).filter(at => bars_bought(plan, at) > 0)
  purchases.size == rows.size and every line, at in rows {
    plan.on_sale.get(at) == purchases[line].bar
      and purchases[line].count == bars_bought(plan, at)
      and purchases[line].amount == bars_bought(plan, at) * purchases[line].bar.price.units
  }
}

pub spec fn bars_bought(plan: Plan, at: Int) -> Int {
  bars_taken(plan.layouts, row_of_listing(plan.supply, at))
}

pub fn for_plan(plan: Plan) -> List<Purchase> {
  claim is_order_for(result, plan)
  claim result.sum(purchase => purchase.amount) == amount_due(plan)

  // No line asks the supplier for more bars than its row has.
  claim every purchase in result { purchase.count <= purchase.bar.available }

  var purchases = List<Purchase>()
  for at, bar in plan.on_sale {
    invariant purchases.sum(purchase => purchase.amount)
      == due_before(plan, plan.layouts, row_of_listing(plan.supply, at))

    row = plan.supply.sale_row(at)
    proof one_more_row(plan, plan.layouts, row)
    count = plan.supply.rows[row].count - plan.unused[row]
    if count > 0 {
      purchases.push(Purchase { bar, count, amount: count * bar.price.units })
    }
  }

  purchases
}

// for_plan goes through the bars on sale by rows, and `amount_due` counts by layouts.
spec fn due_before(plan: Plan, layouts: [Layout], row: Int) -> Int {
  layouts.sum(layout => if layout.pattern.row < row {
    layout.pattern.bars * price_of_row(plan, layout.pattern.row)
  } else {
    0
  })
}

proof fn one_more_row(plan: Plan, layouts: [Layout], row: Int) {
  claim due_before(plan, layouts, row + 1)
    == due_before(plan, layouts, row) + bars_taken(layouts, row) * price_of_row(plan, row)

  if layouts.size > 0 { one_more_row(plan, layouts[..layouts.size - 1], row) }
}

// The whole order may be too large for an Int.
pub data Bill { purchases: List<Purchase>, total: i128 }

pub fn bill(choices: [Choice]) -> Bill {
  claim result.purchases == choices.flat_map(choice => for_plan(choice.plan))
  claim result.total == result.purchases.sum(purchase => purchase.amount)
  claim result.total == choices.sum(choice => amount_due(choice.plan))

  purchases = choices.flat_map(choice => for_plan(choice.plan))
  Bill { purchases, total: purchases.sum(purchase => i128(purchase.amount)) }
}
