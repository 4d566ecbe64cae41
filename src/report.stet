// The page that's printed: the saw list, what to buy, what's short, and the updated rack.
import printf
import ./choosing { Choice }
import ./cost { Cost, money }
import ./job { Order, plain }
import ./plan { Layout, Plan }
import ./purchases { Bill }
import ./restock
import ./sheets

pub fn page(choices: [Choice]) -> Text {
  claim result.ends_with("\nUPDATED RACK\n{sheets.write_rack(restock.whole_rack(choices))}")

  var text = "SAW LIST\n"
  for choice in choices {
    if not choice.plan.layouts.is_empty() { text.add("\n{saw_list(choice)}") }
  }

  bill = purchases.bill(choices)
  if not bill.purchases.is_empty() { text.add("\nTO BUY\n{to_buy(bill)}") }

  if choices.any(choice => choice.plan.has_shortage()) {
    text.add("\nSHORT\n")
    for choice in choices { text.add(shortages(choice.plan)) }
  }

  rack = restock.whole_rack(choices)
  text + "\nUPDATED RACK\n{sheets.write_rack(rack)}"
}

fn saw_list(choice: Choice) -> Text {
  plan = choice.plan
  rival = match choice.rival {
    :beaten(cost) => "{cost}"
    :rejected(_) => "rejected"
  }

  var text = "{plan.group.material}\n"
  text.add("  Planned by {choice.planner.title}: {Cost.of(plan)}")
  text.add(" ({choice.planner.other().title}: {rival})\n")

  // Bars from the rack come first, so that sawing can start before the delivery.
  for layout in plan.layouts.sorted_by(it => plan.supply.is_bought(it.pattern.row)) {
    text.add(instructions(plan, layout))
  }

  text
}

fn instructions(plan: Plan, layout: Layout) -> Text {
  pattern = layout.pattern
  stock = plan.supply.rows[pattern.row]
  verb = if plan.supply.is_bought(pattern.row) { "Buy" } else { "Take" }
  source = "{pattern.bars} {stock.kind.name}{if pattern.bars > 1 { "s" } else { "" }}"
  each_one = if pattern.bars > 1 { " each" } else { "" }

  var text = "  {verb} {source} of {plain(stock.length)}, and cut{each_one} into:\n"
  for cut in pattern.cuts {
    text.add("    {pieces(cut.count, plan.group.orders[cut.order])}\n")
  }

  rest = if layout.remainder == 0 {
    "nothing left"
  } else if plan.saw.saves(layout.remainder) {
    "save {plain(layout.remainder)}"
  } else {
    "scrap {plain(layout.remainder)}"
  }

  text + "    blade {plain(layout.blade_loss)}, {rest}\n"
}

fn to_buy(bill: Bill) -> Text {
  var text = ""
  for purchase in bill.purchases {
    bar = purchase.bar
    text.add("  {bar.material}: {purchase.count} x {plain(bar.length)}")
    text.add(" at {money(bar.price.units)} = {money(purchase.amount)}\n")
  }

  text + "  total {money(bill.total)}\n"
}

fn shortages(plan: Plan) -> Text {
  var text = ""
  for at, order in plan.group.orders {
    if plan.short[at] > 0 {
      text.add("  {order.material}: {pieces(plan.short[at], order)}\n")
    }
  }

  text
}

fn pieces(count: Int, order: Order) -> Text {
  label = if order.label.is_empty() { "" } else { "  {printf.replace_control_chars(order.label)}" }
  "{count} x {plain(order.length)}{label}"
}
