// The rack as it will be once a plan has been cut.
part proofs/restock

import ./choosing { Choice }
import ./cost { length_saved, length_taken, worth_lost }
import ./grouping { is_grouping }
import ./job { Count, Order, Stock }
import ./plan { Layout, Plan, bars_taken }
import ./supply { is_rack_row, listing_of_row }

// Of each sort of bar, `after` has what `before` had, less those that the saw lists take from it,
// plus the remainders that they save, whether from those bars or from bought ones.
pub spec fn is_restocked(after: [Stock], before: [Stock], choices: [Choice]) -> Bool {
  every sort: Stock {
    held(after, sort)
      == held(before, sort)
        - choices.sum(choice => taken(choice.plan, sort))
        + choices.sum(choice => saved(choice.plan, choice.plan.layouts, sort))
  }
}

// The rack that's printed, which has every material.
pub fn whole_rack(choices: [Choice]) -> List<Stock> {
  claim every before: List<Stock> {
    if is_split_among(before, choices) { is_restocked(result, before, choices) }
  }

  var rack = List<Stock>()
  for at, choice in choices {
    invariant every sort: Stock {
      held(rack, sort)
        == choices[..at].sum(it => held(it.plan.group.rack, sort))
          - choices[..at].sum(it => taken(it.plan, sort))
          + choices[..at].sum(it => saved(it.plan, it.plan.layouts, sort))
    }

    rack.append(updated_rack(choice.plan))
  }

  rack
}

pub spec fn is_split_among(rack: [Stock], choices: [Choice]) -> Bool {
  every sort: Stock {
    held(rack, sort) == choices.sum(choice => held(choice.plan.group.rack, sort))
  }
}

// A grouping has each bar of the rack just once.
pub proof fn grouping_splits_the_rack(choices: [Choice], orders: [Order], rack: [Stock]) {
  require is_grouping(choices.map(choice => choice.plan.group), orders, rack)
  claim is_split_among(rack, choices)
}

// Rows that are alike are joined, and empty ones are left out.
pub fn updated_rack(plan: Plan) -> List<Stock> {
  // Of each sort of bar, it has just those that weren't taken and those that were saved.
  claim every sort: Stock {
    held(result, sort)
      == held(plan.group.rack, sort) - taken(plan, sort) + saved(plan, plan.layouts, sort)
  } by {
    all_not_taken(plan, sort)
  }

  claim is_tidy(result)

  // A plan's cost is just what the rack loses by it, with the bars that it buys.
  claim rack_worth(result)
      == rack_worth(plan.group.rack) + worth_bought(plan) - worth_lost(plan) by {
    first_unused_worth(plan, plan.group.rack.size)
  }

  var rack = List<Stock>()
  for row, stock in plan.group.rack {
    invariant rack_worth(rack) == unused_worth(plan, row)
    invariant every sort: Stock { held(rack, sort) == not_taken(plan, row, sort) }

    shelve(edit rack, Stock { ..stock, count: plan.unused[row] })
  }

  for at, layout in plan.layouts {
    invariant rack_worth(rack)
      == unused_worth(plan, plan.group.rack.size) + 5 * length_saved(plan.layouts[..at], plan.saw)
    invariant every sort: Stock {
      held(rack, sort)
        == not_taken(plan, plan.group.rack.size, sort) + saved(plan, plan.layouts[..at], sort)
    }

    if not plan.saw.saves(layout.remainder) { continue }
    source = plan.supply.rows[layout.pattern.row]
    shelve(edit rack, Stock {
      ..source,
      kind: :offcut,
      length: layout.remainder,
      count: layout.pattern.bars,
    })
  }

  rack
}

fn shelve(edit rack: List<Stock>, added: Stock) {
  claim every sort: Stock {
    held(rack, sort) == held(old rack, sort) + held([added], sort)
  }

  claim rack_worth(rack) == rack_worth(old rack) + added.count * worth_of_one(added)
  claim if is_tidy(old rack) { is_tidy(rack) }

  if added.count == 0 { return }
  for at in 0..rack.size {
    if can_join(rack[at], added) {
      rack[at].count += added.count
      return
    }
  }

  rack.push(added)
}

fn can_join(a: Stock, b: Stock) -> Bool {
  a.length == b.length
    and a.kind == b.kind
    and a.material == b.material
    and Count.of(a.count + b.count) is not none
}

// The count of `sort` is ignored, here and below.
pub spec fn is_alike(stock: Stock, sort: Stock) -> Bool {
  stock.material == sort.material and stock.kind == sort.kind and stock.length == sort.length
}

pub spec fn held(rack: [Stock], sort: Stock) -> Int {
  rack.sum(stock => if is_alike(stock, sort) { stock.count } else { 0 })
}

// No row is empty, and rows that are alike stay apart only if one row couldn't hold both.
pub spec fn is_tidy(rack: [Stock]) -> Bool {
  every i in 0..rack.size {
    rack[i].count > 0 and every j in 0..i {
      not is_alike(rack[i], rack[j]) or rack[i].count + rack[j].count > 1_000_000_000
    }
  }
}

// This is on the scale of `cost.worth_lost`.
pub spec fn rack_worth(rack: [Stock]) -> Int {
  rack.sum(stock => stock.count * worth_of_one(stock))
}

pub spec fn worth_of_one(stock: Stock) -> Int {
  if stock.kind == :bar { 10 * stock.length.units } else { 5 * stock.length.units }
}

pub spec fn worth_bought(plan: Plan) -> Int {
  plan.layouts.sum(
    layout => if listing_of_row(plan.supply, plan.on_sale, layout.pattern.row) is some(bar) {
      layout.pattern.bars * 10 * bar.length.units
    } else {
      0
    }
  )
}

pub spec fn taken(plan: Plan, sort: Stock) -> Int {
  plan.layouts.sum(layout => if is_taken_as(plan, layout, sort) { layout.pattern.bars } else { 0 })
}

pub spec fn is_taken_as(plan: Plan, layout: Layout, sort: Stock) -> Bool {
  source = plan.supply.rows.get(layout.pattern.row) else return false
  is_rack_row(plan.supply, layout.pattern.row) and is_alike(source, sort)
}

pub spec fn saved(plan: Plan, layouts: [Layout], sort: Stock) -> Int {
  layouts.sum(layout => if is_saved_as(plan, layout, sort) { layout.pattern.bars } else { 0 })
}

pub spec fn is_saved_as(plan: Plan, layout: Layout, sort: Stock) -> Bool {
  source = plan.supply.rows.get(layout.pattern.row) else return false
  sort.material == source.material
    and sort.kind == :offcut
    and sort.length == layout.remainder
    and layout.remainder >= plan.saw.keep
}
