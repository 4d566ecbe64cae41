// The rack as it will be once a plan has been cut.
import ./grouping { is_grouping }
import ./job { Count, Order, Stock }
import ./plan { Layout, Plan, bars_taken }
import ./planning { Choice }

// Of each sort of bar, `after` has what `before` had, less those that the saw lists cut, plus the
// remainders that they save.
pub spec fn is_restocked(after: [Stock], before: [Stock], choices: [Choice]) -> Bool {
  every sort: Stock {
    held(after, sort)
      == held(before, sort)
        - choices.sum(choice => taken(choice.plan, sort))
        + choices.sum(choice => saved(choice.plan, choice.plan.layouts, sort))
  }
}

// The rack that's printed, which has every material.
pub fn whole_rack(choices: [Choice]) -> List<Stock> {
  claim every before: List<Stock> {
    if is_split_among(before, choices) { is_restocked(result, before, choices) }
  }

  var rack = List<Stock>()
  for at, choice in choices {
    invariant every sort: Stock {
      held(rack, sort)
        == choices[..at].sum(it => held(it.plan.group.rack, sort))
          - choices[..at].sum(it => taken(it.plan, sort))
          + choices[..at].sum(it => saved(it.plan, it.plan.layouts, sort))
    }

    rack.append(updated_rack(choice.plan))
  }

  rack
}

pub spec fn is_split_among(rack: [Stock], choices: [Choice]) -> Bool {
  every sort: Stock {
    held(rack, sort) == choices.sum(choice => held(choice.plan.group.rack, sort))
  }
}

// A grouping has each bar of the rack just once.
pub proof fn grouping_splits_the_rack(choices: [Choice], orders: [Order], rack: [Stock]) {
  require is_grouping(choices.map(choice => choice.plan.group), orders, rack)
  claim is_split_among(rack, choices)
}

// Rows that are alike are joined, and empty ones are left out.
pub fn updated_rack(plan: Plan) -> List<Stock> {
  // Of each sort of bar, it has just those that weren't taken and those that were saved.
  claim every sort: Stock {
    held(result, sort)
      == held(plan.group.rack, sort) - taken(plan, sort) + saved(plan, plan.layouts, sort)
  } by {
    all_not_taken(plan, sort)
  }

  var rack = List<Stock>()
  for row, stock in plan.group.rack {
    invariant every sort: Stock { held(rack, sort) == not_taken(plan, row, sort) }

    shelve(edit rack, Stock { ..stock, count: plan.unused[row] })
  }

  for at, layout in plan.layouts {
    invariant every sort: Stock {
      held(rack, sort)
        == not_taken(plan, plan.group.rack.size, sort) + saved(plan, plan.layouts[..at], sort)
    }

    if not plan.saw.saves(layout.remainder) { continue }
    source = plan.group.rack[layout.pattern.stock]
    shelve(edit rack, Stock {
      ..source,
      kind: :offcut,
      length: layout.remainder,
      count: layout.pattern.bars,
    })
  }

  rack
}

fn shelve(edit rack: List<Stock>, added: Stock) {
  claim every sort: Stock {
    held(rack, sort) == held(old rack, sort) + held([added], sort)
  }

  if added.count == 0 { return }
  for at in 0..rack.size {
    if can_join(rack[at], added) {
      rack[at].count += added.count
      return
    }
  }

  rack.push(added)
}

fn can_join(a: Stock, b: Stock) -> Bool {
  a.length == b.length
    and a.kind == b.kind
    and a.material == b.material
    and Count.of(a.count + b.count) is not none
}

// The count of `sort` is ignored, here and below.
pub spec fn is_alike(stock: Stock, sort: Stock) -> Bool {
  stock.material == sort.material and stock.kind == sort.kind and stock.length == sort.length
}

pub spec fn held(rack: [Stock], sort: Stock) -> Int {
  rack.sum(stock => if is_alike(stock, sort) { stock.count } else { 0 })
}

pub spec fn taken(plan: Plan, sort: Stock) -> Int {
  plan.layouts.sum(layout => if is_taken_as(plan, layout, sort) { layout.pattern.bars } else { 0 })
}

pub spec fn is_taken_as(plan: Plan, layout: Layout, sort: Stock) -> Bool {
  source = plan.group.rack.get(layout.pattern.stock) else return false
  is_alike(source, sort)
}

// Counts the bars that the plan leaves in the first `rows` rows of its rack.
pub spec fn not_taken(plan: Plan, rows: Int, sort: Stock) -> Int {
  if rows <= 0 { return 0 }
  row = rows - 1
  stock = plan.group.rack.get(row) else return 0
  left = if is_alike(stock, sort) { stock.count - bars_taken(plan.layouts, row) } else { 0 }
  not_taken(plan, row, sort) + left
}

pub spec fn saved(plan: Plan, layouts: [Layout], sort: Stock) -> Int {
  layouts.sum(layout => if is_saved_as(plan, layout, sort) { layout.pattern.bars } else { 0 })
}

pub spec fn is_saved_as(plan: Plan, layout: Layout, sort: Stock) -> Bool {
  source = plan.group.rack.get(layout.pattern.stock) else return false
  sort.material == source.material
    and sort.kind == :offcut
    and sort.length == layout.remainder
    and layout.remainder >= plan.saw.keep
}

// Counting the bars that are taken row by row gives the same as counting them layout by layout.
proof fn all_not_taken(plan: Plan, sort: Stock) {
  claim not_taken(plan, plan.group.rack.size, sort)
    == held(plan.group.rack, sort) - taken(plan, sort)

  first_not_taken(plan, plan.group.rack.size, sort)
}

proof fn first_not_taken(plan: Plan, rows: Int, sort: Stock) {
  require 0 <= rows <= plan.group.rack.size
  claim not_taken(plan, rows, sort)
    == held(plan.group.rack[..rows], sort)
      - plan.layouts.sum(
        layout => if layout.pattern.stock < rows and is_taken_as(plan, layout, sort) {
          layout.pattern.bars
        } else {
          0
        }
      )

  if rows > 0 { first_not_taken(plan, rows - 1, sort) }
}
