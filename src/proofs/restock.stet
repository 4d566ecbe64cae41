// Why updated_rack's claims hold. It goes through the rack by rows, and they count by layouts.
part of restock

// Counts the bars that the plan leaves in the first `rows` rows of its rack.
spec fn not_taken(plan: Plan, rows: Int, sort: Stock) -> Int {
  if rows <= 0 { return 0 }
  row = rows - 1
  stock = plan.group.rack.get(row) else return 0
  left = if is_alike(stock, sort) { stock.count - bars_taken(plan.layouts, row) } else { 0 }
  not_taken(plan, row, sort) + left
}

// Counting the bars that are taken row by row gives the same as counting them layout by layout.
proof fn all_not_taken(plan: Plan, sort: Stock) {
  claim not_taken(plan, plan.group.rack.size, sort)
    == held(plan.group.rack, sort) - taken(plan, sort)

  first_not_taken(plan, plan.group.rack.size, sort)
}

proof fn first_not_taken(plan: Plan, rows: Int, sort: Stock) {
  require 0 <= rows <= plan.group.rack.size
  claim not_taken(plan, rows, sort)
    == held(plan.group.rack[..rows], sort)
      - plan.layouts.sum(
        layout => if layout.pattern.row < rows and is_taken_as(plan, layout, sort) {
          layout.pattern.bars
        } else {
          0
        }
      )

  if rows > 0 { first_not_taken(plan, rows - 1, sort) }
}

// These do the same for the bars' worth.
spec fn unused_worth(plan: Plan, rows: Int) -> Int {
  if rows <= 0 { return 0 }
  stock = plan.group.rack.get(rows - 1) else return 0
  unused_worth(plan, rows - 1) + plan.unused[rows - 1] * worth_of_one(stock)
}

spec fn taken_worth(layouts: [Layout], rack: [Stock], rows: Int) -> Int {
  layouts.sum(
    layout => if layout.pattern.row < rows and rack.get(layout.pattern.row) is some(stock) {
      layout.pattern.bars * worth_of_one(stock)
    } else {
      0
    }
  )
}

proof fn one_more_row(layouts: [Layout], rack: [Stock], row: Int) {
  require 0 <= row < rack.size
  claim taken_worth(layouts, rack, row + 1)
    == taken_worth(layouts, rack, row) + bars_taken(layouts, row) * worth_of_one(rack[row])
}

proof fn first_unused_worth(plan: Plan, rows: Int) {
  require 0 <= rows <= plan.group.rack.size
  claim unused_worth(plan, rows)
    == rack_worth(plan.group.rack[..rows]) - taken_worth(plan.layouts, plan.group.rack, rows)

  if rows > 0 {
    first_unused_worth(plan, rows - 1)
    one_more_row(plan.layouts, plan.group.rack, rows - 1)
  }
}
