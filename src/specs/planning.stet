// The terms in which planning.stet's claims are written.
part of planning

pub spec fn is_well_chosen(choice: Choice, price_list: [Listing]) -> Bool {
  any plan_from_rack(_, _, _) returned from_rack {
    from_rack.plan.on_sale.is_empty()
      and is_no_worse_than_old(from_rack)
      and is_no_worse_than_search(from_rack)
      and follows_from(choice, from_rack, price_list)
  }
}

// `from_rack` is what's chosen with no price list. That stands, unless it leaves a material short
// that's on sale.
pub spec fn follows_from(choice: Choice, from_rack: Choice, price_list: [Listing]) -> Bool {
  (group, saw) = (from_rack.plan.group, from_rack.plan.saw)
  if may_buy(from_rack.plan, price_list) {
    choice.plan.group == group
      and choice.plan.saw == saw
      and is_on_sale(choice.plan.on_sale, price_list, group.material)
      and length_short(choice.plan) <= length_short(from_rack.plan)
      and buys_no_worse_than_old(choice)
      and buys_no_worse_than_search(choice, from_rack.plan)
  } else {
    choice == from_rack
  }
}

pub spec fn may_buy(from_rack: Plan, price_list: [Listing]) -> Bool {
  (any listed in price_list {
    listed.material == from_rack.group.material and listed.available > 0
  }) and any count in from_rack.short { count > 0 }
}

// The old module was asked about this very group and blade. If its answer passes the check, the
// choice is no worse, and if it doesn't, the choice says so.
pub spec fn is_no_worse_than_old(choice: Choice) -> Bool {
  (group, saw) = (choice.plan.group, choice.plan.saw)
  any OldModule.longest_first(asked, kerf) returned answer {
    asked == group
      and kerf == saw.kerf
      and if answer is :ok(patterns) and Plan.checked(group, saw, patterns) returns plan {
        not is_cheaper(plan, choice.plan) and accounts_for(choice, :old_module, plan)
      } else {
        reports_rejection(choice, :old_module)
      }
  }
}

pub spec fn is_no_worse_than_search(choice: Choice) -> Bool {
  if search.best_plan(choice.plan.group, choice.plan.saw) returns plan {
    not is_cheaper(plan, choice.plan) and accounts_for_search(choice, plan)
  } else {
    reports_rejection(choice, :search)
  }
}

// The same when it buys. The old module's plan is then its own for the rack, followed by its answer
// about the pieces that are still short, with the bars on sale as its rack.
pub spec fn buys_no_worse_than_old(choice: Choice) -> Bool {
  (group, saw) = (choice.plan.group, choice.plan.saw)
  any OldModule.longest_first(asked, kerf) returned answer {
    asked == group
      and kerf == saw.kerf
      and if answer is :ok(patterns) and Plan.checked(group, saw, patterns) returns first {
        is_no_worse_than_sequel(choice, first)
      } else {
        reports_rejection(choice, :old_module)
      }
  }
}

pub spec fn is_no_worse_than_sequel(choice: Choice, first: Plan) -> Bool {
  on_sale = choice.plan.on_sale
  any OldModule.longest_first(asked, kerf) returned answer {
    asked.orders == first.still_short()
      and is_stock_for(asked.rack, on_sale)
      and kerf == first.saw.kerf
      and if answer is :ok(purchases) and first.followed_by(purchases, on_sale) returns plan {
        not is_cheaper(plan, choice.plan) and accounts_for(choice, :old_module, plan)
      } else {
        reports_rejection(choice, :old_module)
      }
  }
}

pub spec fn buys_no_worse_than_search(choice: Choice, from_rack: Plan) -> Bool {
  if search.best_purchase(from_rack, choice.plan.on_sale) returns plan {
    not is_cheaper(plan, choice.plan) and accounts_for_search(choice, plan)
  } else {
    reports_rejection(choice, :search)
  }
}
