// The terms in which claims say that each planner was asked about the right job.
part of planning

// The first choice is made from the rack alone.
pub spec fn is_well_chosen(choice: Choice, price_list: [Listing]) -> Bool {
  any choose(_, _, _) returned first_choice {
    first_choice.plan.on_sale.is_empty()
      and is_no_worse_than_old(first_choice)
      and is_no_worse_than_search(first_choice)
      and follows_from(choice, first_choice, price_list)
  }
}

// The first choice stands, unless it leaves a material short that's on sale.
pub spec fn follows_from(choice: Choice, first_choice: Choice, price_list: [Listing]) -> Bool {
  from_rack = first_choice.plan
  if may_buy(from_rack, price_list) {
    choice.plan.group == from_rack.group
      and choice.plan.saw == from_rack.saw
      and not choice.plan.on_sale.is_empty()
      and is_on_sale(choice.plan.on_sale, price_list, from_rack.group.material)
      and length_short(choice.plan) <= length_short(from_rack)
      and is_no_worse_than_old(choice)
      and is_no_worse_than_search_purchase(choice, from_rack)
  } else {
    choice == first_choice
  }
}

pub spec fn may_buy(from_rack: Plan, price_list: [Listing]) -> Bool {
  (any listed in price_list {
    listed.material == from_rack.group.material and listed.available > 0
  }) and any count in from_rack.short { count > 0 }
}

// The old module was asked about this very group and blade. If its answer passes the check, the
// choice is no worse, and if it doesn't, the choice says so.
pub spec fn is_no_worse_than_old(choice: Choice) -> Bool {
  (group, saw) = (choice.plan.group, choice.plan.saw)
  any OldModule.longest_first(asked, kerf) returned answer {
    asked == group
      and kerf == saw.kerf
      and if answer is :ok(patterns) and Plan.checked(group, saw, patterns) returns plan {
        if choice.plan.on_sale.is_empty() {
          reports_plan(choice, :old_module, plan)
        } else {
          is_no_worse_than_old_purchase(choice, plan)
        }
      } else {
        reports_rejection(choice, :old_module)
      }
  }
}

// With bars on sale, the old module's plan is `first`, followed by its answer about the pieces that
// are still short, with those bars as its rack.
pub spec fn is_no_worse_than_old_purchase(choice: Choice, first: Plan) -> Bool {
  on_sale = choice.plan.on_sale
  any OldModule.longest_first(asked, kerf) returned answer {
    asked.orders == first.still_short()
      and is_stock_for(asked.rack, on_sale)
      and kerf == first.saw.kerf
      and if answer is :ok(purchases) and first.followed_by(purchases, on_sale) returns plan {
        reports_plan(choice, :old_module, plan)
      } else {
        reports_rejection(choice, :old_module)
      }
  }
}

pub spec fn is_no_worse_than_search(choice: Choice) -> Bool {
  if search.best_plan(choice.plan.group, choice.plan.saw) returns found {
    reports_found_or_mended(choice, found)
  } else {
    reports_rejection(choice, :search)
  }
}

pub spec fn is_no_worse_than_search_purchase(choice: Choice, from_rack: Plan) -> Bool {
  if search.best_purchase(from_rack, choice.plan.on_sale) returns found {
    reports_found_or_mended(choice, found)
  } else {
    reports_rejection(choice, :search)
  }
}
