// Gets two checked plans for each material, and has the cheaper chosen. If that leaves pieces short
// and there are bars on sale, it does so again with plans that may buy them.
part specs/planning

import ./choosing {
  Attempt, Choice, choose, choose_purchase, cuts_no_needless_bar, reports_found_or_mended,
  reports_plan, reports_rejection,
}
import ./cost { length_short }
import ./grouping { is_grouping }
import ./job { Group, Listing, Order, Saw, Stock }
import ./old_module { OldModule }
import ./plan { Fault, Pattern, Plan, is_for }
import ./search
import ./supplier { is_on_sale }
import ./supply { is_stock_for }

// It uses no clock and no fresh random numbers, so the same job always gets the same plans.
pub fn plan_all(
  orders: [Order],
  rack: [Stock],
  saw: Saw,
  price_list: [Listing] = [],
) -> List<Choice> uses OldModule {
  claim if succeeds {
    is_grouping(result.map(choice => choice.plan.group), orders, rack)
  }

  claim if succeeds {
    every choice in result { choice.plan.saw == saw }
  }

  claim if succeeds {
    every choice in result { is_well_chosen(choice, price_list) }
  }

  claim if succeeds {
    every choice in result { cuts_no_needless_bar(choice) }
  }

  // The old module is asked about each material, and again only about one that may be bought.
  claim if succeeds {
    result.size
      <= OldModule.longest_first.calls.size
      <= result.size + result.count(choice => not choice.plan.on_sale.is_empty())
  }

  var choices = List<Choice>()
  groups = grouping.by_material(orders, rack)
  for at, group in groups {
    invariant choices.map(choice => choice.plan.group) == groups[..at]
    invariant every choice in choices { is_well_chosen(choice, price_list) }
    invariant every choice in choices { cuts_no_needless_bar(choice) }
    invariant choices.size
      <= OldModule.longest_first.calls.size
      <= choices.size + choices.count(choice => not choice.plan.on_sale.is_empty())

    choices.push(plan_group(group, saw, price_list))
  }

  choices
}

fn plan_group(group: Group, saw: Saw, price_list: [Listing]) -> Choice {
  claim if succeeds { result.plan.group == group and result.plan.saw == saw }
  claim if succeeds { is_well_chosen(result, price_list) }
  claim if succeeds { cuts_no_needless_bar(result) }
  claim 1 <= OldModule.longest_first.calls.size <= 2
  claim if succeeds and result.plan.on_sale.is_empty() { OldModule.longest_first.calls.size == 1 }

  by_old = old_attempt(group, saw)
  first_choice = choose(group.material, by_old, Attempt.of(() => search.best_plan(group, saw)))
  prove is_for(first_choice.plan, group, saw, [])
  prove is_no_worse_than_search(first_choice)

  from_rack = first_choice.plan
  on_sale = supplier.bars_on_sale(price_list, group.material)
  if on_sale.is_empty() or not from_rack.has_shortage() { return first_choice }

  bought_by_old = old_purchase(by_old, on_sale)
  bought_by_search = Attempt.of(() => search.best_purchase(from_rack, on_sale))
  prove if bought_by_search is :passed(plan) { is_for(plan, group, saw, on_sale) }
  choice = choose_purchase(from_rack, bought_by_old, bought_by_search)
  prove not choice.plan.on_sale.is_empty()
  prove price_list.has(on_sale[0]) and on_sale[0].material == group.material
  choice
}

fn old_attempt(group: Group, saw: Saw) -> Attempt {
  claim if result is :passed(plan) { is_for(plan, group, saw, []) }

  ask_old_module(group, saw, patterns => Plan.checked(group, saw, patterns))
}

// The old module keeps its plan for the rack, and buys for the pieces that are still short.
fn old_purchase(by_old: Attempt, on_sale: [Listing]) -> Attempt {
  claim if result is :passed(plan) {
    by_old is :passed(first) and is_for(plan, first.group, first.saw, on_sale)
  }

  :passed(first) = by_old else return by_old
  rest = Group { ..first.group, orders: first.still_short(), rack: supply.as_stock(on_sale) }
  ask_old_module(rest, first.saw, purchases => first.followed_by(purchases, on_sale))
}

fn ask_old_module(group: Group, saw: Saw, check: fn([Pattern]) -> Plan fails Fault) -> Attempt {
  match OldModule.longest_first(group, saw.kerf) {
    :ok(patterns) => Attempt.of(() => check(patterns))
    :failed(error) => :rejected(:raised(error.message))
    :timed_out | :canceled | :malformed => :rejected(:no_answer)
  }
}
