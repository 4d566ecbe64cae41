// Gets two checked plans for each material, and has the cheaper chosen. If that leaves pieces short
// and there are bars on sale, it does so again with plans that may buy them.
part specs/planning

import ./choosing {
  Attempt, Choice, NoPlan, Rejection, accounts_for, accounts_for_search, choose,
  cuts_no_needless_bar, gives_account, is_chosen_from, last_word, reports_rejection,
}
import ./cost { Cost, is_cheaper, length_short }
import ./grouping { is_grouping }
import ./job { Group, Listing, Order, Saw, Stock }
import ./old_module { OldModule }
import ./plan { Pattern, Plan, is_for }
import ./search
import ./supplier { is_on_sale }
import ./supply { is_stock_for }

// It uses no clock and no fresh random numbers, so the same job always gets the same plans.
pub fn plan_all(
  orders: [Order],
  rack: [Stock],
  saw: Saw,
  price_list: [Listing] = [],
) -> List<Choice> uses OldModule {
  claim if succeeds {
    is_grouping(result.map(choice => choice.plan.group), orders, rack)
  }

  claim if succeeds {
    every choice in result { choice.plan.saw == saw }
  }

  claim if succeeds {
    every choice in result { is_well_chosen(choice, price_list) }
  }

  claim if succeeds {
    every choice in result { cuts_no_needless_bar(choice) }
  }

  // The old module is asked about each material, and again only about one that may be bought.
  claim if succeeds {
    result.size
      <= OldModule.longest_first.calls.size
      <= result.size + result.count(choice => not choice.plan.on_sale.is_empty())
  }

  var choices = List<Choice>()
  groups = grouping.by_material(orders, rack)
  for at, group in groups {
    invariant choices.map(choice => choice.plan.group) == groups[..at]
    invariant every choice in choices { is_well_chosen(choice, price_list) }
    invariant every choice in choices { cuts_no_needless_bar(choice) }
    invariant choices.size
      <= OldModule.longest_first.calls.size
      <= choices.size + choices.count(choice => not choice.plan.on_sale.is_empty())

    choices.push(plan_group(group, saw, price_list))
  }

  choices
}

fn plan_group(group: Group, saw: Saw, price_list: [Listing]) -> Choice {
  claim if succeeds { result.plan.group == group and result.plan.saw == saw }
  claim if succeeds { is_well_chosen(result, price_list) }
  claim if succeeds { cuts_no_needless_bar(result) }
  claim 1 <= OldModule.longest_first.calls.size <= 2
  claim if succeeds and result.plan.on_sale.is_empty() { OldModule.longest_first.calls.size == 1 }

  by_old = old_attempt(group, saw)
  from_rack = plan_from_rack(group, saw, by_old)
  prove is_no_worse_than_old(from_rack)

  on_sale = supplier.bars_on_sale(price_list, group.material)
  if on_sale.is_empty() or not from_rack.plan.has_shortage() { return from_rack }

  choice = plan_purchase(from_rack.plan, on_sale, old_purchase(by_old, on_sale))
  prove is_for(choice.plan, group, saw, on_sale)
  prove buys_no_worse_than_old(choice)
  prove price_list.has(on_sale[0]) and on_sale[0].material == group.material
  prove may_buy(from_rack.plan, price_list)
  prove follows_from(choice, from_rack, price_list)
  choice
}

fn plan_from_rack(group: Group, saw: Saw, by_old: Attempt) -> Choice {
  proved require if by_old is :passed(plan) { is_for(plan, group, saw, []) }
  claim if succeeds { is_for(result.plan, group, saw, []) }
  claim if succeeds { gives_account(result, :old_module, by_old) }
  claim if succeeds { is_no_worse_than_search(result) }
  claim if succeeds { cuts_no_needless_bar(result) }

  choose(group.material, by_old, last_word(by_old, search_attempt(group, saw)))
}

fn plan_purchase(from_rack: Plan, on_sale: [Listing], by_old: Attempt) -> Choice {
  proved require if by_old is :passed(plan) {
    is_for(plan, from_rack.group, from_rack.saw, on_sale)
  }

  claim if succeeds { is_for(result.plan, from_rack.group, from_rack.saw, on_sale) }
  claim if succeeds { length_short(result.plan) <= length_short(from_rack) }
  claim if succeeds { gives_account(result, :old_module, by_old) }
  claim if succeeds { buys_no_worse_than_search(result, from_rack) }
  claim if succeeds { cuts_no_needless_bar(result) }

  choose_purchase(from_rack, by_old, last_word(by_old, search_purchase(from_rack, on_sale)))
}

// The search starts from `from_rack`, but the old module's plan may leave more short than that.
fn choose_purchase(from_rack: Plan, by_old: Attempt, by_search: Attempt) -> Choice {
  claim if succeeds { is_chosen_from(result, by_old, by_search) }
  claim if succeeds { length_short(result.plan) <= length_short(from_rack) }
  proved require if by_search is :passed(plan) { length_short(plan) <= length_short(from_rack) }

  material = from_rack.group.material
  if (by_old, by_search) is (:passed(plan), :rejected(why))
      and Cost.of(plan).short > Cost.of(from_rack).short {
    fail NoPlan { material, old_module: :more_short, search: why }
  }

  choose(material, by_old, by_search)
}

fn ask_old_module(group: Group, saw: Saw) -> List<Pattern> {
  match OldModule.longest_first(group, saw.kerf) {
    :ok(patterns) => patterns
    :failed(error) => fail Rejection.raised(error.message)
    :timed_out | :canceled | :malformed => fail Rejection.no_answer
  }
}

fn old_attempt(group: Group, saw: Saw) -> Attempt {
  claim if result is :passed(plan) { is_for(plan, group, saw, []) }

  patterns = ask_old_module(group, saw) catch why { return :rejected(why) }
  :passed(Plan.checked(group, saw, patterns) catch fault { return :rejected(:wrong(fault)) })
}

fn old_purchase(from_rack: Attempt, on_sale: [Listing]) -> Attempt {
  claim if result is :passed(plan) {
    from_rack is :passed(first) and is_for(plan, first.group, first.saw, on_sale)
  }

  :passed(first) = from_rack else return from_rack
  rest = Group { ..first.group, orders: first.still_short(), rack: supply.as_stock(on_sale) }
  purchases = ask_old_module(rest, first.saw) catch why { return :rejected(why) }
  :passed(first.followed_by(purchases, on_sale) catch fault { return :rejected(:wrong(fault)) })
}

fn search_attempt(group: Group, saw: Saw) -> Attempt {
  claim if result is :passed(plan) { is_for(plan, group, saw, []) }

  :passed(search.best_plan(group, saw) catch fault { return :rejected(:wrong(fault)) })
}

fn search_purchase(from_rack: Plan, on_sale: [Listing]) -> Attempt {
  claim if result is :passed(plan) { is_for(plan, from_rack.group, from_rack.saw, on_sale) }

  :passed(search.best_purchase(from_rack, on_sale) catch fault { return :rejected(:wrong(fault)) })
}
