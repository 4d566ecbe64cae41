// Gets two checked plans for each material, and chooses the cheaper. If that leaves pieces short
// and there are bars on sale, it does so again with plans that may buy them.
import ./cost { Cost, is_cheaper, is_cost_of, length_short }
import ./grouping { is_grouping }
import ./job { Group, Listing, Material, Order, Saw, Stock }
import ./mending
import ./needless { has_needless_bar }
import ./old_module { OldModule }
import ./plan { Fault, Pattern, Plan, is_for }
import ./search
import ./supplier { is_on_sale }
import ./supply { is_stock_for }

pub table Planner | title: Str {
  old_module      | "the old module"
  search          | "the search"
}

pub fn Planner.other(self) -> Planner {
  if self == :search { :old_module } else { :search }
}

// Why a planner's answer can't be used.
pub type Rejection = no_answer | raised(Text) | wrong(Fault) | more_short

pub Rejection is Shown {
  fn text(self) -> Text {
    match self {
      :no_answer => "it gave no usable answer"
      :raised(message) => "it stopped with an error: {message}"
      :wrong(fault) => fault.message
      :more_short => "it leaves more short than a plan that buys nothing"
    }
  }
}

type Attempt = passed(Plan) | rejected(Rejection)

// What became of the plan that wasn't chosen.
pub type Rival = beaten(Cost) | rejected(Rejection)

pub data Choice { plan: Plan, planner: Planner, rival: Rival }

pub data NoPlan { material: Material, old_module: Rejection, search: Rejection }

pub NoPlan is Shown {
  fn text(self) -> Text {
    "neither plan for {@material} can be used. The old module's: {@old_module}. The search's: {@search}"
  }
}

// Whether `choice` gives the right account of the plan that `planner` made. Either that's the plan
// that was chosen, or it lost and the rival's cost is its cost. On a tie, the search's loses.
pub spec fn accounts_for(choice: Choice, planner: Planner, plan: Plan) -> Bool {
  if choice.planner == planner { return choice.plan == plan }
  :beaten(cost) = choice.rival else return false
  is_cost_of(cost, plan)
    and if planner == :search {
      not is_cheaper(plan, choice.plan)
    } else {
      is_cheaper(choice.plan, plan)
    }
}

pub spec fn reports_rejection(choice: Choice, planner: Planner) -> Bool {
  choice.planner != planner and choice.rival is :rejected(_)
}

// The old module was asked about this very group and blade. If its answer passes the check, the
// choice is no worse, and if it doesn't, the choice says so.
pub spec fn is_no_worse_than_old(choice: Choice) -> Bool {
  (group, saw) = (choice.plan.group, choice.plan.saw)
  any OldModule.longest_first(asked, kerf) returned answer {
    asked == group
      and kerf == saw.kerf
      and if answer is :ok(patterns) and Plan.checked(group, saw, patterns) returns plan {
        not is_cheaper(plan, choice.plan) and accounts_for(choice, :old_module, plan)
      } else {
        reports_rejection(choice, :old_module)
      }
  }
}

// The same for the plan that the search found. That gives way only if it didn't beat an old plan
// with a needless bar, and then the account is of that plan mended.
pub spec fn accounts_for_search(choice: Choice, own: Plan) -> Bool {
  accounts_for(choice, :search, own) or any old_plan: Plan { mends(choice, old_plan, own) }
}

pub spec fn mends(choice: Choice, old_plan: Plan, own: Plan) -> Bool {
  accounts_for(choice, :old_module, old_plan)
    and not is_cheaper(own, old_plan)
    and has_needless_bar(old_plan)
    and if mending.mended(old_plan) returns plan {
      choice.planner == :search and choice.plan == plan
    } else {
      reports_rejection(choice, :search)
    }
}

pub spec fn is_no_worse_than_search(choice: Choice) -> Bool {
  if search.best_plan(choice.plan.group, choice.plan.saw) returns plan {
    not is_cheaper(plan, choice.plan) and accounts_for_search(choice, plan)
  } else {
    reports_rejection(choice, :search)
  }
}

// The same when it buys. The old module's plan is then its own for the rack, followed by its answer
// about the pieces that are still short, with the bars on sale as its rack.
pub spec fn buys_no_worse_than_old(choice: Choice) -> Bool {
  (group, saw) = (choice.plan.group, choice.plan.saw)
  any OldModule.longest_first(asked, kerf) returned answer {
    asked == group
      and kerf == saw.kerf
      and if answer is :ok(patterns) and Plan.checked(group, saw, patterns) returns first {
        is_no_worse_than_sequel(choice, first)
      } else {
        reports_rejection(choice, :old_module)
      }
  }
}

pub spec fn is_no_worse_than_sequel(choice: Choice, first: Plan) -> Bool {
  on_sale = choice.plan.on_sale
  any OldModule.longest_first(asked, kerf) returned answer {
    asked.orders == first.still_short()
      and is_stock_for(asked.rack, on_sale)
      and kerf == first.saw.kerf
      and if answer is :ok(purchases) and first.followed_by(purchases, on_sale) returns plan {
        not is_cheaper(plan, choice.plan) and accounts_for(choice, :old_module, plan)
      } else {
        reports_rejection(choice, :old_module)
      }
  }
}

pub spec fn buys_no_worse_than_search(choice: Choice, from_rack: Plan) -> Bool {
  if search.best_purchase(from_rack, choice.plan.on_sale) returns plan {
    not is_cheaper(plan, choice.plan) and accounts_for_search(choice, plan)
  } else {
    reports_rejection(choice, :search)
  }
}

pub spec fn may_buy(from_rack: Plan, price_list: [Listing]) -> Bool {
  (any listed in price_list {
    listed.material == from_rack.group.material and listed.available > 0
  }) and any count in from_rack.short { count > 0 }
}

// `from_rack` is what's chosen with no price list. That stands, unless it leaves a material short
// that's on sale.
pub spec fn follows_from(choice: Choice, from_rack: Choice, price_list: [Listing]) -> Bool {
  (group, saw) = (from_rack.plan.group, from_rack.plan.saw)
  if may_buy(from_rack.plan, price_list) {
    choice.plan.group == group
      and choice.plan.saw == saw
      and is_on_sale(choice.plan.on_sale, price_list, group.material)
      and length_short(choice.plan) <= length_short(from_rack.plan)
      and buys_no_worse_than_old(choice)
      and buys_no_worse_than_search(choice, from_rack.plan)
  } else {
    choice == from_rack
  }
}

pub spec fn is_well_chosen(choice: Choice, price_list: [Listing]) -> Bool {
  any plan_from_rack(_, _, _) returned from_rack {
    from_rack.plan.on_sale.is_empty()
      and is_no_worse_than_old(from_rack)
      and is_no_worse_than_search(from_rack)
      and follows_from(choice, from_rack, price_list)
  }
}

pub spec fn cuts_no_needless_bar(choice: Choice) -> Bool {
  not has_needless_bar(choice.plan) or reports_rejection(choice, :search)
}

// It uses no clock and no fresh random numbers, so the same job always gets the same plans.
pub fn plan_all(
  orders: [Order],
  rack: [Stock],
  saw: Saw,
  price_list: [Listing] = [],
) -> List<Choice> uses OldModule {
  claim if succeeds {
    is_grouping(result.map(choice => choice.plan.group), orders, rack)
  }

  claim if succeeds {
    every choice in result { choice.plan.saw == saw }
  }

  claim if succeeds {
    every choice in result { is_well_chosen(choice, price_list) }
  }

  claim if succeeds {
    every choice in result { cuts_no_needless_bar(choice) }
  }

  // The old module is asked about each material, and again only about one that may be bought.
  claim if succeeds {
    result.size
      <= OldModule.longest_first.calls.size
      <= result.size + result.count(choice => not choice.plan.on_sale.is_empty())
  }

  var choices = List<Choice>()
  groups = grouping.by_material(orders, rack)
  for at, group in groups {
    invariant choices.map(choice => choice.plan.group) == groups[..at]
    invariant every choice in choices { is_well_chosen(choice, price_list) }
    invariant every choice in choices { cuts_no_needless_bar(choice) }
    invariant choices.size
      <= OldModule.longest_first.calls.size
      <= choices.size + choices.count(choice => not choice.plan.on_sale.is_empty())

    choices.push(plan_group(group, saw, price_list))
  }

  choices
}

fn plan_group(group: Group, saw: Saw, price_list: [Listing]) -> Choice {
  claim if succeeds { result.plan.group == group and result.plan.saw == saw }
  claim if succeeds { is_well_chosen(result, price_list) }
  claim if succeeds { cuts_no_needless_bar(result) }
  claim 1 <= OldModule.longest_first.calls.size <= 2
  claim if succeeds and result.plan.on_sale.is_empty() { OldModule.longest_first.calls.size == 1 }

  by_old = old_attempt(group, saw)
  from_rack = plan_from_rack(group, saw, by_old)
  prove is_no_worse_than_old(from_rack)

  on_sale = supplier.bars_on_sale(price_list, group.material)
  if on_sale.is_empty() or not from_rack.plan.has_shortage() { return from_rack }

  choice = plan_purchase(from_rack.plan, on_sale, old_purchase(by_old, on_sale))
  prove is_for(choice.plan, group, saw, on_sale)
  prove buys_no_worse_than_old(choice)
  prove price_list.has(on_sale[0]) and on_sale[0].material == group.material
  prove may_buy(from_rack.plan, price_list)
  prove follows_from(choice, from_rack, price_list)
  choice
}

fn plan_from_rack(group: Group, saw: Saw, by_old: Attempt) -> Choice {
  proved require if by_old is :passed(plan) { is_for(plan, group, saw, []) }
  claim if succeeds { is_for(result.plan, group, saw, []) }
  claim if succeeds { gives_account(result, :old_module, by_old) }
  claim if succeeds { is_no_worse_than_search(result) }
  claim if succeeds { cuts_no_needless_bar(result) }

  choose(group.material, by_old, last_word(by_old, search_attempt(group, saw)))
}

fn plan_purchase(from_rack: Plan, on_sale: [Listing], by_old: Attempt) -> Choice {
  proved require if by_old is :passed(plan) {
    is_for(plan, from_rack.group, from_rack.saw, on_sale)
  }

  claim if succeeds { is_for(result.plan, from_rack.group, from_rack.saw, on_sale) }
  claim if succeeds { length_short(result.plan) <= length_short(from_rack) }
  claim if succeeds { gives_account(result, :old_module, by_old) }
  claim if succeeds { buys_no_worse_than_search(result, from_rack) }
  claim if succeeds { cuts_no_needless_bar(result) }

  choose_purchase(from_rack, by_old, last_word(by_old, search_purchase(from_rack, on_sale)))
}

// The old module's plan stays its own. So if that would win with a needless bar in it, the search
// offers the same plan mended, in place of the one that it found.
fn last_word(by_old: Attempt, by_search: Attempt) -> Attempt {
  claim is_last_word(result, by_old, by_search)

  (:passed(old_plan), :passed(own)) = (by_old, by_search) else return by_search
  if Cost.of(own) < Cost.of(old_plan) or not has_needless_bar(old_plan) { return by_search }
  :passed(mending.mended(old_plan) catch fault { return :rejected(:wrong(fault)) })
}

spec fn is_last_word(last: Attempt, by_old: Attempt, by_search: Attempt) -> Bool {
  :passed(old_plan) = by_old else return last == by_search
  :passed(own) = by_search else return last == by_search
  if is_cheaper(own, old_plan) or not has_needless_bar(old_plan) { return last == by_search }
  if mending.mended(old_plan) returns plan {
    last == :passed(plan)
      and is_for(plan, old_plan.group, old_plan.saw, old_plan.on_sale)
      and is_cheaper(plan, old_plan)
      and not has_needless_bar(plan)
  } else {
    last is :rejected(_)
  }
}

// The search starts from `from_rack`, but the old module's plan may leave more short than that.
fn choose_purchase(from_rack: Plan, by_old: Attempt, by_search: Attempt) -> Choice {
  claim if succeeds { is_chosen_from(result, by_old, by_search) }
  claim if succeeds { length_short(result.plan) <= length_short(from_rack) }
  proved require if by_search is :passed(plan) { length_short(plan) <= length_short(from_rack) }

  material = from_rack.group.material
  if (by_old, by_search) is (:passed(plan), :rejected(why))
      and Cost.of(plan).short > Cost.of(from_rack).short {
    fail NoPlan { material, old_module: :more_short, search: why }
  }

  choose(material, by_old, by_search)
}

spec fn is_chosen_from(choice: Choice, by_old: Attempt, by_search: Attempt) -> Bool {
  (if choice.planner == :search { by_search } else { by_old }) == :passed(choice.plan)
    and gives_account(choice, :old_module, by_old)
    and gives_account(choice, :search, by_search)
}

spec fn gives_account(choice: Choice, planner: Planner, attempt: Attempt) -> Bool {
  :passed(plan) = attempt else return reports_rejection(choice, planner)
  not is_cheaper(plan, choice.plan) and accounts_for(choice, planner, plan)
}

// On a tie, the workshop gets the plan that it's used to.
fn choose(material: Material, by_old: Attempt, by_search: Attempt) -> Choice {
  claim succeeds == (by_old is :passed(_) or by_search is :passed(_))
  claim if succeeds {
    (if result.planner == :search { by_search } else { by_old }) == :passed(result.plan)
  }

  claim if succeeds and by_old is :passed(plan) { not is_cheaper(plan, result.plan) }
  claim if succeeds and by_search is :passed(plan) { not is_cheaper(plan, result.plan) }

  match (by_old, by_search) {
    (:passed(old_plan), :passed(new_plan)) => {
      (old_cost, new_cost) = (Cost.of(old_plan), Cost.of(new_plan))
      if new_cost < old_cost {
        Choice { plan: new_plan, planner: :search, rival: :beaten(old_cost) }
      } else {
        Choice { plan: old_plan, planner: :old_module, rival: :beaten(new_cost) }
      }
    }
    (:passed(plan), :rejected(why)) => Choice { plan, planner: :old_module, rival: :rejected(why) }
    (:rejected(why), :passed(plan)) => Choice { plan, planner: :search, rival: :rejected(why) }
    (:rejected(old_why), :rejected(new_why)) => fail NoPlan {
      material,
      old_module: old_why,
      search: new_why,
    }
  }
}

fn ask_old_module(group: Group, saw: Saw) -> List<Pattern> {
  match OldModule.longest_first(group, saw.kerf) {
    :ok(patterns) => patterns
    :failed(error) => fail Rejection.raised(error.message)
    :timed_out | :canceled | :malformed => fail Rejection.no_answer
  }
}

fn old_attempt(group: Group, saw: Saw) -> Attempt {
  claim if result is :passed(plan) { is_for(plan, group, saw, []) }

  patterns = ask_old_module(group, saw) catch why { return :rejected(why) }
  :passed(Plan.checked(group, saw, patterns) catch fault { return :rejected(:wrong(fault)) })
}

fn old_purchase(from_rack: Attempt, on_sale: [Listing]) -> Attempt {
  claim if result is :passed(plan) {
    from_rack is :passed(first) and is_for(plan, first.group, first.saw, on_sale)
  }

  :passed(first) = from_rack else return from_rack
  rest = Group { ..first.group, orders: first.still_short(), rack: supply.as_stock(on_sale) }
  purchases = ask_old_module(rest, first.saw) catch why { return :rejected(why) }
  :passed(first.followed_by(purchases, on_sale) catch fault { return :rejected(:wrong(fault)) })
}

fn search_attempt(group: Group, saw: Saw) -> Attempt {
  claim if result is :passed(plan) { is_for(plan, group, saw, []) }

  :passed(search.best_plan(group, saw) catch fault { return :rejected(:wrong(fault)) })
}

fn search_purchase(from_rack: Plan, on_sale: [Listing]) -> Attempt {
  claim if result is :passed(plan) { is_for(plan, from_rack.group, from_rack.saw, on_sale) }

  :passed(search.best_purchase(from_rack, on_sale) catch fault { return :rejected(:wrong(fault)) })
}
