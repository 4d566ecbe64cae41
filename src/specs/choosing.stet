// The terms in which choosing.stet's claims are written.
part of choosing

// Whether `choice` gives the right account of the plan that `planner` made. Either that's the plan
// that was chosen, or it lost and the rival's cost is its cost. On a tie, the search's loses.
pub spec fn accounts_for(choice: Choice, planner: Planner, plan: Plan) -> Bool {
  if choice.planner == planner { return choice.plan == plan }
  :beaten(cost) = choice.rival else return false
  is_cost_of(cost, plan)
    and if planner == :search {
      not is_cheaper(plan, choice.plan)
    } else {
      is_cheaper(choice.plan, plan)
    }
}

pub spec fn reports_rejection(choice: Choice, planner: Planner) -> Bool {
  choice.planner != planner and choice.rival is :rejected(_)
}

pub spec fn gives_account(choice: Choice, planner: Planner, attempt: Attempt) -> Bool {
  :passed(plan) = attempt else return reports_rejection(choice, planner)
  not is_cheaper(plan, choice.plan) and accounts_for(choice, planner, plan)
}

pub spec fn is_chosen_from(choice: Choice, by_old: Attempt, by_search: Attempt) -> Bool {
  (if choice.planner == :search { by_search } else { by_old }) == :passed(choice.plan)
    and gives_account(choice, :old_module, by_old)
    and gives_account(choice, :search, by_search)
}

// The same for the plan that the search found. That gives way only if it didn't beat an old plan
// with a needless bar, and then the account is of that plan mended.
pub spec fn accounts_for_search(choice: Choice, own: Plan) -> Bool {
  accounts_for(choice, :search, own) or any old_plan: Plan { mends(choice, old_plan, own) }
}

pub spec fn mends(choice: Choice, old_plan: Plan, own: Plan) -> Bool {
  accounts_for(choice, :old_module, old_plan)
    and not is_cheaper(own, old_plan)
    and has_needless_bar(old_plan)
    and if mending.mended(old_plan) returns plan {
      choice.planner == :search and choice.plan == plan
    } else {
      reports_rejection(choice, :search)
    }
}

spec fn is_last_word(last: Attempt, by_old: Attempt, by_search: Attempt) -> Bool {
  :passed(old_plan) = by_old else return last == by_search
  :passed(own) = by_search else return last == by_search
  if is_cheaper(own, old_plan) or not has_needless_bar(old_plan) { return last == by_search }
  if mending.mended(old_plan) returns plan {
    last == :passed(plan)
      and is_for(plan, old_plan.group, old_plan.saw, old_plan.on_sale)
      and is_cheaper(plan, old_plan)
      and not has_needless_bar(plan)
  } else {
    last is :rejected(_)
  }
}

pub spec fn cuts_no_needless_bar(choice: Choice) -> Bool {
  not has_needless_bar(choice.plan) or reports_rejection(choice, :search)
}
