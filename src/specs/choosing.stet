// The terms in which claims say that a choice reports each planner truthfully.
part of choosing

// The planner made `plan`, and the choice is no worse. Either that's the plan that was chosen, or
// it lost and the rival's cost is its cost. On a tie, the search's loses.
pub spec fn reports_plan(choice: Choice, planner: Planner, plan: Plan) -> Bool {
  opaque
  if choice.planner == planner { return choice.plan == plan }
  :beaten(cost) = choice.rival else return false
  is_cost_of(cost, plan)
    and not is_cheaper(plan, choice.plan)
    and (planner == :search or is_cheaper(choice.plan, plan))
}

pub spec fn reports_rejection(choice: Choice, planner: Planner) -> Bool {
  choice.planner != planner and choice.rival is :rejected(_)
}

pub spec fn reports_plan_or_rejection(choice: Choice, planner: Planner, attempt: Attempt) -> Bool {
  :passed(plan) = attempt else return reports_rejection(choice, planner)
  reports_plan(choice, planner, plan)
}

// The choice is no worse than the plan that the search found, and reports either that or an old
// plan that was mended in its place.
pub spec fn reports_found_or_mended(choice: Choice, found: Plan) -> Bool {
  opaque
  not is_cheaper(found, choice.plan)
    and (reports_plan(choice, :search, found)
      or any old_plan: Plan { reports_mended(choice, old_plan, found) })
}

// The plan that was found didn't beat an old plan with a needless bar, so the search is credited
// with mending that, or is rejected if it couldn't.
pub spec fn reports_mended(choice: Choice, old_plan: Plan, found: Plan) -> Bool {
  reports_plan(choice, :old_module, old_plan)
    and not is_cheaper(found, old_plan)
    and has_needless_bar(old_plan)
    and if mending.mended(old_plan) returns plan {
      choice.planner == :search and choice.plan == plan
    } else {
      reports_rejection(choice, :search)
    }
}

pub spec fn reports_both(choice: Choice, by_old: Attempt, by_search: Attempt) -> Bool {
  reports_plan_or_rejection(choice, :old_module, by_old) and match by_search {
    :passed(found) => reports_found_or_mended(choice, found)
      and (has_needless_bar(found) or cuts_no_needless_bar(choice))
    :rejected(_) => reports_rejection(choice, :search)
  }
}

pub spec fn is_same_job(plan: Plan, attempt: Attempt) -> Bool {
  attempt is :passed(other) and is_for(plan, other.group, other.saw, other.on_sale)
}

pub spec fn cuts_no_needless_bar(choice: Choice) -> Bool {
  not has_needless_bar(choice.plan) or reports_rejection(choice, :search)
}

spec fn is_chosen_from(choice: Choice, by_old: Attempt, by_search: Attempt) -> Bool {
  (if choice.planner == :search { by_search } else { by_old }) == :passed(choice.plan)
    and reports_plan_or_rejection(choice, :old_module, by_old)
    and reports_plan_or_rejection(choice, :search, by_search)
}

spec fn is_found_or_mended(offered: Attempt, by_old: Attempt, by_search: Attempt) -> Bool {
  :passed(old_plan) = by_old else return offered == by_search
  :passed(found) = by_search else return offered == by_search
  if is_cheaper(found, old_plan) or not has_needless_bar(old_plan) { return offered == by_search }
  if mending.mended(old_plan) returns plan {
    offered == :passed(plan)
      and is_for(plan, old_plan.group, old_plan.saw, old_plan.on_sale)
      and is_cheaper(plan, old_plan)
      and not has_needless_bar(plan)
  } else {
    offered is :rejected(_)
  }
}
