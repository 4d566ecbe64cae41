// Gets two checked plans for each material, and chooses the cheaper.
import ./cost { Cost, is_cheaper, is_cost_of }
import ./grouping { is_grouping }
import ./job { Group, Material, Order, Saw, Stock }
import ./old_module { OldModule }
import ./plan { Fault, Plan }
import ./search

pub table Planner | title: Str {
  old_module      | "the old module"
  search          | "the search"
}

pub fn Planner.other(self) -> Planner {
  if self == :search { :old_module } else { :search }
}

// Why a planner's answer can't be used.
pub type Rejection = no_answer | raised(Text) | wrong(Fault)

pub Rejection is Shown {
  fn text(self) -> Text {
    match self {
      :no_answer => "it gave no usable answer"
      :raised(message) => "it stopped with an error: {message}"
      :wrong(fault) => fault.message
    }
  }
}

type Attempt = passed(Plan) | rejected(Rejection)

// What became of the plan that wasn't chosen.
pub type Rival = beaten(Cost) | rejected(Rejection)

pub data Choice { plan: Plan, planner: Planner, rival: Rival }

pub data NoPlan { material: Material, old_module: Rejection, search: Rejection }

pub NoPlan is Shown {
  fn text(self) -> Text {
    "neither plan for {@material} can be used. The old module's: {@old_module}. The search's: {@search}"
  }
}

// Whether `choice` gives the right account of the plan that `planner` made. Either that's the plan
// that was chosen, or it lost and the rival's cost is its cost. On a tie, the search's loses.
pub spec fn accounts_for(choice: Choice, planner: Planner, plan: Plan) -> Bool {
  if choice.planner == planner { return choice.plan == plan }
  :beaten(cost) = choice.rival else return false
  is_cost_of(cost, plan)
    and if planner == :search {
      not is_cheaper(plan, choice.plan)
    } else {
      is_cheaper(choice.plan, plan)
    }
}

pub spec fn reports_rejection(choice: Choice, planner: Planner) -> Bool {
  choice.planner != planner and choice.rival is :rejected(_)
}

// The old module was asked about this very group and blade. If its answer passes the check, the
// choice is no worse, and if it doesn't, the choice says so.
pub spec fn is_no_worse_than_old(choice: Choice) -> Bool {
  (group, saw) = (choice.plan.group, choice.plan.saw)
  any OldModule.longest_first(asked, kerf) returned answer {
    asked == group
      and kerf == saw.kerf
      and if answer is :ok(patterns) and Plan.checked(group, saw, patterns) returns plan {
        not is_cheaper(plan, choice.plan) and accounts_for(choice, :old_module, plan)
      } else {
        reports_rejection(choice, :old_module)
      }
  }
}

pub spec fn is_no_worse_than_search(choice: Choice) -> Bool {
  if search.best_plan(choice.plan.group, choice.plan.saw) returns plan {
    not is_cheaper(plan, choice.plan) and accounts_for(choice, :search, plan)
  } else {
    reports_rejection(choice, :search)
  }
}

// It uses no clock and no fresh random numbers, so the same job always gets the same plans.
pub fn plan_all(orders: [Order], rack: [Stock], saw: Saw) -> List<Choice> uses OldModule {
  claim if succeeds {
    is_grouping(result.map(choice => choice.plan.group), orders, rack)
  }

  claim if succeeds {
    every choice in result { choice.plan.saw == saw }
  }

  claim if succeeds {
    every choice in result {
      is_no_worse_than_old(choice) and is_no_worse_than_search(choice)
    }
  }

  // With the first claim, this says that the old module is asked just once about each material.
  claim if succeeds { OldModule.longest_first.calls.size == result.size }

  var choices = List<Choice>()
  groups = grouping.by_material(orders, rack)
  for at, group in groups {
    invariant choices.map(choice => choice.plan.group) == groups[..at]
    invariant every choice in choices { is_no_worse_than_old(choice) }
    invariant OldModule.longest_first.calls.size == choices.size

    choices.push(plan_group(group, saw))
  }

  choices
}

fn plan_group(group: Group, saw: Saw) -> Choice {
  claim if succeeds { result.plan.group == group and result.plan.saw == saw }
  claim if succeeds {
    is_no_worse_than_old(result) and is_no_worse_than_search(result)
  }

  claim OldModule.longest_first.calls.size == 1

  choose(group.material, old_attempt(group, saw), search_attempt(group, saw))
}

// On a tie, the workshop gets the plan that it's used to.
fn choose(material: Material, by_old: Attempt, by_search: Attempt) -> Choice {
  claim succeeds == (by_old is :passed(_) or by_search is :passed(_))
  claim if succeeds {
    (if result.planner == :search { by_search } else { by_old }) == :passed(result.plan)
  }

  claim if succeeds and by_old is :passed(plan) { not is_cheaper(plan, result.plan) }
  claim if succeeds and by_search is :passed(plan) { not is_cheaper(plan, result.plan) }

  match (by_old, by_search) {
    (:passed(old_plan), :passed(new_plan)) => {
      (old_cost, new_cost) = (Cost.of(old_plan), Cost.of(new_plan))
      if new_cost < old_cost {
        Choice { plan: new_plan, planner: :search, rival: :beaten(old_cost) }
      } else {
        Choice { plan: old_plan, planner: :old_module, rival: :beaten(new_cost) }
      }
    }
    (:passed(plan), :rejected(why)) => Choice { plan, planner: :old_module, rival: :rejected(why) }
    (:rejected(why), :passed(plan)) => Choice { plan, planner: :search, rival: :rejected(why) }
    (:rejected(old_why), :rejected(new_why)) => fail NoPlan {
      material,
      old_module: old_why,
      search: new_why,
    }
  }
}

fn old_attempt(group: Group, saw: Saw) -> Attempt {
  claim if result is :passed(plan) { plan.group == group and plan.saw == saw }

  patterns = match OldModule.longest_first(group, saw.kerf) {
    :ok(patterns) => patterns
    :failed(error) => return :rejected(:raised(error.message))
    :timed_out | :canceled | :malformed => return :rejected(:no_answer)
  }

  :passed(Plan.checked(group, saw, patterns) catch fault { return :rejected(:wrong(fault)) })
}

fn search_attempt(group: Group, saw: Saw) -> Attempt {
  claim if result is :passed(plan) { plan.group == group and plan.saw == saw }

  :passed(search.best_plan(group, saw) catch fault { return :rejected(:wrong(fault)) })
}
