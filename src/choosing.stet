// Chooses between the two planners' attempts at one material, and records how the other fared.
part specs/choosing

import ./cost { Cost, is_cheaper, is_cost_of, length_short }
import ./job { Material }
import ./mending { Stuck }
import ./needless { has_needless_bar }
import ./plan { Fault, Plan, is_for }

pub table Planner | title: Str {
  old_module      | "the old module"
  search          | "the search"
}

pub fn Planner.other(self) -> Planner {
  if self == :search { :old_module } else { :search }
}

// Why a planner's answer can't be used.
pub type Rejection = no_answer | raised(Text) | wrong(Fault) | not_mended | more_short

pub Rejection is Shown {
  fn text(self) -> Text {
    match self {
      :no_answer => "it gave no usable answer"
      :raised(message) => "it stopped with an error: {message}"
      :wrong(fault) => fault.message
      :not_mended => "it cuts a bar for pieces that fit its own remainders"
      :more_short => "it leaves more short than a plan that buys nothing"
    }
  }
}

pub type Attempt = passed(Plan) | rejected(Rejection)

pub fn Attempt.of(make_plan: fn() -> Plan fails Fault | Stuck) -> Attempt {
  plan = make_plan() catch e {
    return match e {
      Fault(fault) => :rejected(:wrong(fault))
      Stuck(_) => :rejected(:not_mended)
    }
  }

  :passed(plan)
}

// What became of the plan that wasn't chosen.
pub type Rival = beaten(Cost) | rejected(Rejection)

pub data Choice { plan: Plan, planner: Planner, rival: Rival }

pub data NoPlan { material: Material, old_module: Rejection, search: Rejection }

pub NoPlan is Shown {
  fn text(self) -> Text {
    "neither plan for {@material} can be used. The old module's: {@old_module}. The search's: {@search}"
  }
}

pub fn choose(material: Material, by_old: Attempt, by_search: Attempt) -> Choice {
  claim if succeeds { reports_both(result, by_old, by_search) }
  claim if succeeds {
    is_same_job(result.plan, by_old) or is_same_job(result.plan, by_search)
  }

  cheaper_of(material, by_old, found_or_mended(by_old, by_search))
}

// The search starts from `from_rack`, but the old module's plan may leave more short than that.
pub fn choose_purchase(from_rack: Plan, by_old: Attempt, by_search: Attempt) -> Choice {
  proved require if by_search is :passed(plan) { length_short(plan) <= length_short(from_rack) }
  claim if succeeds { reports_both(result, by_old, by_search) }
  claim if succeeds {
    is_same_job(result.plan, by_old) or is_same_job(result.plan, by_search)
  }

  claim if succeeds { length_short(result.plan) <= length_short(from_rack) }

  material = from_rack.group.material
  choice = choose(material, by_old, by_search)
  if (choice.planner, choice.rival) is (:old_module, :rejected(why))
      and Cost.of(choice.plan).short > Cost.of(from_rack).short {
    fail NoPlan { material, old_module: :more_short, search: why }
  }

  choice
}

// The old module's plan stays its own. So if that would win with a needless bar in it, the search
// offers the same plan mended, in place of the one that it found.
fn found_or_mended(by_old: Attempt, by_search: Attempt) -> Attempt {
  claim is_found_or_mended(result, by_old, by_search)

  (:passed(old_plan), :passed(found)) = (by_old, by_search) else return by_search
  if Cost.of(found) < Cost.of(old_plan) or not has_needless_bar(old_plan) { return by_search }
  Attempt.of(() => mending.mended(old_plan))
}

// On a tie, the workshop gets the plan that it's used to.
fn cheaper_of(material: Material, by_old: Attempt, by_search: Attempt) -> Choice {
  claim succeeds == (by_old is :passed(_) or by_search is :passed(_))
  claim if succeeds { is_chosen_from(result, by_old, by_search) }

  match (by_old, by_search) {
    (:passed(old_plan), :passed(new_plan)) => {
      (old_cost, new_cost) = (Cost.of(old_plan), Cost.of(new_plan))
      if new_cost < old_cost {
        Choice { plan: new_plan, planner: :search, rival: :beaten(old_cost) }
      } else {
        Choice { plan: old_plan, planner: :old_module, rival: :beaten(new_cost) }
      }
    }
    (:passed(plan), :rejected(why)) => Choice { plan, planner: :old_module, rival: :rejected(why) }
    (:rejected(why), :passed(plan)) => Choice { plan, planner: :search, rival: :rejected(why) }
    (:rejected(old_why), :rejected(new_why)) => fail NoPlan {
      material,
      old_module: old_why,
      search: new_why,
    }
  }
}
