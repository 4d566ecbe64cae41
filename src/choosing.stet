// Chooses between the two planners' attempts at one material, and records how the other fared.
part specs/choosing

import ./cost { Cost, is_cheaper, is_cost_of }
import ./job { Material }
import ./mending
import ./needless { has_needless_bar }
import ./plan { Fault, Plan, is_for }

pub table Planner | title: Str {
  old_module      | "the old module"
  search          | "the search"
}

pub fn Planner.other(self) -> Planner {
  if self == :search { :old_module } else { :search }
}

// Why a planner's answer can't be used.
pub type Rejection = no_answer | raised(Text) | wrong(Fault) | more_short

pub Rejection is Shown {
  fn text(self) -> Text {
    match self {
      :no_answer => "it gave no usable answer"
      :raised(message) => "it stopped with an error: {message}"
      :wrong(fault) => fault.message
      :more_short => "it leaves more short than a plan that buys nothing"
    }
  }
}

pub type Attempt = passed(Plan) | rejected(Rejection)

// What became of the plan that wasn't chosen.
pub type Rival = beaten(Cost) | rejected(Rejection)

pub data Choice { plan: Plan, planner: Planner, rival: Rival }

pub data NoPlan { material: Material, old_module: Rejection, search: Rejection }

pub NoPlan is Shown {
  fn text(self) -> Text {
    "neither plan for {@material} can be used. The old module's: {@old_module}. The search's: {@search}"
  }
}

// On a tie, the workshop gets the plan that it's used to.
pub fn choose(material: Material, by_old: Attempt, by_search: Attempt) -> Choice {
  claim succeeds == (by_old is :passed(_) or by_search is :passed(_))
  claim if succeeds {
    (if result.planner == :search { by_search } else { by_old }) == :passed(result.plan)
  }

  claim if succeeds and by_old is :passed(plan) { not is_cheaper(plan, result.plan) }
  claim if succeeds and by_search is :passed(plan) { not is_cheaper(plan, result.plan) }

  match (by_old, by_search) {
    (:passed(old_plan), :passed(new_plan)) => {
      (old_cost, new_cost) = (Cost.of(old_plan), Cost.of(new_plan))
      if new_cost < old_cost {
        Choice { plan: new_plan, planner: :search, rival: :beaten(old_cost) }
      } else {
        Choice { plan: old_plan, planner: :old_module, rival: :beaten(new_cost) }
      }
    }
    (:passed(plan), :rejected(why)) => Choice { plan, planner: :old_module, rival: :rejected(why) }
    (:rejected(why), :passed(plan)) => Choice { plan, planner: :search, rival: :rejected(why) }
    (:rejected(old_why), :rejected(new_why)) => fail NoPlan {
      material,
      old_module: old_why,
      search: new_why,
    }
  }
}

// The old module's plan stays its own. So if that would win with a needless bar in it, the search
// offers the same plan mended, in place of the one that it found.
pub fn last_word(by_old: Attempt, by_search: Attempt) -> Attempt {
  claim is_last_word(result, by_old, by_search)

  (:passed(old_plan), :passed(own)) = (by_old, by_search) else return by_search
  if Cost.of(own) < Cost.of(old_plan) or not has_needless_bar(old_plan) { return by_search }
  :passed(mending.mended(old_plan) catch fault { return :rejected(:wrong(fault)) })
}
