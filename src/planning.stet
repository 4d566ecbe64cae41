// Gets a checked plan for each material.
import ./grouping { is_grouping }
import ./job { Group, Order, Saw, Stock }
import ./old_module { OldModule }
import ./plan { Fault, Plan }

// Why a planner's answer can't be used.
pub type Rejection = no_answer | raised(Text) | wrong(Fault)

pub Rejection is Shown {
  fn text(self) -> Text {
    match self {
      :no_answer => "it gave no usable answer"
      :raised(message) => "it failed with {message}"
      :wrong(fault) => fault.message
    }
  }
}

pub fn plan_all(orders: [Order], rack: [Stock], saw: Saw) -> List<Plan> {
  claim if succeeds { is_grouping(result.map(plan => plan.group), orders, rack) }
  claim if succeeds {
    every plan in result { plan.saw == saw }
  }

  var plans = List<Plan>()
  groups = grouping.by_material(orders, rack)
  for at, group in groups {
    invariant plans.map(plan => plan.group) == groups[..at]

    plans.push(old_plan(group, saw))
  }

  plans
}

fn old_plan(group: Group, saw: Saw) -> Plan {
  claim if succeeds { result.group == group and result.saw == saw }

  patterns = match OldModule.longest_first(group, saw.kerf) {
    :ok(patterns) => patterns
    :failed(error) => fail Rejection.raised(error.message)
    :timed_out | :canceled | :malformed => fail Rejection.no_answer
  }

  Plan.checked(group, saw, patterns) catch fault { fail Rejection.wrong(fault) }
}
