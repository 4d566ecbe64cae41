// The workshop's old planner, legacy/cutlist.py. Nothing can be proved about Python, so whoever
// calls the port checks its answers.
import glue
import tasks
import ./job { Group, LengthOrZero, Order, Stock }
import ./plan { Pattern }
import ./python { Python }

pub port OldModule {
  group_by_material(orders: [Order], rack: [Stock]) within forever -> List<Group>
  longest_first(group: Group, kerf: LengthOrZero) within forever
    -> ok(List<Pattern>) | failed(glue.LibraryError)
}

default OldModule = IsolatedPython {}

// A crash ends only its own call, as `:malformed`. The next call starts Python again.
type IsolatedPython {}

IsolatedPython is OldModule {
  fn group_by_material(self, orders: [Order], rack: [Stock]) -> OldModule.group_by_material {
    answer = tasks.isolated(() => Python.group_by_material(orders, rack)) catch _ {
      return :malformed
    }

    :ok(groups) = answer else return :malformed
    :ok(groups)
  }

  fn longest_first(self, group: Group, kerf: LengthOrZero) -> OldModule.longest_first {
    answer = tasks.isolated(() => Python.longest_first(group, kerf)) catch _ { return :malformed }
    match answer {
      :ok(patterns) => :ok(patterns)
      :failed(error) => :failed(error)
      :timed_out | :canceled | :malformed => :malformed
    }
  }
}
