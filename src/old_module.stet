// The workshop's old planner, legacy/cutlist.py. old_module.py answers the port. Nothing can be
// proved about Python, so whoever calls the port checks its answers.
import glue
import ./job { Group, LengthOrZero, Order, Stock }
import ./plan { Pattern }

pub port OldModule {
  group_by_material(orders: [Order], rack: [Stock]) readonly within forever -> List<Group>
  longest_first(group: Group, kerf: LengthOrZero) readonly within forever
    -> ok(List<Pattern>) | failed(glue.LibraryError)
}
