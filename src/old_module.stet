// The workshop's old planner, legacy/cutlist.py. old_module.py answers the port. Nothing can be
// proved about Python, so whoever calls the port checks its answers.
import ./job { Group, Order, Stock }

pub port OldModule {
  group_by_material(orders: [Order], rack: [Stock]) readonly within forever -> List<Group>
}
