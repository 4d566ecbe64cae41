// The calls to legacy/cutlist.py, which python.py answers. A call panics if Python dies, so the
// rest of the program goes through old_module.stet.
import glue
import ./job { Group, LengthOrZero, Order, Stock }
import ./plan { Pattern }

pub port Python {
  group_by_material(orders: [Order], rack: [Stock]) readonly within forever -> List<Group>
  longest_first(group: Group, kerf: LengthOrZero) readonly within forever
    -> ok(List<Pattern>) | failed(glue.LibraryError)
}
