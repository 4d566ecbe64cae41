// Splits the orders and the rack by material. The old module does that, and it's checked here.
import ./job { Group, Order, Stock }
import ./old_module { OldModule }

pub table GroupingError | message: Text {
  no_answer             | "the old module didn't group the orders"
  wrong_answer          | "the old module grouped the orders wrongly"
}

pub GroupingError is Shown {
  fn text(self) -> Text { @message }
}

// Each material has one group, which has all of that material's rows and no others.
pub spec fn is_grouping(groups: [Group], orders: [Order], rack: [Stock]) -> Bool {
  (every group in groups {
    group.orders == orders.filter(it => it.material == group.material)
  })
    and (every group in groups {
      group.rack == rack.filter(it => it.material == group.material)
    })
    and (every i in 0..groups.size {
      every j in 0..i { groups[i].material != groups[j].material }
    })
    and (every order in orders {
      any group in groups { group.material == order.material }
    })
    and (every stock in rack {
      any group in groups { group.material == stock.material }
    })
}

pub fn by_material(orders: [Order], rack: [Stock]) -> List<Group> {
  claim if succeeds { is_grouping(result, orders, rack) }

  :ok(groups) = OldModule.group_by_material(orders, rack) else fail GroupingError.no_answer
  if not is_right(groups, orders, rack) { fail GroupingError.wrong_answer }
  groups
}

fn is_right(groups: [Group], orders: [Order], rack: [Stock]) -> Bool {
  claim result == is_grouping(groups, orders, rack)

  for at, group in groups {
    if groups[..at].any(earlier => earlier.material == group.material) { return false }
    if group.orders != orders.filter(order => order.material == group.material) { return false }
    if group.rack != rack.filter(stock => stock.material == group.material) { return false }
  }

  orders.all(order => groups.any(group => group.material == order.material))
    and rack.all(stock => groups.any(group => group.material == stock.material))
}
