const leg = Order { material: "oak", length: 720, quantity: 4, label: "leg" }
const rail = Order { material: "oak", length: 450.5, quantity: 2, label: "rail" }
const slat = Order { material: "pine", length: 600, quantity: 9 }
const oak_bar = Stock { material: "oak", kind: :bar, length: 3000, count: 2 }
const ash_offcut = Stock { material: "ash", kind: :offcut, length: 900, count: 1 }

const oak = Group { material: "oak", orders: [leg, rail], rack: [oak_bar] }
const pine = Group { material: "pine", orders: [slat], rack: [] }
const ash = Group { material: "ash", orders: [], rack: [ash_offcut] }

test "materials come in the order that they first appear" {
  expect by_material([leg, slat, rail], [ash_offcut, oak_bar]) == [oak, pine, ash]
}

test "the old module's grouping always passes" (orders: List<Order>, rack: List<Stock>) {
  expect by_material(orders, rack).sum(group => group.orders.size) == orders.size
}

test "a grouping that loses, repeats, changes or misplaces a row is refused" {
  groups: List<Group> = each(
    [oak, ash],
    [oak, pine],
    [oak, pine, ash, pine],
    [Group { ..oak, orders: [leg] }, pine, ash],
    [Group { ..oak, orders: [leg, rail, slat] }, pine, ash],
    [Group { ..oak, rack: [Stock { ..oak_bar, count: 3 }] }, pine, ash],
  )
  OldModule.group_by_material.answer_next(:ok(groups))
  expect by_material([leg, slat, rail], [ash_offcut, oak_bar]) fails GroupingError.wrong_answer
}
