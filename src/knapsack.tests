const no_saving = Saving { least: 0, density: 0.0 }

fn item(size: Int, available: Int) -> Item { Item { size, density: 1.0, available } }

fn counts(items: [Item], capacity: Int, saving: Saving, allowed_steps: Int = 1000) -> List<Int>? {
  var steps = allowed_steps
  fill = try best_fill(items, capacity, saving, edit steps)
  List.filled_by(items.size, at => fill.picks.sum(pick => if pick.item == at {
    pick.count
  } else {
    0
  }))
}

test "the knapsack search finds an exact fit that taking the longest first would miss" {
  expect counts([item(400, 2), item(300, 4)], 1000, no_saving) == [1, 2]
}

test "a piece is left out if that turns scrap into a remainder to save" {
  items = [item(650, 1), item(100, 1)]
  expect counts(items, 1000, Saving { least: 300, density: 0.5 }) == [1, 0]
  expect counts(items, 1000, Saving { least: 400, density: 0.5 }) == [1, 1]
}

test "with no steps to spend, the bar is still filled" {
  expect counts([item(400, 2), item(300, 4), item(50, 3)], 1000, no_saving, 0) == [2, 0, 3]
}

expect counts([item(1001, 1), item(10, 0)], 1000, no_saving) is none

type Small = Int where 1 <= it <= 9
type Few = Int where 0 <= it <= 3

// Tries every count of every item. An empty fill scores nothing.
fn best_score(items: [Item], room: Int, saving: Saving, value: F64) -> F64 {
  first = items.first() else {
    return if value == 0.0 or room < saving.least {
      value
    } else {
      value + F64(room) * saving.density
    }
  }

  var best = 0.0
  for count in 0..=min(first.available, room / first.size) {
    used = count * first.size
    best = max(best, best_score(items[1..], room - used, saving, value + F64(used) * first.density))
  }

  best
}

// The densities are in quarters, so that the floats are exact.
test "the knapsack search matches trying every fill" (
  drawn: List<(Small, Small, Few)>,
  bar: Small,
  least: Small,
  quarters: Few,
) {
  items = drawn.first_items(7)
    .map(((size, density, available)) => Item { size, density: F64(density) / 4.0, available })
    .sorted_by(it => -it.density)
  saving = Saving { least, density: F64(quarters) / 4.0 }
  capacity = bar * 3
  expected = best_score(items, capacity, saving, 0.0)

  var steps = 1_000_000
  fill = best_fill(items, capacity, saving, edit steps) else {
    expect expected == 0.0
    return
  }

  expect fill.value + saving.value(fill.room) == expected
  expect fill.picks.all(pick => 1 <= pick.count <= items[pick.item].available)
  expect fill.room >= 0
    and fill.room + fill.picks.sum(pick => pick.count * items[pick.item].size) == capacity
}
