// Finds the most valuable way to fill one bar, by branch and bound. That takes no longer for long
// bars or finely measured pieces, as a table with an entry for each length would.

// An item's size includes the blade's cut. Its value is `size * density`.
pub data Item { size: Int, density: F64, available: Int } where size > 0 and available >= 0

pub data Pick { item: Size, count: Int }

// `room` is the capacity that the picks leave, and `value` is that of the picks alone.
pub data Fill { picks: List<Pick>, room: Int, value: F64 }

// The room that's left has a value too, if there's enough of it to save.
pub data Saving { least: Int, density: F64 }

pub fn Saving.value(self, room: Int) -> F64 {
  if room >= @least { F64(room) * @density } else { 0.0 }
}

// Returns the fill with the highest value, counting the room that it saves, or none if no item
// fits. The items have to be sorted with the densest first. Each item that's looked at spends one
// of `steps`, and when they run out, the best fill so far is returned. The first one is always
// finished.
pub fn best_fill(items: [Item], capacity: Int, saving: Saving, edit steps: Int) -> Fill? {
  var fill = Fill { picks: [], room: capacity, value: 0.0 }
  var best: Fill? = none, best_score = 0.0, next = 0
  loop {
    for at in next..items.size {
      steps -= 1
      item = items[at]
      if item.size > fill.room or item.available == 0 { continue }

      // Nothing after this item is denser, so this is the most that the room could add.
      if fill.value + F64(fill.room) * max(item.density, saving.density) <= best_score { break }

      count = min(item.available, fill.room / item.size)
      fill.picks.push(Pick { item: at, count })
      fill.add(item, count)
    }

    score = fill.value + saving.value(fill.room)
    if score > best_score and not fill.picks.is_empty() {
      best = fill
      best_score = score
    }

    steps -= 1
    if steps <= 0 { return best }

    // Put one of the last pick back, and try the later items in its place.
    last = fill.picks.pop() else return best
    if last.count > 1 { fill.picks.push(Pick { ..last, count: last.count - 1 }) }
    fill.add(items[last.item], -1)
    next = last.item + 1
  }
}

fn Fill.add(edit self, item: Item, count: Int) {
  @room -= count * item.size
  @value += F64(count * item.size) * item.density
}
