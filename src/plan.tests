import ./job { Length }
import ./samples { bars, oak, offcuts, order, pattern, usual_saw }

// The blade loss and the remainder when two pieces of 500 are cut from a bar.
fn two_pieces_from(length: Length) -> (Millimetres, Millimetres) {
  group = oak([order(500, 2)], [bars(length, 1)])
  layout = Plan.checked(group, usual_saw, [pattern(0, 1, [(0, 2)])]).layouts[0]
  (layout.blade_loss, layout.remainder)
}

test "the last cut takes only what's left of the bar" {
  expect two_pieces_from(1100) == (6, 94)
  expect two_pieces_from(1006) == (6, 0)
  expect two_pieces_from(1004.5) == (4.5, 0)
  expect two_pieces_from(1003) == (3, 0)
  expect two_pieces_from(1002.99) fails Fault.overfull_bar
}

test "what wasn't cut is short, and what wasn't taken is unused" {
  group = oak([order(900, 5), order(2000, 1)], [bars(1000, 3), offcuts(400, 2)])
  plan = Plan.checked(group, usual_saw, [pattern(0, 3, [(0, 1)])])
  expect plan.short == [2, 1] and plan.unused == [0, 2]
}

test "each kind of wrong plan is refused" {
  pine = Order { ..order(100, 1), material: "pine" }
  group = oak([order(400, 3), pine], [bars(1000, 2), offcuts(450, 1)])
  from_offcut = pattern(1, 1, [(0, 1)])
  expect Plan.checked(group, usual_saw, [pattern(2, 1, [(0, 1)])]) fails Fault.unknown_stock
  expect Plan.checked(group, usual_saw, [pattern(1, 2, [(0, 1)])]) fails Fault.too_many_bars
  expect Plan.checked(group, usual_saw, [from_offcut, from_offcut]) fails Fault.too_many_bars
  expect Plan.checked(group, usual_saw, [pattern(0, 1, [(2, 1)])]) fails Fault.unknown_order
  expect Plan.checked(group, usual_saw, [pattern(0, 1, [(1, 1)])]) fails Fault.wrong_material
  expect Plan.checked(group, usual_saw, [pattern(0, 2, [(0, 2)])]) fails Fault.too_many_pieces
  expect Plan.checked(group, usual_saw, [pattern(0, 1, [(0, 3)])]) fails Fault.overfull_bar
  expect Plan.checked(group, usual_saw, [pattern(0, 1, [])]) fails Fault.uncut_bar
  expect Plan.checked(group, usual_saw, [from_offcut]) fails Fault.needless_shortage
}

test "a piece isn't short if it fits a remainder" {
  group = oak([order(500, 1), order(497, 1)], [bars(1000, 1)])
  expect Plan.checked(group, usual_saw, [pattern(0, 1, [(0, 1)])]) fails Fault.needless_shortage
}

test "the largest counts are refused without overflowing" {
  most = 1_000_000_000
  group = oak([order(1_000_000, most), order(0.01, most)], [bars(1_000_000, most)])
  widest = Saw { kerf: 1_000_000, keep: 1 }
  expect Plan.checked(group, widest, [pattern(0, most, [(0, most)])]) fails Fault.overfull_bar
  expect Plan.checked(group, usual_saw, [pattern(0, most, [(1, 1000)])]) fails Fault.too_many_pieces
}

type Small = Int where 1 <= it <= 12

// Saws one bar a piece at a time, as a person would.
test "a bar is laid out as it would be sawn" (pieces: List<Small>, length: u8, kerf: Small) {
  if pieces.is_empty() or length == 0 { return }
  group = oak(pieces.map(piece => order(Millimetres(piece), 1)), [bars(Millimetres(length), 1)])
  saw = Saw { kerf: Millimetres(kerf - 1), keep: 1 }
  cuts = List.filled_by(pieces.size, at => Cut { order: at, count: 1 })
  patterns = [Pattern { stock: 0, bars: 1, cuts }]

  var left = Int(length), dust = 0
  for piece in pieces {
    if piece > left {
      expect Plan.checked(group, saw, patterns) fails Fault.overfull_bar
      return
    }

    left -= piece
    bite = min(kerf - 1, left)
    left -= bite
    dust += bite
  }

  layout = Plan.checked(group, saw, patterns).layouts[0]
  expect layout.blade_loss == Millimetres(dust) and layout.remainder == Millimetres(left)
}
