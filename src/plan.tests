import ./job { Length, Stock }
import ./samples { bars, listing, oak, offcuts, order, pattern, usual_saw }

// The blade loss and the remainder when two pieces of 500 are cut from a bar.
fn two_pieces_from(length: Length) -> (Millimetres, Millimetres) {
  group = oak([order(500, 2)], [bars(length, 1)])
  layout = Plan.checked(group, usual_saw, [pattern(0, 1, [(0, 2)])]).layouts[0]
  (layout.blade_loss, layout.remainder)
}

test "the last cut takes only what's left of the bar" {
  expect two_pieces_from(1100) == (6, 94)
  expect two_pieces_from(1006) == (6, 0)
  expect two_pieces_from(1004.5) == (4.5, 0)
  expect two_pieces_from(1003) == (3, 0)
  expect two_pieces_from(1002.99) fails Fault.overfull_bar
}

test "what wasn't cut is short, and what wasn't taken is unused" {
  group = oak([order(900, 5), order(2000, 1)], [bars(1000, 3), offcuts(400, 2)])
  plan = Plan.checked(group, usual_saw, [pattern(0, 3, [(0, 1)])])
  expect plan.short == [2, 1] and plan.unused == [0, 2]
}

test "each kind of wrong plan is refused" {
  pine = Order { ..order(100, 1), material: "pine" }
  group = oak([order(400, 3), pine], [bars(1000, 2), offcuts(450, 1)])
  from_offcut = pattern(1, 1, [(0, 1)])
  expect Plan.checked(group, usual_saw, [pattern(2, 1, [(0, 1)])]) fails Fault.unknown_row
  expect Plan.checked(group, usual_saw, [pattern(1, 2, [(0, 1)])]) fails Fault.too_many_bars
  expect Plan.checked(group, usual_saw, [from_offcut, from_offcut]) fails Fault.too_many_bars
  expect Plan.checked(group, usual_saw, [pattern(0, 1, [(2, 1)])]) fails Fault.unknown_order
  expect Plan.checked(group, usual_saw, [pattern(0, 1, [(1, 1)])]) fails Fault.wrong_material
  expect Plan.checked(group, usual_saw, [pattern(0, 2, [(0, 2)])]) fails Fault.too_many_pieces
  expect Plan.checked(group, usual_saw, [pattern(0, 1, [(0, 3)])]) fails Fault.overfull_bar
  expect Plan.checked(group, usual_saw, [pattern(0, 1, [])]) fails Fault.uncut_bar
  expect Plan.checked(group, usual_saw, [from_offcut]) fails Fault.needless_shortage
}

test "a piece isn't short if it fits a remainder" {
  group = oak([order(500, 1), order(497, 1)], [bars(1000, 1)])
  expect Plan.checked(group, usual_saw, [pattern(0, 1, [(0, 1)])]) fails Fault.needless_shortage
}

test "a pattern past the rack's rows buys its bars" {
  group = oak([order(900, 3)], [bars(1000, 1)])
  patterns = [pattern(0, 1, [(0, 1)]), pattern(2, 2, [(0, 1)])]
  plan = Plan.checked(group, usual_saw, patterns, [listing(2000, 9), listing(950, 4)])
  expect plan.short == [0] and plan.unused == [0, 1_000_000_000, 999_999_998]
  expect plan.listing(patterns[0].row) is none and plan.listing(patterns[1].row) == listing(950, 4)
}

test "each kind of wrong purchase is refused" {
  group = oak([order(900, 1_000_000_000), order(900, 1)], [])
  on_sale = [listing(1000, 5)]
  (all_there_are, one_more) = (pattern(0, 1_000_000_000, [(0, 1)]), pattern(0, 1, [(1, 1)]))
  expect Plan.checked(group, usual_saw, [all_there_are], on_sale).short == [0, 1]
  expect Plan.checked(
    group,
    usual_saw,
    [all_there_are, one_more],
    on_sale,
  ) fails Fault.too_many_bars
  expect Plan.checked(group, usual_saw, [one_more], on_sale) fails Fault.needless_shortage
  expect Plan.checked(group, usual_saw, [pattern(1, 1, [(0, 1)])], on_sale) fails Fault.unknown_row
}

test "a row is bought from only while it has bars, and a cheaper one of its length has none" {
  group = oak([order(900, 3)], [])
  on_sale = [listing(1000, 5, 2), listing(1000, 6, 4)]
  (two_cheap, one_dear) = (pattern(0, 2, [(0, 1)]), pattern(1, 1, [(0, 1)]))
  (all_cheap, all_dear) = (pattern(0, 3, [(0, 1)]), pattern(1, 3, [(0, 1)]))
  expect Plan.checked(group, usual_saw, [two_cheap, one_dear], on_sale).unused == [0, 3]
  expect Plan.checked(group, usual_saw, [all_cheap], on_sale) fails Fault.too_many_bars
  expect Plan.checked(group, usual_saw, [all_dear], on_sale) fails Fault.needless_expense
  expect Plan.checked(group, usual_saw, [two_cheap], on_sale) fails Fault.needless_shortage
}

test "a plan can be followed by purchases for what's still short, but by no more from the rack" {
  group = oak([order(900, 3), order(2000, 1)], [bars(1000, 1)])
  plan = Plan.checked(group, usual_saw, [pattern(0, 1, [(0, 1)])])
  on_sale = [listing(950, 4)]
  expect plan.still_short() == [order(900, 2), order(2000, 1)]
  expect plan.followed_by([pattern(0, 2, [(0, 1)])], on_sale).short == [0, 1]
  expect plan.followed_by([pattern(0, 3, [(0, 1)])], on_sale) fails Fault.too_many_pieces
  expect plan.followed_by([pattern(1, 2, [(0, 1)])], on_sale) fails Fault.unknown_row
}

// Buys a bar for two pieces of 500.
fn bought_despite(stock: Stock) -> Plan {
  Plan.checked(
    oak([order(500, 2)], [stock]),
    usual_saw,
    [pattern(1, 1, [(0, 2)])],
    [listing(2000, 9)],
  )
}

test "a bar isn't bought if its pieces all fit one that's unused in the rack" {
  expect bought_despite(each(offcuts(1003, 1), bars(1003, 1))) fails Fault.needless_purchase
  expect bought_despite(each(offcuts(1002.99, 1), bars(6000, 0))) succeeds
}

test "the largest counts are refused without overflowing" {
  most = 1_000_000_000
  group = oak([order(1_000_000, most), order(0.01, most)], [bars(1_000_000, most)])
  widest = Saw { kerf: 1_000_000, keep: 1 }
  expect Plan.checked(group, widest, [pattern(0, most, [(0, most)])]) fails Fault.overfull_bar
  expect Plan.checked(group, usual_saw, [pattern(0, most, [(1, 1000)])]) fails Fault.too_many_pieces
}

type Small = Int where 1 <= it <= 12

// Saws one bar a piece at a time, as a person would.
test "a bar is laid out as it would be sawn" (pieces: List<Small>, length: u8, kerf: Small) {
  if pieces.is_empty() or length == 0 { return }
  group = oak(pieces.map(piece => order(Millimetres(piece), 1)), [bars(Millimetres(length), 1)])
  saw = Saw { kerf: Millimetres(kerf - 1), keep: 1 }
  cuts = List.filled_by(pieces.size, at => Cut { order: at, count: 1 })
  patterns = [Pattern { row: 0, bars: 1, cuts }]

  var left = Int(length), dust = 0
  for piece in pieces {
    if piece > left {
      expect Plan.checked(group, saw, patterns) fails Fault.overfull_bar
      return
    }

    left -= piece
    bite = min(kerf - 1, left)
    left -= bite
    dust += bite
  }

  layout = Plan.checked(group, saw, patterns).layouts[0]
  expect layout.blade_loss == Millimetres(dust) and layout.remainder == Millimetres(left)
}
