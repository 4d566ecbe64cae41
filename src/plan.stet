// A checked plan. A planner only proposes patterns, and a Plan is the one way from those to a saw
// list, so no planner has to be trusted.
import ./job { Count, Group, LengthOrZero, Listing, Millimetres, Order, Saw }
import ./supply { Supply, is_rack_row, is_supply, row_of_listing }

pub type Positive = Count where it >= 1

// `count` pieces for the order at position `order` in the group.
pub data Cut { order: Size, count: Positive }

// `bars` bars from one row of the plan's supply, which are all cut alike.
pub data Pattern { row: Size, bars: Positive, cuts: List<Cut> }

// A pattern, with what becomes of the rest of each of its bars.
pub data Layout { pattern: Pattern, blade_loss: LengthOrZero, remainder: LengthOrZero }

// What the check can find wrong with a plan.
pub table Fault     | message: Str {
  unknown_row       | "it uses a bar that isn't in the rack"
  too_many_bars     | "it uses more bars than the rack holds"
  unknown_order     | "it cuts a piece that wasn't ordered"
  wrong_material    | "it cuts a piece from the wrong material"
  too_many_pieces   | "it cuts more pieces than were ordered"
  overfull_bar      | "a bar is too short for its pieces"
  uncut_bar         | "it takes a bar and cuts nothing from it"
  needless_shortage | "it leaves out a piece that could be cut"
  needless_purchase | "it buys a bar for pieces that fit one in the rack"
  needless_expense  | "it buys a bar that's still on sale for less"
}

// `short` has a count for each order, and `unused` one for each row of the supply.
pub type Plan {
  pub readonly group: Group,
  pub readonly saw: Saw,
  pub readonly on_sale: List<Listing>,
  pub readonly supply: Supply,
  pub readonly layouts: List<Layout>,
  pub readonly short: List<Count>,
  pub readonly unused: List<Count>,
}
  claim is_supply(@supply, @group.rack, @on_sale)
  claim @short.size == @group.orders.size and @unused.size == @supply.rows.size
  // For every bar, the pieces, blade losses and remainder add up exactly to its length.
  claim every layout in @layouts { adds_up(layout, @group.orders, @supply, @saw) }
  // No bar is taken without being cut, so none is just turned into an offcut.
  claim every layout in @layouts { is_cut_into(layout, @supply) }
  // Each ordered piece is cut once from the right material, or reported short.
  claim every layout in @layouts { is_right_material(layout.pattern, @group.orders, @supply) }
  claim every at, order in @group.orders { pieces_cut(@layouts, at) + @short[at] == order.quantity }
  // No bar is used that the rack or the supplier doesn't hold, since a Count can't be negative.
  claim every at, stock in @supply.rows { bars_taken(@layouts, at) + @unused[at] == stock.count }
  // No piece that's short could be cut from a bar that's unused or on sale, or from a remainder.
  claim every at, order in @group.orders {
    @short[at] == 0 or is_out_of_stock(order.length, @supply, @unused, @layouts)
  }
  // No bar is bought whose pieces would all fit one that's left unused in the rack.
  claim every layout in @layouts {
    is_rack_row(@supply, layout.pattern.row)
      or fits_none_unused(layout.pattern.cuts, @group, @unused, @saw)
  }
  // No bar is bought while one of the same length is still on sale for less.
  claim buys_cheapest_first(@on_sale, @supply, @unused)

// The blade takes its whole width after every piece, unless it runs off the end of the bar after
// the last one. Lengths in claims are in hundredths of a millimetre.
pub spec fn adds_up(layout: Layout, orders: [Order], supply: Supply, saw: Saw) -> Bool {
  stock = supply.rows.get(layout.pattern.row) else return false
  cuts = layout.pattern.cuts
  pieces = cuts.sum(cut => cut.count)
  (blade_loss, remainder, kerf) = (layout.blade_loss.units, layout.remainder.units, saw.kerf.units)

  pieces_length(cuts, orders) + blade_loss + remainder == stock.length.units
    and (pieces - 1) * kerf <= blade_loss <= pieces * kerf
    and (remainder == 0 or blade_loss == pieces * kerf)
}

pub spec fn is_cut_into(layout: Layout, supply: Supply) -> Bool {
  stock = supply.rows.get(layout.pattern.row) else return false
  layout.pattern.cuts.size > 0 and layout.remainder < stock.length
}

pub spec fn pieces_length(cuts: [Cut], orders: [Order]) -> Int {
  cuts.sum(cut => if cut.order < orders.size {
    cut.count * orders[cut.order].length.units
  } else {
    0
  })
}

pub spec fn is_right_material(pattern: Pattern, orders: [Order], supply: Supply) -> Bool {
  pattern.row < supply.rows.size and every cut in pattern.cuts {
    cut.order < orders.size and orders[cut.order].material == supply.rows[pattern.row].material
  }
}

pub spec fn pieces_cut(layouts: [Layout], order: Int) -> Int {
  layouts.sum(layout => pieces_from(layout.pattern.cuts, layout.pattern.bars, order))
}

pub spec fn pieces_from(cuts: [Cut], bars: Int, order: Int) -> Int {
  cuts.sum(cut => if cut.order == order { bars * cut.count } else { 0 })
}

pub spec fn bars_taken(layouts: [Layout], row: Int) -> Int {
  layouts.sum(layout => if layout.pattern.row == row { layout.pattern.bars } else { 0 })
}

pub spec fn is_out_of_stock(
  length: Millimetres,
  supply: Supply,
  unused: [Count],
  layouts: [Layout],
) -> Bool {
  (every row, stock in supply.rows { unused.get(row) == 0 or stock.length < length })
    and (every layout in layouts { layout.remainder < length })
}

// Pieces fit a bar if there's room for them and for the blade between them.
pub spec fn fits_none_unused(cuts: [Cut], group: Group, unused: [Count], saw: Saw) -> Bool {
  needed = pieces_length(cuts, group.orders) + (cuts.sum(cut => cut.count) - 1) * saw.kerf.units
  every row, stock in group.rack { unused.get(row) == 0 or stock.length.units < needed }
}

pub spec fn buys_cheapest_first(on_sale: [Listing], supply: Supply, unused: [Count]) -> Bool {
  every at, bar in on_sale {
    unused.get(row_of_listing(supply, at)) == bar.available or every other_at, other in on_sale {
      other.length != bar.length
        or other.price >= bar.price
        or unused.get(row_of_listing(supply, other_at)) == 0
    }
  }
}

pub spec fn is_for(plan: Plan, group: Group, saw: Saw, on_sale: [Listing]) -> Bool {
  plan.group == group and plan.saw == saw and plan.on_sale == on_sale
}

pub spec fn is_made_of(
  plan: Plan,
  group: Group,
  saw: Saw,
  patterns: [Pattern],
  on_sale: [Listing],
) -> Bool {
  is_for(plan, group, saw, on_sale) and plan.layouts.map(layout => layout.pattern) == patterns
}

// Fails with the first thing that's wrong with the patterns.
pub fn Plan.checked(group: Group, saw: Saw, patterns: [Pattern], on_sale: [Listing] = []) -> Plan {
  claim if succeeds { is_for(result, group, saw, on_sale) }
  claim if succeeds { result.layouts.map(layout => layout.pattern) == patterns }

  // Patterns that could keep all of Plan's claims are never refused.
  claim every sound: Plan {
    if is_made_of(sound, group, saw, patterns, on_sale) { succeeds }
  }

  supply = Supply.new(group.rack, on_sale)
  var layouts = List<Layout>()
  var short: List<Count> = group.orders.map(order => order.quantity)
  var unused: List<Count> = supply.rows.map(stock => stock.count)
  for at, pattern in patterns {
    invariant every sound: Plan {
      if is_made_of(sound, group, saw, patterns, on_sale) { layouts == sound.layouts[..at] }
    }

    invariant every i, order in group.orders { pieces_cut(layouts, i) + short[i] == order.quantity }
    invariant every row, stock in supply.rows {
      bars_taken(layouts, row) + unused[row] == stock.count
    }

    // In a sound plan this pattern fits its bar, and there are bars and orders left for it.
    prove every sound: Plan {
      if is_made_of(sound, group, saw, patterns, on_sale) {
        sound.layouts[at].pattern == pattern
          and adds_up(sound.layouts[at], group.orders, supply, saw)
          and is_cut_into(sound.layouts[at], supply)
          and is_right_material(pattern, group.orders, supply)
      }
    }

    prove every sound: Plan {
      if is_made_of(sound, group, saw, patterns, on_sale) {
        pattern.bars <= unused[pattern.row] and every order in 0..short.size {
          pieces_from(pattern.cuts, pattern.bars, order) <= short[order]
        }
      }
    } by {
      first_layouts_use_less(sound.layouts, at)
    }

    layout = lay_out(pattern, group.orders, supply, saw)
    take_pieces(edit short, pattern)
    unused[pattern.row] = Count.of(unused[pattern.row] - pattern.bars) else fail Fault.too_many_bars
    layouts.push(layout)
  }

  for at, order in group.orders {
    if short[at] > 0 and could_cut(order.length, supply, unused, layouts) {
      fail Fault.needless_shortage
    }
  }

  for layout in layouts {
    if not supply.is_bought(layout.pattern.row) { continue }
    if could_take(layout.pattern.cuts, group, supply, unused, saw) { fail Fault.needless_purchase }
  }

  if could_pay_less(on_sale, supply, unused) { fail Fault.needless_expense }

  Plan { group, saw, on_sale, supply, layouts, short, unused }
}

pub fn Plan.has_shortage(self) -> Bool { @short.any(count => count > 0) }

// The same orders, each for just the pieces that are short.
pub fn Plan.still_short(self) -> List<Order> {
  claim result.size == @group.orders.size
    and every at, order in @group.orders { result[at] == Order { ..order, quantity: @short[at] } }

  List.filled_by(@short.size, at => Order { ..@group.orders[at], quantity: @short[at] })
}

// `plan` cuts just what `first` does, and then what `purchases` cut from the bars on sale.
pub spec fn is_sequel(plan: Plan, first: Plan, purchases: [Pattern]) -> Bool {
  plan.layouts.size == first.layouts.size + purchases.size
    and (every at, layout in first.layouts { plan.layouts[at].pattern == layout.pattern })
    and every at, purchase in purchases {
      pattern = plan.layouts[first.layouts.size + at].pattern
      pattern.row == row_of_listing(plan.supply, purchase.row)
        and pattern.bars == purchase.bars
        and pattern.cuts == purchase.cuts
    }
}

// Adds patterns for the pieces that are still short, whose rows are positions in `on_sale`.
pub fn Plan.followed_by(self, purchases: [Pattern], on_sale: [Listing]) -> Plan {
  claim if succeeds {
    is_for(result, @group, @saw, on_sale) and is_sequel(result, self, purchases)
  }

  claim if succeeds {
    every at, count in @short { result.short[at] <= count }
  } by {
    more_patterns_cut_more(@layouts, result.layouts)
  }

  // Purchases that could keep all of Plan's claims are never refused.
  claim every sound: Plan {
    if is_for(sound, @group, @saw, on_sale) and is_sequel(sound, self, purchases) { succeeds }
  }

  supply = Supply.new(@group.rack, on_sale)
  var patterns = @layouts.map(layout => layout.pattern)
  for purchase in purchases {
    if purchase.row >= on_sale.size { fail Fault.unknown_row }
    patterns.push(Pattern { ..purchase, row: supply.sale_row(purchase.row) })
  }

  Plan.checked(@group, @saw, patterns, on_sale)
}

// The listing that a row of the supply is bought from, or none if it's a row of the rack.
pub fn Plan.listing(self, row: Size) -> read Listing? { @on_sale[try @supply.sale_position(row)] }

// How many bars are left of each listing on sale.
pub fn Plan.unsold(self) -> [Count] { @supply.sale_part(@unused) }

// The price of one bar from a row of the supply, in cents. The rack's are free.
pub fn Plan.price(self, row: Size) -> Int {
  bar = @listing(row) else return 0
  bar.price.units
}

fn lay_out(pattern: Pattern, orders: [Order], supply: Supply, saw: Saw) -> Layout {
  claim if succeeds {
    result.pattern == pattern and is_right_material(pattern, orders, supply)
  }

  claim if succeeds {
    adds_up(result, orders, supply, saw) and is_cut_into(result, supply)
  }

  claim every sound: Layout {
    if sound.pattern == pattern
        and is_right_material(pattern, orders, supply)
        and adds_up(sound, orders, supply, saw)
        and is_cut_into(sound, supply) {
      succeeds and result == sound
    }
  }

  stock = supply.rows.get(pattern.row) else fail Fault.unknown_row
  if pattern.cuts.is_empty() { fail Fault.uncut_bar }

  // The last cut may run off the end of the bar, so `room` can fall below zero by one kerf.
  var room = stock.length.units, uncut = stock.length.units
  for at, cut in pattern.cuts {
    // `uncut` is what the pieces leave of the bar, and `room` is that less a kerf for each piece.
    invariant uncut == stock.length.units - pieces_length(pattern.cuts[..at], orders)
    invariant room == uncut - pattern.cuts[..at].sum(it => it.count) * saw.kerf.units

    order = orders.get(cut.order) else fail Fault.unknown_order
    if order.material != stock.material { fail Fault.wrong_material }
    uncut -= cut.count * order.length.units
    room -= cut.count * (order.length.units + saw.kerf.units)
    proof first_cuts_need_less(pattern.cuts, at + 1, orders, saw.kerf.units)
    if room < -saw.kerf.units { fail Fault.overfull_bar }
  }

  remainder = max(room, 0)
  Layout {
    pattern,
    blade_loss: Millimetres.units(uncut - remainder),
    remainder: Millimetres.units(remainder),
  }
}

fn take_pieces(edit short: [Count], pattern: Pattern) {
  claim if succeeds {
    every at in 0..short.size {
      short[at] + pieces_from(pattern.cuts, pattern.bars, at) == (old short)[at]
    }
  }

  claim if fails {
    any at in 0..short.size {
      pieces_from(pattern.cuts, pattern.bars, at) > (old short)[at]
    }
  }

  for cut in pattern.cuts {
    short[cut.order] =
      Count.of(short[cut.order] - pattern.bars * cut.count) else fail Fault.too_many_pieces
  }
}

fn could_cut(length: Millimetres, supply: Supply, unused: [Count], layouts: [Layout]) -> Bool {
  require unused.size == supply.rows.size
  claim result == not is_out_of_stock(length, supply, unused, layouts)

  for row, stock in supply.rows {
    if unused[row] > 0 and stock.length >= length { return true }
  }

  layouts.any(layout => layout.remainder >= length)
}

// Whether one unused bar or offcut in the rack could take all of these pieces.
fn could_take(cuts: [Cut], group: Group, supply: Supply, unused: [Count], saw: Saw) -> Bool {
  require unused.size == supply.rows.size
  proved require supply.rack_part(supply.rows) == group.rack
  require every cut in cuts { cut.order < group.orders.size }
  claim result == not fits_none_unused(cuts, group, unused, saw)

  needed = length_needed(cuts, group.orders, saw)
  prove needed.units
    == pieces_length(cuts, group.orders) + (cuts.sum(cut => cut.count) - 1) * saw.kerf.units
  supply.rack_holds(needed, unused)
}

pub fn length_needed(cuts: [Cut], orders: [Order], saw: Saw) -> Millimetres {
  saw.length_needed(cuts, cut => (orders[cut.order].length, cut.count))
}

// Whether a bar that's bought is still on sale for less.
fn could_pay_less(on_sale: [Listing], supply: Supply, unused: [Count]) -> Bool {
  proved require unused.size == row_of_listing(supply, on_sale.size)
  claim result == not buys_cheapest_first(on_sale, supply, unused)

  unsold = supply.sale_part(unused)
  for at, bar in on_sale {
    if unsold[at] == bar.available { continue }
    for other_at, other in on_sale {
      if other.length == bar.length and other.price < bar.price and unsold[other_at] > 0 {
        return true
      }
    }
  }

  false
}

proof fn first_cuts_need_less(cuts: [Cut], size: Int, orders: [Order], kerf: Int) {
  require 0 <= size <= cuts.size, kerf >= 0
  claim pieces_length(cuts[..size], orders) <= pieces_length(cuts, orders)
  claim cuts[..size].sum(cut => cut.count) * kerf <= cuts.sum(cut => cut.count) * kerf
}

proof fn more_patterns_cut_more(fewer: [Layout], more: [Layout]) {
  require fewer.size <= more.size
  require every at, layout in fewer { more[at].pattern == layout.pattern }
  claim every order: Int { pieces_cut(fewer, order) <= pieces_cut(more, order) }

  if more.size > fewer.size {
    more_patterns_cut_more(fewer, more[..more.size - 1])
  } else if more.size > 0 {
    more_patterns_cut_more(fewer[..fewer.size - 1], more[..more.size - 1])
  }
}

proof fn first_layouts_use_less(layouts: [Layout], at: Int) {
  require 0 <= at < layouts.size
  claim every order: Int {
    pieces_cut(layouts[..at], order)
        + pieces_from(layouts[at].pattern.cuts, layouts[at].pattern.bars, order)
      <= pieces_cut(layouts, order)
  }

  claim bars_taken(layouts[..at], layouts[at].pattern.row) + layouts[at].pattern.bars
    <= bars_taken(layouts, layouts[at].pattern.row)
}
