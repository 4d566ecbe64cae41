// Finds the bars that a plan can do without. A bar is needless if its pieces, longest first, each
// moved to the shortest remainder of another bar that still holds it, all fit and give a cheaper
// plan. Counts may be far too large to take a bar or a piece at a time, so it works in bulk.
import sorted { SortedMap }
import ./cost
import ./job { Millimetres }
import ./plan { Cut, Pattern, Plan }

pub fn has_needless_bar(plan: Plan) -> Bool {
  var draft = Draft.new(plan)
  for at in 0..plan.layouts.size {
    if draft.moves_to_empty(at, 1) is not none { return true }
  }

  false
}

// Empties as many bars of each pattern as it can. The dearest go first, while there's most room.
pub fn thinned(plan: Plan) -> List<Pattern> {
  var draft = Draft.new(plan), turns = List.filled_by(plan.layouts.size, at => Size(at))
  turns.sort_by(at => -plan.price(plan.layouts[at].pattern.row))
  for at in turns { draft.thin(at) }

  draft.lots
    .filter(lot => lot.bars > 0)
    .map(lot => Pattern { row: lot.row, bars: lot.bars, cuts: draft.longest_first(lot.cuts) })
}

// Bars that are cut alike, of which there may be none left.
type Lot { row: Size, bars: Int, cuts: List<Cut>, remainder: Millimetres }

// `bars` bars each take the cut's pieces, which changes their remainders as it says.
type Move { bars: Int, cut: Cut, from: Millimetres, to: Millimetres }

// A plan whose pieces are being moved. Lots stay apart even if they come to be cut alike, since
// each has its own turn to be emptied. For each remainder, `bars_left_with` has the number of bars,
// and `lots_left_with` their lots.
type Draft {
  plan: read Plan,
  lots: List<Lot> = [],
  bars_left_with: SortedMap<Millimetres, Int> = SortedMap(),
  lots_left_with: Map<Millimetres, List<Size>> = Map(),
}

fn Draft.new(plan: Plan) -> Draft {
  var draft = Draft { plan }
  for layout in plan.layouts {
    (pattern, remainder) = (layout.pattern, layout.remainder)
    draft.recount(remainder, pattern.bars)
    draft.lots_left_with.get_or_insert(remainder, []).push(draft.lots.size)
    draft.lots.push(Lot { row: pattern.row, bars: pattern.bars, cuts: pattern.cuts, remainder })
  }

  draft
}

fn Draft.recount(edit self, remainder: Millimetres, change: Int) {
  bars = (@bars_left_with.get(remainder) else 0) + change
  _ = if bars == 0 {
    @bars_left_with.remove(remainder)
  } else {
    @bars_left_with.put(remainder, bars)
  }
}

// The moves that would empty so many bars of a lot, if they give a cheaper plan. It tries them on
// `bars_left_with`, and then puts that back as it was.
fn Draft.moves_to_empty(edit self, at: Size, bars: Int) -> List<Move>? {
  lot = Lot { ..@lots[at], cuts: @longest_first(@lots[at].cuts) }
  var moves = List<Move>()
  @recount(lot.remainder, -bars)
  all_fit = lot.cuts.all(cut => @place(cut.order, bars * cut.count, edit moves))
  for move in reverse moves {
    @recount(move.to, -move.bars)
    @recount(move.from, move.bars)
  }

  @recount(lot.remainder, bars)
  if all_fit and @is_gain(lot, bars, moves) { moves } else { none }
}

// Returns false if some of the pieces fit no remainder.
fn Draft.place(edit self, order: Size, pieces: Int, edit moves: List<Move>) -> Bool {
  (length, kerf) = (@plan.group.orders[order].length, @plan.saw.kerf)
  var left = pieces
  while left > 0 {
    (from, held) = @shortest_that_holds(length) else return false

    // A remainder that takes a piece is then the shortest, so it takes more until it's full.
    count = min(left, (from + kerf).units / (length + kerf).units)
    bars = min(held, left / count)
    to = max(from - (length + kerf) * count, 0)
    moves.push(Move { bars, cut: Cut { order, count }, from, to })
    @recount(from, -bars)
    @recount(to, bars)
    left -= bars * count
  }

  true
}

fn Draft.shortest_that_holds(self, length: Millimetres) -> (Millimetres, Int)? {
  for entry in @bars_left_with.iter().at_least(length) { return (entry.key, entry.value) }
  none
}

// There's less to pay if the bars were bought. Otherwise the cost decides, and then fewer bars do.
fn Draft.is_gain(self, lot: Lot, bars: Int, moves: [Move]) -> Bool {
  if @plan.supply.is_bought(lot.row) { return true }

  saw = @plan.saw
  lost =
    moves.sum(move => i128(move.bars) * (cost.saved(move.from, saw) - cost.saved(move.to, saw)))
  lost <= i128(bars) * cost.of_bar(@plan.supply.rows[lot.row], lot.remainder, saw)
}

// If one bar of the lot is needless, this bisects for how many can go with it.
fn Draft.thin(edit self, at: Size) {
  if @lots[at].bars == 0 { return }
  var moves = @moves_to_empty(at, 1) else return
  var bars = 1, too_many = @lots[at].bars + 1
  while bars + 1 < too_many {
    middle = (bars + too_many) / 2
    if @moves_to_empty(at, middle) is some(more) {
      (bars, moves) = (middle, more)
    } else {
      too_many = middle
    }
  }

  @lots[at].bars -= bars
  @recount(@lots[at].remainder, -bars)
  for move in moves { @make(move) }
}

fn Draft.make(edit self, move: Move) {
  @recount(move.from, -move.bars)
  @recount(move.to, move.bars)
  var left = move.bars
  while left > 0 {
    at = @split_off(move.from, left)
    @lots[at].cuts.push(move.cut)
    @lots[at].remainder = move.to
    @lots_left_with.get_or_insert(move.to, []).push(at)
    left -= @lots[at].bars
  }
}

// Takes a lot of at most so many bars out of those with this remainder. If it has to split one, the
// rest keeps its place, and so its turn to be emptied.
fn Draft.split_off(edit self, remainder: Millimetres, bars: Int) -> Size {
  at = @lots_left_with[remainder].pop() else panic("every bar that's counted is in a lot")
  if @lots[at].bars <= bars { return at }

  @lots_left_with[remainder].push(at)
  @lots[at].bars -= bars
  @lots.push(Lot { ..@lots[at], bars })
  @lots.size - 1
}

// The same pieces, with one cut for each order.
fn Draft.longest_first(self, cuts: [Cut]) -> List<Cut> {
  in_order = cuts.sorted_by(cut => (-@plan.group.orders[cut.order].length.units, cut.order))
  in_order
    .chunks_by(cut => cut.order)
    .map(alike => Cut { order: alike[0].order, count: alike.sum(cut => Int(cut.count)) })
}
