// Plans a batch of one or two lengths exactly. Rounds of the search repeat their best pattern until
// a length runs out, and so miss the mix of patterns that a large batch needs.
import ./job { Group, Length, Listing, Saw }
import ./plan { Cut, Pattern }
import ./supply { Supply }

// The time and the memory grow with the square of this.
const max_pieces = 2000

type Pieces = u16 where it <= max_pieces

// How many pieces there are of the longer length, and of the shorter.
data Mix { longer: Int, shorter: Int }

// A batch of one length counts all its pieces as the shorter.
type Batch { longer_length: Length, shorter_length: Length, wanted: Mix, saw: Saw }

// Returns patterns that cut the most length there is, and buy the fewest bars for that. It's none
// if there are more pieces or lengths than a batch has, or if several lengths are on sale.
pub fn propose(group: Group, saw: Saw, on_sale: [Listing] = []) -> List<Pattern>? {
  batch = try Batch.of(group, saw)
  if on_sale.any(bar => bar.length != on_sale[0].length) { return none }

  supply = Supply.new(group.rack, on_sale)
  rows = batch.bars_in_turn(supply)
  mixes = batch.best_mixes(rows.map(row => supply.rows[row].length))
  batch.patterns(group, List.filled_by(mixes.size, at => (rows[at], mixes[at])))
}

fn Batch.of(group: Group, saw: Saw) -> Batch? {
  var wanted = Map<Length, Int>()
  for order in group.orders {
    if order.quantity > 0 { wanted.get_or_insert(order.length, 0) += order.quantity }
  }

  if wanted.size > 2 or wanted.values().sum() > max_pieces { return none }
  (longer_length, shorter_length) = (try wanted.keys().max(), try wanted.keys().min())
  longer = if longer_length == shorter_length { 0 } else { wanted[longer_length] }
  Batch {
    longer_length,
    shorter_length,
    wanted: Mix { longer, shorter: wanted[shorter_length] },
    saw,
  }
}

fn Batch.length_of(self, mix: Mix) -> Int {
  mix.longer * @longer_length.units + mix.shorter * @shorter_length.units
}

// The row of each single bar that may be needed: the rack's, from the longest down, and then those
// on sale, from the cheapest up. No plan needs more bars from either than there are pieces.
fn Batch.bars_in_turn(self, supply: Supply) -> List<Size> {
  rows = List.filled_by(supply.rows.size, row => Size(row))
  rack_rows = supply.rack_part(rows)
    .sorted_by(row => (-supply.rows[row].length.units, supply.rows[row].kind == :bar))
  var bars = List<Size>()
  for source in [rack_rows[..], supply.sale_part(rows)] {
    enough = bars.size + @wanted.longer + @wanted.shorter
    for row in source {
      bars.grow_by(min(supply.rows[row].count, enough - bars.size), row)
    }
  }

  bars
}

// For each number of longer pieces that a bar holds, the most shorter ones that fit beside them.
fn Batch.fills(self, bar: Length) -> List<Mix> {
  kerf = @saw.kerf.units
  room = bar.units + kerf
  (longer_size, shorter_size) = (@longer_length.units + kerf, @shorter_length.units + kerf)
  List.filled_by(min(room / longer_size, @wanted.longer) + 1, longer => Mix {
    longer,
    shorter: min((room - longer * longer_size) / shorter_size, @wanted.shorter),
  })
}

// Says what to cut from each of the first few bars, which are as few as give the most length.
fn Batch.best_mixes(self, bars: [Length]) -> List<Mix> {
  // `most[n][longer]` is the most shorter pieces that the first n bars give beside so many longer
  // ones.
  var most: List<List<Pieces>> = [[0]]
  for at, bar in bars {
    if most[at].get(@wanted.longer) is some(shorter) and shorter == @wanted.shorter { break }
    most.push(@with_bar(most[at], bar))
  }

  most_length = @length_of(@longest_mix(most[most.size - 1]))
  bars_needed = most.partition_point(row => @length_of(@longest_mix(row)) < most_length)

  var mixes = List<Mix>(), left = @longest_mix(most[bars_needed])
  for at in reverse 0..bars_needed {
    mix = @fullest_mix(bars[at], left, most[at])
    mixes.push(mix)
    left = Mix { longer: left.longer - mix.longer, shorter: left.shorter - mix.shorter }
  }

  mixes.reversed()
}

// The mix with the most length, among those in a row of `most`.
fn Batch.longest_mix(self, row: [Pieces]) -> Mix {
  mixes = List.filled_by(row.size, longer => Mix { longer, shorter: row[longer] })
  mixes.max_by(mix => @length_of(mix)) else panic("a row has an entry for no longer pieces")
}

// The next row of `most`.
fn Batch.with_bar(self, before: [Pieces], bar: Length) -> List<Pieces> {
  fills = @fills(bar)
  var after = List.filled(min(before.size + fills.size - 1, @wanted.longer + 1), Pieces(0))
  for fill in fills {
    for longer in 0..min(before.size, after.size - fill.longer) {
      shorter = Pieces(min(Int(before[longer]) + fill.shorter, @wanted.shorter))
      after[longer + fill.longer] = max(after[longer + fill.longer], shorter)
    }
  }

  after
}

// The most of `left` that this bar can take, if the bars before it have to give the rest. That
// keeps the patterns few, and gathers what's spare into a remainder that's worth saving.
fn Batch.fullest_mix(self, bar: Length, left: Mix, before: [Pieces]) -> Mix {
  mixes = @fills(bar).filter_map(fill => {
    shorter_before = try before.get(left.longer - fill.longer)
    if fill.shorter + shorter_before < left.shorter { return none }
    Mix { ..fill, shorter: min(fill.shorter, left.shorter) }
  })

  mixes.max_by(mix => @length_of(mix)) else panic("one of the fills is how `left` was reached")
}

// Gives each bar's pieces to orders, from the top down, and joins the bars that come out alike.
fn Batch.patterns(self, group: Group, take bars: List<(Size, Mix)>) -> List<Pattern> {
  var longer = queue(group, @longer_length)
  var shorter = queue(group, @shorter_length)
  var patterns = List<Pattern>()
  bars.sort_by(((row, mix)) => (row, -@length_of(mix), mix.longer))
  for (row, mix) in bars {
    cuts = next_cuts(edit longer, mix.longer) + next_cuts(edit shorter, mix.shorter)
    if edit patterns.last() is some(last) and last.row == row and last.cuts == cuts {
      last.bars += 1
    } else if not cuts.is_empty() {
      patterns.push(Pattern { row, bars: 1, cuts })
    }
  }

  patterns
}

// The order that each piece of this length is for, with the next to be cut last.
fn queue(group: Group, length: Length) -> List<Size> {
  var orders = List<Size>()
  for at, order in reverse group.orders {
    if order.length == length { orders.grow_by(order.quantity, at) }
  }

  orders
}

fn next_cuts(edit orders: List<Size>, count: Int) -> List<Cut> {
  next = orders.split_off(orders.size - count).reversed()
  next.chunks_by(order => order).map(alike => Cut { order: alike[0], count: alike.size })
}
