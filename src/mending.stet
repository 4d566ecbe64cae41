// Rids a plan of its needless bars, and puts the bars that this frees to use.
//
// Each pass has two halves, which hold the unchecked plan in different shapes. needless.stet moves
// pieces between bars, so its Draft finds bars by their remainders. The rest only counts whole
// bars, so a Tally joins those that are cut alike, which lets one plan be subtracted from another.
import ./cost { Cost, is_cheaper }
import ./job { Group, Order, Stock }
import ./needless { has_needless_bar }
import ./plan { Cut, Pattern, Plan, is_for, length_needed }
import ./round { Ratings }

// A pass gave no cheaper plan, though there's still a needless bar.
pub data Stuck {}

// Fails only if the check finds a mistake in a pass, or if it's stuck.
pub fn mended(plan: Plan) -> Plan {
  claim if succeeds { is_for(result, plan.group, plan.saw, plan.on_sale) }
  claim if succeeds { not has_needless_bar(result) }
  claim if succeeds {
    if has_needless_bar(plan) { is_cheaper(result, plan) } else { result == plan }
  }

  var best = plan, history = History {}
  while has_needless_bar(best) {
    history.add(best)
    next = Plan.checked(plan.group, plan.saw, next_patterns(best, history), plan.on_sale)
    if Cost.of(next) >= Cost.of(best) { fail Stuck {} }
    best = next
  }

  best
}

// A bar that's freed and cut again may leave room for the pieces of just one more, and so on
// through a billion bars. So whatever the last few passes have done is repeated for as long as it
// can be. The spare bars are used first, since cutting them is a part of what's repeated.
fn next_patterns(plan: Plan, history: History) -> List<Pattern> {
  var tally = Tally.new(plan, needless.thinned(plan))
  tally.use_spare_bars()
  for patterns in history.earlier { tally.repeat_change_from(Tally.new(plan, patterns)) }
  tally.patterns()
}

// `earlier[n]` has a plan's patterns, and is renewed every 2^n passes. So whatever the length of a
// cycle of passes, one of them is soon just a cycle old.
type History { passes: Int = 0, earlier: List<List<Pattern>> = [] }

fn History.add(edit self, plan: Plan) {
  patterns = plan.layouts.map(layout => layout.pattern)
  for at in 0..@earlier.size {
    if @passes % (1 << at) == 0 { @earlier[at] = patterns }
  }

  if @passes == 1 << @earlier.size { @earlier.push(patterns) }
  @passes += 1
}

// Patterns for the same job as `plan`, which needn't pass the check yet. `bars` has how many bars
// of each row are cut in each way.
type Tally {
  plan: read Plan,
  bars: Map<(Size, List<Cut>), Int>,
  short: List<Int>,
  unused: List<Int>,
}

fn Tally.new(plan: Plan, patterns: [Pattern]) -> Tally {
  var tally = Tally {
    plan,
    bars: Map(),
    short: plan.group.orders.map(order => order.quantity),
    unused: plan.supply.rows.map(stock => stock.count),
  }

  for pattern in patterns { tally.add(pattern.row, pattern.cuts, pattern.bars) }

  tally
}

// `bars` is negative to put some back.
fn Tally.add(edit self, row: Size, cuts: [Cut], bars: Int) {
  @bars.get_or_insert((row, copy cuts), 0) += bars
  @unused[row] -= bars
  for cut in cuts { @short[cut.order] -= bars * cut.count }
}

fn Tally.patterns(self) -> List<Pattern> {
  var patterns = List<Pattern>()
  for (row, cuts), bars in @bars {
    if bars > 0 { patterns.push(Pattern { row, bars, cuts }) }
  }

  patterns
}

// Each part of a cost is a sum over the bars, so a change that made the plan cheaper does so again.
// It can be repeated until a pattern, an order or a row of the supply runs out. Only counts that
// are already above zero can grow, so this leaves nothing new for `use_spare_bars` to do.
fn Tally.repeat_change_from(edit self, earlier: Tally) {
  var changes = copy @bars
  for way, bars in earlier.bars { changes.get_or_insert(way, 0) -= bars }

  var counts = changes.map((way, change) => (@bars.get(way) else 0, change))
  for at, short in @short { counts.push((short, short - earlier.short[at])) }
  for row, unused in @unused { counts.push((unused, unused - earlier.unused[row])) }

  falling = counts.filter(((_, change)) => change < 0)
  times = falling.map(((count, change)) => count / -change).min() else return
  for (row, cuts), change in changes { @add(row, cuts, times * change) }
}

// The check wants no bar left over that could give a piece that's short, or save buying one.
fn Tally.use_spare_bars(edit self) {
  loop {
    @cut_what_is_short()
    if not @move_to_cheaper_bars() { return }
  }
}

// This is one round on all that's unused. The aim is just to cut the most length, so a millimetre
// of any piece has the same value. Which value doesn't matter, as no remainder or price is weighed
// against it. Bars on sale pass for the rack's here, and `move_to_cheaper_bars` sees to their
// prices.
fn Tally.cut_what_is_short(edit self) {
  plan = @plan
  orders =
    List.filled_by(@short.size, at => Order { ..plan.group.orders[at], quantity: @short[at] })
  rack = List.filled_by(@unused.size, row => Stock { ..plan.supply.rows[row], count: @unused[row] })
  ratings = Ratings {
    densities: Map.of(orders, order => (order.length, 1.0)),
    favors_saving: false,
  }

  rest = Group { material: plan.group.material, orders, rack }
  for pattern in round.propose(rest, plan.saw, ratings).patterns {
    @add(pattern.row, pattern.cuts, pattern.bars)
  }
}

// Returns whether any pieces were moved. Those on the dearest bars go first.
fn Tally.move_to_cheaper_bars(edit self) -> Bool {
  var has_moved = false
  for pattern in @patterns().sorted_by(it => -@plan.price(it.row)) {
    var left = pattern.bars
    while left > 0 and @cheaper_row(pattern) is some(row) {
      bars = min(left, @unused[row])
      @add(pattern.row, pattern.cuts, -bars)
      @add(row, pattern.cuts, bars)
      left -= bars
      has_moved = true
    }
  }

  has_moved
}

// The cheapest row that has a bar left to hold the pattern's pieces, if it's cheaper than its own.
fn Tally.cheaper_row(self, pattern: Pattern) -> Size? {
  if not @plan.supply.is_bought(pattern.row) { return none }

  price = @plan.price(pattern.row)
  needed = length_needed(pattern.cuts, @plan.group.orders, @plan.saw)
  var rows = List<Size>()
  for row, stock in @plan.supply.rows {
    if @unused[row] > 0 and stock.length >= needed and @plan.price(row) < price { rows.push(row) }
  }

  rows.min_by(row => (@plan.price(row), @plan.supply.rows[row].length))
}
