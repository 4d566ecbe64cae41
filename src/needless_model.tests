// A slow model of needless.stet, which shares no code with it.
import ./job { Millimetres, Saw }
import ./plan { Plan }

// README.md's words for a needless bar, followed a piece at a time. It's for plans of a few bars.
pub fn can_spare_a_bar(plan: Plan) -> Bool {
  var remainders = List<Millimetres>()
  for layout in plan.layouts { remainders.grow_by(layout.pattern.bars, layout.remainder) }

  plan.layouts.any(layout => {
    var pieces = List<Millimetres>(), others = copy remainders
    for cut in layout.pattern.cuts {
      pieces.grow_by(cut.count, plan.group.orders[cut.order].length)
    }

    others.remove(others.find(layout.remainder) else panic("it has its own remainder"))
    for piece in reverse pieces.sorted() {
      others.sort()
      at = others.find_where(remainder => remainder >= piece) else return false
      others[at] = max(others[at] - piece - plan.saw.kerf, 0)
    }

    stock = plan.supply.rows[layout.pattern.row]
    is_bought = layout.pattern.row >= plan.group.rack.size
    spared = if stock.kind == :bar { stock.length * 2 } else { stock.length }
    is_bought or saved(remainders, plan.saw) - saved(others, plan.saw) <= spared
  })
}

fn saved(remainders: [Millimetres], saw: Saw) -> Millimetres {
  remainders.filter(remainder => remainder >= saw.keep).sum()
}
