// What the price list has on sale.
import ./job { Listing, Material, plenty }

// `on_sale` has the material's rows that aren't sold out, each as often as it's listed. One may be
// left out only for a row of the same length that's no dearer and has all 1,000,000,000 bars.
pub spec fn is_on_sale(on_sale: [Listing], price_list: [Listing], material: Material) -> Bool {
  (every bar in on_sale {
    bar.material == material
      and bar.available > 0
      and price_list.has(bar)
      and times_listed(on_sale, bar) <= times_listed(price_list, bar)
  })
    and (every listed in price_list {
      listed.material != material
        or listed.available == 0
        or times_listed(on_sale, listed) == times_listed(price_list, listed)
        or is_superseded(listed, on_sale)
    })
    and is_in_order(on_sale)
}

pub spec fn times_listed(rows: [Listing], row: Listing) -> Int { rows.count(it => it == row) }

pub spec fn is_superseded(listed: Listing, on_sale: [Listing]) -> Bool {
  any bar in on_sale {
    bar.length == listed.length and bar.price <= listed.price and bar.available == 1_000_000_000
  }
}

// The longest bars come first, and of those, the cheapest.
pub spec fn is_in_order(on_sale: [Listing]) -> Bool {
  every i in 0..on_sale.size {
    every j in 0..i {
      on_sale[j].length > on_sale[i].length
        or (on_sale[j].length == on_sale[i].length and on_sale[j].price <= on_sale[i].price)
    }
  }
}

pub spec fn sets_no_limits(rows: [Listing]) -> Bool {
  every row in rows { row.available == 1_000_000_000 }
}

pub spec fn has_each_length_once(on_sale: [Listing]) -> Bool {
  every i in 0..on_sale.size {
    every j in 0..i { on_sale[j].length > on_sale[i].length }
  }
}

pub fn bars_on_sale(price_list: [Listing], material: Material) -> List<Listing> {
  claim is_on_sale(result, price_list, material)
  claim if sets_no_limits(price_list) { has_each_length_once(result) }

  var in_stock = price_list.filter(listed => listed.material == material and listed.available > 0)
  in_stock.sort_by(bar => (-bar.length.units, bar.price.units, -bar.available))

  without_superseded(in_stock)
}

// Leaves out the rows of a length that come after one with plenty.
fn without_superseded(rows: [Listing]) -> List<Listing> {
  proved require is_in_order(rows)
  claim is_kept_from(result, rows) and is_in_order(result)
  claim if sets_no_limits(rows) { has_each_length_once(result) }

  var on_sale = List<Listing>()
  for bar in rows {
    if on_sale.last() is some(last) and last.length == bar.length and last.available == plenty {
      continue
    }

    on_sale.push(bar)
  }

  on_sale
}

spec fn is_kept_from(kept: [Listing], rows: [Listing]) -> Bool {
  (every bar in kept { rows.has(bar) }) and every row: Listing {
    times_listed(kept, row) == times_listed(rows, row)
      or (times_listed(kept, row) < times_listed(rows, row) and is_superseded(row, kept))
  }
}
