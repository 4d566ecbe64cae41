// What the price list has on sale.
import ./job { Listing, Material, Stock, plenty }

// `on_sale` has the material's rows that aren't sold out, each as often as it's listed. One may be
// left out only for a row of the same length that's no dearer and has all 1,000,000,000 bars.
pub spec fn is_on_sale(on_sale: [Listing], price_list: [Listing], material: Material) -> Bool {
  (every bar in on_sale {
    bar.material == material
      and bar.available > 0
      and price_list.has(bar)
      and times_listed(on_sale, bar) <= times_listed(price_list, bar)
  })
    and (every listed in price_list {
      listed.material != material
        or listed.available == 0
        or times_listed(on_sale, listed) == times_listed(price_list, listed)
        or is_superseded(listed, on_sale)
    })
    and is_in_order(on_sale)
}

pub spec fn times_listed(rows: [Listing], row: Listing) -> Int { rows.count(it => it == row) }

pub spec fn is_superseded(listed: Listing, on_sale: [Listing]) -> Bool {
  any bar in on_sale {
    bar.length == listed.length and bar.price <= listed.price and bar.available == 1_000_000_000
  }
}

// The longest bars come first, and of those, the cheapest.
pub spec fn is_in_order(on_sale: [Listing]) -> Bool {
  every i in 0..on_sale.size {
    every j in 0..i {
      on_sale[j].length > on_sale[i].length
        or (on_sale[j].length == on_sale[i].length and on_sale[j].price <= on_sale[i].price)
    }
  }
}

pub fn bars_on_sale(price_list: [Listing], material: Material) -> List<Listing> {
  claim is_on_sale(result, price_list, material)

  // A list that sets no limits has each length on sale just once.
  claim if every listed in price_list { listed.available == 1_000_000_000 } {
    every i in 0..result.size {
      every j in 0..i { result[j].length > result[i].length }
    }
  }

  var in_stock = price_list.filter(listed => listed.material == material and listed.available > 0)
  in_stock.sort_by(bar => (-bar.length.units, bar.price.units, -bar.available))

  var on_sale = List<Listing>()
  for bar in in_stock {
    if on_sale.last() is some(last) and last.length == bar.length and last.available == plenty {
      continue
    }

    on_sale.push(bar)
  }

  on_sale
}

// `rows` has the rack's rows, and then a row of full bars for each bar on sale.
pub spec fn is_supply(rows: [Stock], rack: [Stock], on_sale: [Listing]) -> Bool {
  rows.size == rack.size + on_sale.size and rows[..rack.size] == rack and every at, bar in on_sale {
    rows[rack.size + at]
      == Stock { material: bar.material, kind: :bar, length: bar.length, count: bar.available }
  }
}

// All that a plan can cut from.
pub fn supply(rack: [Stock], on_sale: [Listing]) -> List<Stock> {
  claim is_supply(result, rack, on_sale)

  rack + on_sale.map(bar => Stock {
    material: bar.material,
    kind: :bar,
    length: bar.length,
    count: bar.available,
  })
}
