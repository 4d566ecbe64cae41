// What the price list has on sale.
import ./job { Listing, Material, Stock }

// `on_sale` has each of the material's lengths once, at its lowest price, with the longest first.
// Rows that are sold out don't count.
pub spec fn is_on_sale(on_sale: [Listing], price_list: [Listing], material: Material) -> Bool {
  (every bar in on_sale {
    bar.material == material and bar.available > 0 and price_list.has(bar)
  })
    and (every listed in price_list {
      listed.material != material
        or listed.available == 0
        or any bar in on_sale { bar.length == listed.length and bar.price <= listed.price }
    })
    and is_longest_first(on_sale)
}

pub spec fn is_longest_first(on_sale: [Listing]) -> Bool {
  every i in 0..on_sale.size {
    every j in 0..i { on_sale[j].length > on_sale[i].length }
  }
}

pub fn bars_on_sale(price_list: [Listing], material: Material) -> List<Listing> {
  claim is_on_sale(result, price_list, material)

  var on_sale = price_list.filter(listed => listed.material == material and listed.available > 0)
  on_sale.sort_by(bar => (-bar.length.units, bar.price.units))
  on_sale.dedup_by(bar => bar.length)
  on_sale
}

// `rows` has the rack's rows, and then a row of full bars for each bar on sale.
pub spec fn is_supply(rows: [Stock], rack: [Stock], on_sale: [Listing]) -> Bool {
  rows.size == rack.size + on_sale.size and rows[..rack.size] == rack and every at, bar in on_sale {
    rows[rack.size + at]
      == Stock { material: bar.material, kind: :bar, length: bar.length, count: bar.available }
  }
}

// All that a plan can cut from.
pub fn supply(rack: [Stock], on_sale: [Listing]) -> List<Stock> {
  claim is_supply(result, rack, on_sale)

  rack + on_sale.map(bar => Stock {
    material: bar.material,
    kind: :bar,
    length: bar.length,
    count: bar.available,
  })
}
