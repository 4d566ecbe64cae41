// All that a plan can cut from, as numbered rows. The rack's rows come first, and then there's a
// row of full bars for each listing on sale. Other modules ask this one which is which.
import ./job { Count, Listing, Millimetres, Stock }

pub type Supply { pub readonly rows: List<Stock>, rack_size: Size }
  claim @rack_size <= @rows.size

pub fn Supply.new(rack: [Stock], on_sale: [Listing]) -> Supply {
  claim is_supply(result, rack, on_sale)

  Supply { rows: rack + as_stock(on_sale), rack_size: rack.size }
}

pub fn as_stock(on_sale: [Listing]) -> List<Stock> {
  claim is_stock_for(result, on_sale)

  on_sale.map(bar => Stock {
    material: bar.material,
    kind: :bar,
    length: bar.length,
    count: bar.available,
  })
}

pub fn Supply.is_bought(self, row: Size) -> Bool { row >= @rack_size }

// The position of the row's listing among those on sale, or none if it's a row of the rack.
pub fn Supply.sale_position(self, row: Size) -> Size? {
  if @is_bought(row) { row - @rack_size } else { none }
}

pub fn Supply.sale_row(self, position: Size) -> Size { @rack_size + position }

// These two divide a list that has an item for each row.
pub fn Supply.rack_part<T>(self, by_row: [T]) -> [T] { by_row[..@rack_size] }

pub fn Supply.sale_part<T>(self, by_row: [T]) -> [T] { by_row[@rack_size..] }

// Whether the rack has a bar or an offcut left of at least this length.
pub fn Supply.rack_holds(self, length: Millimetres, unused: [Count]) -> Bool {
  claim result
    == not every row, stock in @rows[..@rack_size] { unused.get(row) == 0 or stock.length < length }

  for row, stock in @rack_part(@rows) {
    if unused[row] > 0 and stock.length >= length { return true }
  }

  false
}

// Claims use the terms below, which share no code with the methods.
pub spec fn is_supply(supply: Supply, rack: [Stock], on_sale: [Listing]) -> Bool {
  supply.rack_size == rack.size
    and supply.rows.size == rack.size + on_sale.size
    and supply.rows[..rack.size] == rack
    and every at, bar in on_sale { is_stock_of(supply.rows[rack.size + at], bar) }
}

pub spec fn is_stock_for(rows: [Stock], on_sale: [Listing]) -> Bool {
  rows.size == on_sale.size and every at, bar in on_sale { is_stock_of(rows[at], bar) }
}

spec fn is_stock_of(stock: Stock, bar: Listing) -> Bool {
  stock == Stock { material: bar.material, kind: :bar, length: bar.length, count: bar.available }
}

pub spec fn is_rack_row(supply: Supply, row: Int) -> Bool { row < supply.rack_size }

pub spec fn row_of_listing(supply: Supply, position: Int) -> Int { supply.rack_size + position }

pub spec fn listing_of_row(supply: Supply, on_sale: [Listing], row: Int) -> Listing? {
  if is_rack_row(supply, row) { none } else { on_sale.get(row - supply.rack_size) }
}
