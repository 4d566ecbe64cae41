// The CSV files: the orders, the rack and the price list.
import csv
import ./job { Count, Length, Listing, Material, Order, Price, Stock }

pub fn read_orders(text: Str) -> List<Order> {
  csv.decode<Order>(text, ',', csv.RecordOptions { allow_missing: ["label"], trim_cells: true })
}

pub fn read_rack(text: Str) -> List<Stock> {
  csv.decode<Stock>(text, ',', csv.RecordOptions { trim_cells: true })
}

// A Listing as it's written, where `available` may be left empty.
data PriceRow { material: Material, length: Length, price: Price, available: Count? }

PriceRow is csv.Csv

pub fn read_price_list(text: Str) -> List<Listing> {
  options = csv.RecordOptions { allow_missing: ["available"], trim_cells: true }
  csv.decode<PriceRow>(text, ',', options).map(row => Listing {
    material: row.material,
    length: row.length,
    price: row.price,
    available: row.available else job.plenty,
  })
}

pub fn write_rack(rack: [Stock]) -> Text {
  var sheet = csv.Writer.for_programs(',', line_ending: :lf)
  sheet.write_header<Stock>()
  for stock in rack {
    sheet.write_row([stock.material, stock.kind.name, job.plain(stock.length), "{stock.count}"])
  }

  sheet.take_text()
}
