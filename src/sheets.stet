// The CSV files: the orders, the rack and the price list.
import csv
import ./job { Listing, Order, Stock }

pub fn read_orders(text: Str) -> List<Order> {
  csv.decode<Order>(text, ',', csv.RecordOptions { allow_missing: ["label"], trim_cells: true })
}

pub fn read_rack(text: Str) -> List<Stock> {
  csv.decode<Stock>(text, ',', csv.RecordOptions { trim_cells: true })
}

pub fn read_price_list(text: Str) -> List<Listing> {
  csv.decode<Listing>(text, ',', csv.RecordOptions { trim_cells: true })
}

pub fn write_rack(rack: [Stock]) -> Text {
  var sheet = csv.Writer.for_programs(',', line_ending: :lf)
  sheet.write_header<Stock>()
  for stock in rack {
    sheet.write_row([stock.material, stock.kind.name, job.plain(stock.length), "{stock.count}"])
  }

  sheet.take_text()
}
