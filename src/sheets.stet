// The two CSV files: the orders and the rack.
import csv
import ./job { Order, Stock }

pub fn read_orders(text: Str) -> List<Order> {
  csv.decode<Order>(text, ',', csv.RecordOptions { allow_missing: ["label"], trim_cells: true })
}

pub fn read_rack(text: Str) -> List<Stock> {
  csv.decode<Stock>(text, ',', csv.RecordOptions { trim_cells: true })
}
