// The CSV files: the orders, the rack and the price list.
import csv
import ./job { Count, Length, Listing, Material, Order, Price, Stock }

pub data LineBreak { line: Int }

pub LineBreak is Shown {
  fn text(self) -> Text {
    "a cell has a line break in it, or a quote that isn't closed, on line {@line}"
  }
}

// CSV lets a quoted cell run over several lines, so two ditto marks would swallow the rows between
// them. Each line therefore has to be a whole row by itself.
fn check_lines(text: Str) {
  for at, line in text.lines() {
    rows = csv.rows(line, ',') catch e {
      if e.kind == :unclosed_quote { fail LineBreak { line: at + 1 } }
      fail csv.ParseError { ..e, line: at + 1 }
    }

    if rows.any(row => row.any(cell => cell.has('\r'))) { fail LineBreak { line: at + 1 } }
  }
}

const blanks = ascii_set(" \t")

// Rewrites each heading that stands for one of the columns as that column's own name.
fn with_usual_headings(text: Str, columns: [Text]) -> Text {
  var sheet = csv.reader(text, ','), changes = List<csv.Change>()
  if not sheet.next() { return text }
  for at, heading in sheet.row {
    name = heading.trim_chars(blanks).lower_ascii()
    if columns.has(name) { changes.push(:set(sheet.row_number, at, name)) }
  }

  csv.with_changes(text, csv.Writer.for_programs(','), changes)
}

fn read_rows<T: csv.Csv + Owned>(text: Str, optional_columns: [Str] = []) -> List<T> {
  check_lines(text)
  options = csv.RecordOptions { allow_missing: optional_columns, trim_cells: true }
  csv.decode<T>(with_usual_headings(text, csv.column_names<T>()), ',', options)
}

pub fn read_orders(text: Str) -> List<Order> { read_rows<Order>(text, ["label"]) }

pub fn read_rack(text: Str) -> List<Stock> { read_rows<Stock>(text) }

// A Listing as it's written, where `available` may be left empty.
data PriceRow { material: Material, length: Length, price: Price, available: Count? }

PriceRow is csv.Csv

pub fn read_price_list(text: Str) -> List<Listing> {
  read_rows<PriceRow>(text, ["available"]).map(row => Listing {
    material: row.material,
    length: row.length,
    price: row.price,
    available: row.available else job.plenty,
  })
}

pub fn write_rack(rack: [Stock]) -> Text {
  var sheet = csv.Writer.for_programs(',', line_ending: :lf)
  sheet.write_header<Stock>()
  for stock in rack {
    sheet.write_row([stock.material, stock.kind.name, job.plain(stock.length), "{stock.count}"])
  }

  sheet.take_text()
}
