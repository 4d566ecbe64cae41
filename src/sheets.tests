import csv

test "orders are read by their columns' names, without the spaces around cells" {
  expect read_orders("label,quantity,length,material\r\n\"leg, front\", 4, 720.5, oak 40x40\r\n")
    == [Order { material: "oak 40x40", length: 720.5, quantity: 4, label: "leg, front" }]
}

test "orders need no labels" {
  expect read_orders("material,length,quantity\noak,720,4\n")
    == [Order { material: "oak", length: 720, quantity: 4 }]
}

test "the rack has full bars and offcuts" {
  expect read_rack("material,kind,length,count\noak,bar,3000,5\noak,offcut,412.25,0\n") == [
    Stock { material: "oak", kind: :bar, length: 3000, count: 5 },
    Stock { material: "oak", kind: :offcut, length: 412.25, count: 0 },
  ]
}

test "a length is refused, and not rounded, if it can't be held exactly" {
  length = each("0", "-5", "1.005", "1000000.01", "long", "")
  expect read_orders("material,length,quantity\noak,{length},1\n") fails csv.RecordError {
    column: "length",
    line: 2,
    ..,
  }
}

test "a count has to be a whole number that isn't negative" {
  count = each("-1", "1.5", "1000000001", "")
  expect read_rack("material,kind,length,count\noak,bar,3000,{count}\n") fails csv.RecordError {
    column: "count",
    line: 2,
    ..,
  }
}

test "a name that's only spaces, of any kind, is refused" {
  name = each(" ", "\" \"", "\u{a0}", "\u{3000} \u{a0}")
  expect read_orders("material,length,quantity\n{name},720,4\n") fails csv.RecordError {
    column: "material",
    ..,
  }
}

expect read_rack("material,kind,length,count\noak,plank,3000,1\n") fails csv.RecordError {
  column: "kind",
  ..,
}

expect read_rack("material,kind,length,count\n\"oak\nash\",bar,3000,1\n") fails LineBreak {
  line: 2,
}

expect read_rack("material,kind,length,count\n\"oak\tash\",bar,3000,1\n") fails csv.RecordError {
  column: "material",
  ..,
}

// Spaces around a name are dropped as it's first read, so no rack has them.
test "a rack that's written reads back the same" (rack: List<Stock>) {
  named = rack.map(stock => Stock { ..stock, material: "\"{stock.material}, 2\"" })
  expect read_rack(write_rack(named)) == named
}

test "the price list is read as the rack is" {
  expect read_price_list(
    "price,supplier,material,length\r\n 24.5 ,A, oak ,6000.25\r\n1000000,B,ash,1\r\n"
  )
    == [
      Listing { material: "oak", length: 6000.25, price: 24.50 },
      Listing { material: "ash", length: 1, price: 1_000_000 },
    ]
}

test "a price is refused, and not rounded, if it's out of range or can't be held exactly" {
  price = each("0", "-5", "24.505", "1000000.01", "free", "")
  expect read_price_list("material,length,price\noak,6000,{price}\n") fails csv.RecordError {
    column: "price",
    line: 2,
    ..,
  }
}

fn available_in(sheet: Str) -> List<Int> { read_price_list(sheet).map(row => row.available) }

test "a row has 1,000,000,000 bars available, unless it says otherwise" {
  expect available_in("material,length,price\noak,1,1\n") == [1_000_000_000]
  rows = "oak,1,1,0\noak,1,1, 7 \noak,1,1,\noak,1,1, \noak,1,1,1000000000\n"
  expect available_in("material,length,price,available\n{rows}")
    == [0, 7, 1_000_000_000, 1_000_000_000, 1_000_000_000]
}

test "what's available has to be a whole number from 0 to 1,000,000,000" {
  cell = each("-1", "2.5", "1000000001", "99999999999999999999", "lots", "none", "-")
  expect read_price_list(
    "material,length,price,available\noak,1,1,{cell}\n"
  ) fails csv.RecordError { column: "available", line: 2, .. }
}

type Sheet = orders | rack | price_list

table headings_and_row(sheet: Sheet) -> Str {
  :orders     => "material,length,quantity,label\noak,900,2,rail"
  :rack       => "material,kind,length,count\noak,bar,3000,5"
  :price_list => "material,length,price,available\noak,3000,9.50,4"
}

// How many rows are read, or why none are.
fn outcome(sheet: Sheet, text: Str) -> Text {
  rows = match sheet {
    :orders => read_orders(text).size
    :rack => read_rack(text).size
    :price_list => read_price_list(text).size
  } catch e {
    return "{e}"
  }

  "{rows} rows"
}

table Note      | cell: Str        | is_on_one_line: Bool {
  plain         | "rail"           | true
  empty         | ""               | true
  quoted        | "\"2\"\", top\"" | true
  ditto         | "\""             | false
  opened        | "\"top"          | false
  two_lines     | "\"a\nb\""       | false
  windows_lines | "\"a\r\nb\""     | false
  old_mac_lines | "\"a\rb\""       | false
}

// Each line has a note at either end, in columns that are ignored. The first line is the heading.
test "every line is read as a row, or else the first cell that runs over its line is named" (
  sheet: Sheet,
  notes: List<(Note, Bool)>,
  line_ending_is_crlf: Bool,
) {
  if notes.is_empty() { return }
  lines = headings_and_row(sheet).lines()
  var text = ""
  for at, (note, comes_first) in notes {
    line = lines[min(at, 1)]
    text.add(if comes_first { "{note.cell},{line}," } else { ",{line},{note.cell}" })
    text.add(if line_ending_is_crlf { "\r\n" } else { "\n" })
  }

  expect outcome(sheet, text) == match notes.find_where(((note, _)) => not note.is_on_one_line) {
    some(at) => "a cell has a line break in it, or a quote that isn't closed, on line {at + 1}"
    none => "{notes.size - 1} rows"
  }
}

test "blank lines count toward the number of a line that's refused" {
  start = "\u{feff}\"material\",length,quantity,label\r\n\r\n\n"
  expect read_orders("{start}oak,1,1,\"\n\"\n") fails LineBreak { line: 4 }
  expect read_orders("{start}oak,1,1,2\" wide\n") fails csv.ParseError {
    line: 4,
    kind: :bare_quote,
  }
}

// Each bit of `capitals` is for one letter.
fn with_capitals(name: Str, capitals: u64) -> Text {
  var text = ""
  for at, letter in name.char_list() {
    text.add(if ((capitals >> at) & 1) == 1 { "{letter}".upper_ascii() } else { "{letter}" })
  }

  text
}

test "a file is read the same, whatever the capitals in its headings" (capitals: u64) {
  sheets = Sheet.all.map(sheet => copy headings_and_row(sheet))
  typed = sheets.map(text => "{with_capitals(text.lines()[0], capitals)}\n{text.lines()[1]}")
  expect read_orders(typed[0]) == read_orders(sheets[0])
  expect read_rack(typed[1]) == read_rack(sheets[1])
  expect read_price_list(typed[2]) == read_price_list(sheets[2])
}

test "a second heading for any column is refused, however it's typed" (
  sheet: Sheet,
  capitals: u64,
  is_spaced: Bool,
  has_row: Bool,
) {
  lines = headings_and_row(sheet).lines()
  for at, name in lines[0].split(',').list() {
    again = (if is_spaced { " " } else { "" }) + with_capitals(name, capitals)
    row = if has_row { "{lines[1]},{lines[1].split(',').list()[at]}\n" } else { "" }
    expect outcome(sheet, "{lines[0]},{again}\n{row}")
      == "two columns have the same name, on line 1"
  }
}

test "the heading may come after a byte-order mark and blank lines, and other columns are ignored" {
  expect read_orders("\u{feff}\n\r\n\"Material\",Length,Quantity,note,Note\noak,720,4,a,b\n")
    == [Order { material: "oak", length: 720, quantity: 4 }]
}
