// How the files are read, and which are refused as bad input.
import server/scenarios { CommandResult, run_command }
import ../main { refusal, with_files, with_price_list, with_sheets }

test "a byte-order mark, a blank line and an order for no pieces are passed over" with scenarios {
  orders = "\u{feff}material,length,quantity\n\noak,250,4\noak,9000,0\n"
  rack = "material,kind,length,count\noak,bar,3000,1\noak,offcut,1000,1\n"
  page = """
    SAW LIST

    oak
      Planned by the old module: cost 500 from 1 bar (the search: cost 500 from 1 bar)
      Take 1 offcut of 1000, and cut into:
        4 x 250
        blade 0, nothing left

    UPDATED RACK
    material,kind,length,count
    oak,bar,3000,1

    """
  with_files(orders, rack, () => {
    expect run_command("orders rack --kerf 0") == CommandResult { stdout: page }
  })
}

test "capitals don't matter in headings, but do in cells" with scenarios {
  page = """
    SAW LIST

    Oak
      Planned by the old module: cost 2103 from 1 bar (the search: cost 2103 from 1 bar)
      Take 1 bar of 2400, and cut into:
        2 x 900  rail, 2" wide
        blade 6, save 594

    UPDATED RACK
    material,kind,length,count
    Oak,bar,2400,1
    Oak,offcut,594,1
    oak,bar,1900,1

    """
  orders = "Material,LENGTH,Quantity,Label\r\nOak,900,2,\"rail, 2\"\" wide\"\r\n"
  rack = "MATERIAL,Kind,Length,Count\r\nOak,bar,2400,2\r\noak,bar,1900,1\r\n"
  with_files(orders, rack, () => {
    expect run_command("orders rack") == CommandResult { stdout: page }
  })
}

test "a heading Available sets a limit, and two headings for it are refused" with scenarios {
  page = """
    SAW LIST

    oak
      Planned by the old module: cost 1000 from 1 bar, 5.00 to pay, 1800 short (the search: cost 1000 from 1 bar, 5.00 to pay, 1800 short)
      Buy 1 bar of 1000, and cut into:
        1 x 900  rail
        blade 3, scrap 97

    TO BUY
      oak: 1 x 1000 at 5.00 = 5.00
      total 5.00

    SHORT
      oak: 2 x 900  rail

    UPDATED RACK
    material,kind,length,count

    """
  with_price_list("oak,900,3,rail\n", "", "material,length,price,Available\noak,1000,5,1\n", () => {
    expect run_command("orders rack --buy prices") == CommandResult { exit_code: 1, stdout: page }

    scenarios.write_file("prices", "material,length,price,available,Available\noak,1000,5,3,1\n")
    expect run_command("orders rack --buy prices")
      == refusal("prices: two columns have the same name, on line 1")
  })
}

test "the price list is read like the rack, its lowest price counts, and money is exact"
    with scenarios {
  orders = "tube,5000,1,mast\ntube,2800.5,3,arm\nwire,997.5,1000000000,pin\n"
  prices = """
    price,supplier,material,length
    999999.99,A,wire,1000
    15,A,tube,3000
    13.95,B,tube,3000
    30,A, tube ,5200
    14.5,C,tube,3000.00
    5,A,zinc,2000

    """
  page = """
    SAW LIST

    tube
      Planned by the old module: cost 14200 from 4 bars, 71.85 to pay (the search: cost 14200 from 4 bars, 71.85 to pay)
      Buy 1 bar of 5200, and cut into:
        1 x 5000  mast
        blade 2.5, scrap 197.5
      Buy 3 bars of 3000, and cut each into:
        1 x 2800.5  arm
        blade 2.5, scrap 197

    wire
      Planned by the old module: cost 1000000000000 from 1000000000 bars, 999999990000000.00 to pay (the search: cost 1000000000000 from 1000000000 bars, 999999990000000.00 to pay)
      Buy 1000000000 bars of 1000, and cut each into:
        1 x 997.5  pin
        blade 2.5, nothing left

    TO BUY
      tube: 1 x 5200 at 30.00 = 30.00
      tube: 3 x 3000 at 13.95 = 41.85
      wire: 1000000000 x 1000 at 999999.99 = 999999990000000.00
      total 999999990000071.85

    UPDATED RACK
    material,kind,length,count

    """
  with_price_list(orders, "", prices, () => {
    expect run_command("orders rack --buy prices --kerf 2.5") == CommandResult { stdout: page }
  })
}

test "bad input is named, and nothing is planned" with scenarios {
  with_sheets("oak,450,2,\n", "oak,bar,1000,1\noak,bar,0,1\n", () => {
    expect run_command("orders rack")
      == refusal("rack: length: must be above 0 and at most 1000000, on line 3")
    expect run_command("orders gone") == refusal("gone: no such file or folder")
    expect run_command("orders rack --kerf -1").exit_code == 2
  })
}

test "a kind that's neither bar nor offcut is refused, with its line" with scenarios {
  with_sheets("oak,900,2,rail\n", "oak,bar,3000,1\noak,plank,3000,1\n", () => {
    expect run_command("orders rack")
      == refusal("rack: kind: must be one of the allowed values (bar, offcut), on line 3")
  })
}

test "ditto marks are refused, and don't make the rows between them vanish" with scenarios {
  with_sheets("oak,900,2,rail\n", "oak,bar,6000,5\n", () => {
    orders = "oak,900,2,rail\noak,800,2,\"\noak,700,2,post\noak,600,2,\"\n"
    scenarios.write_file("noted", "material,length,quantity,note\n{orders}")
    rack = "oak,bar,6000,5,A1\noak,offcut,1200,1,\"\noak,offcut,700,1,\"\n"
    scenarios.write_file("binned", "material,kind,length,count,bin\n{rack}")

    why = "a cell has a line break in it, or a quote that isn't closed, on line 3"
    expect run_command("noted rack") == refusal("noted: {why}")
    expect run_command("orders binned") == refusal("binned: {why}")
  })
}

test "a missing or bad price list is bad input, even if nothing needs buying" with scenarios {
  rack = each("steel,bar,6000,1\n", "")
  prices = "material,length,price\nsteel,6000,24.50\nsteel,3000,0\n"
  with_price_list("steel,2500,1,rail\n", rack, prices, () => {
    expect run_command("orders rack --buy prices")
      == refusal("prices: price: must be above 0 and at most 1000000, on line 3")
    expect run_command("orders rack --buy gone") == refusal("gone: no such file or folder")

    scenarios.write_file("prices", "material,length,price\nsteel,6000,24.505\n")
    expect run_command("orders rack --buy prices")
      == refusal("prices: price: must be a number with at most 2 decimal places, on line 2")
  })
}

test "a bad number of bars available is bad input, even if nothing needs buying" with scenarios {
  rack = each("steel,bar,6000,1\n", "")
  (cell, why) = each(("-1", "must be from 0 to 1000000000"), ("2.5", "must be a whole number"))
  prices = "material,length,price,available\nsteel,6000,24.50,{cell}\n"
  with_price_list("steel,2500,1,rail\n", rack, prices, () => {
    expect run_command("orders rack --buy prices") == refusal("prices: available: {why}, on line 2")
  })
}
