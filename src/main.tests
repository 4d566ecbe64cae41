// These tests run the real main, with the real Python, on a simulated machine.
import server/scenarios { CommandResult, run_command }
import ./old_module { OldModule }
import ./samples { pattern }

fn with_sheets(orders: Str, rack: Str, scene: fn()) {
  orders_sheet = "material,length,quantity,label\n{orders}"
  rack_sheet = "material,kind,length,count\n{rack}"
  scenarios.run(
    main,
    autostart: false,
    files: [("orders", orders_sheet), ("rack", rack_sheet)],
    scene,
  )
}

test "the saw list, the shortages and the updated rack are printed" with scenarios {
  orders = "oak,720.5,8,leg\nbrass,90,1,\noak,800,1,\"top\trail\"\n"
  rack = "ash,bar,2000,1\noak,bar,3000,5\noak,offcut,1200,1\n"
  page = """
    SAW LIST

    oak
      Planned by the search: cost 6361.75 from 3 bars (the old module: cost 6401.5 from 3 bars)
      Take 1 offcut of 1200, and cut into:
        1 x 720.5  leg
        blade 3, save 476.5
      Take 1 bar of 3000, and cut into:
        4 x 720.5  leg
        blade 12, scrap 106
      Take 1 bar of 3000, and cut into:
        1 x 800  top\u{fffd}rail
        3 x 720.5  leg
        blade 12, scrap 26.5

    SHORT
      brass: 1 x 90

    UPDATED RACK
    material,kind,length,count
    oak,bar,3000,3
    oak,offcut,476.5,1
    ash,bar,2000,1

    """
  with_sheets(orders, rack, () => {
    expect run_command("orders rack") == CommandResult { exit_code: 1, stdout: page }
  })
}

test "the search's plan is printed when it's cheaper" with scenarios {
  page = """
    SAW LIST

    oak
      Planned by the search: cost 2012 from 2 bars (the old module: cost 2666.5 from 3 bars)
      Take 2 bars of 1006, and cut each into:
        1 x 400  side
        2 x 300  rung
        blade 6, nothing left

    UPDATED RACK
    material,kind,length,count
    oak,bar,1006,1

    """
  with_sheets("oak,300,4,rung\noak,400,2,side\n", "oak,bar,1006,3\n", () => {
    expect run_command("orders rack") == CommandResult { stdout: page }
  })
}

test "a wrong plan from the old module is reported, and isn't printed" with scenarios {
  OldModule.longest_first.answer_next(:ok([pattern(0, 1, [(0, 2)])]))
  with_sheets("oak,500,2,\n", "oak,bar,1000,2\n", () => {
    ran = run_command("orders rack")
    expect ran.exit_code == 0 and ran.stdout.contains("from 2 bars (the old module: rejected)")
    expect ran.stderr
      == "cutbars: the old module's plan for oak was rejected: a bar is too short for its pieces\n"
  })
}

test "nothing is printed if the old module loses an order" with scenarios {
  OldModule.group_by_material.answer_next(:ok([]))
  with_sheets("oak,500,2,\n", "", () => {
    expect run_command("orders rack") == CommandResult {
      exit_code: 3,
      stderr: "cutbars: the old module grouped the orders wrongly\n",
    }
  })
}

test "nothing is printed if the old module gives no grouping" with scenarios {
  OldModule.group_by_material.answer_next(:malformed)
  with_sheets("oak,500,2,\n", "", () => {
    expect run_command("orders rack")
      == CommandResult { exit_code: 3, stderr: "cutbars: the old module didn't group the orders\n" }
  })
}

test "if the old module gives no plan, that's reported and the search's is printed" with scenarios {
  OldModule.longest_first.answer_next(:malformed)
  with_sheets("oak,500,1,\n", "oak,bar,600,1\n", () => {
    ran = run_command("orders rack")
    expect ran.exit_code == 0
    expect ran.stdout.contains("by the search: cost 600 from 1 bar (the old module: rejected)\n")
    expect ran.stderr
      == "cutbars: the old module's plan for oak was rejected: it gave no usable answer\n"
  })
}

test "the blade's width and the length to keep are options" with scenarios {
  with_sheets("oak,450,2,\n", "oak,bar,1000,1\n", () => {
    expect run_command("orders rack --kerf 0.5 --keep 99").stdout.contains("blade 1, save 99\n")
    expect run_command("orders rack --kerf 100").stdout.contains("blade 100, nothing left\n")
    expect run_command("orders rack").exit_code == 0
  })
}

test "with no orders, the rack is printed as it was" with scenarios {
  with_sheets("", "oak,bar,1000,1\n", () => {
    expect run_command("orders rack") == CommandResult {
      stdout: "SAW LIST\n\nUPDATED RACK\nmaterial,kind,length,count\noak,bar,1000,1\n",
    }
  })
}

fn refusal(message: Str) -> CommandResult {
  CommandResult { exit_code: 2, stderr: "cutbars: {message}\n" }
}

test "bad input is named, and nothing is planned" with scenarios {
  with_sheets("oak,450,2,\n", "oak,bar,1000,1\noak,bar,0,1\n", () => {
    expect run_command("orders rack")
      == refusal("rack: length: must be above 0 and at most 1000000, on line 3")
    expect run_command("orders gone") == refusal("gone: no such file or folder")
    expect run_command("orders rack --kerf -1").exit_code == 2
  })
}

fn with_price_list(orders: Str, rack: Str, prices: Str, scene: fn()) {
  with_sheets(orders, rack, () => {
    scenarios.write_file("prices", prices)
    scene()
  })
}

test "bars are bought for what the rack can't give, and their remainders are saved" with scenarios {
  orders = "steel,2500,6,rail\n"
  prices = "material,length,price\nsteel,6000,24.5\n"
  page = """
    SAW LIST

    steel
      Planned by the old module: cost 16509 from 3 bars, 49.00 to pay (the search: cost 16509 from 3 bars, 49.00 to pay)
      Take 1 bar of 6000, and cut into:
        2 x 2500  rail
        blade 6, save 994
      Buy 2 bars of 6000, and cut each into:
        2 x 2500  rail
        blade 6, save 994

    TO BUY
      steel: 2 x 6000 at 24.50 = 49.00
      total 49.00

    UPDATED RACK
    material,kind,length,count
    steel,offcut,994,3
    brass,offcut,400,1

    """
  with_price_list(orders, "steel,bar,6000,1\nbrass,offcut,400,1\n", prices, () => {
    expect run_command("orders rack --buy prices") == CommandResult { stdout: page }
  })
}

test "less to pay comes before a lower cost" with scenarios {
  orders = "pine,1400,2,slat\n"
  prices = "material,length,price\npine,3000,14.00\npine,4200,12.60\n"
  page = """
    SAW LIST

    pine
      Planned by the search: cost 3503 from 1 bar, 12.60 to pay (the old module: cost 3000 from 1 bar, 14.00 to pay)
      Buy 1 bar of 4200, and cut into:
        2 x 1400  slat
        blade 6, save 1394

    TO BUY
      pine: 1 x 4200 at 12.60 = 12.60
      total 12.60

    UPDATED RACK
    material,kind,length,count
    pine,offcut,1394,1

    """
  with_price_list(orders, "", prices, () => {
    expect run_command("orders rack --buy prices") == CommandResult { stdout: page }
  })
}

test "the search plans the rack and the bars on sale together" with scenarios {
  orders = "steel,3200,1,beam\nsteel,2700,1,post\nsteel,2400,2,rail\n"
  prices = "material,length,price\nsteel,6000,24.50\n"
  page = """
    SAW LIST

    steel
      Planned by the search: cost 8500 from 2 bars, 24.50 to pay (the old module: cost 11356 from 3 bars, 49.00 to pay)
      Take 1 offcut of 5000, and cut into:
        2 x 2400  rail
        blade 6, scrap 194
      Buy 1 bar of 6000, and cut into:
        1 x 3200  beam
        1 x 2700  post
        blade 6, scrap 94

    TO BUY
      steel: 1 x 6000 at 24.50 = 24.50
      total 24.50

    UPDATED RACK
    material,kind,length,count

    """
  with_price_list(orders, "steel,offcut,5000,1\n", prices, () => {
    expect run_command("orders rack --buy prices") == CommandResult { stdout: page }
  })
}

test "a piece stays short if it's too long for what's on sale, or its material isn't listed"
    with scenarios {
  orders = "steel,8000,1,ridge\nsteel,6500,1,beam\nsteel,3400,2,post\nbrass,250,2,handle\n"
  prices = "material,length,price\nsteel,6000,24.50\nBrass,1000,9\n"
  page = """
    SAW LIST

    steel
      Planned by the old module: cost 16154.5 from 3 bars, 49.00 to pay, 8000 short (the search: cost 16154.5 from 3 bars, 49.00 to pay, 8000 short)
      Take 1 bar of 7000, and cut into:
        1 x 6500  beam
        blade 3, save 497
      Buy 2 bars of 6000, and cut each into:
        1 x 3400  post
        blade 3, save 2597

    brass
      Planned by the old module: cost 200 from 1 bar, 250 short (the search: cost 200 from 1 bar, 250 short)
      Take 1 offcut of 400, and cut into:
        1 x 250  handle
        blade 3, scrap 147

    TO BUY
      steel: 2 x 6000 at 24.50 = 49.00
      total 49.00

    SHORT
      steel: 1 x 8000  ridge
      brass: 1 x 250  handle

    UPDATED RACK
    material,kind,length,count
    steel,offcut,497,1
    steel,offcut,2597,2

    """
  with_price_list(orders, "steel,bar,7000,1\nbrass,offcut,400,1\n", prices, () => {
    expect run_command("orders rack --buy prices") == CommandResult { exit_code: 1, stdout: page }
  })
}

test "nothing is bought if the cheaper plan for the rack cuts everything" with scenarios {
  orders = "oak,3200,1,beam\noak,2400,2,rail\n"
  prices = "material,length,price\noak,6000,0.01\n"
  page = """
    SAW LIST

    oak
      Planned by the search: cost 5800 from 2 bars (the old module: cost 4453 from 2 bars, 2400 short)
      Take 1 offcut of 5000, and cut into:
        2 x 2400  rail
        blade 6, scrap 194
      Take 1 bar of 3300, and cut into:
        1 x 3200  beam
        blade 3, scrap 97

    UPDATED RACK
    material,kind,length,count

    """
  with_price_list(orders, "oak,offcut,5000,1\noak,bar,3300,1\n", prices, () => {
    expect run_command("orders rack --buy prices") == CommandResult { stdout: page }
  })
}

test "the price list is read like the rack, its lowest price counts, and money is exact"
    with scenarios {
  orders = "tube,5000,1,mast\ntube,2800.5,3,arm\nwire,997.5,1000000000,pin\n"
  prices = """
    price,supplier,material,length
    999999.99,A,wire,1000
    15,A,tube,3000
    13.95,B,tube,3000
    30,A, tube ,5200
    14.5,C,tube,3000.00
    5,A,zinc,2000

    """
  page = """
    SAW LIST

    tube
      Planned by the old module: cost 14200 from 4 bars, 71.85 to pay (the search: cost 14200 from 4 bars, 71.85 to pay)
      Buy 1 bar of 5200, and cut into:
        1 x 5000  mast
        blade 2.5, scrap 197.5
      Buy 3 bars of 3000, and cut each into:
        1 x 2800.5  arm
        blade 2.5, scrap 197

    wire
      Planned by the old module: cost 1000000000000 from 1000000000 bars, 999999990000000.00 to pay (the search: cost 1000000000000 from 1000000000 bars, 999999990000000.00 to pay)
      Buy 1000000000 bars of 1000, and cut each into:
        1 x 997.5  pin
        blade 2.5, nothing left

    TO BUY
      tube: 1 x 5200 at 30.00 = 30.00
      tube: 3 x 3000 at 13.95 = 41.85
      wire: 1000000000 x 1000 at 999999.99 = 999999990000000.00
      total 999999990000071.85

    UPDATED RACK
    material,kind,length,count

    """
  with_price_list(orders, "", prices, () => {
    expect run_command("orders rack --buy prices --kerf 2.5") == CommandResult { stdout: page }
  })
}

test "a missing or bad price list is bad input, even if nothing needs buying" with scenarios {
  rack = each("steel,bar,6000,1\n", "")
  prices = "material,length,price\nsteel,6000,24.50\nsteel,3000,0\n"
  with_price_list("steel,2500,1,rail\n", rack, prices, () => {
    expect run_command("orders rack --buy prices")
      == refusal("prices: price: must be above 0 and at most 1000000, on line 3")
    expect run_command("orders rack --buy gone") == refusal("gone: no such file or folder")

    scenarios.write_file("prices", "material,length,price\nsteel,6000,24.505\n")
    expect run_command("orders rack --buy prices")
      == refusal("prices: price: must be a number with at most 2 decimal places, on line 2")
  })
}

test "no more bars are bought than are available, and the rest is short" with scenarios {
  prices = "material,length,price,available\nsteel,6000,24.50,1\n"
  page = """
    SAW LIST

    steel
      Planned by the old module: cost 11006 from 2 bars, 24.50 to pay, 5000 short (the search: cost 11006 from 2 bars, 24.50 to pay, 5000 short)
      Take 1 bar of 6000, and cut into:
        2 x 2500  rail
        blade 6, save 994
      Buy 1 bar of 6000, and cut into:
        2 x 2500  rail
        blade 6, save 994

    TO BUY
      steel: 1 x 6000 at 24.50 = 24.50
      total 24.50

    SHORT
      steel: 2 x 2500  rail

    UPDATED RACK
    material,kind,length,count
    steel,offcut,994,2

    """
  with_price_list("steel,2500,6,rail\n", "steel,bar,6000,1\n", prices, () => {
    expect run_command("orders rack --buy prices") == CommandResult { exit_code: 1, stdout: page }
  })
}

test "another length is bought when one runs out, and an empty cell means plenty" with scenarios {
  prices = "material,length,price,available\npine,3000,9.00,2\npine,4200,12.60,\n"
  page = """
    SAW LIST

    pine
      Planned by the old module: cost 9551.5 from 3 bars, 30.60 to pay (the search: cost 9551.5 from 3 bars, 30.60 to pay)
      Buy 2 bars of 3000, and cut each into:
        1 x 2900  stud
        blade 3, scrap 97
      Buy 1 bar of 4200, and cut into:
        1 x 2900  stud
        blade 3, save 1297

    TO BUY
      pine: 1 x 4200 at 12.60 = 12.60
      pine: 2 x 3000 at 9.00 = 18.00
      total 30.60

    UPDATED RACK
    material,kind,length,count
    pine,offcut,1297,1

    """
  with_price_list("pine,2900,3,stud\n", "", prices, () => {
    expect run_command("orders rack --buy prices") == CommandResult { stdout: page }
  })
}

test "a row that's sold out has no line in TO BUY" with scenarios {
  prices = "material,length,price,available\npine,3000,14.00,1000000000\npine,4200,12.60,0\n"
  page = """
    SAW LIST

    pine
      Planned by the old module: cost 3000 from 1 bar, 14.00 to pay (the search: cost 3000 from 1 bar, 14.00 to pay)
      Buy 1 bar of 3000, and cut into:
        2 x 1400  slat
        blade 6, scrap 194

    TO BUY
      pine: 1 x 3000 at 14.00 = 14.00
      total 14.00

    UPDATED RACK
    material,kind,length,count

    """
  with_price_list("pine,1400,2,slat\n", "", prices, () => {
    expect run_command("orders rack --buy prices") == CommandResult { stdout: page }
  })
}

test "if all is sold out, there's no TO BUY" with scenarios {
  prices = "material,length,price,available\nbrass,1000,5.90,0\n"
  page = """
    SAW LIST

    brass
      Planned by the old module: cost 200 from 1 bar, 250 short (the search: cost 200 from 1 bar, 250 short)
      Take 1 offcut of 400, and cut into:
        1 x 250  handle
        blade 3, scrap 147

    SHORT
      brass: 1 x 250  handle

    UPDATED RACK
    material,kind,length,count

    """
  with_price_list("brass,250,2,handle\n", "brass,offcut,400,1\n", prices, () => {
    expect run_command("orders rack --buy prices") == CommandResult { exit_code: 1, stdout: page }
  })
}

test "the plan that cuts more from the bars that are available is the cheaper" with scenarios {
  prices = "material,length,price,available\nsteel,6000,24.50,1\n"
  page = """
    SAW LIST

    steel
      Planned by the search: cost 6000 from 1 bar, 24.50 to pay, 3200 short (the old module: cost 4601.5 from 1 bar, 24.50 to pay, 5800 short)
      Buy 1 bar of 6000, and cut into:
        2 x 2900  post
        blade 6, scrap 194

    TO BUY
      steel: 1 x 6000 at 24.50 = 24.50
      total 24.50

    SHORT
      steel: 1 x 3200  beam

    UPDATED RACK
    material,kind,length,count

    """
  with_price_list("steel,3200,1,beam\nsteel,2900,2,post\n", "", prices, () => {
    expect run_command("orders rack --buy prices") == CommandResult { exit_code: 1, stdout: page }
  })
}

test "a length that's listed twice is bought at its lowest price" with scenarios {
  prices = "available,supplier,material,length,price\n10,A,tube,3000,15\n5,B,tube,3000,13.95\n"
  page = """
    SAW LIST

    tube
      Planned by the old module: cost 9000 from 3 bars, 41.85 to pay (the search: cost 9000 from 3 bars, 41.85 to pay)
      Buy 3 bars of 3000, and cut each into:
        1 x 2800  arm
        blade 3, scrap 197

    TO BUY
      tube: 3 x 3000 at 13.95 = 41.85
      total 41.85

    UPDATED RACK
    material,kind,length,count

    """
  with_price_list("tube,2800,3,arm\n", "", prices, () => {
    expect run_command("orders rack --buy prices") == CommandResult { stdout: page }
  })
}

test "when the cheaper row of a length runs out, the dearer is bought from" with scenarios {
  prices = "material,length,price,available\ntube,3000,15,10\ntube,3000,13.95,2\n"
  page = """
    SAW LIST

    tube
      Planned by the old module: cost 9000 from 3 bars, 42.90 to pay (the search: cost 9000 from 3 bars, 42.90 to pay)
      Buy 2 bars of 3000, and cut each into:
        1 x 2800  arm
        blade 3, scrap 197
      Buy 1 bar of 3000, and cut into:
        1 x 2800  arm
        blade 3, scrap 197

    TO BUY
      tube: 2 x 3000 at 13.95 = 27.90
      tube: 1 x 3000 at 15.00 = 15.00
      total 42.90

    UPDATED RACK
    material,kind,length,count

    """
  with_price_list("tube,2800,3,arm\n", "", prices, () => {
    expect run_command("orders rack --buy prices") == CommandResult { stdout: page }
  })
}

test "a bad number of bars available is bad input, even if nothing needs buying" with scenarios {
  rack = each("steel,bar,6000,1\n", "")
  (cell, why) = each(("-1", "must be from 0 to 1000000000"), ("2.5", "must be a whole number"))
  prices = "material,length,price,available\nsteel,6000,24.50,{cell}\n"
  with_price_list("steel,2500,1,rail\n", rack, prices, () => {
    expect run_command("orders rack --buy prices") == refusal("prices: available: {why}, on line 2")
  })
}

test "the help names the column for what's available" with scenarios {
  with_sheets("", "", () => { expect run_command("--help").stdout.contains("available") })
}

test "ditto marks are refused, and don't make the rows between them vanish" with scenarios {
  with_sheets("oak,900,2,rail\n", "oak,bar,6000,5\n", () => {
    orders = "oak,900,2,rail\noak,800,2,\"\noak,700,2,post\noak,600,2,\"\n"
    scenarios.write_file("noted", "material,length,quantity,note\n{orders}")
    rack = "oak,bar,6000,5,A1\noak,offcut,1200,1,\"\noak,offcut,700,1,\"\n"
    scenarios.write_file("binned", "material,kind,length,count,bin\n{rack}")

    why = "a cell has a line break in it, or a quote that isn't closed, on line 3"
    expect run_command("noted rack") == refusal("noted: {why}")
    expect run_command("orders binned") == refusal("binned: {why}")
  })
}

test "a heading Available sets a limit, and two headings for it are refused" with scenarios {
  page = """
    SAW LIST

    oak
      Planned by the old module: cost 1000 from 1 bar, 5.00 to pay, 1800 short (the search: cost 1000 from 1 bar, 5.00 to pay, 1800 short)
      Buy 1 bar of 1000, and cut into:
        1 x 900  rail
        blade 3, scrap 97

    TO BUY
      oak: 1 x 1000 at 5.00 = 5.00
      total 5.00

    SHORT
      oak: 2 x 900  rail

    UPDATED RACK
    material,kind,length,count

    """
  with_price_list("oak,900,3,rail\n", "", "material,length,price,Available\noak,1000,5,1\n", () => {
    expect run_command("orders rack --buy prices") == CommandResult { exit_code: 1, stdout: page }

    scenarios.write_file("prices", "material,length,price,available,Available\noak,1000,5,3,1\n")
    expect run_command("orders rack --buy prices")
      == refusal("prices: two columns have the same name, on line 1")
  })
}

test "capitals don't matter in headings, but do in cells" with scenarios {
  page = """
    SAW LIST

    Oak
      Planned by the old module: cost 2103 from 1 bar (the search: cost 2103 from 1 bar)
      Take 1 bar of 2400, and cut into:
        2 x 900  rail, 2" wide
        blade 6, save 594

    UPDATED RACK
    material,kind,length,count
    Oak,bar,2400,1
    Oak,offcut,594,1
    oak,bar,1900,1

    """
  orders = "Material,LENGTH,Quantity,Label\r\nOak,900,2,\"rail, 2\"\" wide\"\r\n"
  rack = "MATERIAL,Kind,Length,Count\r\nOak,bar,2400,2\r\noak,bar,1900,1\r\n"
  scenarios.run(main, autostart: false, files: [("orders", orders), ("rack", rack)], () => {
    expect run_command("orders rack") == CommandResult { stdout: page }
  })
}

test "a second price list is refused, and doesn't replace the first" with scenarios {
  with_price_list("oak,900,6,rail\n", "", "material,length,price\noak,1000,5\n", () => {
    scenarios.write_file("other", "material,length,price\noak,1000,9\n")
    expect run_command("orders rack --buy prices --buy other")
      == refusal("--buy can be given only once (see --help)")
  })
}

test "wherever and however it's named, a file is either read or refused" with scenarios {
  first = each("--buy gone", "--buy=gone")
  second = each("--buy prices", "--buy=prices", "prices")
  command = each(
    "{first} {second} orders rack",
    "{first} orders rack {second}",
    "orders {second} rack {first}",
    "orders rack {second} {first} {second}",
  )
  with_price_list("oak,900,6,rail\n", "", "material,length,price\noak,1000,5\n", () => {
    ran = run_command(command)
    expect ran.exit_code == 2 and ran.stdout == ""
  })
}

test "a later --kerf or --keep replaces an earlier one" with scenarios {
  with_sheets("oak,450,2,\n", "oak,bar,1000,1\n", () => {
    ran = run_command("orders rack --kerf 9 --keep 500 --kerf 0.5 --keep 99")
    expect ran.stdout.contains("blade 1, save 99\n")
  })
}

test "a batch of two lengths that just fits the rack is all cut" with scenarios {
  with_sheets("steel,1700,39,\nsteel,650,115,\n", "steel,bar,5000,29\n", () => {
    expect run_command("orders rack").exit_code == 0
  })
}

test "a batch of two lengths buys no more bars than it needs" with scenarios {
  (orders, rack) = ("steel,1700,390,\nsteel,650,1290,\n", "steel,bar,5000,290\n")
  with_price_list(orders, rack, "material,length,price\nsteel,4800,22.00\n", () => {
    ran = run_command("orders rack --buy prices")
    expect ran.exit_code == 0
    expect ran.stdout.contains("TO BUY\n  steel: 18 x 4800 at 22.00 = 396.00\n  total 396.00\n")
  })
}

test "a batch of two lengths that just fits the bars available is all cut" with scenarios {
  prices = "material,length,price,available\nsteel,4000,20,10\n"
  with_price_list("steel,1550,18,\nsteel,800,14,\n", "", prices, () => {
    expect run_command("orders rack --buy prices").exit_code == 0
  })
}

test "a bar in the rack stays whole if its piece fits what's left of a bought one" with scenarios {
  page = """
    SAW LIST

    steel
      Planned by the search: cost 10000 from 3 bars, 25.00 to pay (the old module: cost 11201.5 from 4 bars, 25.00 to pay)
      Take 2 bars of 2500, and cut each into:
        1 x 2400  rail
        blade 3, scrap 97
      Buy 1 bar of 5000, and cut into:
        2 x 2400  rail
        blade 6, scrap 194

    TO BUY
      steel: 1 x 5000 at 25.00 = 25.00
      total 25.00

    UPDATED RACK
    material,kind,length,count
    steel,bar,2500,1

    """
  prices = "material,length,price\nsteel,5000,25\n"
  with_price_list("steel,2400,4,rail\n", "steel,bar,2500,3\n", prices, () => {
    expect run_command("orders rack --buy prices") == CommandResult { stdout: page }
  })
}

test "no bar is bought for pieces that fit the remainders that the plan saves" with scenarios {
  prices = "material,length,price,available\ns,4000,141,4\ns,6000,141,1\ns,2000,8,\n"
  with_price_list("s,2850,3,\ns,250,2,\ns,3500,5,\n", "", prices, () => {
    ran = run_command("orders rack --buy prices")
    expect ran.exit_code == 1
    expect ran.stdout.contains("  total 705.00\n\nSHORT\n  s: 1 x 2850\n  s: 1 x 3500\n\n")
  })
}
