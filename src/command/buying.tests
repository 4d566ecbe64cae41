// Buying from a price list that sets no limits.
import server/scenarios { CommandResult, run_command }
import ../main { with_price_list }

test "bars are bought for what the rack can't give, and their remainders are saved" with scenarios {
  orders = "steel,2500,6,rail\n"
  prices = "material,length,price\nsteel,6000,24.5\n"
  page = """
    SAW LIST

    steel
      Planned by the old module: cost 16509 from 3 bars, 49.00 to pay (the search: cost 16509 from 3 bars, 49.00 to pay)
      Take 1 bar of 6000, and cut into:
        2 x 2500  rail
        blade 6, save 994
      Buy 2 bars of 6000, and cut each into:
        2 x 2500  rail
        blade 6, save 994

    TO BUY
      steel: 2 x 6000 at 24.50 = 49.00
      total 49.00

    UPDATED RACK
    material,kind,length,count
    steel,offcut,994,3
    brass,offcut,400,1

    """
  with_price_list(orders, "steel,bar,6000,1\nbrass,offcut,400,1\n", prices, () => {
    expect run_command("orders rack --buy prices") == CommandResult { stdout: page }
  })
}

test "nothing is bought if the cheaper plan for the rack cuts everything" with scenarios {
  orders = "oak,3200,1,beam\noak,2400,2,rail\n"
  prices = "material,length,price\noak,6000,0.01\n"
  page = """
    SAW LIST

    oak
      Planned by the search: cost 5800 from 2 bars (the old module: cost 4453 from 2 bars, 2400 short)
      Take 1 offcut of 5000, and cut into:
        2 x 2400  rail
        blade 6, scrap 194
      Take 1 bar of 3300, and cut into:
        1 x 3200  beam
        blade 3, scrap 97

    UPDATED RACK
    material,kind,length,count

    """
  with_price_list(orders, "oak,offcut,5000,1\noak,bar,3300,1\n", prices, () => {
    expect run_command("orders rack --buy prices") == CommandResult { stdout: page }
  })
}

test "a piece stays short if it's too long for what's on sale, or its material isn't listed"
    with scenarios {
  orders = "steel,8000,1,ridge\nsteel,6500,1,beam\nsteel,3400,2,post\nbrass,250,2,handle\n"
  prices = "material,length,price\nsteel,6000,24.50\nBrass,1000,9\n"
  page = """
    SAW LIST

    steel
      Planned by the old module: cost 16154.5 from 3 bars, 49.00 to pay, 8000 short (the search: cost 16154.5 from 3 bars, 49.00 to pay, 8000 short)
      Take 1 bar of 7000, and cut into:
        1 x 6500  beam
        blade 3, save 497
      Buy 2 bars of 6000, and cut each into:
        1 x 3400  post
        blade 3, save 2597

    brass
      Planned by the old module: cost 200 from 1 bar, 250 short (the search: cost 200 from 1 bar, 250 short)
      Take 1 offcut of 400, and cut into:
        1 x 250  handle
        blade 3, scrap 147

    TO BUY
      steel: 2 x 6000 at 24.50 = 49.00
      total 49.00

    SHORT
      steel: 1 x 8000  ridge
      brass: 1 x 250  handle

    UPDATED RACK
    material,kind,length,count
    steel,offcut,497,1
    steel,offcut,2597,2

    """
  with_price_list(orders, "steel,bar,7000,1\nbrass,offcut,400,1\n", prices, () => {
    expect run_command("orders rack --buy prices") == CommandResult { exit_code: 1, stdout: page }
  })
}

test "less to pay comes before a lower cost" with scenarios {
  orders = "pine,1400,2,slat\n"
  prices = "material,length,price\npine,3000,14.00\npine,4200,12.60\n"
  page = """
    SAW LIST

    pine
      Planned by the search: cost 3503 from 1 bar, 12.60 to pay (the old module: cost 3000 from 1 bar, 14.00 to pay)
      Buy 1 bar of 4200, and cut into:
        2 x 1400  slat
        blade 6, save 1394

    TO BUY
      pine: 1 x 4200 at 12.60 = 12.60
      total 12.60

    UPDATED RACK
    material,kind,length,count
    pine,offcut,1394,1

    """
  with_price_list(orders, "", prices, () => {
    expect run_command("orders rack --buy prices") == CommandResult { stdout: page }
  })
}

test "the search plans the rack and the bars on sale together" with scenarios {
  orders = "steel,3200,1,beam\nsteel,2700,1,post\nsteel,2400,2,rail\n"
  prices = "material,length,price\nsteel,6000,24.50\n"
  page = """
    SAW LIST

    steel
      Planned by the search: cost 8500 from 2 bars, 24.50 to pay (the old module: cost 11356 from 3 bars, 49.00 to pay)
      Take 1 offcut of 5000, and cut into:
        2 x 2400  rail
        blade 6, scrap 194
      Buy 1 bar of 6000, and cut into:
        1 x 3200  beam
        1 x 2700  post
        blade 6, scrap 94

    TO BUY
      steel: 1 x 6000 at 24.50 = 24.50
      total 24.50

    UPDATED RACK
    material,kind,length,count

    """
  with_price_list(orders, "steel,offcut,5000,1\n", prices, () => {
    expect run_command("orders rack --buy prices") == CommandResult { stdout: page }
  })
}

test "a batch of two lengths buys no more bars than it needs" with scenarios {
  (orders, rack) = ("steel,1700,390,\nsteel,650,1290,\n", "steel,bar,5000,290\n")
  with_price_list(orders, rack, "material,length,price\nsteel,4800,22.00\n", () => {
    ran = run_command("orders rack --buy prices")
    expect ran.exit_code == 0
    expect ran.stdout.contains("TO BUY\n  steel: 18 x 4800 at 22.00 = 396.00\n  total 396.00\n")
  })
}

test "a bar in the rack stays whole if its piece fits what's left of a bought one" with scenarios {
  page = """
    SAW LIST

    steel
      Planned by the search: cost 10000 from 3 bars, 25.00 to pay (the old module: cost 11201.5 from 4 bars, 25.00 to pay)
      Take 2 bars of 2500, and cut each into:
        1 x 2400  rail
        blade 3, scrap 97
      Buy 1 bar of 5000, and cut into:
        2 x 2400  rail
        blade 6, scrap 194

    TO BUY
      steel: 1 x 5000 at 25.00 = 25.00
      total 25.00

    UPDATED RACK
    material,kind,length,count
    steel,bar,2500,1

    """
  prices = "material,length,price\nsteel,5000,25\n"
  with_price_list("steel,2400,4,rail\n", "steel,bar,2500,3\n", prices, () => {
    expect run_command("orders rack --buy prices") == CommandResult { stdout: page }
  })
}
