// Buying from a price list that says how many bars are available.
import server/scenarios { CommandResult, run_command }
import ../main { with_price_list }

test "no more bars are bought than are available, and the rest is short" with scenarios {
  prices = "material,length,price,available\nsteel,6000,24.50,1\n"
  page = """
    SAW LIST

    steel
      Planned by the old module: cost 11006 from 2 bars, 24.50 to pay, 5000 short (the search: cost 11006 from 2 bars, 24.50 to pay, 5000 short)
      Take 1 bar of 6000, and cut into:
        2 x 2500  rail
        blade 6, save 994
      Buy 1 bar of 6000, and cut into:
        2 x 2500  rail
        blade 6, save 994

    TO BUY
      steel: 1 x 6000 at 24.50 = 24.50
      total 24.50

    SHORT
      steel: 2 x 2500  rail

    UPDATED RACK
    material,kind,length,count
    steel,offcut,994,2

    """
  with_price_list("steel,2500,6,rail\n", "steel,bar,6000,1\n", prices, () => {
    expect run_command("orders rack --buy prices") == CommandResult { exit_code: 1, stdout: page }
  })
}

test "another length is bought when one runs out, and an empty cell means plenty" with scenarios {
  prices = "material,length,price,available\npine,3000,9.00,2\npine,4200,12.60,\n"
  page = """
    SAW LIST

    pine
      Planned by the old module: cost 9551.5 from 3 bars, 30.60 to pay (the search: cost 9551.5 from 3 bars, 30.60 to pay)
      Buy 2 bars of 3000, and cut each into:
        1 x 2900  stud
        blade 3, scrap 97
      Buy 1 bar of 4200, and cut into:
        1 x 2900  stud
        blade 3, save 1297

    TO BUY
      pine: 1 x 4200 at 12.60 = 12.60
      pine: 2 x 3000 at 9.00 = 18.00
      total 30.60

    UPDATED RACK
    material,kind,length,count
    pine,offcut,1297,1

    """
  with_price_list("pine,2900,3,stud\n", "", prices, () => {
    expect run_command("orders rack --buy prices") == CommandResult { stdout: page }
  })
}

test "a row that's sold out has no line in TO BUY" with scenarios {
  prices = "material,length,price,available\npine,3000,14.00,1000000000\npine,4200,12.60,0\n"
  page = """
    SAW LIST

    pine
      Planned by the old module: cost 3000 from 1 bar, 14.00 to pay (the search: cost 3000 from 1 bar, 14.00 to pay)
      Buy 1 bar of 3000, and cut into:
        2 x 1400  slat
        blade 6, scrap 194

    TO BUY
      pine: 1 x 3000 at 14.00 = 14.00
      total 14.00

    UPDATED RACK
    material,kind,length,count

    """
  with_price_list("pine,1400,2,slat\n", "", prices, () => {
    expect run_command("orders rack --buy prices") == CommandResult { stdout: page }
  })
}

test "if all is sold out, there's no TO BUY" with scenarios {
  prices = "material,length,price,available\nbrass,1000,5.90,0\n"
  page = """
    SAW LIST

    brass
      Planned by the old module: cost 200 from 1 bar, 250 short (the search: cost 200 from 1 bar, 250 short)
      Take 1 offcut of 400, and cut into:
        1 x 250  handle
        blade 3, scrap 147

    SHORT
      brass: 1 x 250  handle

    UPDATED RACK
    material,kind,length,count

    """
  with_price_list("brass,250,2,handle\n", "brass,offcut,400,1\n", prices, () => {
    expect run_command("orders rack --buy prices") == CommandResult { exit_code: 1, stdout: page }
  })
}

test "a length that's listed twice is bought at its lowest price" with scenarios {
  prices = "available,supplier,material,length,price\n10,A,tube,3000,15\n5,B,tube,3000,13.95\n"
  page = """
    SAW LIST

    tube
      Planned by the old module: cost 9000 from 3 bars, 41.85 to pay (the search: cost 9000 from 3 bars, 41.85 to pay)
      Buy 3 bars of 3000, and cut each into:
        1 x 2800  arm
        blade 3, scrap 197

    TO BUY
      tube: 3 x 3000 at 13.95 = 41.85
      total 41.85

    UPDATED RACK
    material,kind,length,count

    """
  with_price_list("tube,2800,3,arm\n", "", prices, () => {
    expect run_command("orders rack --buy prices") == CommandResult { stdout: page }
  })
}

test "when the cheaper row of a length runs out, the dearer is bought from" with scenarios {
  prices = "material,length,price,available\ntube,3000,15,10\ntube,3000,13.95,2\n"
  page = """
    SAW LIST

    tube
      Planned by the old module: cost 9000 from 3 bars, 42.90 to pay (the search: cost 9000 from 3 bars, 42.90 to pay)
      Buy 2 bars of 3000, and cut each into:
        1 x 2800  arm
        blade 3, scrap 197
      Buy 1 bar of 3000, and cut into:
        1 x 2800  arm
        blade 3, scrap 197

    TO BUY
      tube: 2 x 3000 at 13.95 = 27.90
      tube: 1 x 3000 at 15.00 = 15.00
      total 42.90

    UPDATED RACK
    material,kind,length,count

    """
  with_price_list("tube,2800,3,arm\n", "", prices, () => {
    expect run_command("orders rack --buy prices") == CommandResult { stdout: page }
  })
}

test "rows that are repeated add up, and each has its own line in TO BUY" with scenarios {
  orders = "tube,2800,5,arm\n"
  prices =
    "material,length,price,available\ntube,3000,13.95,2\ntube,3000,15,10\ntube,3000,13.95,2\n"
  page = """
    SAW LIST

    tube
      Planned by the old module: cost 15000 from 5 bars, 70.80 to pay (the search: cost 15000 from 5 bars, 70.80 to pay)
      Buy 2 bars of 3000, and cut each into:
        1 x 2800  arm
        blade 3, scrap 197
      Buy 2 bars of 3000, and cut each into:
        1 x 2800  arm
        blade 3, scrap 197
      Buy 1 bar of 3000, and cut into:
        1 x 2800  arm
        blade 3, scrap 197

    TO BUY
      tube: 2 x 3000 at 13.95 = 27.90
      tube: 2 x 3000 at 13.95 = 27.90
      tube: 1 x 3000 at 15.00 = 15.00
      total 70.80

    UPDATED RACK
    material,kind,length,count

    """
  with_price_list(orders, "", prices, () => {
    expect run_command("orders rack --buy prices") == CommandResult { stdout: page }
  })
}

test "the plan that cuts more from the bars that are available is the cheaper" with scenarios {
  prices = "material,length,price,available\nsteel,6000,24.50,1\n"
  page = """
    SAW LIST

    steel
      Planned by the search: cost 6000 from 1 bar, 24.50 to pay, 3200 short (the old module: cost 4601.5 from 1 bar, 24.50 to pay, 5800 short)
      Buy 1 bar of 6000, and cut into:
        2 x 2900  post
        blade 6, scrap 194

    TO BUY
      steel: 1 x 6000 at 24.50 = 24.50
      total 24.50

    SHORT
      steel: 1 x 3200  beam

    UPDATED RACK
    material,kind,length,count

    """
  with_price_list("steel,3200,1,beam\nsteel,2900,2,post\n", "", prices, () => {
    expect run_command("orders rack --buy prices") == CommandResult { exit_code: 1, stdout: page }
  })
}

test "a batch of two lengths that just fits the bars available is all cut" with scenarios {
  prices = "material,length,price,available\nsteel,4000,20,10\n"
  with_price_list("steel,1550,18,\nsteel,800,14,\n", "", prices, () => {
    expect run_command("orders rack --buy prices").exit_code == 0
  })
}

test "no bar is bought for pieces that fit the remainders that the plan saves" with scenarios {
  prices = "material,length,price,available\ns,4000,141,4\ns,6000,141,1\ns,2000,8,\n"
  with_price_list("s,2850,3,\ns,250,2,\ns,3500,5,\n", "", prices, () => {
    ran = run_command("orders rack --buy prices")
    expect ran.exit_code == 1
    expect ran.stdout.contains("  total 705.00\n\nSHORT\n  s: 1 x 2850\n  s: 1 x 3500\n\n")
  })
}
