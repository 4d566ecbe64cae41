// The page for a job that's cut from the rack alone.
import server/scenarios { CommandResult, run_command }
import ../main { with_files, with_sheets }

test "the saw list, the shortages and the updated rack are printed" with scenarios {
  orders = "oak,720.5,8,leg\nbrass,90,1,\noak,800,1,\"top\trail\"\n"
  rack = "ash,bar,2000,1\noak,bar,3000,5\noak,offcut,1200,1\n"
  page = """
    SAW LIST

    oak
      Planned by the search: cost 6361.75 from 3 bars (the old module: cost 6401.5 from 3 bars)
      Take 1 offcut of 1200, and cut into:
        1 x 720.5  leg
        blade 3, save 476.5
      Take 1 bar of 3000, and cut into:
        4 x 720.5  leg
        blade 12, scrap 106
      Take 1 bar of 3000, and cut into:
        1 x 800  top\u{fffd}rail
        3 x 720.5  leg
        blade 12, scrap 26.5

    SHORT
      brass: 1 x 90

    UPDATED RACK
    material,kind,length,count
    oak,bar,3000,3
    oak,offcut,476.5,1
    ash,bar,2000,1

    """
  with_sheets(orders, rack, () => {
    expect run_command("orders rack") == CommandResult { exit_code: 1, stdout: page }
  })
}

test "the search's plan is printed when it's cheaper" with scenarios {
  page = """
    SAW LIST

    oak
      Planned by the search: cost 2012 from 2 bars (the old module: cost 2666.5 from 3 bars)
      Take 2 bars of 1006, and cut each into:
        1 x 400  side
        2 x 300  rung
        blade 6, nothing left

    UPDATED RACK
    material,kind,length,count
    oak,bar,1006,1

    """
  with_sheets("oak,300,4,rung\noak,400,2,side\n", "oak,bar,1006,3\n", () => {
    expect run_command("orders rack") == CommandResult { stdout: page }
  })
}

test "orders of one length are served from the top down, and the later ones are short"
    with scenarios {
  orders = "oak,900,2,first\noak,900,2,second\noak,900,1,third\n"
  rack = "oak,bar,2800,1\n"
  page = """
    SAW LIST

    oak
      Planned by the old module: cost 2800 from 1 bar, 1800 short (the search: cost 2800 from 1 bar, 1800 short)
      Take 1 bar of 2800, and cut into:
        2 x 900  first
        1 x 900  second
        blade 9, scrap 91

    SHORT
      oak: 1 x 900  second
      oak: 1 x 900  third

    UPDATED RACK
    material,kind,length,count

    """
  with_sheets(orders, rack, () => {
    expect run_command("orders rack") == CommandResult { exit_code: 1, stdout: page }
  })
}

test "with no orders, the rack is printed as it was" with scenarios {
  with_sheets("", "oak,bar,1000,1\n", () => {
    expect run_command("orders rack") == CommandResult {
      stdout: "SAW LIST\n\nUPDATED RACK\nmaterial,kind,length,count\noak,bar,1000,1\n",
    }
  })
}

test "the updated rack joins rows that are alike, and drops empty rows and other columns"
    with scenarios {
  orders = "material,length,quantity,label\n"
  rack = "material,kind,length,count,bin\noak,bar,3000,2,A1\n\"tube 1\"\", red\",offcut,40,1,B2\noak,offcut,700,0,\noak,bar,3000.00,3,A2\n"
  page = """
    SAW LIST

    UPDATED RACK
    material,kind,length,count
    oak,bar,3000,5
    "tube 1"", red",offcut,40,1

    """
  with_files(orders, rack, () => {
    expect run_command("orders rack") == CommandResult { stdout: page }
  })
}

test "a batch of two lengths that just fits the rack is all cut" with scenarios {
  orders = "steel,1700,39,post\nsteel,650,115,rung\n"
  rack = "steel,bar,5000,29\n"
  page = """
    SAW LIST

    steel
      Planned by the search: cost 145000 from 29 bars (the old module: cost 143069.5 from 29 bars, 5850 short)
      Take 19 bars of 5000, and cut each into:
        1 x 1700  post
        5 x 650  rung
        blade 18, scrap 32
      Take 10 bars of 5000, and cut each into:
        2 x 1700  post
        2 x 650  rung
        blade 12, scrap 288

    UPDATED RACK
    material,kind,length,count

    """
  with_sheets(orders, rack, () => {
    expect run_command("orders rack") == CommandResult { stdout: page }
  })
}
