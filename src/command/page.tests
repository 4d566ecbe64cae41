// The page for a job that's cut from the rack alone.
import server/scenarios { CommandResult, run_command }
import ../main { with_sheets }

test "the saw list, the shortages and the updated rack are printed" with scenarios {
  orders = "oak,720.5,8,leg\nbrass,90,1,\noak,800,1,\"top\trail\"\n"
  rack = "ash,bar,2000,1\noak,bar,3000,5\noak,offcut,1200,1\n"
  page = """
    SAW LIST

    oak
      Planned by the search: cost 6361.75 from 3 bars (the old module: cost 6401.5 from 3 bars)
      Take 1 offcut of 1200, and cut into:
        1 x 720.5  leg
        blade 3, save 476.5
      Take 1 bar of 3000, and cut into:
        4 x 720.5  leg
        blade 12, scrap 106
      Take 1 bar of 3000, and cut into:
        1 x 800  top\u{fffd}rail
        3 x 720.5  leg
        blade 12, scrap 26.5

    SHORT
      brass: 1 x 90

    UPDATED RACK
    material,kind,length,count
    oak,bar,3000,3
    oak,offcut,476.5,1
    ash,bar,2000,1

    """
  with_sheets(orders, rack, () => {
    expect run_command("orders rack") == CommandResult { exit_code: 1, stdout: page }
  })
}

test "the search's plan is printed when it's cheaper" with scenarios {
  page = """
    SAW LIST

    oak
      Planned by the search: cost 2012 from 2 bars (the old module: cost 2666.5 from 3 bars)
      Take 2 bars of 1006, and cut each into:
        1 x 400  side
        2 x 300  rung
        blade 6, nothing left

    UPDATED RACK
    material,kind,length,count
    oak,bar,1006,1

    """
  with_sheets("oak,300,4,rung\noak,400,2,side\n", "oak,bar,1006,3\n", () => {
    expect run_command("orders rack") == CommandResult { stdout: page }
  })
}

test "with no orders, the rack is printed as it was" with scenarios {
  with_sheets("", "oak,bar,1000,1\n", () => {
    expect run_command("orders rack") == CommandResult {
      stdout: "SAW LIST\n\nUPDATED RACK\nmaterial,kind,length,count\noak,bar,1000,1\n",
    }
  })
}

test "a batch of two lengths that just fits the rack is all cut" with scenarios {
  with_sheets("steel,1700,39,\nsteel,650,115,\n", "steel,bar,5000,29\n", () => {
    expect run_command("orders rack").exit_code == 0
  })
}
