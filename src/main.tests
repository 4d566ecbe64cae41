// These tests run the real main, with the real Python, on a simulated machine.
import server/scenarios { CommandResult, run_command }
import ./old_module { OldModule }
import ./samples { pattern }

fn with_sheets(orders: Str, rack: Str, scene: fn()) {
  orders_sheet = "material,length,quantity,label\n{orders}"
  rack_sheet = "material,kind,length,count\n{rack}"
  scenarios.run(
    main,
    autostart: false,
    files: [("orders", orders_sheet), ("rack", rack_sheet)],
    scene,
  )
}

test "the saw list, the shortages and the updated rack are printed" with scenarios {
  orders = "oak,720.5,8,leg\nbrass,90,1,\noak,800,1,\"top\trail\"\n"
  rack = "ash,bar,2000,1\noak,bar,3000,5\noak,offcut,1200,1\n"
  page = """
    SAW LIST

    oak
      Planned by the search: cost 6361.75 from 3 bars (the old module: cost 6401.5 from 3 bars)
      Take 1 offcut of 1200, and cut into:
        1 x 720.5  leg
        blade 3, save 476.5
      Take 1 bar of 3000, and cut into:
        4 x 720.5  leg
        blade 12, scrap 106
      Take 1 bar of 3000, and cut into:
        1 x 800  top\u{fffd}rail
        3 x 720.5  leg
        blade 12, scrap 26.5

    SHORT
      brass: 1 x 90

    UPDATED RACK
    material,kind,length,count
    oak,bar,3000,3
    oak,offcut,476.5,1
    ash,bar,2000,1

    """
  with_sheets(orders, rack, () => {
    expect run_command("orders rack") == CommandResult { exit_code: 1, stdout: page }
  })
}

test "the search's plan is printed when it's cheaper" with scenarios {
  page = """
    SAW LIST

    oak
      Planned by the search: cost 2012 from 2 bars (the old module: cost 2666.5 from 3 bars)
      Take 2 bars of 1006, and cut each into:
        1 x 400  side
        2 x 300  rung
        blade 6, nothing left

    UPDATED RACK
    material,kind,length,count
    oak,bar,1006,1

    """
  with_sheets("oak,300,4,rung\noak,400,2,side\n", "oak,bar,1006,3\n", () => {
    expect run_command("orders rack") == CommandResult { stdout: page }
  })
}

test "a wrong plan from the old module is reported, and isn't printed" with scenarios {
  OldModule.longest_first.answer_next(:ok([pattern(0, 1, [(0, 2)])]))
  with_sheets("oak,500,2,\n", "oak,bar,1000,2\n", () => {
    ran = run_command("orders rack")
    expect ran.exit_code == 0 and ran.stdout.contains("from 2 bars (the old module: rejected)")
    expect ran.stderr
      == "cutbars: the old module's plan for oak was rejected: a bar is too short for its pieces\n"
  })
}

test "nothing is printed if the old module loses an order" with scenarios {
  OldModule.group_by_material.answer_next(:ok([]))
  with_sheets("oak,500,2,\n", "", () => {
    expect run_command("orders rack") == CommandResult {
      exit_code: 3,
      stderr: "cutbars: the old module grouped the orders wrongly\n",
    }
  })
}

test "nothing is printed if the old module gives no grouping" with scenarios {
  OldModule.group_by_material.answer_next(:malformed)
  with_sheets("oak,500,2,\n", "", () => {
    expect run_command("orders rack")
      == CommandResult { exit_code: 3, stderr: "cutbars: the old module didn't group the orders\n" }
  })
}

test "if the old module gives no plan, that's reported and the search's is printed" with scenarios {
  OldModule.longest_first.answer_next(:malformed)
  with_sheets("oak,500,1,\n", "oak,bar,600,1\n", () => {
    ran = run_command("orders rack")
    expect ran.exit_code == 0
    expect ran.stdout.contains("by the search: cost 600 from 1 bar (the old module: rejected)\n")
    expect ran.stderr
      == "cutbars: the old module's plan for oak was rejected: it gave no usable answer\n"
  })
}

test "the blade's width and the length to keep are options" with scenarios {
  with_sheets("oak,450,2,\n", "oak,bar,1000,1\n", () => {
    expect run_command("orders rack --kerf 0.5 --keep 99").stdout.contains("blade 1, save 99\n")
    expect run_command("orders rack --kerf 100").stdout.contains("blade 100, nothing left\n")
    expect run_command("orders rack").exit_code == 0
  })
}

test "with no orders, the rack is printed as it was" with scenarios {
  with_sheets("", "oak,bar,1000,1\n", () => {
    expect run_command("orders rack") == CommandResult {
      stdout: "SAW LIST\n\nUPDATED RACK\nmaterial,kind,length,count\noak,bar,1000,1\n",
    }
  })
}

fn refusal(message: Str) -> CommandResult {
  CommandResult { exit_code: 2, stderr: "cutbars: {message}\n" }
}

test "bad input is named, and nothing is planned" with scenarios {
  with_sheets("oak,450,2,\n", "oak,bar,1000,1\noak,bar,0,1\n", () => {
    expect run_command("orders rack")
      == refusal("rack: length: must be above 0 and at most 1000000, on line 3")
    expect run_command("orders gone") == refusal("gone: no such file or folder")
    expect run_command("orders rack --kerf -1").exit_code == 2
  })
}
