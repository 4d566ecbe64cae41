// What's printed when the old module's answer is wrong or missing.
import server/scenarios { CommandResult, run_command }
import ../main { with_sheets }
import ../old_module { OldModule }
import ../samples { pattern }

test "a wrong plan from the old module is reported, and isn't printed" with scenarios {
  OldModule.longest_first.answer_next(:ok([pattern(0, 1, [(0, 2)])]))
  with_sheets("oak,500,2,\n", "oak,bar,1000,2\n", () => {
    ran = run_command("orders rack")
    expect ran.exit_code == 0 and ran.stdout.contains("from 2 bars (the old module: rejected)")
    expect ran.stderr
      == "cutbars: the old module's plan for oak was rejected: a bar is too short for its pieces\n"
  })
}

test "if the old module gives no plan, that's reported and the search's is printed" with scenarios {
  OldModule.longest_first.answer_next(:malformed)
  with_sheets("oak,500,1,\n", "oak,bar,600,1\n", () => {
    ran = run_command("orders rack")
    expect ran.exit_code == 0
    expect ran.stdout.contains("by the search: cost 600 from 1 bar (the old module: rejected)\n")
    expect ran.stderr
      == "cutbars: the old module's plan for oak was rejected: it gave no usable answer\n"
  })
}

test "nothing is printed if the old module loses an order" with scenarios {
  OldModule.group_by_material.answer_next(:ok([]))
  with_sheets("oak,500,2,\n", "", () => {
    expect run_command("orders rack") == CommandResult {
      exit_code: 3,
      stderr: "cutbars: the old module grouped the orders wrongly\n",
    }
  })
}

test "nothing is printed if the old module gives no grouping" with scenarios {
  OldModule.group_by_material.answer_next(:malformed)
  with_sheets("oak,500,2,\n", "", () => {
    expect run_command("orders rack")
      == CommandResult { exit_code: 3, stderr: "cutbars: the old module didn't group the orders\n" }
  })
}
