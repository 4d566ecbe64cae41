// The command line.
import server/scenarios { CommandResult, run_command }
import ../main { refusal, with_price_list, with_sheets }

test "the blade's width and the length to keep are options" with scenarios {
  with_sheets("oak,450,2,\n", "oak,bar,1000,1\n", () => {
    expect run_command("orders rack --kerf 0.5 --keep 99").stdout.contains("blade 1, save 99\n")
    expect run_command("orders rack --kerf 100").stdout.contains("blade 100, nothing left\n")
    expect run_command("orders rack").exit_code == 0
  })
}

test "a later --kerf or --keep replaces an earlier one" with scenarios {
  with_sheets("oak,450,2,\n", "oak,bar,1000,1\n", () => {
    ran = run_command("orders rack --kerf 9 --keep 500 --kerf 0.5 --keep 99")
    expect ran.stdout.contains("blade 1, save 99\n")
  })
}

test "a second price list is refused, and doesn't replace the first" with scenarios {
  with_price_list("oak,900,6,rail\n", "", "material,length,price\noak,1000,5\n", () => {
    scenarios.write_file("other", "material,length,price\noak,1000,9\n")
    expect run_command("orders rack --buy prices --buy other")
      == refusal("--buy can be given only once (see --help)")
  })
}

test "wherever and however it's named, a file is either read or refused" with scenarios {
  first = each("--buy gone", "--buy=gone")
  second = each("--buy prices", "--buy=prices", "prices")
  command = each(
    "{first} {second} orders rack",
    "{first} orders rack {second}",
    "orders {second} rack {first}",
    "orders rack {second} {first} {second}",
  )
  with_price_list("oak,900,6,rail\n", "", "material,length,price\noak,1000,5\n", () => {
    ran = run_command(command)
    expect ran.exit_code == 2 and ran.stdout == ""
  })
}

test "the help names the column for what's available" with scenarios {
  with_sheets("", "", () => { expect run_command("--help").stdout.contains("available") })
}
