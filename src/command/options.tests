// The command line.
import server/scenarios { CommandResult, run_command }
import ../main { refusal, with_price_list, with_sheets }

test "the blade's width and the length to keep are options" with scenarios {
  with_sheets("oak,450,2,\n", "oak,bar,1000,1\n", () => {
    expect run_command("orders rack --kerf 0.5 --keep 99").stdout.contains("blade 1, save 99\n")
    expect run_command("orders rack --kerf 100").stdout.contains("blade 100, nothing left\n")
    expect run_command("orders rack").exit_code == 0
  })
}

test "a later --kerf or --keep replaces an earlier one" with scenarios {
  with_sheets("oak,450,2,\n", "oak,bar,1000,1\n", () => {
    ran = run_command("orders rack --kerf 9 --keep 500 --kerf 0.5 --keep 99")
    expect ran.stdout.contains("blade 1, save 99\n")
  })
}

test "the last --kerf and --keep apply to every material" with scenarios {
  orders = "oak,500,2,rail\npine,450,2,slat\n"
  rack = "oak,bar,1004,1\npine,bar,1000,2\n"
  page = """
    SAW LIST

    oak
      Planned by the old module: cost 1004 from 1 bar (the search: cost 1004 from 1 bar)
      Take 1 bar of 1004, and cut into:
        2 x 500  rail
        blade 4, nothing left

    pine
      Planned by the old module: cost 952.5 from 1 bar (the search: cost 952.5 from 1 bar)
      Take 1 bar of 1000, and cut into:
        2 x 450  slat
        blade 5, save 95

    UPDATED RACK
    material,kind,length,count
    pine,bar,1000,1
    pine,offcut,95,1

    """
  with_sheets(orders, rack, () => {
    expect run_command("orders rack --kerf 9 --keep 500 --kerf 2.5 --keep 95")
      == CommandResult { stdout: page }
  })
}

test "a second price list is refused, and doesn't replace the first" with scenarios {
  with_price_list("oak,900,6,rail\n", "", "material,length,price\noak,1000,5\n", () => {
    scenarios.write_file("other", "material,length,price\noak,1000,9\n")
    expect run_command("orders rack --buy prices --buy other")
      == refusal("--buy can be given only once (see --help)")
  })
}

test "wherever and however it's named, a file is either read or refused" with scenarios {
  first = each("--buy gone", "--buy=gone")
  second = each("--buy prices", "--buy=prices", "prices")
  command = each(
    "{first} {second} orders rack",
    "{first} orders rack {second}",
    "orders {second} rack {first}",
    "orders rack {second} {first} {second}",
  )
  with_price_list("oak,900,6,rail\n", "", "material,length,price\noak,1000,5\n", () => {
    ran = run_command(command)
    expect ran.exit_code == 2 and ran.stdout == ""
  })
}

test "the help names the column for what's available" with scenarios {
  with_sheets("", "", () => { expect run_command("--help").stdout.contains("available") })
}
