// cutbars ORDERS RACK [--kerf MM] [--keep MM]
import cli
import io
import system
import ./job { Length, LengthOrZero, Saw }
import ./planning { Choice }
import ./report
import ./sheets

// Plans how to cut the orders from the rack, and prints the saw list and the updated rack.
data Options {
  orders: cli.File,  // CSV with the columns material, length, quantity and, if you like, label
  rack: cli.File,  // CSV with the columns material, kind (bar or offcut), length and count
  kerf: LengthOrZero = 3,  // the width of the blade's cut
  keep: Length = 300,  // the shortest remainder that's worth saving
}

Options is cli.Cli {
  orders as "ORDERS", rack as "RACK", kerf as "--kerf MM", keep as "--keep MM"
}

table Outcome | exit_code: u8 {
  all_cut     | 0
  some_short  | 1
  bad_input   | 2
  no_saw_list | 3
}

type Failure { outcome: Outcome, message: Text }

fn read_sheet<T: Owned, E: Shown>(file: cli.File, parse: fn(Str) -> T fails E) -> T {
  text = io.read_text(file.path()) catch e {
    fail Failure { outcome: :bad_input, message: e.unquoted() }
  }

  parse(text) catch e { fail Failure { outcome: :bad_input, message: "{file}: {e}" } }
}

fn warn_if_rejected(choice: Choice) {
  :rejected(why) = choice.rival else return
  planner = choice.planner.other().title
  io.print_error("cutbars: {planner}'s plan for {choice.plan.group.material} was rejected: {why}")
}

fn run(options: Options) -> Outcome {
  orders = read_sheet(options.orders, sheets.read_orders)
  rack = read_sheet(options.rack, sheets.read_rack)
  saw = Saw { kerf: options.kerf, keep: options.keep }
  choices = planning.plan_all(orders, rack, saw) catch e {
    fail Failure { outcome: :no_saw_list, message: "{e}" }
  }

  for choice in choices { warn_if_rejected(choice) }

  io.write_stdout(report.page(choices)) catch e {
    fail Failure { outcome: :no_saw_list, message: "the saw list is incomplete: {e}" }
  }

  if choices.any(choice => choice.plan.has_shortage()) { :some_short } else { :all_cut }
}

fn main() -> u8 {
  options = cli.read<Options>("cutbars") catch e { return cli.report(e) }
  outcome = run(options) catch failure {
    return io.report(failure.outcome.exit_code, "cutbars: {system.unquoted_line(failure.message)}")
  }

  outcome.exit_code
}
