// cutbars ORDERS RACK [--kerf MM] [--keep MM] [--buy PRICES]
import cli
import io
import system
import ./choosing { Choice }
import ./grouping { is_grouping }
import ./job { Length, LengthOrZero, Listing, Order, Saw, Stock }
import ./plan
import ./planning
import ./report
import ./restock
import ./sheets

// Plans how to cut the orders from the rack, and prints the saw list and the updated rack.
data Options {
  orders: cli.File,  // CSV with the columns material, length, quantity and, if you like, label
  rack: cli.File,  // CSV with the columns material, kind (bar or offcut), length and count
  kerf: LengthOrZero = 3,  // the width of the blade's cut
  keep: Length = 300,  // the shortest remainder that's worth saving
  // CSV with the columns material, length, price and, if you like, available (how many bars are on
  // sale), to buy from if the rack runs out
  buy: cli.File?,
}

Options is cli.Cli {
  orders as "ORDERS",
  rack as "RACK",
  kerf as "--kerf MM",
  keep as "--keep MM",
  buy as "--buy PRICES"
}

table Outcome | exit_code: u8 {
  all_cut     | 0
  some_short  | 1
  bad_input   | 2
  no_saw_list | 3
}

type Failure { outcome: Outcome, message: Text }

fn read_sheet<T: Owned, E: Shown>(file: cli.File, parse: fn(Str) -> T fails E) -> T {
  text = io.read_text(file.path()) catch e {
    fail Failure { outcome: :bad_input, message: e.unquoted() }
  }

  parse(text) catch e { fail Failure { outcome: :bad_input, message: "{file}: {e}" } }
}

fn warn_if_rejected(choice: Choice) {
  :rejected(why) = choice.rival else return
  planner = choice.planner.other().title
  io.print_error("cutbars: {planner}'s plan for {choice.plan.group.material} was rejected: {why}")
}

// The choices were planned from just what the two sheets held, with the saw in the options.
spec fn is_planned_for(
  choices: [Choice],
  orders: [Order],
  rack: [Stock],
  options: Options,
) -> Bool {
  is_grouping(choices.map(choice => choice.plan.group), orders, rack) and every choice in choices {
    choice.plan.saw.kerf == options.kerf and choice.plan.saw.keep == options.keep
  }
}

spec fn is_price_list_given(price_list: [Listing], options: Options) -> Bool {
  if options.buy is none {
    price_list.is_empty()
  } else {
    any sheets.read_price_list(_) returned rows { rows == price_list }
  }
}

spec fn is_all_cut(choices: [Choice]) -> Bool {
  every choice in choices {
    every at, order in choice.plan.group.orders {
      plan.pieces_cut(choice.plan.layouts, at) == order.quantity
    }
  }
}

fn price_list_given(options: Options) -> List<Listing> {
  claim if succeeds { is_price_list_given(result, options) }

  file = options.buy else return []
  read_sheet(file, sheets.read_price_list)
}

fn run(options: Options) -> Outcome {
  claim before io.write_stdout(_) { planning.plan_all returned _ }

  // What's printed is the page for this job and nothing else, and the outcome agrees with it.
  claim if succeeds {
    any sheets.read_orders(_) returned orders {
      any sheets.read_rack(_) returned rack {
        any planning.plan_all(_, _, _, price_list) returned choices {
          is_planned_for(choices, orders, rack, options)
            and is_price_list_given(price_list, options)
            and io.printed() == report.page(choices).bytes
            and restock.is_restocked(restock.whole_rack(choices), rack, choices)
            and result == if is_all_cut(choices) { :all_cut } else { :some_short }
        }
      }
    }
  }

  orders = read_sheet(options.orders, sheets.read_orders)
  rack = read_sheet(options.rack, sheets.read_rack)
  price_list = price_list_given(options)
  saw = Saw { kerf: options.kerf, keep: options.keep }
  choices = planning.plan_all(orders, rack, saw, price_list) catch e {
    fail Failure { outcome: :no_saw_list, message: "{e}" }
  }

  proof restock.grouping_splits_the_rack(choices, orders, rack)
  for choice in choices { warn_if_rejected(choice) }

  io.write_stdout(report.page(choices)) catch e {
    fail Failure { outcome: :no_saw_list, message: "the saw list is incomplete: {e}" }
  }

  if choices.any(choice => choice.plan.has_shortage()) { :some_short } else { :all_cut }
}

// `cli.read` keeps the last value of a repeated option. That suits --kerf and --keep, so its
// `reject_repeats` won't do, and if `buy` were a list, the help would say that it can be repeated.
fn count_price_lists() -> Int {
  var count = 0
  for arg in Env.args() {
    if arg == "--" { break }
    if arg == "--buy" or arg.starts_with("--buy=") { count += 1 }
  }

  count
}

fn main() -> u8 {
  options = cli.read<Options>("cutbars") catch e { return cli.report(e) }
  if count_price_lists() > 1 {
    return cli.report(cli.invalid("cutbars", "--buy can be given only once"))
  }

  outcome = run(options) catch failure {
    return io.report(failure.outcome.exit_code, "cutbars: {system.unquoted_line(failure.message)}")
  }

  outcome.exit_code
}
