import glue
import random
import ./choosing { NoPlan }
import ./cost { Cost }
import ./job { Millimetres, Money }
import ./needless_model
import ./samples {
  AnySizeJob, SmallJob, SmallPrices, Tens, bars, listing, oak, offcuts, order, pattern, usual_saw,
}

test "the old module cuts the longest piece first, from an offcut if it can" {
  group = oak([order(300.5, 2), order(800, 1)], [bars(1000, 5), offcuts(850, 1)])
  :passed(plan) = old_attempt(group, usual_saw) else panic("the plan was rejected")
  expect plan.layouts.map(layout => layout.pattern)
    == [pattern(1, 1, [(1, 1)]), pattern(0, 1, [(0, 2)])]
}

test "the old module's plan always passes the check" (job: SmallJob) {
  expect old_attempt(job.group(), job.saw()) is :passed(_)
}

test "the old module's plan passes the check with lengths and counts of any size" (
  job: AnySizeJob,
) {
  expect old_attempt(job.group(), job.saw) is :passed(_)
}

// Only the cheaper plan reaches the page, so this looks at both. Three lengths make orders compete.
test "both planners serve orders of one length from the top down" (job: SmallJob) {
  group = SmallJob {
    ..job,
    orders: job.orders.map(((tens, count)) => (Tens(tens % 3 * 7 + 3), count)),
  }.group()

  for attempt in [
    old_attempt(group, job.saw()),
    Attempt.of(() => search.best_plan(group, job.saw())),
  ] {
    :passed(plan) = attempt else panic("the plan was rejected")
    for at, later in group.orders {
      for earlier in 0..at {
        if group.orders[earlier].length == later.length and plan.short[earlier] > 0 {
          expect plan.short[at] == later.quantity
        }
      }
    }
  }
}

test "an old plan that uses an offcut twice is refused, and the search's is used" {
  OldModule.longest_first.answer_next(:ok([pattern(0, 2, [(0, 1)])]))
  choice = plan_all([order(800, 2)], [offcuts(850, 1)], usual_saw)[0]
  expect choice.planner == :search and choice.rival == :rejected(:wrong(:too_many_bars))
  expect choice.plan.short == [1]
}

test "the search's plan is used if the old module gives none" {
  OldModule.longest_first.answer_next(each(:malformed, :failed(glue.LibraryError {
    message: "oops",
  })))

  choice = plan_all([order(800, 1)], [offcuts(850, 1)], usual_saw)[0]
  expect choice.planner == :search and choice.rival is :rejected(:no_answer | :raised(_))
}

test "a piece is never cut from another material" {
  choices = plan_all([Order { ..order(100, 2), material: "pine" }], [bars(1000, 1)], usual_saw)
  expect choices.map(choice => choice.plan.short) == [[2], []]
  expect choices.all(choice => choice.plan.layouts.is_empty())
}

test "the old module buys for what its own plan leaves short, on the shortest bar that will do" {
  group = oak([order(3200, 1), order(2400, 2)], [offcuts(5000, 1)])
  on_sale = [listing(6000, 1), listing(2400, 9)]
  :passed(plan) = old_purchase(old_attempt(group, usual_saw), on_sale) else panic("it's rejected")
  expect plan.layouts.map(layout => layout.pattern)
    == [pattern(0, 1, [(0, 1)]), pattern(2, 2, [(1, 1)])]
}

test "a price list matters only when pieces are short, and never leaves more short" (
  job: SmallJob,
  prices: SmallPrices,
) {
  (group, saw) = (job.group(), job.saw())
  without = plan_group(group, saw, [])
  choice = plan_group(group, saw, prices.price_list())
  if prices.rows.is_empty() or not without.plan.has_shortage() { expect choice == without }
  expect choice.rival is :beaten(_)
  expect Cost.of(choice.plan).short <= Cost.of(without.plan).short
}

test "both planners' purchases pass the check when many rows share two lengths" (
  job: SmallJob,
  prices: SmallPrices,
) {
  rows = prices.rows.map(((tens, price, few)) => (Tens(tens % 2 * 7 + 7), price, few))
  expect plan_group(job.group(), job.saw(), SmallPrices { rows }.price_list()).rival is :beaten(_)
}

test "if either of the old module's answers is missing or wrong, the search's purchase is used" {
  sound_answers = each(0, 1)
  if sound_answers == 1 {
    OldModule.longest_first.answer_next(:ok([pattern(0, 1, [(0, 1)])]))
  }

  OldModule.longest_first.answer_next(each(:malformed, :ok([]), :ok([pattern(1, 1, [(0, 1)])])))

  choice = plan_all([order(800, 2)], [offcuts(850, 1)], usual_saw, [listing(900, 5)])[0]
  expect choice.planner == :search and choice.rival is :rejected(_)
  expect choice.plan.short == [0] and Cost.of(choice.plan).to_pay == 500
  expect OldModule.longest_first.calls.size == sound_answers + 1
}

test "with no plan from the search, the old module's is used unless it leaves more short" {
  group = oak([order(600, 1), order(498, 2)], [offcuts(1000, 1)])
  longest = Plan.checked(group, usual_saw, [pattern(0, 1, [(0, 1)])])
  fullest = Plan.checked(group, usual_saw, [pattern(0, 1, [(1, 2)])])
  by_old = old_purchase(:passed(longest), [listing(100, 1)])
  wrong = Attempt.rejected(:wrong(:overfull_bar))
  expect choose_purchase(longest, by_old, wrong).planner == :old_module
  expect choose_purchase(fullest, by_old, wrong) fails NoPlan { old_module: :more_short, .. }
}

// Long pieces leave long remainders, short ones fit those, and prices are far apart.
fn loose_job(edit rng: random.Rng) -> (Group, Saw, List<Listing>) {
  var orders = List<Order>(), rack = List<Stock>(), price_list = List<Listing>()
  for _ in 0..rng.between(3, 5) {
    length = if rng.chance(0.6) { rng.between(20, 36) } else { rng.between(1, 9) }
    orders.push(order(Millimetres(length * 100), rng.between(1, 5)))
  }

  for _ in 0..rng.between(0, 3) {
    rack.push(offcuts(Millimetres(rng.between(2, 30) * 100), rng.between(1, 3)))
    rack.push(bars(Millimetres(rng.between(2, 12) * 500), rng.between(0, 3)))
  }

  for _ in 0..rng.between(0, 4) {
    available = if rng.chance(0.5) { rng.between(1, 4) } else { job.plenty }
    price = Money(rng.between(1, 12).pow(2))
    price_list.push(listing(Millimetres(rng.between(1, 6) * 1000), price, available))
  }

  (oak(orders, rack), Saw { kerf: 3, keep: Millimetres(rng.between(1, 10) * 100) }, price_list)
}

test "the plan that's chosen has no needless bar, with or without a price list" {
  var rng = random.new(each(0..4))
  for _ in 0..75 {
    (group, saw, price_list) = loose_job(edit rng)
    choice = plan_group(group, saw, price_list)
    expect choice.rival is :beaten(_)
    expect not needless_model.can_spare_a_bar(choice.plan)
  }
}
