import ./job { Saw }
import ./mending
import ./old_module { OldModule }
import ./planning
import ./needless_model
import ./samples { SmallJob, bars, listing, oak, offcuts, order, pattern, usual_saw }
import ./search

// test/audit.py can't see the search's plan when it loses, so its cost is checked here.
test "the heading names the cheaper planner, and gives each planner's own cost" (job: SmallJob) {
  (group, saw) = (job.group(), job.saw())
  :ok(patterns) = OldModule.longest_first(group, saw.kerf) else panic("the old module answers")
  old_plan = Plan.checked(group, saw, patterns)
  (by_old, by_search) = (Cost.of(old_plan), Cost.of(search.best_plan(group, saw)))
  expected: List<Text> = if patterns.is_empty() {
    []
  } else if by_search < by_old {
    ["  Planned by the search: {by_search} (the old module: {by_old})"]
  } else if needless_model.can_spare_a_bar(old_plan) {
    mended = Cost.of(mending.mended(old_plan))
    ["  Planned by the search: {mended} (the old module: {by_old})"]
  } else {
    ["  Planned by the old module: {by_old} (the search: {by_search})"]
  }

  text = page(planning.plan_all(group.orders, group.rack, saw))
  expect text.lines().filter(line => line.contains("Planned by")).map(line => "{line}") == expected
}

test "an old plan that would win with a needless bar is mended, and credited to the search" {
  orders = [order(70, 3), order(110, 1), order(30, 5), order(30, 5)]
  text = page(planning.plan_all(orders, [bars(60, 5), bars(100, 5)], Saw { kerf: 5, keep: 30 }))
  expect text.contains(
    "by the search: cost 740 from 9 bars, 110 short (the old module: cost 785 from 10 bars, 110 short)"
  )
}

test "the rack's bars come first, and TO BUY has one line for each length that's bought" {
  group = oak([order(2500, 3), order(900, 2), order(7000, 1)], [offcuts(1000, 1)])
  on_sale = [listing(6000, 24.5), listing(4000, 99), listing(2600, 0.05)]
  patterns = [
    pattern(3, 2, [(0, 1)]),
    pattern(1, 1, [(0, 1)]),
    pattern(0, 1, [(1, 1)]),
    pattern(3, 1, [(1, 1)]),
  ]
  plan = Plan.checked(group, usual_saw, patterns, on_sale)
  expect page([Choice { plan, planner: :search, rival: :rejected(:no_answer) }]) == """
    SAW LIST

    oak
      Planned by the search: cost 11703 from 5 bars, 24.65 to pay, 7000 short (the old module: rejected)
      Take 1 offcut of 1000, and cut into:
        1 x 900
        blade 3, scrap 97
      Buy 2 bars of 2600, and cut each into:
        1 x 2500
        blade 3, scrap 97
      Buy 1 bar of 6000, and cut into:
        1 x 2500
        blade 3, save 3497
      Buy 1 bar of 2600, and cut into:
        1 x 900
        blade 3, save 1697

    TO BUY
      oak: 1 x 6000 at 24.50 = 24.50
      oak: 3 x 2600 at 0.05 = 0.15
      total 24.65

    SHORT
      oak: 1 x 7000

    UPDATED RACK
    material,kind,length,count
    oak,offcut,3497,1
    oak,offcut,1697,1

    """
}

test "a total that's too large for 64 bits is still exact" {
  most = 1_000_000_000
  plan = Plan.checked(
    oak([order(900, most)], []),
    usual_saw,
    [pattern(0, most, [(0, 1)])],
    [listing(900, 1_000_000)],
  )
  choices = List.filled(100, Choice { plan, planner: :search, rival: :rejected(:no_answer) })
  expect page(choices)
    .contains("at 1000000.00 = 1000000000000000.00\n  total 100000000000000000.00\n")
}
