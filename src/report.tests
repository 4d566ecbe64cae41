import ./old_module { OldModule }
import ./samples { SmallJob }
import ./search

// test/audit.py can't see the search's plan when it loses, so its cost is checked here.
test "the heading names the cheaper planner, and gives each planner's own cost" (job: SmallJob) {
  (group, saw) = (job.group(), job.saw())
  :ok(patterns) = OldModule.longest_first(group, saw.kerf) else panic("the old module answers")
  (by_old, by_search) =
    (Cost.of(Plan.checked(group, saw, patterns)), Cost.of(search.best_plan(group, saw)))
  expected: List<Text> = if patterns.is_empty() {
    []
  } else if by_search < by_old {
    ["  Planned by the search: {by_search} (the old module: {by_old})"]
  } else {
    ["  Planned by the old module: {by_old} (the search: {by_search})"]
  }

  text = page(planning.plan_all(group.orders, group.rack, saw))
  expect text.lines().filter(line => line.contains("Planned by")).map(line => "{line}") == expected
}
