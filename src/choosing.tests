import ./samples { bars, oak, order, pattern, usual_saw }

test "the cheaper plan is chosen, and the old one on a tie" {
  group = oak([order(400, 2)], [bars(1000, 2)])
  cheap = Attempt.passed(Plan.checked(group, usual_saw, [pattern(0, 1, [(0, 2)])]))
  dear = Attempt.passed(Plan.checked(group, usual_saw, [pattern(0, 2, [(0, 1)])]))
  wrong = Attempt.rejected(:wrong(:overfull_bar))
  expect cheaper_of("oak", dear, cheap).planner == :search
  expect cheaper_of("oak", cheap, dear).planner == :old_module
  expect cheaper_of("oak", cheap, cheap).planner == :old_module
  expect cheaper_of("oak", dear, wrong).planner == :old_module
  expect cheaper_of("oak", wrong, wrong) fails NoPlan { .. }
}

test "if neither plan can be used, both reasons are given" {
  no_plan = NoPlan { material: "oak", old_module: :raised("oops"), search: :wrong(:uncut_bar) }
  expect "{no_plan}"
    == "neither plan for oak can be used. The old module's: it stopped with an error: oops. The search's: it takes a bar and cuts nothing from it"
}

test "the search beats an old plan that has a needless bar, even if its own plan is no better" {
  group = oak([order(400, 2)], [bars(1000, 2), bars(3000, 2)])
  cheap = Attempt.passed(Plan.checked(group, usual_saw, [pattern(0, 1, [(0, 2)])]))
  wasteful = Attempt.passed(Plan.checked(group, usual_saw, [pattern(0, 2, [(0, 1)])]))
  dear = Attempt.passed(Plan.checked(group, usual_saw, [pattern(1, 1, [(0, 2)])]))
  wrong = Attempt.rejected(:wrong(:overfull_bar))
  expect found_or_mended(wasteful, each(wasteful, dear)) == cheap
  expect found_or_mended(cheap, dear) == dear
  expect found_or_mended(wasteful, wrong) == wrong and found_or_mended(wrong, dear) == dear
}

test "an attempt is rejected with its reason if the check fails, or if mending is stuck" {
  expect Attempt.of(() => fail Fault.overfull_bar) == :rejected(:wrong(:overfull_bar))
  expect Attempt.of(() => fail Stuck {}) == :rejected(:not_mended)
  expect "{Rejection.not_mended}" == "it cuts a bar for pieces that fit its own remainders"
}
