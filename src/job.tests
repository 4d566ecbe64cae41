test "pieces need room for the blade between them, but not after the last" {
  cuts: List<(Length, Int)> = [(500, 2), (40.5, 1)]
  saw = Saw { kerf: 3, keep: 300 }
  expect saw.length_needed(cuts[..1], cut => cut) == 1003
  expect saw.length_needed(cuts, cut => cut) == 1046.5
}
