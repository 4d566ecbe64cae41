test "pieces need room for the blade between them, but not after the last" {
  saw = Saw { kerf: 3, keep: 300 }
  expect saw.length_needed([(500, 1)]) == 500
  expect saw.length_needed([(500, 2), (40.5, 1)]) == 1046.5
}
