import ./samples { bars, listing, offcuts }

fn two_of_each() -> Supply {
  Supply.new([bars(6000, 5), offcuts(850, 1)], [listing(6000, 24, 3), listing(3000, 13, 7)])
}

test "the rack's rows come first, and each listing becomes a row of full bars" {
  expect two_of_each().rows == [bars(6000, 5), offcuts(850, 1), bars(6000, 3), bars(3000, 7)]
}

test "only a row past the rack's is bought, and it has its listing's position" {
  supply = two_of_each()
  expect not supply.is_bought(1) and supply.sale_position(1) is none
  expect supply.is_bought(2) and supply.sale_position(2) == 0 and supply.sale_row(1) == 3
}

test "a list with an item for each row divides where the rack ends" {
  (supply, by_row) = (two_of_each(), [10, 11, 12, 13])
  expect supply.rack_part(by_row) == [10, 11] and supply.sale_part(by_row) == [12, 13]
}

test "the rack holds a length only in a row that has a bar left, whatever is on sale" {
  expect two_of_each().rack_holds(850, [0, 1, 3, 7])
  expect not two_of_each().rack_holds(850.01, [0, 1, 3, 7])
}
