import ./samples { listing }

test "each length is on sale once, at its lowest price, with the longest first" {
  price_list = [listing(3000, 15), listing(3000, 13.95), listing(5200, 30), listing(3000, 14.5)]
  expect bars_on_sale(price_list, "oak") == [listing(5200, 30), listing(3000, 13.95)]
}

test "only the material's own rows count" {
  price_list = [Listing { ..listing(3000, 1), material: "Oak" }, listing(3000, 9)]
  expect bars_on_sale(price_list, "oak") == [listing(3000, 9)]
  expect bars_on_sale(price_list, "ash").is_empty()
}

test "a row that's sold out doesn't count, even if it's the cheapest" {
  price_list = [listing(3000, 1, 0), listing(3000, 9, 2), listing(5200, 30, 0)]
  expect bars_on_sale(price_list, "oak") == [listing(3000, 9, 2)]
}
