import ./samples { listing }

test "with no limits, each length is on sale once, at its lowest price, with the longest first" {
  price_list = [listing(3000, 15), listing(3000, 13.95), listing(5200, 30), listing(3000, 14.5)]
  expect bars_on_sale(price_list, "oak") == [listing(5200, 30), listing(3000, 13.95)]
}

test "only the material's own rows count" {
  price_list = [Listing { ..listing(3000, 1), material: "Oak" }, listing(3000, 9)]
  expect bars_on_sale(price_list, "oak") == [listing(3000, 9)]
  expect bars_on_sale(price_list, "ash").is_empty()
}

test "a row that's sold out doesn't count, even if it's the cheapest" {
  price_list = [listing(3000, 1, 0), listing(3000, 9, 2), listing(5200, 30, 0)]
  expect bars_on_sale(price_list, "oak") == [listing(3000, 9, 2)]
}

test "dearer rows of a length are on sale, as far as the first that has plenty" {
  price_list = [listing(3000, 16, 4), listing(3000, 15), listing(3000, 9, 2), listing(3000, 9, 2)]
  expect bars_on_sale(price_list, "oak")
    == [listing(3000, 9, 2), listing(3000, 9, 2), listing(3000, 15)]
}

test "at one price, the row with the most bars comes first" {
  expect bars_on_sale([listing(3000, 9, 1), listing(3000, 9, 5)], "oak")
    == [listing(3000, 9, 5), listing(3000, 9, 1)]
}
