test "a drop of food goes from a tree to the worker's home" {
  var colony = Colony.new(100)
  expect colony.harvest(7)
  expect not colony.harvest(7) and not colony.gather_needle(7)
  colony.unload(7)
  expect colony.mounds[0] == Mound { residents: 100, food: 1, needles: 300 }
}

test "a needle goes from the forest floor to the worker's home" {
  var colony = Colony.new(100)
  expect colony.gather_needle(7)
  colony.unload(7)
  expect colony.mounds[0].needles == 301 and colony.litter == needle_supply - 301
}

test "stock is compared for each resident, and a tie isn't better" {
  (small, large) = (Mound { residents: 10, food: 11 }, Mound { residents: 100, food: 100 })
  expect small.is_better_stocked_than(large) and not large.is_better_stocked_than(small)
  expect not Mound { residents: 10, food: 10 }.is_better_stocked_than(large)
}
