import ./props { stock }

test "a drop of food goes from a tree to the worker's home" {
  var colony = Colony.new(100)
  expect colony.harvest(7)
  expect not colony.harvest(7) and not colony.gather_needle(7)
  colony.unload(7)
  expect colony.mounds[0] == Mound { residents: 100, food: 1, needles: 300 }
}

test "a needle goes from the forest floor to the worker's home" {
  var colony = Colony.new(100)
  expect colony.gather_needle(7)
  colony.unload(7)
  expect colony.mounds[0].needles == 301 and colony.litter == needle_supply - 301
}

test "stock is compared for each resident, and a tie isn't better" {
  (small, large) = (Mound { residents: 10, food: 11 }, Mound { residents: 100, food: 100 })
  expect small.is_better_stocked_than(large) and not large.is_better_stocked_than(small)
  expect not Mound { residents: 10, food: 10 }.is_better_stocked_than(large)
}

// Ants 0 to 9 live in mound 1, and the other 90 in mound 0. Each mound has this much food.
fn two_mounds(first_food: Size, second_food: Size) -> Colony {
  var colony = Colony.new(100)
  expect colony.found(0) == 1
  for ant in 1..10 { expect colony.move(ant, 1) }
  for ant in 0..10 { colony.unload(ant) }
  stock(edit colony, 99, first_food)
  stock(edit colony, 0, second_food)
  colony
}

test "settlers take their needles from the mound that they leave" {
  colony = two_mounds(0, 0)
  expect colony.mounds[0] == Mound { residents: 90, needles: 290 }
  expect colony.mounds[1] == Mound { residents: 10, needles: 10 }
}

test "food goes from a small store to a large one, if the large one has more mouths to feed" {
  var colony = two_mounds(45, 7)
  expect not colony.take_food(0, 0)
  expect colony.take_food(50, 1) and colony.take_food(51, 1)

  // Both mounds now have half a drop for each resident.
  expect not colony.take_food(52, 1) and not colony.take_food(0, 0)
}

test "a ruin can be stripped of food, but not moved into, and its id is free once it has rotted" {
  var colony = two_mounds(500, 1)
  for ant in 0..10 { expect colony.move(ant, 0) }
  expect not colony.move(50, 1) and not colony.hatch(1)
  expect colony.found(60) == 2
  expect colony.take_food(50, 1) and not colony.take_food(51, 1)
  expect colony.found(61) == 1
}

test "hatching costs food" {
  var colony = two_mounds(0, 3)
  expect colony.hatch(1) and not colony.hatch(1) and not colony.hatch(0)
  expect colony.mounds[1].residents == 11 and colony.mounds[1].food == 1
}

test "the last sixty ants don't die" {
  var colony = Colony.new(61)
  expect colony.bury(3) and not colony.bury(3)
}
