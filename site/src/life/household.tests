import ./props { first_home, stock }

fn mound_with(food: Int, sunlight: F32) -> Habitat {
  var habitat = Habitat.new(1, first_home, 200)
  habitat.sites[0].sunlight = sunlight
  stock(edit habitat.colony, 0, food)
  habitat
}

fn brood_in_a_minute(take habitat: Habitat) -> Int {
  var brood = 0
  for _ in 0..60 { brood += brood_due(edit habitat, 0) }
  brood
}

test "a sunny mound raises more brood than a shady one, and a hungry one raises none" {
  shady = brood_in_a_minute(mound_with(200, 0.1))
  expect shady > 100 and brood_in_a_minute(mound_with(200, 1)) > shady * 2
  expect brood_in_a_minute(mound_with(0, 1)) == 0
}

test "residents eat their stores" {
  var habitat = mound_with(100, 0.5)
  for _ in 0..30 { use_stores(edit habitat, 0) }
  expect 30 < habitat.colony.mounds[0].food < 60
}

test "a ruin rots away, which frees its id" {
  var habitat = mound_with(100, 0.5)
  expect habitat.colony.found(0) == 1
  for ant in 1..200 { expect habitat.colony.move(ant, 1) }
  for _ in 0..300 { use_stores(edit habitat, 0) }
  expect habitat.colony.mounds[0] == colony.Mound {}
}
