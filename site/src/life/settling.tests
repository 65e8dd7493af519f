import shading { vec2 }

fn mound_of(residents: colony.Headcount) -> Habitat { Habitat.new(1, vec2(1200, 750), residents) }

fn plan_for(edit habitat: Habitat, id: MoundId, seconds: Int) {
  for _ in 0..seconds { make_plans(edit habitat, id) }
}

// Has each of the mound's ants come through it once, and returns how many moved house.
fn muster(edit habitat: Habitat, id: MoundId) -> Int {
  var settlers = 0
  for ant in 0..habitat.colony.ants.size {
    if habitat.colony.ants[ant].home == id and enlist(edit habitat, ant) { settlers += 1 }
  }

  settlers
}

test "a crowded mound sends two fifths of its ants to a new one, each with a needle" {
  var habitat = mound_of(300)
  plan_for(edit habitat, 0, 30)
  expect muster(edit habitat, 0) == 120
  expect habitat.colony.mounds[0] == colony.Mound { residents: 180, needles: 780 }
  expect habitat.colony.ants.count(ant => ant == colony.Ant { home: 1, load: :needle }) == 120
  expect habitat.latest_events == [:founded("Bilberry End", "Needle Hill")]
}

test "a mound that isn't crowded keeps its ants" {
  var habitat = mound_of(crowd - 1)
  plan_for(edit habitat, 0, 30)
  expect muster(edit habitat, 0) == 0
}

// Mound 0 has 120 ants, and mound 1 has 60.
fn two_mounds() -> Habitat {
  var habitat = mound_of(180)
  habitat.sites[0].plan = :budding(vec2(1450, 750), 60)
  expect muster(edit habitat, 0) == 60
  for ant in 0..60 { habitat.colony.unload(ant) }
  habitat
}

test "an idle mound's ants carry its needles to a busy one, which stays" {
  var habitat = two_mounds()
  for _ in 0..60 {
    habitat.sites[1].recent_trade += 2
    for id in 0..2 { make_plans(edit habitat, id) }
  }

  expect muster(edit habitat, 1) == 0 and muster(edit habitat, 0) == 120
  expect habitat.colony.mounds[0] == colony.Mound { needles: 360 }

  plan_for(edit habitat, 0, 5)
  expect habitat.abandoned == 1 and habitat.latest_events.last() == some(:abandoned("Needle Hill"))
}

test "two idle mounds don't swap their ants, but each tries somewhere new" {
  var habitat = two_mounds()
  for id in 0..2 { plan_for(edit habitat, id, 60) }
  expect habitat.sites[0].plan is :budding(_, 90) and habitat.sites[1].plan is :budding(_, 45)
}

test "a move is called off if the mound that it was bound for has been deserted" {
  var habitat = two_mounds()
  habitat.sites[0].plan = :leaving(1)
  for ant in reverse 0..60 { expect habitat.colony.bury(ant) }
  expect muster(edit habitat, 0) == 0 and habitat.sites[0].plan == :staying
}

test "a busy mound that's out of reach of the others rejoins them" {
  var habitat = two_mounds()
  habitat.sites[1].at = vec2(2000, 750)
  habitat.survey(1)
  for _ in 0..60 {
    for id in 0..2 { habitat.sites[id].recent_trade += 5 }
    make_plans(edit habitat, 1)
  }

  expect habitat.sites[1].plan == :leaving(0)
}

test "an abandoned mound keeps the food and needles that were left in it" {
  var habitat = two_mounds()
  for _ in 0..40 {
    expect habitat.colony.harvest(179)
    habitat.colony.unload(179)
  }

  habitat.sites[0].plan = :leaving(1)
  expect muster(edit habitat, 0) == 120
  plan_for(edit habitat, 0, 5)
  expect habitat.sites[0].plan == :deserted
  expect habitat.colony.mounds[0] == colony.Mound { food: 40, needles: 360 }
}

test "a mound that's left bare counts as abandoned, even if its id is reused at once" {
  var habitat = two_mounds()
  habitat.sites[1].plan = :leaving(0)
  expect muster(edit habitat, 1) == 60 and habitat.colony.mounds[1] == colony.Mound {}

  habitat.sites[0].plan = :budding(vec2(950, 750), 1)
  expect enlist(edit habitat, 179) and habitat.is_lived_in(1)
  plan_for(edit habitat, 1, 1)
  expect (habitat.founded, habitat.abandoned) == (2, 1)
  expect habitat.latest_events[1..]
    == [:abandoned("Bilberry End"), :founded("Resin Green", "Needle Hill")]
}
