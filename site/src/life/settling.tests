import shading { vec2 }

fn mound_of(residents: colony.Headcount) -> Habitat { Habitat.new(1, vec2(1200, 750), residents) }

fn plan_for(edit habitat: Habitat, id: MoundId, seconds: Int) {
  for _ in 0..seconds { make_plans(edit habitat, id) }
}

// Has each of the mound's ants come through it once, and returns how many moved house.
fn muster(edit habitat: Habitat, id: MoundId) -> Int {
  var settlers = 0
  for ant in 0..habitat.colony.ants.size {
    if habitat.colony.ants[ant].home == id and enlist(edit habitat, ant) { settlers += 1 }
  }

  settlers
}

test "a crowded mound sends a third of its ants to a new one, each with a needle" {
  var habitat = mound_of(300)
  plan_for(edit habitat, 0, 30)
  expect muster(edit habitat, 0) == 100
  expect habitat.colony.mounds[0] == colony.Mound { residents: 200, needles: 800 }
  expect habitat.colony.ants.count(ant => ant == colony.Ant { home: 1, load: :needle }) == 100
  expect habitat.latest_events == [:founded("Bilberry End", "Needle Hill")]
}

test "a mound that isn't crowded keeps its ants" {
  var habitat = mound_of(crowd - 1)
  plan_for(edit habitat, 0, 30)
  expect muster(edit habitat, 0) == 0
}
