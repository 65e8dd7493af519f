import shading { vec2 }
import ./props { stock }
import ./tree { Tree }
import ./worker { Worker }

fn mound_of(residents: colony.Headcount) -> Habitat { Habitat.new(1, vec2(1200, 750), residents) }

fn plan_for(edit habitat: Habitat, id: MoundId, seconds: Int) {
  for _ in 0..seconds { make_plans(edit habitat, id) }
}

// Has each of the mound's ants come through it once, and returns how many moved house.
fn muster(edit habitat: Habitat, id: MoundId) -> Int {
  var settlers = 0
  for ant in 0..habitat.colony.ants.size {
    if habitat.colony.ants[ant].home == id and enlist(edit habitat, ant) { settlers += 1 }
  }

  settlers
}

test "a crowded mound sends two fifths of its ants to a new one, each with a needle" {
  var habitat = mound_of(300)
  plan_for(edit habitat, 0, 30)
  expect muster(edit habitat, 0) == 120
  expect habitat.colony.mounds[0] == colony.Mound { residents: 180, needles: 780 }
  expect habitat.colony.ants.count(ant => ant == colony.Ant { home: 1, load: :needle }) == 120
  expect habitat.latest_events == [:founded("Bilberry End", "Needle Hill")]
}

test "a mound that isn't crowded keeps its ants" {
  var habitat = mound_of(crowd - 1)
  plan_for(edit habitat, 0, 30)
  expect muster(edit habitat, 0) == 0
}

// Mound 0 has 120 ants, and mound 1 has 60.
fn two_mounds() -> Habitat {
  var habitat = mound_of(180)
  habitat.sites[0].plan = :budding(vec2(1450, 750), 60)
  expect muster(edit habitat, 0) == 60
  for ant in 0..60 { habitat.colony.unload(ant) }
  habitat.sites[1].welcome()
  habitat
}

test "an idle mound's ants carry its needles to a busy one, which stays" {
  var habitat = two_mounds()
  for _ in 0..60 {
    habitat.sites[1].recent_trade += 2
    for id in 0..2 { make_plans(edit habitat, id) }
  }

  expect muster(edit habitat, 1) == 0 and muster(edit habitat, 0) == 120
  expect habitat.colony.mounds[0] == colony.Mound { needles: 360 }

  plan_for(edit habitat, 0, 5)
  expect habitat.abandoned == 1 and habitat.latest_events.last() == some(:abandoned("Needle Hill"))
}

test "two idle mounds don't swap their ants, but each tries somewhere new" {
  var habitat = two_mounds()
  for id in 0..2 { plan_for(edit habitat, id, 60) }
  expect habitat.sites[0].plan is :budding(_, 90) and habitat.sites[1].plan is :budding(_, 45)
}

test "a move is called off if the mound that it was bound for has been deserted" {
  var habitat = two_mounds()
  habitat.sites[0].plan = :leaving(1)
  for ant in reverse 0..60 { expect habitat.colony.bury(ant) }
  expect muster(edit habitat, 0) == 0 and habitat.sites[0].plan == :staying
}

test "a busy mound that's out of reach of the others rejoins them" {
  var habitat = two_mounds()
  habitat.sites[1].at = vec2(2000, 750)
  habitat.survey(1)
  for _ in 0..60 {
    for id in 0..2 { habitat.sites[id].recent_trade += 5 }
    make_plans(edit habitat, 1)
  }

  expect habitat.sites[1].plan == :leaving(0)
}

// Keeps both mounds trading briskly for a minute, and returns what mound 1 then plans.
fn plan_when_busy(edit habitat: Habitat) -> site.Plan {
  habitat.survey(1)
  for _ in 0..60 {
    for id in 0..2 { habitat.sites[id].recent_trade += 5 }
    make_plans(edit habitat, 1)
  }

  habitat.sites[1].plan
}

test "a busy mound stays while it has 45 ants, and joins another when it has fewer" {
  var habitat = two_mounds()
  for ant in 0..15 { expect habitat.colony.move(ant, 0) }
  expect plan_when_busy(edit habitat) == :staying
  expect habitat.colony.move(15, 0) and plan_when_busy(edit habitat) == :leaving(0)
}

test "an outpost by an encouraged tree is content to be alone" {
  var habitat = two_mounds()
  habitat.sites[1].at = vec2(2000, 750)
  habitat.forest.trees.push(Tree { at: vec2(2100, 750), species: :pine, bloom: 1 })
  expect plan_when_busy(edit habitat) == :staying
}

test "an abandoned mound keeps the food and needles that were left in it" {
  var habitat = two_mounds()
  stock(edit habitat.colony, 179, 40)
  habitat.sites[0].plan = :leaving(1)
  expect muster(edit habitat, 0) == 120
  plan_for(edit habitat, 0, 5)
  expect habitat.sites[0].plan == :deserted
  expect habitat.colony.mounds[0] == colony.Mound { food: 40, needles: 360 }
}

test "a mound that's left bare counts as abandoned, even if its id is reused at once" {
  var habitat = two_mounds()
  habitat.sites[1].plan = :leaving(0)
  expect muster(edit habitat, 1) == 60 and habitat.colony.mounds[1] == colony.Mound {}

  habitat.sites[0].plan = :budding(vec2(950, 750), 1)
  expect enlist(edit habitat, 179) and habitat.is_lived_in(1)
  plan_for(edit habitat, 1, 1)
  expect (habitat.founded, habitat.abandoned) == (2, 1)
  expect habitat.latest_events[1..]
    == [:abandoned("Bilberry End"), :founded("Resin Green", "Needle Hill")]
}

// ## A new mound's grace

// Mound 0 has 120 ants, and has just founded mound 1 with the rest, who are all still on their way.
fn just_founded(settlers: Size, at: Vec2) -> Habitat {
  var habitat = mound_of(120 + settlers)
  habitat.sites[0].plan = :budding(at, settlers)
  expect muster(edit habitat, 0) == settlers
  habitat
}

fn arrive(edit habitat: Habitat, ant: Size) {
  var settler = Worker { at: habitat.sites[1].at, task: :settling, quirk: 0.5 }
  settler.step(ant, edit habitat, 0.1)
  expect settler.task is :indoors(_)
}

// Keeps mound 0 busy, gives mound 1 this much trade each second, and returns what that then plans.
fn plan_after(edit habitat: Habitat, seconds: Int, trade: F32) -> site.Plan {
  for _ in 0..seconds {
    habitat.sites[0].recent_trade += 5
    habitat.sites[1].recent_trade += trade
    make_plans(edit habitat, 1)
  }

  habitat.sites[1].plan
}

test "an idle new mound whose first settler takes 38 seconds stays for 85, and is leaving by 92" {
  var habitat = just_founded(100, vec2(1450, 750))
  expect plan_after(edit habitat, 38, 0) == :staying
  arrive(edit habitat, 0)
  expect plan_after(edit habitat, 85 - 38, 0) == :staying
  expect plan_after(edit habitat, 92 - 85, 0) == :leaving(0)
}

test "an idle, lonely or small mound has just 50 seconds from its first settler, whatever the walk" {
  (settlers, x, trade): (Size, F32, F32) = each((100, 1450, 0), (100, 2000, 5), (44, 1450, 5))
  var habitat = just_founded(settlers, vec2(x, 750))
  expect plan_after(edit habitat, each(0, 1, 5, 38, 200), trade) == :staying

  // She needn't be the founder, and those who come later don't start the time again.
  arrive(edit habitat, 7)
  expect plan_after(edit habitat, 30, trade) == :staying
  arrive(edit habitat, 0)
  expect plan_after(edit habitat, 20, trade) == :staying
  expect plan_after(edit habitat, 1, trade) == :leaving(0)
}

test "a crowded new mound buds 25 seconds after its founding, and then has 50 seconds of grace" {
  var habitat = just_founded(crowd, vec2(1450, 750))
  expect plan_after(edit habitat, 20, 0) == :staying
  arrive(edit habitat, 0)
  expect plan_after(edit habitat, 5, 0) == :staying
  expect plan_after(edit habitat, 1, 0) is :budding(_, _)

  habitat.sites[1].plan = :staying
  for ant in 0..100 {
    habitat.colony.unload(ant)
    expect habitat.colony.move(ant, 0)
  }

  habitat.sites[0].recent_trade = 100
  expect plan_after(edit habitat, 50, 0) == :staying
  expect plan_after(edit habitat, 1, 0) == :leaving(0)
}

test "a new mound answers a lure ten seconds after its founding, however late its first settler" {
  var habitat = just_founded(146, vec2(1450, 750))
  habitat.forest.trees = [Tree { at: vec2(2000, 750), species: :birch, growth: 1, bloom: 1 }]
  expect plan_after(edit habitat, 8, 0) == :staying
  arrive(edit habitat, 0)
  expect plan_after(edit habitat, 2, 0) == :staying
  expect plan_after(edit habitat, 1, 0) is :budding(_, 73)
}

// ## Outposts in clearings

// Mound 1 has used up its grace, far from mound 0, and this far from a fresh clearing's middle.
fn outpost(residents: Size, from_middle: F32) -> Habitat {
  var habitat = just_founded(residents, vec2(2000, 750))
  arrive(edit habitat, 0)
  expect plan_after(edit habitat, 50, 0) == :staying
  habitat.forest.clear(vec2(2000 - from_middle, 750))
  habitat.survey(1)
  habitat
}

test "a busy mound in a clearing is content to be alone, until the clearing closes" {
  var habitat = outpost(each(45, 100), each(F32(0), 100, 169))
  habitat.sites[1].recent_trade = 100
  for _ in 0..360 {
    expect plan_after(edit habitat, 1, 5) == :staying
    habitat.forest.step(1)
  }

  expect habitat.forest.clearings.is_empty() and plan_after(edit habitat, 1, 5) == :leaving(0)
}

test "a clearing doesn't keep a mound that's outside it, too small or idle" {
  (residents, from_middle, trade): (Size, F32, F32) =
    each((100, 200, 100), (100, 171, 100), (44, 100, 100), (100, 100, 0))
  var habitat = outpost(residents, from_middle)
  expect plan_after(edit habitat, 1, trade) == :leaving(0)
}

// ## How far a temptation works

type Lure = aphids | clearing

const far_place: Vec2 = vec2(700, 750)

// One mound, and 500 units away an encouraged tree, or a clearing with two trees at its edge.
fn tempted_mound(residents: colony.Headcount, lure: Lure) -> Habitat {
  var habitat = mound_of(residents)
  places: List<Vec2> = match lure {
    :aphids => [far_place]
    :clearing => [far_place + vec2(-170, -60), far_place + vec2(-170, 60)]
  }

  habitat.forest.trees = places.map(at => Tree { at, species: :birch, growth: 1 })
  habitat.survey(0)
  match lure {
    :aphids => habitat.forest.trees[0].encourage()
    :clearing => habitat.forest.clear(far_place)
  }

  habitat
}

// Keeps mound 0 busy for a while, and returns how many settlers it then sends to the lure.
fn settlers_after(edit habitat: Habitat, seconds: Int) -> Int {
  for _ in 0..seconds {
    habitat.forest.step(1)
    habitat.sites[0].recent_trade += 5
    make_plans(edit habitat, 0)
  }

  settlers = muster(edit habitat, 0)
  expect habitat.mounds_near(far_place, 170) == min(settlers, 1)
  settlers
}

test "it takes a mound of 146 ants to answer a lure, and half of them go" {
  lure = each(Lure.aphids, Lure.clearing)
  var large = tempted_mound(146, lure), small = tempted_mound(each(85, 145), lure)
  expect settlers_after(edit large, 15) == 73
  expect settlers_after(edit small, 240) == 0
}

test "a mound that's only just been founded, or has just budded, waits for ten seconds" {
  var habitat = tempted_mound(146, each(Lure.aphids, Lure.clearing))
  expect settlers_after(edit habitat, 10) == 0 and settlers_after(edit habitat, 1) == 73
}

test "aphids tempt for 105 seconds, and a clearing for 120" {
  (lure, seconds) = each((Lure.aphids, 105), (Lure.clearing, 120))
  var habitat = tempted_mound(146, lure)
  habitat.sites[0].settled_for = 20
  for _ in 0..seconds - 2 { habitat.forest.step(1) }
  var late = copy habitat
  expect settlers_after(edit habitat, 1) == 73

  for _ in 0..2 { late.forest.step(1) }
  expect settlers_after(edit late, 60) == 0
}

test "nobody goes to a clearing that has no food near it" {
  var habitat = tempted_mound(146, :clearing)
  habitat.forest.trees = []
  expect settlers_after(edit habitat, 120) == 0
}

test "nobody goes while there are 32 mounds and ruins" {
  var habitat = tempted_mound(200, :aphids)
  for ant in 0..30 { expect habitat.colony.found(ant) is not none }
  var full = copy habitat
  expect settlers_after(edit habitat, 15) == 85
  expect full.colony.found(30) is not none and settlers_after(edit full, 15) == 0
}
