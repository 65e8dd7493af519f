import shading { vec2 }
import ./land { distance }
import ./props { bare_habitat, first_home, settle, stock, walk_home }
import ./site { Errand }
import ./tree { Tree }
import ./worker { Worker }

const needle_hill = Serial(0)

// Needle Hill has been sent to Bilberry End, where ant 99 lives alone with this much food.
fn sent_for(food: Int) -> Habitat {
  var habitat = bare_habitat()
  settle(edit habitat, 99, vec2(250, 0), food)
  expect start(edit habitat, needle_hill) == :started
  habitat
}

fn set_out(edit habitat: Habitat, ant: Size, favorite: Errand? = none) -> Worker {
  var worker = Worker { at: first_home, task: :indoors(0), favorite, quirk: 0.5 }
  worker.step(ant, edit habitat, 0.1)
  worker
}

fn walk_there(edit worker: Worker, ant: Size, edit habitat: Habitat) {
  while worker.task is :fetching(_) { worker.step(ant, edit habitat, 0.1) }
}

fn picked(habitat: Habitat) -> Text? {
  fullest_neighbor(habitat, 0).map(id => copy habitat.sites[id].name)
}

test "the pick goes by drops and then by name, and never to the mound itself or one out of reach" {
  var habitat = bare_habitat()
  stock(edit habitat.colony, 0, 50)
  settle(edit habitat, 99, vec2(380, 0), 40)
  expect picked(habitat) is none

  settle(edit habitat, 98, vec2(0, 379), 7)
  expect picked(habitat) == "Resin Green"
  settle(edit habitat, 97, vec2(0, -200), 7)
  settle(edit habitat, 96, vec2(-200, 0), 6)
  expect picked(habitat) == "Fern Rise"
  stock(edit habitat.colony, 98, 1)
  expect picked(habitat) == "Resin Green"
}

test "just the next twenty go, to the same neighbor though another has more by then" {
  var habitat = sent_for(5)
  settle(edit habitat, 98, vec2(0, 200), 50)
  for ant in 0..30 {
    expect habitat.sites[0].food_run?.to_go == (if ant < 20 { some(20 - ant) } else { none })
    expect (set_out(edit habitat, ant).task is :fetching(Larder { id: 1, .. })) == (ant < 20)
  }

  expect start(edit habitat, needle_hill) == :started
  expect set_out(edit habitat, 30).task is :fetching(Larder { id: 2, .. })
}

test "if the neighbor runs out when eight have left, the rest aren't sent, even if it's restocked" {
  var habitat = sent_for(1)
  var party = List<Worker>()
  for ant in 0..8 { party.push(set_out(edit habitat, ant)) }
  expect habitat.sites[0].food_run?.to_go == 12

  walk_there(edit party[0], 0, edit habitat)
  stock(edit habitat.colony, 99, 1)
  expect habitat.sites[0].food_run is none and set_out(edit habitat, 8).task is :going(_)

  // The eight all walk there, and find just the two drops.
  for ant, edit worker in party {
    walk_there(edit worker, ant, edit habitat)
    expect distance(worker.at, habitat.sites[1].at) < 7
    walk_home(edit worker, ant, edit habitat)
  }

  expect habitat.colony.mounds[0].food == 2
}

test "an ordinary forager who takes the last drop ends the run too" {
  var habitat = sent_for(1)
  var forager = Worker { at: habitat.sites[1].at, task: :going(:neighbor(1)), quirk: 0 }
  forager.step(0, edit habitat, 0.1)
  expect habitat.colony.mounds[1].food == 0 and habitat.sites[0].food_run is none
}

test "a worker who's sent takes nothing from a neighbor that has no more for each resident" {
  (own_food, taken) = each((197, 1), (198, 0), (500, 0))
  var habitat = sent_for(2)
  stock(edit habitat.colony, 0, own_food)
  var worker = set_out(edit habitat, 0)
  walk_home(edit worker, 0, edit habitat)
  expect habitat.colony.mounds[0].food == own_food + taken
  expect habitat.colony.mounds[1].food == 2 - taken
}

test "with a drop or without, she goes back to her own tree, and no nestmate follows her" {
  var habitat = sent_for(1)
  habitat.forest.trees.push(Tree { at: vec2(500, 520), species: :pine, growth: 1, honeydew: 2 })
  habitat.survey(0)
  var party = [
    set_out(edit habitat, 0, favorite: :tree(0)),
    set_out(edit habitat, 1, favorite: :tree(0)),
  ]
  for ant, edit worker in party { walk_home(edit worker, ant, edit habitat) }
  expect habitat.colony.mounds[0].food == 1 and habitat.sites[0].last_find is none
  expect party.all(worker => worker.favorite == some(:tree(0)))

  // She may fetch a needle or two first.
  for _ in 0..1000 { party[0].step(0, edit habitat, 0.1) }
  expect habitat.colony.harvested == 3 and habitat.sites[0].last_find == some(:tree(0))
}

test "if her ruin vanishes, she walks to where it was, and leaves alone the mound that has its id" {
  var habitat = sent_for(1)
  expect habitat.colony.move(99, 0)
  var worker = set_out(edit habitat, 0)
  expect habitat.colony.take_food(1, 1)
  call_off_hopeless(edit habitat)
  settle(edit habitat, 2, each(vec2(250, 0), vec2(0, 200), vec2(1200, 600)), 5)
  expect habitat.colony.ants[2].home == 1

  walk_there(edit worker, 0, edit habitat)
  expect distance(worker.at, first_home + vec2(250, 0)) < 7
  walk_home(edit worker, 0, edit habitat)
  expect habitat.colony.mounds[0].food == 0 and habitat.colony.mounds[1].food == 5
}

test "a mound doesn't inherit the run of one that was abandoned a moment ago" {
  var habitat = bare_habitat()
  stock(edit habitat.colony, 0, 5)
  settle(edit habitat, 99, vec2(250, 0), 0)
  expect start(edit habitat, Serial(1)) == :started
  expect habitat.colony.move(99, 0)
  settle(edit habitat, 98, vec2(0, 250), 0)
  expect habitat.colony.ants[98].home == 1 and habitat.sites[1].food_run is none
  expect start(edit habitat, Serial(1)) == :abandoned
}
