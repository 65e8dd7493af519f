import ./props { bare_habitat, first_home, settle, stock, walk_home }
import ./tree { Tree }

// Ant 99 lives alone in mound 1, with this much food.
fn with_neighbor(food: Int) -> Habitat {
  var habitat = bare_habitat()
  settle(edit habitat, 99, vec2(250, 50), food)
  habitat.survey(0)
  habitat
}

// Has ant 0 run one errand, and returns her once she's indoors again.
fn run_errand(edit habitat: Habitat, errand: Errand) -> Worker {
  var worker = Worker { at: first_home, task: :going(errand), favorite: errand, quirk: 0.5 }
  for _ in 0..400 {
    worker.step(0, edit habitat, 0.1)
    if worker.task is :indoors(_) { break }
  }

  expect worker.task is :indoors(_) and worker.height == 0 and distance(worker.at, first_home) < 7
  worker
}

test "a worker brings honeydew home from a tree, and tells her nestmates where" {
  var habitat = bare_habitat()
  habitat.forest.trees.push(Tree { at: vec2(780, 520), species: :pine, growth: 1, honeydew: 1 })
  expect run_errand(edit habitat, :tree(0)).favorite == some(:tree(0))
  expect habitat.colony.mounds[0].food == 1 and habitat.sites[0].last_find == some(:tree(0))

  // That was the tree's only drop, so she gives up on it.
  expect run_errand(edit habitat, :tree(0)).favorite is none
  expect habitat.colony.mounds[0].food == 1
}

test "a worker forages at a better-stocked neighbor" {
  var habitat = with_neighbor(5)
  expect habitat.sites[0].nearby == [:neighbor(1)]
  expect run_errand(edit habitat, :neighbor(1)).favorite == some(:neighbor(1))
  expect habitat.colony.mounds[0].food == 1 and habitat.colony.mounds[1].food == 4

  // That counts as trade for the mound that gave, so one that only takes is still idle.
  expect habitat.sites[0].recent_trade == 0 and habitat.sites[1].recent_trade == 1
}

test "a worker comes back from a poorer neighbor with nothing, and gives up on it" {
  var habitat = with_neighbor(1)
  stock(edit habitat.colony, 0, 200)
  expect run_errand(edit habitat, :neighbor(1)).favorite is none
  expect habitat.colony.mounds[0].food == 200 and habitat.colony.mounds[1].food == 1
}

test "a worker finds her way there and back, wherever the needles are" (x: u8, y: u8) {
  var habitat = bare_habitat()
  _ = run_errand(edit habitat, :needles(first_home + vec2(F32(x) - 128, F32(y) - 128) * 2))
  expect habitat.colony.mounds[0].needles == 301
}

// Mound 1 is a ruin with this much food.
fn with_ruin(food: Int) -> Habitat {
  var habitat = with_neighbor(food)
  expect habitat.colony.move(99, 0)
  habitat
}

test "a worker takes a ruin's last drop, however rich her home, and then finds nothing there" {
  var habitat = with_ruin(1)
  stock(edit habitat.colony, 0, 500)
  expect run_errand(edit habitat, :neighbor(1)).favorite == some(:neighbor(1))
  expect habitat.colony.mounds[0].food == 501 and habitat.colony.mounds[1].food == 0

  before = habitat.colony
  expect run_errand(edit habitat, :neighbor(1)).favorite is none
  expect habitat.colony == before
}

test "a worker sets out for a ruin by herself, until she has stripped it" {
  var habitat = with_ruin(3)
  habitat.survey(0)
  var worker = Worker { at: first_home, task: :indoors(0), quirk: 0.5 }
  for _ in 0..1500 { worker.step(0, edit habitat, 0.1) }
  expect habitat.colony.mounds[0].food == 3 and habitat.colony.mounds[1].food == 0

  habitat.survey(0)
  expect habitat.sites[0].nearby.is_empty()
}

test "a worker turns back if her ruin vanishes, and its id goes to a mound that's far away" {
  var habitat = with_ruin(1)
  var worker = Worker {
    at: first_home,
    task: :going(:neighbor(1)),
    favorite: :neighbor(1),
    quirk: 0.5,
  }

  for _ in 0..30 { worker.step(0, edit habitat, 0.1) }

  expect habitat.colony.take_food(1, 1)
  settle(edit habitat, 2, vec2(1200, 600), 5)
  expect habitat.colony.ants[2].home == 1

  for _ in 0..1000 {
    worker.step(0, edit habitat, 0.1)
    if worker.task is :indoors(_) { break }
  }

  expect habitat.colony.mounds[1].food == 5
  expect worker.task is :indoors(_) and worker.favorite is none
}

test "a new mound has no needle until its founder has carried one there" {
  var habitat = bare_habitat()
  goal = vec2(850, 650)
  habitat.sites[0].plan = :budding(goal, 1)
  litter = habitat.colony.litter
  var founder = Worker { at: first_home, task: :indoors(0), quirk: 0.5 }
  founder.step(0, edit habitat, 0.1)
  var steps = 0
  while founder.task == :settling and steps < 400 {
    expect habitat.colony.ants[0] == Ant { home: 1, load: :needle }
    expect habitat.colony.mounds[1] == Mound { residents: 1 }
    founder.step(0, edit habitat, 0.1)
    steps += 1
  }

  // It's 255 units away, and she goes 4.1 in a step.
  expect steps >= 60 and distance(founder.at, goal) < 7
  expect habitat.colony.mounds[0] == Mound { residents: 99, needles: 299 }
  expect habitat.colony.mounds[1] == Mound { residents: 1, needles: 1 }
  expect habitat.colony.litter == litter
}

// Has ant 0 set out on an errand, and returns her as soon as she has a drop.
fn fetch_drop(edit habitat: Habitat, errand: Errand) -> Worker {
  var worker = Worker { at: first_home, task: :going(errand), favorite: errand, quirk: 0.5 }
  for _ in 0..400 {
    worker.step(0, edit habitat, 0.1)
    if habitat.colony.ants[0].load == :food { return worker }
  }

  panic("she found no food")
}

// Returns all that's in the ledger once she's home. Nothing may be in it before then.
fn bring_home(take worker: Worker, edit habitat: Habitat) -> List<(Source, Text)> {
  for _ in 0..400 {
    if worker.task is :indoors(_) { break }
    habitat.ledger.close_second()
    expect habitat.ledger.last_minute.is_empty()
    worker.step(0, edit habitat, 0.1)
  }

  habitat.ledger.close_second()
  habitat.ledger.last_minute.map(drop => (drop.from, site.name_for(drop.to)))
}

test "a ruin's last drop counts as that ruin's, though a new mound has its id by then" {
  var habitat = with_ruin(1)
  worker = fetch_drop(edit habitat, :neighbor(1))
  habitat.sites[0].plan = :budding(vec2(850, 650), 1)
  expect settling.enlist(edit habitat, 2) and habitat.colony.ants[2].home == 1
  expect habitat.sites[1].serial == ledger.Serial(2)
  expect bring_home(worker, edit habitat) == [(:mound(ledger.Serial(1)), "Needle Hill")]
}

test "a drop counts as its tree's, though that's felled while she carries it" {
  var habitat = bare_habitat()
  habitat.forest.trees.push(Tree { at: vec2(780, 520), species: :pine, growth: 1, honeydew: 1 })
  worker = fetch_drop(edit habitat, :tree(0))
  habitat.forest.trees[0].fell()
  expect bring_home(worker, edit habitat) == [(:tree(0), "Needle Hill")]
}

test "needles and empty trips aren't deliveries, even just after one" {
  var habitat = with_ruin(1)
  var worker = fetch_drop(edit habitat, :neighbor(1))
  for errand in [Errand.neighbor(1), Errand.needles(vec2(650, 650))] {
    walk_home(edit worker, 0, edit habitat)
    worker.task = :going(errand)
  }

  walk_home(edit worker, 0, edit habitat)
  expect habitat.colony.mounds[0].food == 1 and habitat.ledger.this_second.size == 1
}
