import random
import ../page/report { report_on }
import ../page/supplies
import ./land
import ./props
import ./tools { Tool }

test "the first mound finds its trees, and wears roads to them" {
  var world = World.new(1)
  world.run_for(40)
  expect world.habitat.colony.harvested > 100
  expect world.habitat.roads.patches.count(patch => patch.wear > 0.3) > 100
}

test "a colony with no trees dwindles, but doesn't die out" {
  var world = World.new(1)
  world.habitat.forest.trees = []
  world.habitat.survey(0)
  world.run_for(200)
  expect world.workers.size == colony.fewest_ants
  expect world.habitat.colony.ants.size == colony.fewest_ants
}

// In forty forests, that took from six to eight minutes.
test "a colony that's down to its last sixty ants recovers once its trees grow back" {
  set_time_limit(2m)
  var world = World.new(each(1, 2, 3))
  for _ in 0..240 {
    for edit tree in world.habitat.forest.trees { tree.fell() }
    world.run_for(1)
  }

  expect world.workers.size == colony.fewest_ants
  world.run_for(600)
  expect world.workers.size > first_headcount
}

// A healthy colony has lean spells: five of forty forests dipped under 400 ants. So this goes by
// the average, which in those forty was 1,100, and never under 670.
test "left alone, the settlement thrives, trades and creeps through the forest" {
  set_time_limit(2m)
  averages = [1, 2, 3].map(seed => {
    var world = World.new(seed), farthest: F32 = 0, headcounts = List<Int>()
    for _ in 0..20 {
      world.run_for(60)
      farthest = max(farthest, land.distance(world.center(), first_mound))
      expect world.workers.size == world.habitat.colony.ants.size
      headcounts.push(world.workers.size)
    }

    expect farthest > 400 and world.habitat.founded > 20 and world.habitat.abandoned > 10
    expect world.workers.count(worker => worker.favorite is some(:neighbor(_))) > 50
    headcounts.sum() / 20
  })

  expect averages.all(average => average > 600) and 850 < averages.sum() / 3 < 1400
}

test "settlers soon trek to an encouraged tree or a clearing, and otherwise wouldn't" {
  set_time_limit(2m)
  var tempted = World.established(each(1, 2, 3))
  var untouched = copy tempted
  index = props.nearest_tree(tempted, tempted.center() + vec2(750, 0))
  tree = tempted.habitat.forest.trees[index]
  tempted.use_tool(each(Job.encourage(index), Job.clear(tree.at)))
  tempted.run_for(30)
  untouched.run_for(30)
  expect tempted.habitat.mounds_near(tree.at, 175) == 1
  expect untouched.habitat.mounds_near(tree.at, 175) == 0
}

test "a viewer who uses every tool all over the place can't break the colony" {
  set_time_limit(2m)
  var world = World.established(4), rng = random.new(each(1, 2))
  for _ in 0..400 {
    at = land.random_around(edit rng, world.center(), 0, 900)
    props.tap(edit world, Tool.all[rng.below(Tool.all.size)], at)
    world.run_for(1)
    expect world.workers.all(worker => worker.at.is_finite())

    // Anyone who's indoors is in the mound that the books say she lives in.
    for ant, worker in world.workers {
      home = world.habitat.sites[world.habitat.colony.ants[ant].home]
      if worker.task is :indoors(_) { expect land.distance(worker.at, home.at) < 7 }
    }
  }
}

// The step at which each mound, by its name, first had one of its own ants indoors. An old one may
// be buried as soon as she's in, and leave only her needle to show for it.
fn note_arrivals(edit arrivals: Map<Text, Int>, world: World) {
  for ant, worker in world.workers {
    home = world.habitat.colony.ants[ant].home
    name = world.habitat.sites[home].name
    is_reached = worker.task is :indoors(_) or world.habitat.colony.mounds[home].needles > 0
    if is_reached and not arrivals.has(name) { arrivals[name] = world.steps }
  }
}

test "whatever the viewer does, no new mound is given up until 50 seconds after it was reached" {
  set_time_limit(2m)
  seed = each(1, 2, 3)
  var world = World.new(seed), rng = random.new(seed)
  var arrivals = Map<Text, Int>(), shortest_stay = Int.max_value()
  for _ in 0..6000 {
    if rng.chance(0.02) {
      at = land.random_around(edit rng, world.center(), 0, 1200)
      props.tap(edit world, Tool.all[rng.below(Tool.all.size)], at)
    }

    world.step()
    note_arrivals(edit arrivals, world)
    for place in world.habitat.sites {
      if place.name == "" or place.plan is not (:leaving(_) | :deserted) { continue }
      arrival = arrivals.get(place.name) else panic("{place.name} was given up before anyone came")
      shortest_stay = min(shortest_stay, world.steps - arrival)
    }
  }

  // Some mound is given up at the first chance, and they get one each second.
  expect 500 <= shortest_stay < 510
}

// Opens a clearing, and returns whether the mound that's founded there is lived in, and not
// leaving, two minutes after its first settler arrived. This is none if nobody comes.
fn does_outpost_last(take world: World, clearing: Vec2) -> Bool? {
  world.use_tool(:clear(clearing))
  var arrivals = Map<Text, Int>()
  for _ in 0..2000 {
    world.step()
    id = world.habitat.sites.find_where(place => land.distance(place.at, clearing) < 171)
      else continue
    name = copy world.habitat.sites[id].name
    note_arrivals(edit arrivals, world)
    if not arrivals.has(name) { continue }

    world.run_for(120)
    place = world.habitat.sites[id]
    return place.name == name and place.plan is not (:leaving(_) | :deserted)
  }

  none
}

test "nine in ten outposts in distant clearings are still there after two minutes" {
  set_time_limit(5m)
  var outcomes = List<Bool>()
  for seed in 1..=3 {
    world = World.established(seed)
    far_trees =
      world.habitat.forest.trees.filter(tree => world.habitat.mounds_near(tree.at, 600) == 0)
    expect far_trees.size >= 12
    for k in 0..12 {
      if does_outpost_last(world, far_trees[k * far_trees.size / 12].at) is some(has_lasted) {
        outcomes.push(has_lasted)
      }
    }
  }

  expect outcomes.size >= 36 and outcomes.count(has_lasted => has_lasted) * 10 >= outcomes.size * 9
}

test "no tree stands in a mound, however the viewer plants around the settlers" {
  set_time_limit(2m)
  seed = each(1, 2, 3)
  var world = World.new(seed), rng = random.new(seed)
  first_trees = world.habitat.forest.trees.size
  for _ in 0..300 {
    world.run_for(1)
    for id in 0..most_mounds {
      if not world.habitat.is_lived_in(id) { continue }
      at = world.habitat.sites[id].at
      expect world.habitat.forest.trees.all(tree => land.distance(tree.at, at) > 65)

      aim = if world.habitat.sites[id].plan is :budding(goal, _) { goal } else { at }
      spot = land.random_around(edit rng, aim, 0, 75)
      if tools.has_room_for_seedling(world.habitat, spot) { world.use_tool(:plant(spot)) }
    }
  }

  expect world.habitat.founded > 5 and world.habitat.forest.trees.size > first_trees + 10
}

test "the drops harvested are the drops that trees gave up, and nobody outruns her legs" {
  var world = World.established(each(1, 2)), drops = 0
  for _ in 0..600 {
    (trees, harvested) = (copy world.habitat.forest.trees, world.habitat.colony.harvested)
    places = world.workers.map(worker => worker.at)
    world.step()

    // Once a second the aphids make more, and ants hatch and die.
    if world.steps % steps_a_second == 0 { continue }
    var given_up: F32 = 0
    for index, tree in world.habitat.forest.trees {
      given_up += trees[index].honeydew - tree.honeydew
    }

    expect given_up == F32(world.habitat.colony.harvested - harvested)
    drops += world.habitat.colony.harvested - harvested

    // The quickest ant goes 4.8 units in a step, and can swerve 5.5 onto a trunk.
    for ant, worker in world.workers { expect land.distance(places[ant], worker.at) < 5.6 }
  }

  expect drops > 500
}

test "within a second, every mound knows of a tree that has been felled" {
  var world = World.established(1)
  for id in 0..most_mounds {
    if not world.habitat.is_lived_in(id) { continue }
    nearby = copy world.habitat.sites[id].nearby
    some(:tree(index)) = nearby.first() else continue
    world.habitat.forest.trees[index].fell()
    world.run_for(1)
    expect not world.habitat.sites[id].nearby.has(:tree(index))
  }
}

test "a distant new mound doesn't inherit the visitors of the ruin whose id it takes" {
  var world = World.new(1)

  // She's on her way home from mound 1, of which nothing is left.
  world.workers[0] = Worker {
    at: first_mound + vec2(300, 0),
    task: :returning,
    favorite: :neighbor(1),
    quirk: 0.5,
  }

  world.habitat.sites[0].plan = :budding(vec2(1800, 1200), 1)
  world.run_for(1)
  expect report_on(world).suburbs.map(suburb => suburb.visitors) == [0, 0]
}

test "a ruin's last drop is in no figure until it's home, and then counts once, as gone" {
  var world = World.new(1)
  world.habitat.forest.trees = []
  world.habitat.survey(0)
  for edit worker in world.workers { worker.task = :indoors(99) }

  // Ant 1 founds Bilberry End, brings it one drop, and moves back with its only needle.
  props.settle(edit world.habitat, 1, vec2(300, 0), 1)
  expect world.habitat.colony.move(1, 0)
  world.habitat.colony.unload(1)

  world.workers[0] = Worker { at: world.habitat.sites[1].at, task: :going(:neighbor(1)), quirk: 0 }
  world.step()
  expect world.habitat.colony.ants[0].load == :food and not world.habitat.is_there(1)

  world.habitat.sites[0].plan = :budding(first_mound + vec2(0, 300), 1)
  world.workers[2].task = :indoors(0)
  while world.habitat.colony.ants[0].load == :food {
    expect report_on(world).deliveries.is_empty()
    world.step()
  }

  world.run_for(1)
  report = report_on(world)
  expect report.suburbs.map(suburb => (suburb.id, suburb.name))
    == [(0, "Needle Hill"), (1, "Resin Green")]
  cards = report.suburbs.map(suburb => supplies.supplies_of(report, suburb.serial))
  expect cards[0].givers.map(share => "{share.label()} {share.drops}") == ["Bilberry End (gone) 1"]
  expect cards.map(card => (card.from_trees, card.from_neighbors, card.to_neighbors))
    == [(0, 1, 0), (0, 0, 0)]
}

test "a felled tree's drops are out of the figures before a seedling can take its place" {
  set_time_limit(2m)
  var world = World.established(each(1, 2, 3))
  for edit tree in world.habitat.forest.trees { tree.fell() }
  world.run_for(100)
  expect world.habitat.forest.trees.all(tree => not tree.is_standing())
  expect world.habitat.ledger.last_minute.all(drop => drop.from is :mound(_))
  expect world.workers.all(worker => worker.source is not some(:tree(_)))
}

test "a run ends in the very second that its neighbor's last drop spoils" {
  var world = World.established(1)
  for ant in 0..world.workers.size { world.habitat.colony.unload(ant) }
  expect world.send_for_food(Serial(1)) == :started
  for _ in 0..600 {
    has_food = world.habitat.colony.mounds[0].food > 0
    expect world.habitat.sites[1].food_run?.to_go == (if has_food { some(20) } else { none })
    if not has_food { return }

    // Nobody goes out, not even those who have just hatched.
    for edit worker in world.workers { worker.task = :indoors(99) }
    world.run_for(1)
  }

  panic("the food lasted ten minutes")
}
