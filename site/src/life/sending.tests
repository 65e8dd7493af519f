// Sending a mound for food, in whole forests.
import random
import ./colony { Mound, MoundId }
import ./habitat { Habitat }
import ./ledger { Serial }
import ./props { opening_forest_at_1200 }
import ./site { Site }
import ./watcher { Likeness, Watcher, likeness_of }
import ./world { World }

// The least change to what any ant does would change the next random number.
fn fingerprint(world: World) -> (Int, Int, Int) {
  var rng = copy world.habitat.rng
  (world.workers.size, world.habitat.colony.harvested, rng.below(1_000_000_000))
}

test "a forest in which nobody is sent runs exactly as recorded" {
  set_time_limit(2m)
  prints = [1, 2, 3].map(seed => {
    var world = World.new(seed)
    world.run_for(1200)
    fingerprint(world)
  })

  expect prints == [
    (opening_forest_at_1200.ants, 38822, 806183029),
    (1334, 29805, 446003787),
    (1640, 33409, 971928872),
  ]
}

// ## The opening forest

// What became of one press. It counts those who have set out, those who are home again, and the
// drops that they've brought.
data Party { home: Serial, larder: Serial, sent: Size = 0, back: Size = 0, drops: Size = 0 }

// A forest, and a watch on every worker who's sent.
type Trial { watched: Watcher, parties: List<Party> = [], away: List<Traveler> = [] }
data Traveler { likeness: Likeness, party: Size, has_drop: Bool = false }

fn opening_forest(second: Size) -> Trial {
  var watched = Watcher(1)
  watched.run_for(second)
  Trial { watched }
}

fn Trial.id_of(self, name: Str) -> MoundId {
  for id, place in @watched.world.habitat.sites {
    if place.name == name and @watched.world.habitat.is_there(id) { return id }
  }

  panic("there's no {name}")
}

fn Trial.site(self, name: Str) -> read Site { @watched.world.habitat.sites[@id_of(name)] }

fn Trial.books(self, name: Str) -> Mound { @watched.world.habitat.colony.mounds[@id_of(name)] }

// Returns the name of the neighbor that's picked.
fn Trial.press(edit self, name: Str) -> Text {
  home = @site(name).serial
  expect @watched.world.send_for_food(home) == :started
  run = @site(name).food_run else panic("nobody is to be sent")
  expect run.to_go == 20
  @parties.push(Party { home, larder: run.larder.serial })
  site.name_for(run.larder.serial)
}

fn Trial.step(edit self) {
  @watched.step()
  world = @watched.world
  var still_away = List<Traveler>()
  for traveler in @away {
    ant = world.workers.find_where(worker => traveler.likeness.fits(worker))
    if ant is some(place) and world.workers[place].task is not :indoors(_) {
      has_drop = world.habitat.colony.ants[place].load == :food
      still_away.push(Traveler {
        ..traveler,
        likeness: likeness_of(world.workers[place]),
        has_drop,
      })
    } else {
      @parties[traveler.party].back += 1
      if traveler.has_drop { @parties[traveler.party].drops += 1 }
    }
  }

  for ant, worker in world.workers {
    :fetching(larder) = worker.task else continue
    if still_away.any(traveler => traveler.likeness == likeness_of(worker)) { continue }
    home = world.habitat.sites[world.habitat.colony.ants[ant].home].serial
    party = @parties.find_last_where(party => party.home == home) else panic("nobody sent her")
    expect larder.serial == @parties[party].larder and @parties[party].sent < 20
    @parties[party].sent += 1
    still_away.push(Traveler { likeness: likeness_of(worker), party })
  }

  @away = still_away
}

fn Trial.run_until(edit self, second: Size) {
  while @watched.world.steps < second * 10 { @step() }
}

test "Bilberry End's twenty leave for Needle Hill within five seconds, and each brings a drop" {
  var trial = opening_forest(229)
  expect trial.books("Needle Hill").food == 160 and trial.books("Resin Green").food == 138
  expect trial.press("Bilberry End") == "Needle Hill"

  trial.run_until(230)
  pressed = copy trial.site("Bilberry End").food_run
  serial = trial.site("Bilberry End").serial
  expect trial.watched.world.send_for_food(serial) == :already_fetching
  expect trial.site("Bilberry End").food_run == pressed

  trial.run_until(234)
  expect trial.parties[0].sent == 20 and trial.site("Bilberry End").food_run is none
  trial.run_until(254)
  expect trial.parties[0].drops == 20
}

test "a mound with no food sends to the fullest neighbor within reach, and the drops are counted" {
  var trial = opening_forest(259)
  foods =
    ["Heather Vale", "Bilberry End", "Cone Cross", "Fern Rise"].map(name => trial.books(name).food)

  expect foods == [0, 161, 53, 203]
  expect trial.press("Heather Vale") == "Bilberry End"
  trial.run_until(289)
  expect trial.parties[0].drops == 20

  seen = trial.watched.last_minute()
    .count(drop => drop.from == :mound("Bilberry End") and drop.to == "Heather Vale")

  Party { home, larder, .. } = trial.parties[0]
  deliveries = trial.watched.world.habitat.ledger.last_minute
  expect 20 <= seen == deliveries.count(drop => drop.from == :mound(larder) and drop.to == home)
}

test "of two neighbors that have as many drops, the first in the alphabet is picked" {
  var trial = opening_forest(258)
  expect trial.books("Bilberry End").food == 164 == trial.books("Moss Heights").food
  expect trial.press("Cone Cross") == "Bilberry End"
  trial.run_until(270)
  expect trial.parties[0].sent == 20
}

test "settlers go first, and two mounds can be fetching at once" {
  var trial = opening_forest(229)
  expect trial.press("Resin Green") == "Needle Hill"
  expect trial.press("Bilberry End") == "Needle Hill"
  expect trial.site("Resin Green").plan is :budding(_, _)
  while trial.site("Resin Green").plan != :staying {
    expect trial.site("Resin Green").food_run?.to_go == 20 and trial.parties[0].sent == 0
    trial.step()
  }

  trial.run_until(254)
  expect trial.parties.map(party => party.drops) == [20, 20]
}

test "most of those who are sent to a ruin find it bare, and come home empty" {
  var trial = opening_forest(451)
  expect trial.books("Juniper End") is Mound { residents: 0, food: 19, .. }
  expect trial.press("Heather Vale") == "Juniper End"
  trial.run_until(490)
  party = trial.parties[0]
  expect party.sent == 20 == party.back and party.drops < 10
}

test "those who are sent to a neighbor that has less for each resident all come home empty" {
  var trial = opening_forest(300)
  expect trial.books("Fern Rise").is_better_stocked_than(trial.books("Resin Green"))
  expect trial.press("Fern Rise") == "Resin Green"
  trial.run_until(330)
  expect trial.parties[0] is Party { sent: 20, back: 20, drops: 0, .. }
  expect trial.books("Resin Green").food > 0
}

test "if no neighbor has any food, the forest goes on as if nobody had asked" {
  var trial = opening_forest(460)
  var untouched = copy trial.watched.world
  serial = trial.site("Heather Vale").serial
  expect trial.watched.world.send_for_food(serial) == :no_food
  trial.run_until(520)
  untouched.run_for(60)
  expect fingerprint(trial.watched.world) == fingerprint(untouched)
}

test "a mound that's moving out sends nobody, and nor does any that's founded later" {
  set_time_limit(2m)
  var trial = opening_forest(1080)
  expect trial.books("Cowberry Rise") is Mound { residents: 0, food: 162, .. }
  expect trial.press("Juniper Row") == "Cowberry Rise"
  (id, serial) = (trial.id_of("Juniper Row"), trial.site("Juniper Row").serial)
  trial.run_until(1100)
  expect trial.books("Juniper Row").residents == 0 and trial.site("Juniper Row").food_run is none
  expect trial.watched.world.send_for_food(serial) == :abandoned

  trial.run_until(1500)
  expect trial.watched.world.habitat.sites[id].serial != serial
  expect trial.watched.world.send_for_food(serial) == :abandoned
  expect trial.parties[0].sent == 0
}

test "however often every mound is sent, each press keeps to its twenty and its one neighbor" {
  set_time_limit(5m)
  var trial = opening_forest(229), rng = random.new(each(1, 2))
  for _ in 0..4000 {
    id = rng.below(colony.most_mounds)
    habitat = trial.watched.world.habitat
    if rng.chance(0.3) and habitat.is_lived_in(id) and habitat.sites[id].food_run is none {
      if fullest_near(habitat, id) is some(name) {
        expect trial.press(site.name_for(habitat.sites[id].serial)) == name
      }
    }

    trial.step()
  }

  expect trial.parties.count(party => party.drops == 20) > 20
  expect trial.parties.any(party => party.back == 20 and party.drops == 0)
}

fn fullest_near(habitat: Habitat, home: MoundId) -> Text? {
  var neighbors = List<(Int, Text)>()
  for id, place in habitat.sites {
    food = habitat.colony.mounds[id].food
    if id != home and food > 0 and (place.at - habitat.sites[home].at).length() < 380 {
      neighbors.push((-food, place.name))
    }
  }

  neighbors.sorted().first().map(((_, name)) => copy name)
}
