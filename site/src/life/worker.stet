// One worker's day. She keeps going back to wherever she last found food. When that fails her, she
// follows a nestmate who did better, or tries somewhere new.
import math { tau }
import shading { Vec2, direction, vec2 }
import ./colony { Ant, Colony, Mound, MoundId }
import ./deeds
import ./food_runs { Larder }
import ./habitat { Habitat }
import ./land { distance, random_around, random_between }
import ./ledger { Delivery, Source }
import ./settling
import ./site { Errand, Site }

part fair_turns

const climbing_speed: F32 = 30

// Each meal that a worker misses takes this many seconds off her life.
const cost_of_hunger: F32 = 25

pub type Task =
  | indoors(seconds_left: F32)
  | going(Errand)
  | fetching(Larder)
  | climbing(tree: Size)
  | descending(tree: Size)
  | returning
  | settling

// `height` is how far up a trunk she is. `quirk` is a random number from 0.0 to 1.0 that sets her
// apart from her sisters. `last_step` lets her be drawn between two steps. `source` is where she
// picked up the drop that she's carrying. `is_sent` says that the viewer chose her latest trip.
pub data Worker {
  at: Vec2,
  heading: Vec2 = vec2(1, 0),
  height: F32 = 0,
  last_step: Vec2 = Vec2.zero(),
  task: Task,
  favorite: Errand? = none,
  source: Source? = none,
  is_sent: Bool = false,
  quirk: F32,
  seconds_to_live: F32 = 200,
}

pub fn Worker.new(edit habitat: Habitat, home: MoundId) -> Worker {
  Worker {
    at: habitat.sites[home].at,
    task: :indoors(random_between(edit habitat.rng, 0, 10)),
    quirk: random_between(edit habitat.rng, 0, 1),
    seconds_to_live: random_between(edit habitat.rng, 90, 330),
  }
}

// Where she's drawn, which is above where she stands if she's up a tree.
pub fn Worker.seen_at(self) -> Vec2 { @at - vec2(0, @height) }

// An old ant dies at home, so that nobody vanishes from a road.
pub fn Worker.is_dying(self) -> Bool { @seconds_to_live < 0 and @task is :indoors(_) }

// Her turn. `ant` is her place in the colony's books.
pub fn Worker.step(edit self, ant: Size, edit habitat: Habitat, seconds: F32) {
  proved require ant < habitat.colony.ants.size and @matches(ant, habitat)
  proved require food_runs.can_all_be_found(habitat)

  // No mound loses food to her unless it has more for each resident than her own.
  spec own = old habitat.colony.mounds[habitat.colony.ants[ant].home]
  claim every id, other in old habitat.colony.mounds {
    habitat.colony.mounds[id].food >= other.food
      or other.food * own.residents > own.food * other.residents
  }

  // These are her other promises, which fair_turns.stet spells out.
  claim @accounts_for(old habitat, habitat.colony, ant, old @task)
  claim @takes_food_in_person(old habitat, habitat, ant)
  claim @harvests_in_person(old @task, old habitat, habitat)
  claim @keeps_ledger_true(old self, old habitat, habitat, ant)
  claim @goes_as_sent(old @task, old habitat, habitat, ant)
  claim @sets_out_by_list(old @task, habitat, ant)
  claim founds_afresh(old habitat, habitat, ant)
  claim @starts_grace_once(old @task, old habitat, habitat, ant)

  // These only carry the proofs of World's own claims from one turn to the next.
  claim @matches(ant, habitat)
  claim keeps_serials(old habitat, habitat, ant)

  before = @seen_at()
  home = habitat.colony.ants[ant].home
  match @task {
    :indoors(left) if left > seconds => @task = :indoors(left - seconds)
    :indoors(_) => @set_out(ant, edit habitat)
    // The ruin that she set out for has vanished, and its id has gone to a new mound elsewhere.
    :going(:neighbor(id)) if not habitat.is_in_reach(id, home) => {
      (@task, @favorite) = (:returning, none)
    }
    :going(errand) => {
      if @walk(habitat.place_of(errand), edit habitat, seconds) {
        @arrive(ant, errand, edit habitat)
      }
    }
    :fetching(larder) => {
      if @walk(larder.at, edit habitat, seconds) { @fetch(ant, larder, edit habitat) }
    }
    :climbing(tree) => @climb(ant, tree, edit habitat, seconds)
    :descending(tree) => @descend(tree, habitat, seconds)
    :returning | :settling => {
      if @walk(habitat.sites[home].at, edit habitat, seconds) { @come_home(ant, edit habitat) }
    }
  }

  @last_step = @seen_at() - before
  @seconds_to_live -= seconds
  prove @matches(ant, habitat) by { cases old @task }
  prove @accounts_for(old habitat, habitat.colony, ant, old @task) by { cases old @task }
  prove @keeps_ledger_true(old self, old habitat, habitat, ant) by { cases old @task }
  prove @goes_as_sent(old @task, old habitat, habitat, ant) by { cases old @task }
}

// Takes a step toward a place, and returns whether she has got there.
fn Worker.walk(edit self, goal: Vec2, edit habitat: Habitat, seconds: F32) -> Bool {
  claim if result { @is_at(goal) }
  claim identical(self, Worker { ..old self, at: @at, heading: @heading })
  claim identical(habitat, Habitat { ..old habitat, roads: habitat.roads, rng: habitat.rng })

  wobble = @heading.perpendicular() * random_between(edit habitat.rng, -0.45, 0.45)
  wanted = habitat.roads.steer(@at, @heading, goal) + wobble
  @heading = (@heading + wanted * 0.7).normalize() else wanted.normalize_or_zero()
  @at += @heading * ((34 + @quirk * 14) * seconds)
  habitat.roads.tread(@at, seconds)
  distance(@at, goal) < 7
}

fn Worker.set_out(edit self, ant: Size, edit habitat: Habitat) {
  @heading = direction(random_between(edit habitat.rng, 0, tau))
  home = habitat.colony.ants[ant].home
  if settling.enlist(edit habitat, ant) {
    (@task, @favorite) = (:settling, none)
  } else if food_runs.enlist(edit habitat, home) is some(larder) {
    @task = :fetching(larder)
  } else {
    @task = :going(@choose_errand(home, edit habitat))
  }

  @is_sent = @task is :fetching(_)
}

fn Worker.choose_errand(edit self, home: MoundId, edit habitat: Habitat) -> Errand {
  claim result is :needles(_) or habitat.sites[home].nearby.has(result)
  claim identical(self, Worker { ..old self, favorite: @favorite })
  claim identical(habitat, Habitat { ..old habitat, rng: habitat.rng })

  is_building = site.wants_needles(habitat.colony.mounds[home]) and habitat.rng.chance(0.3)
  if not is_building {
    @reconsider(home, edit habitat)
    if @favorite is some(errand) { return errand }
  }

  :needles(random_around(edit habitat.rng, habitat.sites[home].at, 45, 120))
}

// Even a lucky worker explores now and then, or new trees would never be found.
fn Worker.reconsider(edit self, home: MoundId, edit habitat: Habitat) {
  place = habitat.sites[home]
  if @favorite is some(errand) and place.nearby.has(errand) and habitat.rng.chance(0.94) { return }
  neighbors = place.nearby.filter(errand => errand is :neighbor(_))
  @favorite = if not neighbors.is_empty() and habitat.rng.chance(0.25) {
    habitat.rng.choice(neighbors)
  } else if place.last_find is some(find) and place.nearby.has(find) and habitat.rng.chance(0.6) {
    find
  } else {
    habitat.rng.choice(place.nearby)
  }
}

fn Worker.arrive(edit self, ant: Size, errand: Errand, edit habitat: Habitat) {
  match errand {
    :tree(tree) => {
      @task = :climbing(tree)
      return
    }
    :neighbor(id) => {
      if not @take_drop(ant, id, edit habitat) { @favorite = none }
    }
    :needles(_) => _ = habitat.colony.gather_needle(ant)
  }

  (@task, @heading) = (:returning, @heading * -1)
}

// However this trip turns out, she keeps her favorite.
fn Worker.fetch(edit self, ant: Size, larder: Larder, edit habitat: Habitat) {
  if habitat.sites[larder.id].serial == larder.serial {
    _ = @take_drop(ant, larder.id, edit habitat)
  }

  (@task, @heading) = (:returning, @heading * -1)
}

// Returns false if that mound is no better stocked than her own.
fn Worker.take_drop(edit self, ant: Size, id: MoundId, edit habitat: Habitat) -> Bool {
  require ant < habitat.colony.ants.size
  spec own = old habitat.colony.mounds[habitat.colony.ants[ant].home]
  spec other = old habitat.colony.mounds[id]
  spec is_free = old habitat.colony.ants[ant].load == :nothing
  claim result == (is_free and other.food * own.residents > own.food * other.residents)
  claim result or (identical(self, old self) and identical(habitat, old habitat))
  claim if result {
    deeds.is_taking(old habitat.colony, habitat.colony, ant, id)
      and identical(self, Worker { ..old self, source: :mound(old habitat.sites[id].serial) })
  }

  claim food_runs.is_a_turn_later(old habitat, habitat, none)
  claim identical(habitat, Habitat { ..old habitat, colony: habitat.colony, sites: habitat.sites })
  claim every k, was in old habitat.sites {
    Site { recent_trade, food_run, .. } = habitat.sites[k]
    identical(habitat.sites[k], Site { ..was, recent_trade, food_run })
  }

  if not habitat.colony.take_food(ant, id) { return false }
  habitat.sites[id].recent_trade += 1
  @source = :mound(habitat.sites[id].serial)
  if habitat.colony.mounds[id].food == 0 { food_runs.call_off_hopeless(edit habitat) }
  true
}

fn Worker.climb(edit self, ant: Size, index: Size, edit habitat: Habitat, seconds: F32) {
  edit tree = habitat.forest.trees[index]
  @hug_trunk(tree.at, tree.growth, seconds)
  (@height, @heading) = (@height + climbing_speed * seconds, vec2(0, -1))
  if tree.is_standing() and @height < tree.height() * (0.35 + @quirk * 0.15) { return }

  if tree.milk() and habitat.colony.harvest(ant) {
    habitat.sites[habitat.colony.ants[ant].home].recent_trade += 1
    @source = :tree(index)
  } else {
    @favorite = none
  }

  @task = :descending(index)
}

// If the tree has been felled under her, she drops to the ground.
fn Worker.descend(edit self, index: Size, habitat: Habitat, seconds: F32) {
  speed = if habitat.forest.trees[index].is_standing() { climbing_speed } else { 200 }
  (@height, @heading) = (max(@height - speed * seconds, 0), vec2(0, 1))
  if @height == 0 { @task = :returning }
}

// Each ant keeps to her own lane on the bark.
fn Worker.hug_trunk(edit self, foot: Vec2, growth: F32, seconds: F32) {
  lane = ((@quirk * 37).floor_mod(1) - 0.5) * 8 * growth
  @at = @at.mix(foot + vec2(lane, 0), seconds * 5)
}

fn Worker.come_home(edit self, ant: Size, edit habitat: Habitat) {
  entry = habitat.colony.ants[ant]
  if entry.load == :food and not @is_sent { habitat.sites[entry.home].last_find = @favorite }
  habitat.colony.unload(ant)
  if @source.take() is some(from) {
    habitat.ledger.record(from, habitat.sites[entry.home].serial)
  }

  habitat.sites[entry.home].welcome()
  if habitat.colony.mounds[entry.home].food == 0 { @seconds_to_live -= cost_of_hunger }
  @task = :indoors(random_between(edit habitat.rng, 0.5, 4))
}
