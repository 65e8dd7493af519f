// One worker's day. She keeps going back to wherever she last found food. When that fails her, she
// follows a nestmate who did better, or tries somewhere new.
import math { tau }
import shading { Vec2, direction, vec2 }
import ./colony { Ant, Colony, Mound, MoundId }
import ./deeds
import ./food_runs { Larder }
import ./habitat { Habitat }
import ./land { distance, random_around, random_between }
import ./ledger { Delivery, Source }
import ./settling
import ./site { Errand, Site }

const climbing_speed: F32 = 30

// Each meal that a worker misses takes this many seconds off her life.
const cost_of_hunger: F32 = 25

pub type Task =
  | indoors(seconds_left: F32)
  | going(Errand)
  | fetching(Larder)
  | climbing(tree: Size)
  | descending(tree: Size)
  | returning
  | settling

// `height` is how far up a trunk she is. `quirk` is a random number from 0.0 to 1.0 that sets her
// apart from her sisters. `last_step` lets her be drawn between two steps. `source` is where she
// picked up the drop that she's carrying. `is_sent` says that the viewer chose her latest trip.
pub data Worker {
  at: Vec2,
  heading: Vec2 = vec2(1, 0),
  height: F32 = 0,
  last_step: Vec2 = Vec2.zero(),
  task: Task,
  favorite: Errand? = none,
  source: Source? = none,
  is_sent: Bool = false,
  quirk: F32,
  seconds_to_live: F32 = 200,
}

pub fn Worker.new(edit habitat: Habitat, home: MoundId) -> Worker {
  Worker {
    at: habitat.sites[home].at,
    task: :indoors(random_between(edit habitat.rng, 0, 10)),
    quirk: random_between(edit habitat.rng, 0, 1),
    seconds_to_live: random_between(edit habitat.rng, 90, 330),
  }
}

// Where she's drawn, which is above where she stands if she's up a tree.
pub fn Worker.seen_at(self) -> Vec2 { @at - vec2(0, @height) }

// An old ant dies at home, so that nobody vanishes from a road.
pub fn Worker.is_dying(self) -> Bool { @seconds_to_live < 0 and @task is :indoors(_) }

// Whether she has reached a place, to within less than her own length.
pub spec fn Worker.is_at(self, place: Vec2) -> Bool {
  identical(@at, place) or distance(@at, place) < 7
}

// Whether her body agrees with this ant's entry in the books. Indoors, she's in that ant's home.
// She sets out with empty jaws, brings no needle down a tree, and takes no food to a new home.
// She has a source just when she has a drop.
pub spec fn Worker.matches(self, ant: Size, habitat: Habitat) -> Bool {
  Ant { home, load } = habitat.colony.ants[ant]
  if (@source is not none) != (load == :food) { return false }
  match @task {
    :indoors(_) => load == :nothing and @is_at(habitat.sites[home].at)
    :going(_) | :climbing(_) => load == :nothing
    :fetching(larder) => load == :nothing and larder.can_be_found(habitat, home)
    :descending(_) => load != :needle
    :settling => load != :food
    :returning => true
  }
}

// `ant` is her place in the colony's books.
pub fn Worker.step(edit self, ant: Size, edit habitat: Habitat, seconds: F32) {
  proved require ant < habitat.colony.ants.size and @matches(ant, habitat)
  proved require food_runs.can_all_be_found(habitat)
  claim @matches(ant, habitat)

  // A mound stays where it is for as long as anything is left of it.
  claim every id, mound in old habitat.colony.mounds {
    mound == Mound {} or identical(habitat.sites[id].at, (old habitat).sites[id].at)
  }

  // Whatever she does, even founding a mound, no ant comes or goes and no other ant is affected.
  claim habitat.colony.ants.size == old habitat.colony.ants.size
  claim every other, entry in old habitat.colony.ants {
    other == ant or habitat.colony.ants[other] == entry
  }

  // No mound loses food to her unless it has more for each resident than her own.
  spec own = old habitat.colony.mounds[habitat.colony.ants[ant].home]
  claim every id, other in old habitat.colony.mounds {
    habitat.colony.mounds[id].food >= other.food
      or other.food * own.residents > own.food * other.residents
  }

  // Nor unless she's standing at it, and it's a neighbor of her own.
  spec home_site = (old habitat).sites[old habitat.colony.ants[ant].home].at
  claim every id, other in old habitat.colony.mounds {
    at = habitat.sites[id].at
    habitat.colony.mounds[id].food >= other.food
      or (@is_at(at) and distance(home_site, at) < site.neighbor_reach)
  }

  // Nothing gets into a mound unless one of its own ants has walked there with it.
  claim every id, was in old habitat.colony.mounds {
    now = habitat.colony.mounds[id]
    (now.food <= was.food and now.needles <= was.needles)
      or (id == old habitat.colony.ants[ant].home and @is_at(habitat.sites[id].at))
  }

  // A mound that she founds has had no settler yet, and inherits no run for food.
  claim if (old habitat).colony.mounds[habitat.colony.ants[ant].home] == Mound {} {
    habitat.sites[habitat.colony.ants[ant].home].occupied_for is none
      and habitat.sites[habitat.colony.ants[ant].home].food_run is none
  }

  // A mound's grace starts as the first of its own ants comes in, and doesn't start again.
  claim every id, was in old habitat.sites {
    now = habitat.sites[id].occupied_for
    is_coming_in = @task is :indoors(_) and old @task is not :indoors(_)
    if is_coming_in and id == habitat.colony.ants[ant].home {
      now == some(was.occupied_for else 0)
    } else {
      now == was.occupied_for or old habitat.colony.mounds[id] == Mound {}
    }
  }

  // She climbs only a tree that she has walked to, and it loses a drop just when she harvests one.
  claim if @task is :climbing(tree) and @task != old @task { @is_at(habitat.forest.trees[tree].at) }
  claim habitat.forest.trees.size == old habitat.forest.trees.size
  claim every index, tree in old habitat.forest.trees {
    has_harvested = habitat.colony.harvested > old habitat.colony.harvested
    is_milked = has_harvested and old @task == :climbing(index)
    left = if is_milked { tree.honeydew - 1 } else { tree.honeydew }
    identical(habitat.forest.trees[index].honeydew, left)
  }

  // Unless she's sent, she sets out only for needles, or for a tree or a mound that's on her home's
  // list.
  claim if old @task is :indoors(_) and @task is :going(errand) {
    errand is :needles(_) or habitat.sites[habitat.colony.ants[ant].home].nearby.has(errand)
  }

  claim @accounts_for(old habitat, habitat.colony, ant, old @task)
  claim @keeps_ledger_true(old self, old habitat, habitat, ant)
  claim @goes_as_sent(old @task, old habitat, habitat, ant)

  // A mound keeps its serial and its place, and one that she founds gets the next.
  claim habitat.founded >= old habitat.founded
  claim every id, was in old habitat.sites {
    if (old habitat).is_there(id) or not habitat.is_there(id) {
      habitat.sites[id].serial == was.serial and identical(habitat.sites[id].at, was.at)
    } else {
      id == habitat.colony.ants[ant].home
        and Int(habitat.sites[id].serial) == habitat.founded == old habitat.founded + 1
    }
  }

  before = @seen_at()
  home = habitat.colony.ants[ant].home
  match @task {
    :indoors(left) if left > seconds => @task = :indoors(left - seconds)
    :indoors(_) => @set_out(ant, edit habitat)
    // The ruin that she set out for has vanished, and its id has gone to a new mound elsewhere.
    :going(:neighbor(id)) if not habitat.is_in_reach(id, home) => {
      (@task, @favorite) = (:returning, none)
    }
    :going(errand) => {
      if @walk(habitat.place_of(errand), edit habitat, seconds) {
        @arrive(ant, errand, edit habitat)
      }
    }
    :fetching(larder) => {
      if @walk(larder.at, edit habitat, seconds) { @fetch(ant, larder, edit habitat) }
    }
    :climbing(tree) => @climb(ant, tree, edit habitat, seconds)
    :descending(tree) => @descend(tree, habitat, seconds)
    :returning | :settling => {
      if @walk(habitat.sites[home].at, edit habitat, seconds) { @come_home(ant, edit habitat) }
    }
  }

  @last_step = @seen_at() - before
  @seconds_to_live -= seconds
  prove @matches(ant, habitat) by { cases old @task }
  prove @accounts_for(old habitat, habitat.colony, ant, old @task) by { cases old @task }
  prove @keeps_ledger_true(old self, old habitat, habitat, ant) by { cases old @task }
  prove @goes_as_sent(old @task, old habitat, habitat, ant) by { cases old @task }
}

// Whether her step accounts for all that has changed in the books. They change only as she leaves
// home or gets somewhere, and then in just one way.
pub spec fn Worker.accounts_for(
  self,
  before: Habitat,
  now: Colony,
  ant: Size,
  last_task: Task,
) -> Bool {
  was = before.colony
  if not (ant < was.ants.size == now.ants.size) { return false }
  home = was.ants[ant].home
  match (last_task, @task) {
    (:indoors(_), :settling) => deeds.is_move(was, now, ant)
    (:going(:neighbor(id)), :returning) => {
      (own, other) = (was.mounds[home], was.mounds[id])
      is_better_stocked = other.food * own.residents > own.food * other.residents
      if not (distance(before.sites[home].at, before.sites[id].at) < site.neighbor_reach) {
        return now == was
      }

      @is_at(before.sites[id].at)
        and if is_better_stocked { deeds.is_taking(was, now, ant, id) } else { now == was }
    }
    (:fetching(larder), :returning) => {
      (own, other) = (was.mounds[home], was.mounds[larder.id])
      is_due = before.sites[larder.id].serial == larder.serial
        and other.food * own.residents > own.food * other.residents
      @is_at(larder.at)
        and if is_due { deeds.is_taking(was, now, ant, larder.id) } else { now == was }
    }
    (:going(:needles(place)), :returning) => {
      @is_at(place) and if was.litter > 0 { deeds.is_gathering(was, now, ant) } else { now == was }
    }
    (:climbing(tree), :descending(_)) => {
      if tree >= before.forest.trees.size { return false }
      has_honeydew = before.forest.trees[tree].honeydew >= 1
      if has_honeydew { deeds.is_harvest(was, now, ant) } else { now == was }
    }
    (:returning | :settling, :indoors(_)) => {
      @is_at(before.sites[home].at) and deeds.is_unloading(was, now, ant)
    }
    else => now == was
  }
}

// Whether she knows where her drop came from, and the ledger has gained just the one, if any, that
// her step has added to a mound.
pub spec fn Worker.keeps_ledger_true(
  self,
  was: Worker,
  before: Habitat,
  now: Habitat,
  ant: Size,
) -> Bool {
  if not (ant < before.colony.ants.size == now.colony.ants.size) { return false }
  Ant { home, load } = before.colony.ants[ant]
  has_drop = now.colony.ants[ant].load == :food
  is_delivering = load == :food and not has_drop
  knows_source = if not has_drop {
    @source is none
  } else if load == :food {
    @source == was.source
  } else {
    match was.task {
      :climbing(tree) =>
        @source == some(:tree(tree)) and deeds.is_harvest(before.colony, now.colony, ant)
      :going(:neighbor(id)) => {
        @source == some(:mound(before.sites[id].serial))
          and deeds.is_taking(before.colony, now.colony, ant, id)
      }
      :fetching(larder) => {
        @source == some(:mound(larder.serial))
          and before.sites[larder.id].serial == larder.serial
          and deeds.is_taking(before.colony, now.colony, ant, larder.id)
      }
      else => false
    }
  }

  (to, second) = (before.sites[home].serial, before.ledger.second)
  is_counted = if is_delivering {
    was.source is some(from)
      and now.ledger.this_second == before.ledger.this_second + [Delivery { from, to, second }]
  } else {
    now.ledger.this_second == before.ledger.this_second
  }

  is_stored = every id, mound in before.colony.mounds {
    gain = now.colony.mounds[id].food - mound.food
    if is_delivering and id == home { gain == 1 } else { gain <= 0 }
  }

  knows_source
    and is_counted
    and is_stored
    and now.ledger.second == second
    and now.ledger.last_minute == before.ledger.last_minute
}

// Whether she goes to the larder just if she's leaving a mound that has a run, and isn't a settler.
// That counts as one of the run's, and she doesn't turn back until she's there.
pub spec fn Worker.goes_as_sent(
  self,
  last_task: Task,
  before: Habitat,
  now: Habitat,
  ant: Size,
) -> Bool {
  if ant >= before.colony.ants.size { return false }
  home = before.colony.ants[ant].home
  is_leaving = last_task is :indoors(_) and @task is not :indoors(_) and @task is not :settling
  if is_leaving and before.sites[home].food_run is some(run) {
    return identical(@task, :fetching(run.larder)) and food_runs.is_a_turn_later(before, now, home)
  }

  food_runs.is_a_turn_later(before, now, none) and match last_task {
    :fetching(larder) => identical(@task, last_task) or (@task is :returning and @is_at(larder.at))
    else => @task is not :fetching(_)
  }
}

// Takes a step toward a place, and returns whether she has got there.
fn Worker.walk(edit self, goal: Vec2, edit habitat: Habitat, seconds: F32) -> Bool {
  claim if result { @is_at(goal) }
  claim identical(self, Worker { ..old self, at: @at, heading: @heading })
  claim identical(habitat, Habitat { ..old habitat, roads: habitat.roads, rng: habitat.rng })

  wobble = @heading.perpendicular() * random_between(edit habitat.rng, -0.45, 0.45)
  wanted = habitat.roads.steer(@at, @heading, goal) + wobble
  @heading = (@heading + wanted * 0.7).normalize() else wanted.normalize_or_zero()
  @at += @heading * ((34 + @quirk * 14) * seconds)
  habitat.roads.tread(@at, seconds)
  distance(@at, goal) < 7
}

fn Worker.set_out(edit self, ant: Size, edit habitat: Habitat) {
  @heading = direction(random_between(edit habitat.rng, 0, tau))
  home = habitat.colony.ants[ant].home
  if settling.enlist(edit habitat, ant) {
    (@task, @favorite) = (:settling, none)
  } else if food_runs.enlist(edit habitat, home) is some(larder) {
    @task = :fetching(larder)
  } else {
    @task = :going(@choose_errand(home, edit habitat))
  }

  @is_sent = @task is :fetching(_)
}

fn Worker.choose_errand(edit self, home: MoundId, edit habitat: Habitat) -> Errand {
  claim result is :needles(_) or habitat.sites[home].nearby.has(result)
  claim identical(self, Worker { ..old self, favorite: @favorite })
  claim identical(habitat, Habitat { ..old habitat, rng: habitat.rng })

  is_building = site.wants_needles(habitat.colony.mounds[home]) and habitat.rng.chance(0.3)
  if not is_building {
    @reconsider(home, edit habitat)
    if @favorite is some(errand) { return errand }
  }

  :needles(random_around(edit habitat.rng, habitat.sites[home].at, 45, 120))
}

// Even a lucky worker explores now and then, or new trees would never be found.
fn Worker.reconsider(edit self, home: MoundId, edit habitat: Habitat) {
  place = habitat.sites[home]
  if @favorite is some(errand) and place.nearby.has(errand) and habitat.rng.chance(0.94) { return }
  neighbors = place.nearby.filter(errand => errand is :neighbor(_))
  @favorite = if not neighbors.is_empty() and habitat.rng.chance(0.25) {
    habitat.rng.choice(neighbors)
  } else if place.news is some(news) and place.nearby.has(news) and habitat.rng.chance(0.6) {
    news
  } else {
    habitat.rng.choice(place.nearby)
  }
}

fn Worker.arrive(edit self, ant: Size, errand: Errand, edit habitat: Habitat) {
  match errand {
    :tree(tree) => {
      @task = :climbing(tree)
      return
    }
    :neighbor(id) => {
      if not @take_drop(ant, id, edit habitat) { @favorite = none }
    }
    :needles(_) => _ = habitat.colony.gather_needle(ant)
  }

  (@task, @heading) = (:returning, @heading * -1)
}

// However this trip turns out, she keeps her favorite.
fn Worker.fetch(edit self, ant: Size, larder: Larder, edit habitat: Habitat) {
  if habitat.sites[larder.id].serial == larder.serial {
    _ = @take_drop(ant, larder.id, edit habitat)
  }

  (@task, @heading) = (:returning, @heading * -1)
}

// Returns false if that mound is no better stocked than her own.
fn Worker.take_drop(edit self, ant: Size, id: MoundId, edit habitat: Habitat) -> Bool {
  require ant < habitat.colony.ants.size
  spec own = old habitat.colony.mounds[habitat.colony.ants[ant].home]
  spec other = old habitat.colony.mounds[id]
  spec is_free = old habitat.colony.ants[ant].load == :nothing
  claim result == (is_free and other.food * own.residents > own.food * other.residents)
  claim result or (identical(self, old self) and identical(habitat, old habitat))
  claim if result {
    deeds.is_taking(old habitat.colony, habitat.colony, ant, id)
      and identical(self, Worker { ..old self, source: :mound(old habitat.sites[id].serial) })
  }

  claim food_runs.is_a_turn_later(old habitat, habitat, none)
  claim identical(habitat, Habitat { ..old habitat, colony: habitat.colony, sites: habitat.sites })
  claim every k, was in old habitat.sites {
    Site { recent_trade, food_run, .. } = habitat.sites[k]
    identical(habitat.sites[k], Site { ..was, recent_trade, food_run })
  }

  if not habitat.colony.take_food(ant, id) { return false }
  habitat.sites[id].recent_trade += 1
  @source = :mound(habitat.sites[id].serial)
  if habitat.colony.mounds[id].food == 0 { food_runs.call_off_hopeless(edit habitat) }
  true
}

fn Worker.climb(edit self, ant: Size, index: Size, edit habitat: Habitat, seconds: F32) {
  edit tree = habitat.forest.trees[index]
  @hug_trunk(tree.at, tree.growth, seconds)
  (@height, @heading) = (@height + climbing_speed * seconds, vec2(0, -1))
  if tree.is_standing() and @height < tree.height() * (0.35 + @quirk * 0.15) { return }

  if tree.milk() and habitat.colony.harvest(ant) {
    habitat.sites[habitat.colony.ants[ant].home].recent_trade += 1
    @source = :tree(index)
  } else {
    @favorite = none
  }

  @task = :descending(index)
}

// If the tree has been felled under her, she drops to the ground.
fn Worker.descend(edit self, index: Size, habitat: Habitat, seconds: F32) {
  speed = if habitat.forest.trees[index].is_standing() { climbing_speed } else { 200 }
  (@height, @heading) = (max(@height - speed * seconds, 0), vec2(0, 1))
  if @height == 0 { @task = :returning }
}

// Each ant keeps to her own lane on the bark.
fn Worker.hug_trunk(edit self, foot: Vec2, growth: F32, seconds: F32) {
  lane = ((@quirk * 37).floor_mod(1) - 0.5) * 8 * growth
  @at = @at.mix(foot + vec2(lane, 0), seconds * 5)
}

fn Worker.come_home(edit self, ant: Size, edit habitat: Habitat) {
  entry = habitat.colony.ants[ant]
  if entry.load == :food and not @is_sent { habitat.sites[entry.home].news = @favorite }
  habitat.colony.unload(ant)
  if @source.take() is some(from) {
    habitat.ledger.record(from, habitat.sites[entry.home].serial)
  }

  habitat.sites[entry.home].welcome()
  if habitat.colony.mounds[entry.home].food == 0 { @seconds_to_live -= cost_of_hunger }
  @task = :indoors(random_between(edit habitat.rng, 0.5, 4))
}
