// What `Worker.step` claims of a turn, spelled out. Only claims use these.
part of worker

// Whether she has reached a place, to within less than her own length.
pub spec fn Worker.is_at(self, place: Vec2) -> Bool {
  identical(@at, place) or distance(@at, place) < 7
}

// ## The promises

// Whether her step accounts for all that has changed in the books. They change only as she leaves
// home or gets somewhere, and then in just one way. So no ant comes or goes, no other ant is
// affected, and nothing gets into a mound unless one of its own ants has walked there with it.
pub spec fn Worker.accounts_for(
  self,
  before: Habitat,
  now: Colony,
  ant: Size,
  last_task: Task,
) -> Bool {
  was = before.colony
  if not (ant < was.ants.size == now.ants.size) { return false }
  home = was.ants[ant].home
  match (last_task, @task) {
    (:indoors(_), :settling) => deeds.is_move(was, now, ant)
    (:going(:neighbor(id)), :returning) => {
      (own, other) = (was.mounds[home], was.mounds[id])
      is_better_stocked = other.food * own.residents > own.food * other.residents
      if not (distance(before.sites[home].at, before.sites[id].at) < site.neighbor_reach) {
        return now == was
      }

      @is_at(before.sites[id].at)
        and if is_better_stocked { deeds.is_taking(was, now, ant, id) } else { now == was }
    }
    (:fetching(larder), :returning) => {
      (own, other) = (was.mounds[home], was.mounds[larder.id])
      is_due = before.sites[larder.id].serial == larder.serial
        and other.food * own.residents > own.food * other.residents
      @is_at(larder.at)
        and if is_due { deeds.is_taking(was, now, ant, larder.id) } else { now == was }
    }
    (:going(:needles(place)), :returning) => {
      @is_at(place) and if was.litter > 0 { deeds.is_gathering(was, now, ant) } else { now == was }
    }
    (:climbing(tree), :descending(_)) => {
      if tree >= before.forest.trees.size { return false }
      has_honeydew = before.forest.trees[tree].honeydew >= 1
      if has_honeydew { deeds.is_harvest(was, now, ant) } else { now == was }
    }
    (:returning | :settling, :indoors(_)) => {
      @is_at(before.sites[home].at) and deeds.is_unloading(was, now, ant)
    }
    else => now == was
  }
}

// Whether any mound that has lost food is one that she's standing at, and a neighbor of her own.
spec fn Worker.takes_food_in_person(self, before: Habitat, now: Habitat, ant: Size) -> Bool {
  if ant >= before.colony.ants.size { return false }
  home = before.sites[before.colony.ants[ant].home].at
  every id, other in before.colony.mounds {
    at = now.sites[id].at
    now.colony.mounds[id].food >= other.food
      or (@is_at(at) and distance(home, at) < site.neighbor_reach)
  }
}

// Whether she climbs only a tree that she has walked to, and it loses a drop just when she harvests
// one.
spec fn Worker.harvests_in_person(self, last_task: Task, before: Habitat, now: Habitat) -> Bool {
  trees = now.forest.trees
  if trees.size != before.forest.trees.size { return false }
  has_walked_there = if @task is :climbing(tree) and @task != last_task {
    tree < trees.size and @is_at(trees[tree].at)
  } else {
    true
  }

  has_harvested = now.colony.harvested > before.colony.harvested
  has_walked_there and every index, tree in before.forest.trees {
    is_milked = has_harvested and last_task == :climbing(index)
    left = if is_milked { tree.honeydew - 1 } else { tree.honeydew }
    identical(trees[index].honeydew, left)
  }
}

// Whether she knows where her drop came from, and the ledger has gained just the one, if any, that
// her step has added to a mound.
pub spec fn Worker.keeps_ledger_true(
  self,
  was: Worker,
  before: Habitat,
  now: Habitat,
  ant: Size,
) -> Bool {
  if not (ant < before.colony.ants.size == now.colony.ants.size) { return false }
  Ant { home, load } = before.colony.ants[ant]
  has_drop = now.colony.ants[ant].load == :food
  is_delivering = load == :food and not has_drop
  knows_source = if not has_drop {
    @source is none
  } else if load == :food {
    @source == was.source
  } else {
    match was.task {
      :climbing(tree) =>
        @source == some(:tree(tree)) and deeds.is_harvest(before.colony, now.colony, ant)
      :going(:neighbor(id)) => {
        @source == some(:mound(before.sites[id].serial))
          and deeds.is_taking(before.colony, now.colony, ant, id)
      }
      :fetching(larder) => {
        @source == some(:mound(larder.serial))
          and before.sites[larder.id].serial == larder.serial
          and deeds.is_taking(before.colony, now.colony, ant, larder.id)
      }
      else => false
    }
  }

  (to, second) = (before.sites[home].serial, before.ledger.second)
  is_counted = if is_delivering {
    was.source is some(from)
      and now.ledger.this_second == before.ledger.this_second + [Delivery { from, to, second }]
  } else {
    now.ledger.this_second == before.ledger.this_second
  }

  is_stored = every id, mound in before.colony.mounds {
    gain = now.colony.mounds[id].food - mound.food
    if is_delivering and id == home { gain == 1 } else { gain <= 0 }
  }

  knows_source
    and is_counted
    and is_stored
    and now.ledger.second == second
    and now.ledger.last_minute == before.ledger.last_minute
}

// Whether she goes to the larder just if she's leaving a mound that has a run, and isn't a settler.
// That counts as one of the run's, and she doesn't turn back until she's there.
pub spec fn Worker.goes_as_sent(
  self,
  last_task: Task,
  before: Habitat,
  now: Habitat,
  ant: Size,
) -> Bool {
  if ant >= before.colony.ants.size { return false }
  home = before.colony.ants[ant].home
  is_leaving = last_task is :indoors(_) and @task is not :indoors(_) and @task is not :settling
  if is_leaving and before.sites[home].food_run is some(run) {
    return identical(@task, :fetching(run.larder)) and food_runs.is_a_turn_later(before, now, home)
  }

  food_runs.is_a_turn_later(before, now, none) and match last_task {
    :fetching(larder) => identical(@task, last_task) or (@task is :returning and @is_at(larder.at))
    else => @task is not :fetching(_)
  }
}

// Whether, unless she's sent, she sets out only for needles, or for a tree or a mound that's on her
// home's list.
spec fn Worker.sets_out_by_list(self, last_task: Task, now: Habitat, ant: Size) -> Bool {
  if ant >= now.colony.ants.size { return false }
  (:indoors(_), :going(errand)) = (last_task, @task) else return true
  errand is :needles(_) or now.sites[now.colony.ants[ant].home].nearby.has(errand)
}

// Whether a mound that she founds has had no settler yet, and inherits no run for food.
spec fn founds_afresh(before: Habitat, now: Habitat, ant: Size) -> Bool {
  if ant >= now.colony.ants.size { return false }
  home = now.colony.ants[ant].home
  before.colony.mounds[home] != Mound {}
    or (now.sites[home].occupied_for is none and now.sites[home].food_run is none)
}

// Whether a mound's grace starts as the first of its own ants comes in, and doesn't start again.
spec fn Worker.starts_grace_once(
  self,
  last_task: Task,
  before: Habitat,
  now: Habitat,
  ant: Size,
) -> Bool {
  if ant >= now.colony.ants.size { return false }
  is_coming_in = @task is :indoors(_) and last_task is not :indoors(_)
  every id, was in before.sites {
    occupied_for = now.sites[id].occupied_for
    if is_coming_in and id == now.colony.ants[ant].home {
      occupied_for == some(was.occupied_for else 0)
    } else {
      occupied_for == was.occupied_for or before.colony.mounds[id] == Mound {}
    }
  }
}

// ## What only carries a proof

// Whether her body agrees with this ant's entry in the books. Indoors, she's in that ant's home.
// She sets out with empty jaws, brings no needle down a tree, and takes no food to a new home.
// She has a source just when she has a drop.
pub spec fn Worker.matches(self, ant: Size, habitat: Habitat) -> Bool {
  Ant { home, load } = habitat.colony.ants[ant]
  if (@source is not none) != (load == :food) { return false }
  match @task {
    :indoors(_) => load == :nothing and @is_at(habitat.sites[home].at)
    :going(_) | :climbing(_) => load == :nothing
    :fetching(larder) => load == :nothing and larder.can_be_found(habitat, home)
    :descending(_) => load != :needle
    :settling => load != :food
    :returning => true
  }
}

// Whether a mound keeps its serial and its place, and one that she founds gets the next serial.
spec fn keeps_serials(before: Habitat, now: Habitat, ant: Size) -> Bool {
  if ant >= now.colony.ants.size { return false }
  now.founded >= before.founded and every id, was in before.sites {
    if before.is_there(id) or not now.is_there(id) {
      now.sites[id].serial == was.serial and identical(now.sites[id].at, was.at)
    } else {
      id == now.colony.ants[ant].home
        and Int(now.sites[id].serial) == now.founded == before.founded + 1
    }
  }
}
