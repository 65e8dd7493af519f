// The colony's books: where each ant lives, what she carries, and what each mound holds. Other
// modules can change a Colony only through these methods, so its rules hold whatever they decide.
import ./deeds

pub const most_mounds = 32
pub const fewest_ants = 60
pub const most_ants = 2400
pub const needle_supply = 16_000

// The drops of food that it takes to raise one ant.
pub const brood_cost = 2

pub type MoundId = Int where 0 <= it < most_mounds
pub type Headcount = Int where fewest_ants <= it <= most_ants

// An ant carries one drop of food or one needle at a time.
pub type Load = nothing | food | needle
pub data Ant { home: MoundId, load: Load = :nothing }

// A mound with no residents is a ruin. Once that has rotted away, its id is free for a new one.
pub data Mound { residents: Size = 0, food: Size = 0, needles: Size = 0 }

// `litter` is the needles on the forest floor. `harvested` is all the food that has ever been taken
// from trees, and `spent` is all that has been eaten or lost.
pub type Colony {
  pub readonly ants: List<Ant>,
  pub readonly mounds: List<Mound>,
  pub readonly litter: Size,
  pub readonly harvested: Size = 0,
  pub readonly spent: Size = 0,
} where mounds.size == most_mounds
  // The colony never dies out.
  claim fewest_ants <= @ants.size <= most_ants
  // Each ant is counted as a resident of her home, and of no other mound.
  claim every id in 0..most_mounds { @mounds[id].residents == @ants.count(ant => ant.home == id) }
  claim @mounds.sum(mound => mound.residents) == @ants.size
  // Nobody lives in a ruin.
  claim every ant in @ants { @mounds[ant.home].residents > 0 }
  // No needle is ever made or lost.
  claim needle_supply
    == @litter + @mounds.sum(mound => mound.needles) + @ants.count(ant => ant.load == :needle)
  // Every drop of food came from a tree.
  claim @harvested
    == @spent + @mounds.sum(mound => mound.food) + @ants.count(ant => ant.load == :food)
  // Whatever a method is called, a mound gains nothing from it but the load of one of its own ants.
  claim every pub method {
    every id, was in old @mounds {
      (@mounds[id].food <= was.food and @mounds[id].needles <= was.needles)
        or any ant in 0..min(@ants.size, old @ants.size) { deeds.is_unloading(old self, self, ant) }
    }
  }

// A colony begins as one mound, whose id is 0, with three needles for each ant.
pub fn Colony.new(headcount: Headcount) -> Colony {
  claim result.ants.size == headcount and result.mounds[0].residents == headcount

  var mounds = List.filled(most_mounds, Mound {})
  mounds[0] = Mound { residents: headcount, needles: 3 * headcount }
  Colony {
    ants: List.filled(headcount, Ant { home: 0 }),
    mounds,
    litter: needle_supply - 3 * headcount,
  }
}

// Whether `after` is `before` with one item replaced.
pub spec fn is_replaced<T: Equal>(before: [T], after: [T], at: Int, item: T) -> Bool {
  after.size == before.size and every k in 0..before.size {
    after[k] == (if k == at { item } else { before[k] })
  }
}

// ## Fetching

// An ant with nothing to carry takes a drop of honeydew from a tree.
pub fn Colony.harvest(edit self, ant: Size) -> Bool {
  require ant < @ants.size
  spec worker = old @ants[ant]
  claim result == (worker.load == :nothing)
  claim if result {
    is_replaced(old @ants, @ants, ant, Ant { ..worker, load: :food })
  }

  claim if result { deeds.is_harvest(old self, self, ant) }
  claim @mounds == old @mounds
  claim result or identical(self, old self)

  if @ants[ant].load != :nothing { return false }
  @ants[ant].load = :food
  @harvested += 1
  true
}

// An ant with nothing to carry takes a drop from a mound, if that has more food for each resident
// than her own. The two ratios are compared by cross-multiplying, so nothing is rounded, and a ruin
// counts as better stocked for as long as it has any food.
pub fn Colony.take_food(edit self, ant: Size, from: MoundId) -> Bool {
  require ant < @ants.size
  spec worker = old @ants[ant]
  spec own = old @mounds[worker.home]
  spec other = old @mounds[from]
  claim result
    == (worker.load == :nothing and other.food * own.residents > own.food * other.residents)
  claim if result {
    is_replaced(old @ants, @ants, ant, Ant { ..worker, load: :food })
      and @mounds[from].food == other.food - 1
      and is_replaced(old @mounds, @mounds, from, Mound { ..other, food: @mounds[from].food })
  }

  claim result or identical(self, old self)

  // Nobody robs her own home, or a mound that has as many mouths to feed and no more food.
  claim if from == worker.home { not result }
  claim if other.residents >= own.residents and other.food <= own.food { not result }

  if @ants[ant].load != :nothing { return false }
  if not @mounds[from].is_better_stocked_than(@mounds[@ants[ant].home]) { return false }
  @mounds[from].food -= 1
  @ants[ant].load = :food
  true
}

pub fn Mound.is_better_stocked_than(self, other: Mound) -> Bool {
  @food * other.residents > other.food * @residents
}

// An ant with nothing to carry picks a needle off the forest floor.
pub fn Colony.gather_needle(edit self, ant: Size) -> Bool {
  require ant < @ants.size
  spec worker = old @ants[ant]
  claim result == (worker.load == :nothing and old @litter > 0)
  claim if result {
    is_replaced(old @ants, @ants, ant, Ant { ..worker, load: :needle })
  }

  claim if result { deeds.is_gathering(old self, self, ant) }
  claim @mounds == old @mounds
  claim result or identical(self, old self)

  if @ants[ant].load != :nothing or @litter == 0 { return false }
  @litter -= 1
  @ants[ant].load = :needle
  true
}

// An ant puts down what she carries. It can go only to her own home.
pub fn Colony.unload(edit self, ant: Size) {
  require ant < @ants.size
  spec worker = old @ants[ant]
  spec before = old @mounds[worker.home]
  claim is_replaced(old @ants, @ants, ant, Ant { ..worker, load: :nothing })
  claim is_replaced(old @mounds, @mounds, worker.home, @mounds[worker.home])
  claim @mounds[worker.home].food == before.food + (if worker.load == :food { 1 } else { 0 })
  claim @litter == old @litter
  claim deeds.is_unloading(old self, self, ant)

  home = @ants[ant].home
  match @ants[ant].load {
    :nothing => return
    :food => @mounds[home].food += 1
    :needle => @mounds[home].needles += 1
  }

  @ants[ant].load = :nothing
}

// ## Moving house

// An ant with nothing to carry leaves her mound to found a new one, and takes a needle with her.
// The last resident can't do that, and nor can one whose mound has no needles.
pub fn Colony.found(edit self, ant: Size) -> MoundId? {
  require ant < @ants.size
  spec founder = old @ants[ant]
  spec parent = old @mounds[founder.home]
  spec is_able = founder.load == :nothing and parent.residents > 1 and parent.needles > 0
  claim (result is not none) == (is_able and (old @mounds).has(Mound {}))
  claim if result is none { identical(self, old self) }
  claim if result is some(site) {
    old @mounds[site] == Mound {} and has_moved(old self, self, ant, site)
  }

  // A new mound never costs the colony the one that it came from.
  claim @mounds[founder.home].residents > 0

  Ant { home, load } = @ants[ant]
  if load != :nothing or @mounds[home].residents == 1 or @mounds[home].needles == 0 { return none }
  site = try @mounds.find(Mound {})
  @rehouse(ant, site)
  site
}

// An ant with nothing to carry moves to another mound that's lived in.
pub fn Colony.move(edit self, ant: Size, to: MoundId) -> Bool {
  require ant < @ants.size
  spec mover = old @ants[ant]
  claim result == (mover.load == :nothing and mover.home != to and old @mounds[to].residents > 0)
  claim if result { has_moved(old self, self, ant, to) } else { identical(self, old self) }

  if @ants[ant].load != :nothing or @ants[ant].home == to or @mounds[to].residents == 0 {
    return false
  }

  @rehouse(ant, to)
  true
}

// She belongs to her new mound from the moment that she sets out, so she's never between homes.
fn Colony.rehouse(edit self, ant: Size, to: MoundId) {
  proved require ant < @ants.size and @ants[ant].load == :nothing and @ants[ant].home != to

  from = @ants[ant].home
  has_needle = @mounds[from].needles > 0
  @mounds[from].residents -= 1
  @mounds[to].residents += 1
  if has_needle { @mounds[from].needles -= 1 }
  @ants[ant] = Ant { home: to, load: if has_needle { :needle } else { :nothing } }
}

// Whether one ant has changed her home, taking a needle from the old one if it had any, while no
// other ant, needle or drop of food has come, gone or moved.
pub spec fn has_moved(before: Colony, after: Colony, ant: Int, to: MoundId) -> Bool {
  from = before.ants[ant].home
  taken = min(before.mounds[from].needles, 1)
  load: Load = if taken == 1 { :needle } else { :nothing }
  is_replaced(before.ants, after.ants, ant, Ant { home: to, load })
    and after.litter == before.litter
    and every id in 0..most_mounds {
      after.mounds[id].food == before.mounds[id].food
        and after.mounds[id].needles
          == before.mounds[id].needles - (if id == from { taken } else { 0 })
    }
}

// ## Living and dying

// A mound that's lived in turns some of its food into a new ant, who goes at the end of the list.
pub fn Colony.hatch(edit self, home: MoundId) -> Bool {
  spec before = old @mounds[home]
  claim result
    == (before.residents > 0 and before.food >= brood_cost and old @ants.size < most_ants)
  claim if result { @ants == old @ants + [Ant { home }] } else { identical(self, old self) }
  claim if result { @mounds[home].food == before.food - brood_cost }
  claim is_replaced(old @mounds, @mounds, home, @mounds[home])

  if @mounds[home].residents == 0 or @mounds[home].food < brood_cost or @ants.size == most_ants {
    return false
  }

  @mounds[home].food -= brood_cost
  @spent += brood_cost
  @mounds[home].residents += 1
  @ants.push(Ant { home })
  true
}

// An ant with nothing to carry dies, unless the colony is at its smallest. The last ant in the list
// takes her place there.
pub fn Colony.bury(edit self, ant: Size) -> Bool {
  require ant < @ants.size
  claim result == (old @ants[ant].load == :nothing and old @ants.size > fewest_ants)
  claim if result { @ants.size == old @ants.size - 1 } else { identical(self, old self) }
  claim every k in 0..@ants.size { k == ant or @ants[k] == (old @ants)[k] }
  claim if result and ant < @ants.size { @ants[ant] == old @ants[@ants.size - 1] }
  claim every id in 0..most_mounds { @mounds[id].food == (old @mounds)[id].food }

  if @ants[ant].load != :nothing or @ants.size == fewest_ants { return false }
  @mounds[@ants[ant].home].residents -= 1
  _ = @ants.swap_remove(ant)
  true
}

// A mound's food is eaten or spoils, and some of its needles slip back to the forest floor. It
// can't lose more of either than it has.
pub fn Colony.use_up(edit self, id: MoundId, food: Size, needles: Size) {
  spec before = old @mounds[id]
  claim @mounds[id].food == max(before.food - food, 0)
  claim @mounds[id].needles == max(before.needles - needles, 0)
  claim is_replaced(old @mounds, @mounds, id, @mounds[id]) and @ants == old @ants

  (eaten, shed) = (min(food, @mounds[id].food), min(needles, @mounds[id].needles))
  @mounds[id].food -= eaten
  @spent += eaten
  @mounds[id].needles -= shed
  @litter += shed
}
