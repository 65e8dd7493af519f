// The colony's books: where each ant lives, what she carries, and what each mound holds. Other
// modules can change a Colony only through these methods, so its rules hold whatever they decide.

pub const most_mounds = 32
pub const fewest_ants = 60
pub const most_ants = 2400
pub const needle_supply = 16_000

// The drops of food that it takes to raise one ant.
pub const brood_cost = 2

pub type MoundId = Int where 0 <= it < most_mounds
pub type Headcount = Int where fewest_ants <= it <= most_ants

// An ant carries one drop of food or one needle at a time.
pub type Load = nothing | food | needle
pub data Ant { home: MoundId, load: Load = :nothing }

// A mound with no residents is a ruin. Once that has rotted away, its id is free for a new one.
pub data Mound { residents: Size = 0, food: Size = 0, needles: Size = 0 }

// `litter` is the needles on the forest floor. `harvested` is all the food that has ever been taken
// from trees, and `spent` is all that has been eaten or lost.
pub type Colony {
  pub readonly ants: List<Ant>,
  pub readonly mounds: List<Mound>,
  pub readonly litter: Size,
  pub readonly harvested: Size = 0,
  pub readonly spent: Size = 0,
} where mounds.size == most_mounds
  // The colony never dies out.
  claim fewest_ants <= @ants.size <= most_ants
  // Each ant is counted as a resident of her home, and of no other mound.
  claim every id in 0..most_mounds { @mounds[id].residents == @ants.count(ant => ant.home == id) }
  claim @mounds.sum(mound => mound.residents) == @ants.size
  // Nobody lives in a ruin.
  claim every ant in @ants { @mounds[ant.home].residents > 0 }
  // No needle is ever made or lost.
  claim needle_supply
    == @litter + @mounds.sum(mound => mound.needles) + @ants.count(ant => ant.load == :needle)
  // Every drop of food came from a tree.
  claim @harvested
    == @spent + @mounds.sum(mound => mound.food) + @ants.count(ant => ant.load == :food)

// A colony begins as one mound, whose id is 0, with three needles for each ant.
pub fn Colony.new(headcount: Headcount) -> Colony {
  claim result.ants.size == headcount and result.mounds[0].residents == headcount

  var mounds = List.filled(most_mounds, Mound {})
  mounds[0] = Mound { residents: headcount, needles: 3 * headcount }
  Colony {
    ants: List.filled(headcount, Ant { home: 0 }),
    mounds,
    litter: needle_supply - 3 * headcount,
  }
}

// Whether `after` is `before` with one item replaced.
spec fn is_replaced<T: Equal>(before: [T], after: [T], at: Int, item: T) -> Bool {
  after.size == before.size and every k in 0..before.size {
    after[k] == (if k == at { item } else { before[k] })
  }
}

// ## Fetching

// An ant with nothing to carry takes a drop of honeydew from a tree.
pub fn Colony.harvest(edit self, ant: Size) -> Bool {
  require ant < @ants.size
  spec worker = old @ants[ant]
  claim result == (worker.load == :nothing)
  claim if result {
    is_replaced(old @ants, @ants, ant, Ant { ..worker, load: :food })
  }

  claim @mounds == old @mounds
  claim result or identical(self, old self)

  if @ants[ant].load != :nothing { return false }
  @ants[ant].load = :food
  @harvested += 1
  true
}

// An ant with nothing to carry takes a drop from a mound, if that has more food for each resident
// than her own. The two ratios are compared by cross-multiplying, so nothing is rounded, and a ruin
// counts as better stocked for as long as it has any food.
pub fn Colony.take_food(edit self, ant: Size, from: MoundId) -> Bool {
  require ant < @ants.size
  spec worker = old @ants[ant]
  spec own = old @mounds[worker.home]
  spec other = old @mounds[from]
  claim result
    == (worker.load == :nothing and other.food * own.residents > own.food * other.residents)
  claim if result {
    is_replaced(old @ants, @ants, ant, Ant { ..worker, load: :food })
      and @mounds[from].food == other.food - 1
      and is_replaced(old @mounds, @mounds, from, Mound { ..other, food: @mounds[from].food })
  }

  claim result or identical(self, old self)

  // Nobody robs her own home, or a mound that has as many mouths to feed and no more food.
  claim if from == worker.home { not result }
  claim if other.residents >= own.residents and other.food <= own.food { not result }

  if @ants[ant].load != :nothing { return false }
  if not @mounds[from].is_better_stocked_than(@mounds[@ants[ant].home]) { return false }
  @mounds[from].food -= 1
  @ants[ant].load = :food
  true
}

pub fn Mound.is_better_stocked_than(self, other: Mound) -> Bool {
  @food * other.residents > other.food * @residents
}

// An ant with nothing to carry picks a needle off the forest floor.
pub fn Colony.gather_needle(edit self, ant: Size) -> Bool {
  require ant < @ants.size
  spec worker = old @ants[ant]
  claim result == (worker.load == :nothing and old @litter > 0)
  claim if result {
    is_replaced(old @ants, @ants, ant, Ant { ..worker, load: :needle })
  }

  claim @mounds == old @mounds
  claim result or identical(self, old self)

  if @ants[ant].load != :nothing or @litter == 0 { return false }
  @litter -= 1
  @ants[ant].load = :needle
  true
}

// An ant puts down what she carries. It can go only to her own home.
pub fn Colony.unload(edit self, ant: Size) {
  require ant < @ants.size
  spec worker = old @ants[ant]
  spec before = old @mounds[worker.home]
  claim is_replaced(old @ants, @ants, ant, Ant { ..worker, load: :nothing })
  claim is_replaced(old @mounds, @mounds, worker.home, @mounds[worker.home])
  claim @mounds[worker.home].food == before.food + (if worker.load == :food { 1 } else { 0 })
  claim @litter == old @litter

  home = @ants[ant].home
  match @ants[ant].load {
    :nothing => return
    :food => @mounds[home].food += 1
    :needle => @mounds[home].needles += 1
  }

  @ants[ant].load = :nothing
}
