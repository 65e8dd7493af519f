// The things that one ant can do to the books, each spelled out in full, so that whatever isn't
// mentioned stays as it was. Only claims use these.
import ./colony { Ant, Colony, Load, MoundId }

// She takes a drop of honeydew, which is new to the books.
pub spec fn is_harvest(before: Colony, after: Colony, ant: Int) -> Bool {
  is_reloading(before, after, ant, :nothing, :food)
    and after.mounds == before.mounds
    and after.litter == before.litter
    and after.harvested == before.harvested + 1
}

// She takes a drop from a mound.
pub spec fn is_taking(before: Colony, after: Colony, ant: Int, from: MoundId) -> Bool {
  is_reloading(before, after, ant, :nothing, :food)
    and is_restocking(before, after, from, -1, 0)
    and after.litter == before.litter
    and after.harvested == before.harvested
}

// She takes a needle from the forest floor.
pub spec fn is_gathering(before: Colony, after: Colony, ant: Int) -> Bool {
  is_reloading(before, after, ant, :nothing, :needle)
    and after.mounds == before.mounds
    and after.litter == before.litter - 1
    and after.harvested == before.harvested
}

// Whatever she carries goes into her own mound.
pub spec fn is_unloading(before: Colony, after: Colony, ant: Int) -> Bool {
  Ant { home, load } = before.ants[ant]
  (food, needles) = (if load == :food { 1 } else { 0 }, if load == :needle { 1 } else { 0 })
  is_reloading(before, after, ant, load, :nothing)
    and is_restocking(before, after, home, food, needles)
    and after.litter == before.litter
    and after.harvested == before.harvested
}

// She changes her home, and takes a needle from the old one if it has any. If nobody lived in the
// new one, it had nothing in it, she does have a needle, and someone stays behind.
pub spec fn is_move(before: Colony, after: Colony, ant: Int) -> Bool {
  (from, to) = (before.ants[ant].home, after.ants[ant].home)
  is_founding = before.mounds[to] == colony.Mound {}
    and after.ants[ant].load == :needle
    and after.mounds[from].residents > 0
  from != to
    and before.ants[ant].load == :nothing
    and colony.has_moved(before, after, ant, to)
    and (before.mounds[to].residents > 0 or is_founding)
    and after.harvested == before.harvested
}

spec fn is_reloading(before: Colony, after: Colony, ant: Int, was: Load, now: Load) -> Bool {
  before.ants[ant].load == was
    and colony.is_replaced(before.ants, after.ants, ant, Ant { ..before.ants[ant], load: now })
}

spec fn is_restocking(before: Colony, after: Colony, id: MoundId, food: Int, needles: Int) -> Bool {
  (was, now) = (before.mounds[id], after.mounds[id])
  colony.is_replaced(before.mounds, after.mounds, id, now)
    and now.residents == was.residents
    and now.food == was.food + food
    and now.needles == was.needles + needles
}
