// The colony in words and figures.
import shading { Vec2, vec2 }
import ../life/colony { Mound, MoundId }
import ../life/habitat { Event, Habitat }
import ../life/ledger { Delivery, Serial }
import ../life/settling
import ../life/site
import ../life/world { World }

// A mound or a ruin. `stock` is its drops of food for each resident.
pub data Suburb {
  key serial: Serial,
  id: MoundId,
  name: Text,
  at: Vec2,
  radius: F32,
  residents: Size,
  food: Size,
  stock: F32,
  needles: Size,
  sunlight: F32,
  doing: Text,
  at_trees: Size = 0,      // Its workers who forage at a tree.
  at_neighbors: Size = 0,  // Its workers who forage at another mound.
  visitors: Size = 0,      // Other mounds' workers who forage here.
}

// Its front edge.
pub fn Suburb.foot(self) -> Vec2 { @at + vec2(0, @radius * 0.62) }

pub fn Suburb.is_ruin(self) -> Bool { @residents == 0 }

pub fn Suburb.sign(self) -> Text {
  if @is_ruin() { "{@name} (ruin)" } else { @name }
}

// `mounds` leaves out the ruins. The news has the latest first. `deliveries` are the last minute's.
pub data Report {
  ants: Size = 0,
  mounds: Size = 0,
  founded: Size = 0,
  abandoned: Size = 0,
  suburbs: List<Suburb> = [],
  news: List<Text> = [],
  deliveries: List<Delivery> = [],
  tree_feet: List<Vec2> = [],
}

pub fn report_on(world: World) -> Report {
  // It lists every mound and ruin, with the ants, food and needles that the books give them.
  spec mounds = world.habitat.colony.mounds
  claim result.ants == world.workers.size
  claim result.mounds == mounds.count(mound => mound.residents > 0)
  claim result.suburbs.size == mounds.count(mound => mound != Mound {})
  claim every suburb in result.suburbs {
    mound = mounds[suburb.id]
    mound != Mound {}
      and mound == Mound { residents: suburb.residents, food: suburb.food, needles: suburb.needles }
      and suburb.serial == world.habitat.sites[suburb.id].serial
  }

  claim result.suburbs.sum(suburb => suburb.residents) == result.ants
  claim result.deliveries == world.habitat.ledger.last_minute

  var suburbs = List<Suburb>()
  for id in 0..colony.most_mounds {
    invariant suburbs.sum(suburb => suburb.residents) == mounds[..id].sum(mound => mound.residents)

    if world.habitat.is_there(id) { suburbs.push(suburb_of(world, id)) }
  }

  Report {
    ants: world.habitat.colony.ants.size,
    mounds: world.habitat.colony.mounds.count(mound => mound.residents > 0),
    founded: world.habitat.founded,
    abandoned: world.habitat.abandoned,
    suburbs,
    news: world.habitat.latest_events.reversed().map(headline),
    deliveries: world.habitat.ledger.last_minute,
    tree_feet: world.habitat.forest.trees.map(tree => tree.at),
  }
}

// This is none for a ruin that has gone.
pub fn Report.find(self, serial: Serial) -> read Suburb? {
  @suburbs.first_where(suburb => suburb.serial == serial)
}

fn suburb_of(world: World, id: MoundId) -> Suburb {
  // A mound with no neighbor has no visitors.
  claim result.visitors == 0 or any ant in world.habitat.colony.ants {
    ant.home != id and world.habitat.is_in_reach(id, ant.home)
  }

  (mound, place) = (world.habitat.colony.mounds[id], world.habitat.sites[id])
  var suburb = Suburb {
    serial: place.serial,
    id,
    name: place.name,
    at: place.at,
    radius: site.radius_of(mound),
    residents: mound.residents,
    food: mound.food,
    stock: site.stock_of(mound),
    needles: mound.needles,
    sunlight: place.sunlight,
    doing: doing(world.habitat, id),
  }

  for ant, worker in world.workers {
    home = world.habitat.colony.ants[ant].home
    is_resident = home == id
    match worker.favorite {
      some(:tree(_)) if is_resident => suburb.at_trees += 1
      some(:neighbor(_)) if is_resident => suburb.at_neighbors += 1
      // From farther off, she's remembering a ruin that had this id.
      some(:neighbor(other)) if other == id and world.habitat.is_in_reach(id, home) => {
        suburb.visitors += 1
      }
      else => continue
    }
  }

  suburb
}

fn doing(habitat: Habitat, id: MoundId) -> Text {
  // Its plan may be up to a second behind its last ant.
  plan = if habitat.is_lived_in(id) { habitat.sites[id].plan } else { :deserted }
  match plan {
    :budding(_, _) => "Mustering settlers"
    :sending(to, _) => "Sending settlers to {habitat.sites[to].name}"
    :leaving(to) => "Leaving for {habitat.sites[to].name}"
    :deserted => "Abandoned"
    :staying if habitat.colony.mounds[id].residents >= settling.crowd => "Crowded"
    :staying if site.wants_needles(habitat.colony.mounds[id]) => "Foraging and building"
    :staying => "Foraging"
  }
}

// Whether a mound that's lived in can be sent for food.
pub type Readiness = ready | fetching(from: Text, to_go: Size)

pub fn report_on_food_runs(habitat: Habitat) -> Map<Serial, Readiness> {
  var mounds = Map<Serial, Readiness>()
  for id, place in habitat.sites {
    if not habitat.is_lived_in(id) { continue }
    mounds[place.serial] = match place.food_run {
      some(run) => :fetching(habitat.sites[run.larder.id].name, run.to_go)
      none => :ready
    }
  }

  mounds
}

pub data TreeReport { index: Size, kind: Text, sap: Text }

pub fn report_on_tree(world: World, index: Size) -> TreeReport {
  tree = world.habitat.forest.trees[index]
  sap = if tree.is_resting { "Resting" } else { "Sap {(tree.sap * 100).to_fixed(0)}%" }
  TreeReport { index, kind: tree.species.label, sap }
}

fn headline(event: Event) -> Text {
  match event {
    :founded(name, parent) => "{parent} has founded {name}."
    :abandoned(name) => "{name} has been abandoned."
  }
}
