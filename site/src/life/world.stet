// The whole living world, with nothing in it about drawing.
import shading { Vec2, vec2 }
import ./colony { MoundId, most_mounds }
import ./food_runs
import ./habitat { Habitat }
import ./household
import ./ledger { Serial }
import ./settling
import ./tools { Job }
import ./worker { Worker }

const steps_a_second = 10
pub const step_seconds: F32 = 1.0 / F32(steps_a_second)

const first_mound: Vec2 = vec2(620, 860)
const first_headcount = 420

// `workers` goes with the colony's ants, place for place.
pub type World {
  pub readonly habitat: Habitat,
  pub readonly workers: List<Worker>,
  pub readonly steps: Size = 0,
}
  // Every ant in the books has a body, and there's no body that isn't in them.
  claim @workers.size == @habitat.colony.ants.size
  // Each body agrees with its own entry, whoever has hatched or died.
  claim every ant, worker in @workers { worker.matches(ant, @habitat) }
  // Only the passing of time changes the books.
  claim every pub method except [step, run_for] { @habitat.colony == old @habitat.colony }
  claim every pub method except [step, run_for] { @habitat.ledger == old @habitat.ledger }
  // The ledger keeps the forest's time.
  claim @habitat.ledger.second == @steps / steps_a_second
  // No two mounds or ruins have the same serial, and the next to be given out is new.
  claim @habitat.has_own_serials()
  // Nobody is sent out of reach, or to where her larder isn't.
  claim food_runs.can_all_be_found(@habitat)
  // Only a press starts a run, or makes one longer.
  claim every pub method except [send_for_food] { food_runs.has_none_added(old @habitat, @habitat) }

pub fn World.new(seed: Int) -> World {
  var habitat = Habitat.new(seed, first_mound, first_headcount)
  var workers = List<Worker>()
  for _ in 0..first_headcount { workers.push(Worker.new(edit habitat, 0)) }
  World { habitat, workers }
}

// A world that's old enough to have a few suburbs and the roads between them. If it can, it stops
// at a moment when settlers are on their way to another.
pub fn World.established(seed: Int) -> World {
  var world = World.new(seed)
  world.run_for(170)
  for _ in 0..60 {
    if world.workers.count(worker => worker.task == :settling) >= 55 { break }
    world.run_for(1)
  }

  world
}

pub fn World.step(edit self) {
  // All that happens to the books is that each worker has her turn, and then a second may pass.
  claim any walked: World {
    walked.follows_by_turns(old self)
      and if @steps % steps_a_second == 0 {
        @has_carried_nothing_since(walked)
          and @habitat.ledger.is_a_second_after(walked.habitat.ledger)
          and food_runs.has_ended_hopeless(walked.habitat, @habitat)
          and @has_sent_nobody_since(walked)
      } else {
        identical(@habitat, walked.habitat) and identical(@workers, walked.workers)
      }
  }

  @take_turns()
  if (@steps + 1) % steps_a_second == 0 {
    @pass_a_second()
    @habitat.ledger.close_second()
  }

  @steps += 1
}

fn World.take_turns(edit self) {
  claim @follows_by_turns(old self)
  claim food_runs.has_none_added(old @habitat, @habitat)

  // No mound sends out more workers than its run has left, and each is taken off what's left.
  claim every id in 0..most_mounds {
    @sent_since(old self, id, @workers.size) + food_runs.left_to_go(@habitat, id)
      <= food_runs.left_to_go(old @habitat, id)
  }

  spec var history: List<Habitat> = [@habitat]
  for ant, edit worker in @workers {
    invariant food_runs.can_all_be_found(@habitat)
    invariant every other, body in @workers { body.matches(other, @habitat) }
    invariant every id in 0..most_mounds {
      @sent_since(old self, id, ant) + food_runs.left_to_go(@habitat, id)
        <= food_runs.left_to_go(old @habitat, id)
    }

    invariant every later in ant..@workers.size {
      @habitat.colony.ants[later] == (old @habitat).colony.ants[later]
    }

    invariant history.size == ant + 1
    invariant identical(history[0], old @habitat) and identical(history[ant], @habitat)
    invariant every done in 0..ant {
      last_task = (old @workers)[done].task
      @workers[done].accounts_for(history[done], history[done + 1].colony, done, last_task)
        and @workers[done].keeps_ledger_true(
          (old @workers)[done],
          history[done],
          history[done + 1],
          done,
        )
        and @workers[done].goes_as_sent(last_task, history[done], history[done + 1], done)
    }

    worker.step(ant, edit @habitat, step_seconds)

    // The other bodies still match, since their entries and their homes are where they were.
    prove every other, entry in history[ant].colony.ants {
      other == ant
        or (@habitat.colony.ants[other] == entry
          and identical(@habitat.sites[entry.home].at, history[ant].sites[entry.home].at))
    }

    spec history += [@habitat]
  }
}

// How many of the first few workers have just set out from this mound for a larder.
spec fn World.sent_since(self, before: World, home: MoundId, first: Int) -> Int {
  range_list(0, first).count(
    ant => before.habitat.colony.ants[ant].home == home
      and before.workers[ant].task is not :fetching(_)
      and @workers[ant].task is :fetching(_)
  )
}

// Whether each worker in turn has had one step, and nothing else has touched the books, the
// ledger or the runs for food. `history` has the habitat before each turn, and after the last.
spec fn World.follows_by_turns(self, before: World) -> Bool {
  any history: List<Habitat> {
    history.size == @workers.size + 1 == before.workers.size + 1
      and identical(history[0], before.habitat)
      and identical(history[@workers.size], @habitat)
      and every ant, worker in @workers {
        worker.accounts_for(history[ant], history[ant + 1].colony, ant, before.workers[ant].task)
          and worker.keeps_ledger_true(before.workers[ant], history[ant], history[ant + 1], ant)
          and worker.goes_as_sent(before.workers[ant].task, history[ant], history[ant + 1], ant)
      }
  }
}

pub fn World.run_for(edit self, seconds: Size) {
  for _ in 0..seconds * steps_a_second { @step() }
}

pub fn World.use_tool(edit self, job: Job) {
  claim identical(@habitat.sites, old @habitat.sites) and identical(@workers, old @workers)
  claim @habitat.forest.has_trees_of(old @habitat.forest)

  tools.apply(edit @habitat, job)
}

pub fn World.send_for_food(edit self, mound: Serial) -> food_runs.Answer {
  claim food_runs.is_press(old @habitat, @habitat, mound) and identical(@workers, old @workers)
  claim result == :started or identical(self, old self)

  food_runs.start(edit @habitat, mound)
}

// Everything but walking is slow enough to be done once a second.
fn World.pass_a_second(edit self) {
  claim @has_carried_nothing_since(old self)
  claim @habitat.ledger == old @habitat.ledger
  claim food_runs.has_ended_hopeless(old @habitat, @habitat)
  claim @has_sent_nobody_since(old self)
  claim every id, was in old @habitat.sites { @habitat.sites[id].serial == was.serial }

  // A ruin stays a ruin, and its food spoils slowly enough for the neighbors to fetch it.
  claim every id, was in old @habitat.colony.mounds {
    now = @habitat.colony.mounds[id]
    was.residents > 0
      or (now.residents == 0 and was.food - now.food <= household.most_food_lost(was))
  }

  @habitat.forest.step(1)
  @habitat.roads.weather(1)
  @keep_house()
  @bury_the_dead()
  food_runs.call_off_hopeless(edit @habitat)
}

// Only workers fetch and carry. So between their turns nothing is harvested, no mound gains
// anything, and any ant who has a load had it already.
spec fn World.has_carried_nothing_since(self, before: World) -> Bool {
  has_no_gains = every id, was in before.habitat.colony.mounds {
    now = @habitat.colony.mounds[id]
    now.food <= was.food and 0 <= was.needles - now.needles <= household.most_needles_lost(was)
  }

  has_no_new_loads = every now, ant in @habitat.colony.ants {
    ant.load == :nothing or any was in 0..before.workers.size { @has_kept(before, was, now) }
  }

  has_no_gains and has_no_new_loads and @habitat.colony.harvested == before.habitat.colony.harvested
}

// Whether every ant who's on her way to a larder was on it already.
spec fn World.has_sent_nobody_since(self, before: World) -> Bool {
  every now, worker in @workers {
    worker.task is not :fetching(_)
      or any was in 0..before.workers.size { @has_kept(before, was, now) }
  }
}

fn World.keep_house(edit self) {
  claim every id, was in old @habitat.colony.mounds {
    household.is_a_second_later(was, @habitat.colony.mounds[id])
  }

  // Nobody moves house, or gains or loses a load.
  claim @workers.size >= old @workers.size
  claim every ant in 0..old @workers.size { @has_kept(old self, ant, ant) }
  claim every ant in old @workers.size..@workers.size {
    @workers[ant].task is :indoors(_) and @habitat.colony.ants[ant].load == :nothing
  }

  for id in 0..most_mounds {
    invariant every other, was in old @habitat.colony.mounds {
      now = @habitat.colony.mounds[other]
      if other < id { household.is_a_second_later(was, now) } else { now == was }
    }

    household.use_stores(edit @habitat, id)
    settling.make_plans(edit @habitat, id)
    if not @habitat.is_lived_in(id) { continue }
    @habitat.survey(id)
    @hatch_brood(id)
  }
}

fn World.hatch_brood(edit self, id: MoundId) {
  // The ants who were there keep their places, and each new one is indoors in this mound.
  claim @workers.size >= old @workers.size
  claim every ant, worker in @workers {
    if ant < old @workers.size {
      @has_kept(old self, ant, ant)
    } else {
      worker.task is :indoors(_) and @habitat.colony.ants[ant].home == id
    }
  }

  // This mound pays for them, and no other is touched.
  claim every other, was in old @habitat.colony.mounds {
    now = @habitat.colony.mounds[other]
    hatched = if other == id { @workers.size - old @workers.size } else { 0 }
    now.residents == was.residents + hatched
      and now.food == was.food - hatched * colony.brood_cost
      and now.needles == was.needles
  }

  for _ in 0..household.brood_due(edit @habitat, id) {
    if @habitat.colony.hatch(id) { @workers.push(Worker.new(edit @habitat, id)) }
  }
}

fn World.bury_the_dead(edit self) {
  // Each survivor's body and entry stay together, and only an old ant who's indoors is buried.
  claim every now in 0..@workers.size {
    any was in 0..old @workers.size { @has_kept(old self, was, now) }
  }

  claim every was, worker in old @workers {
    (worker.seconds_to_live < 0 and worker.task is :indoors(_))
      or any now in 0..@workers.size { @has_kept(old self, was, now) }
  }

  // The dead take nothing with them.
  claim every id, was in old @habitat.colony.mounds {
    @habitat.colony.mounds[id].food == was.food
      and @habitat.colony.mounds[id].needles == was.needles
  }

  for ant in reverse 0..@workers.size {
    if @workers[ant].is_dying() and @habitat.colony.bury(ant) { _ = @workers.swap_remove(ant) }
  }
}

// Whether the ant who had the place `was` has the place `now`, with the same body, home and load.
spec fn World.has_kept(self, before: World, was: Int, now: Int) -> Bool {
  identical(@workers[now], before.workers[was])
    and @habitat.colony.ants[now] == before.habitat.colony.ants[was]
}

// In whole seconds.
pub fn World.age(self) -> Size { @steps / steps_a_second }

// The seconds since the forest last moved on, when this much of the next step has passed.
pub fn World.forest_age(self, step_progress: F32) -> F32 {
  (F32(@steps % steps_a_second) + step_progress) * step_seconds
}

// The middle of the settlement.
pub fn World.center(self) -> Vec2 {
  var sum = Vec2.zero()
  for worker in @workers { sum += worker.at }
  sum / F32(@workers.size)
}
