// Counts deliveries the slow way, by watching each ant's jaws. It never reads the ledger, a serial,
// or where a worker says that her drop came from.
import shading { Vec2 }
import ./colony { Ant }
import ./land { distance }
import ./worker { Task, Worker }
import ./world { World }

// A tree goes by its place in the forest's list, and a mound by its name.
pub type Origin = tree(Size) | mound(Text)
pub data Sighting { from: Origin, to: Text, step: Size }

// `jaws` goes with the world's workers, place for place.
pub type Watcher { pub world: World, jaws: List<Origin?>, seen: List<Sighting> = [] }

pub fn Watcher.new(seed: Int) -> Watcher {
  world = World.new(seed)
  Watcher { jaws: world.workers.map(_ => none), world }
}

// A burial moves another ant up the list, so each is known by her quirk. Two may have the same one,
// so she also has to be within a step of where she was.
pub data Likeness { quirk: F32, at: Vec2 }

pub fn likeness_of(worker: Worker) -> Likeness { Likeness { quirk: worker.quirk, at: worker.at } }

pub fn Likeness.fits(self, worker: Worker) -> Bool {
  worker.quirk == @quirk and distance(worker.at, @at) < 6
}

data Glimpse { likeness: Likeness, task: Task, entry: Ant }

pub fn Watcher.step(edit self) {
  before = List.filled_by(@jaws.size, ant => Glimpse {
    likeness: likeness_of(@world.workers[ant]),
    task: @world.workers[ant].task,
    entry: @world.habitat.colony.ants[ant],
  })

  names = @world.habitat.sites.map(place => copy place.name)
  @world.step()
  var jaws: List<Origin?> = @world.workers.map(_ => none)
  for was, glimpse in before {
    now = place_of(@world, was, glimpse.likeness)
    if now is some(ant) and @world.habitat.colony.ants[ant].load == :food {
      jaws[ant] = @jaws[was] else match glimpse.task {
        :climbing(tree) => :tree(tree)
        :going(:neighbor(id)) => :mound(names[id])
        :fetching(larder) => :mound(names[larder.id])
        else => panic("she got a drop from nowhere")
      }
    } else if @jaws[was] is some(from) {
      @seen.push(Sighting { from, to: names[glimpse.entry.home], step: @world.steps })
    }
  }

  @jaws = jaws
}

fn place_of(world: World, was: Size, likeness: Likeness) -> Size? {
  if world.workers.get(was) is some(worker) and likeness.fits(worker) { return was }
  world.workers.find_last_where(worker => likeness.fits(worker))
}

pub fn Watcher.run_for(edit self, seconds: Size) {
  for _ in 0..seconds * 10 { @step() }
}

// The drops that were put down in the last 60 whole seconds.
pub fn Watcher.last_minute(self) -> List<Sighting> {
  last = @world.steps - @world.steps % 10
  (from, to) = (
    @seen.partition_point(drop => drop.step <= last - 600),
    @seen.partition_point(drop => drop.step <= last),
  )
  copy @seen[from..to]
}
