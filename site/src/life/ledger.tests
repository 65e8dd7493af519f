import random
import ./land
import ./props
import ./site
import ./tools { Tool }
import ./watcher { Origin, Watcher }

test "a drop counts from the end of its second, for 60 seconds" {
  var ledger = Ledger()
  ledger.record(:tree(7), Serial(2))
  expect ledger.last_minute.is_empty()
  for _ in 0..60 {
    ledger.close_second()
    expect ledger.last_minute == [Delivery { from: :tree(7), to: Serial(2), second: 0 }]
  }

  ledger.close_second()
  expect ledger.last_minute.is_empty()
}

fn origin_of(source: Source) -> Origin {
  match source {
    :tree(index) => :tree(index)
    :mound(serial) => :mound(site.name_for(serial))
  }
}

// Seedlings come up where trees have rotted, and new mounds take ruins' ids.
test "whatever the viewer does, the ledger has just the drops that were seen to be put down" {
  set_time_limit(5m)
  seed = each(4, 5)
  var watched = Watcher(seed), rng = random.new(seed)
  for _ in 0..6000 {
    if rng.chance(0.02) {
      at = land.random_around(edit rng, watched.world.center(), 0, 700)
      props.tap(edit watched.world, Tool.all[rng.below(Tool.all.size)], at)
    }

    watched.step()

    // This comes round to every part of a second.
    if watched.world.steps % 37 != 0 { continue }
    counted = watched.world.habitat.ledger.last_minute
    expect counted.map(drop => (origin_of(drop.from), site.name_for(drop.to)))
      == watched.last_minute().map(drop => (drop.from, drop.to))
  }

  expect watched.world.habitat.abandoned > 3 and watched.last_minute().size > 500
}
