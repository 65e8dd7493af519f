// Sending a mound for food, in whole forests.
import ./world { World }

// The least change to what any ant does would change the next random number.
fn fingerprint(world: World) -> (Int, Int, Int) {
  var rng = copy world.habitat.rng
  (world.workers.size, world.habitat.colony.harvested, rng.below(1_000_000_000))
}

test "a forest in which nobody is sent runs just as it did before anybody could be" {
  set_time_limit(2m)
  prints = [1, 2, 3].map(seed => {
    var world = World.new(seed)
    world.run_for(1200)
    fingerprint(world)
  })

  expect prints == [(1435, 38822, 806183029), (1334, 29805, 446003787), (1640, 33409, 971928872)]
}
