import shading { vec2 }

fn grown_pine() -> Tree {
  Tree { at: vec2(0, 0), species: :pine, growth: 1, aphids: wild_herd }
}

// Returns the drops that ants got by trying this many times a second.
fn tend(edit tree: Tree, seconds: Int, visits: Int) -> Int {
  var drops = 0
  for _ in 0..seconds {
    tree.step(1)
    for _ in 0..visits {
      if tree.milk() { drops += 1 }
    }
  }

  drops
}

test "a wild herd never drains its tree" {
  var tree = grown_pine()
  _ = tend(edit tree, 1000, 0)
  expect tree.sap > 0.99 and tree.aphids > 0.15
}

test "a tended herd booms, drains its tree, and comes back after the tree has rested" {
  var tree = grown_pine()
  expect tend(edit tree, 120, 4) > 250
  _ = tend(edit tree, 160, 4)
  expect tree.is_resting and tree.promise() == 0
  expect tend(edit tree, 60, 4) <= 1

  _ = tend(edit tree, 600, 0)
  expect not tree.is_resting and tree.aphids > 0.15
}

test "encouragement wakes a drained tree, and makes it richer than a tended one" {
  var woken = Tree { ..grown_pine(), sap: 0, aphids: 0, is_resting: true }, tended = grown_pine()
  woken.encourage()
  expect tend(edit woken, 60, 8) > tend(edit tended, 60, 8) * 3 / 2
}

test "a felled tree gives nothing, even if it's encouraged" {
  var tree = grown_pine()
  _ = tend(edit tree, 30, 0)
  tree.fell()
  tree.encourage()
  expect tend(edit tree, 30, 4) == 0
}
