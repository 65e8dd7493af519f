import random
import shading { direction }

const middle: Vec2 = vec2(1200, 750)

fn a_forest() -> Forest {
  var rng = random.new(1)
  Forest.new(edit rng, vec2(400, 400))
}

fn run_for(edit forest: Forest, seconds: Int) {
  for _ in 0..seconds { forest.step(1) }
}

test "a clearing fells just the trees inside it, and lets the sun in" {
  var forest = a_forest()
  expect forest.sunlight(middle) < 0.5
  forest.clear(middle)
  run_for(edit forest, 10)
  expect forest.sunlight(middle) == 1
  expect forest.trees.all(tree => tree.is_standing() == (distance(tree.at, middle) >= 170))
}

test "a felled tree is replaced once it has rotted, but a clearing stays open for longer" {
  var forest = a_forest()
  forest.trees[0].fell()
  forest.clear(middle)
  run_for(edit forest, 150)
  expect forest.trees[0].is_standing() and forest.trees[0].growth < 0.3
  expect forest.trees.any(tree => not tree.is_standing())

  run_for(edit forest, 220)
  expect forest.clearings.is_empty() and forest.trees.all(tree => tree.is_standing())
}

test "clearing the same place again renews the clearing" {
  var forest = a_forest()
  forest.clear(middle)
  run_for(edit forest, 350)
  forest.clear(middle + vec2(20, 0))
  expect forest.clearings.size == 1 and forest.sunlight(middle) == 1
}

test "clearing again 56 units away renews a clearing where it is, and 57 away opens another" (
  seed: u8,
  x: u8,
  y: u8,
  angle: u8,
) {
  var rng = random.new(seed)
  var renewed = Forest.new(edit rng, vec2(400, 400))
  (first, way) = (vec2(F32(x) * 9, F32(y) * 5), direction(F32(angle)))
  renewed.clear(first)
  run_for(edit renewed, 300)
  var doubled = copy renewed

  renewed.clear(first + way * 56)
  expect renewed.clearings is [only] and only.at == first and only.age <= 5

  doubled.clear(first + way * 57)
  expect doubled.clearings.map(open => (open.at, open.age))
    == [(first, F32(300)), (first + way * 57, F32(0))]
}

test "a seedling needs room, and has to be inland" {
  var forest = a_forest()
  expect forest.can_plant(vec2(400, 400))
  forest.plant(vec2(400, 400), :birch)
  expect not forest.can_plant(vec2(410, 400)) and not forest.can_plant(vec2(400, 10))
}
