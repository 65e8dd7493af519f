import shading { vec2 }
import ./forest
import ./props { stock }

const home: Vec2 = vec2(1200, 750)

fn habitat_with_trees(places: [Vec2]) -> Habitat {
  var habitat = Habitat.new(1, home, 300)
  habitat.forest.trees = places.map(at => Tree { at, species: :birch, growth: 1, shade: 1 })
  habitat
}

// Twenty searches, all of which have to succeed.
fn sites_found(edit habitat: Habitat) -> List<Vec2> {
  var found = List<Vec2>()
  for _ in 0..20 {
    found.push(find_site(edit habitat, home, :close) else panic("no site was found"))
  }

  found
}

test "there's nowhere to go if there's no food" {
  var habitat = habitat_with_trees([])
  expect find_site(edit habitat, home, :close) is none
}

test "a new mound stands near food, but clear of the trunks and of its parent" {
  trees = [vec2(1560, 700), vec2(1560, 820)]
  var habitat = habitat_with_trees(trees)
  for at in sites_found(edit habitat) {
    expect trees.all(tree => 66 <= distance(tree, at))
      and trees.any(tree => distance(tree, at) < 270)
    expect 175 <= distance(home, at) <= site.neighbor_reach
  }
}

test "settlers prefer a clearing to a place with the same food" {
  var habitat =
    habitat_with_trees([vec2(1640, 700), vec2(1640, 800), vec2(760, 700), vec2(760, 800)])
  habitat.forest.clearings.push(forest.Clearing { at: vec2(940, 750), age: 10 })
  expect sites_found(edit habitat).count(at => at.x < home.x) >= 17
}

test "an encouraged tree is a temptation until a mound stands beside it" {
  var habitat = habitat_with_trees([vec2(1200, 200), vec2(1200, 1300), vec2(1300, 750)])
  habitat.forest.trees[1].encourage()
  habitat.forest.trees[2].encourage()
  expect temptations(habitat) == [vec2(1200, 1300)]
}

test "only a far search finds food beyond the next few trees" {
  var habitat = habitat_with_trees([vec2(1900, 600), vec2(1900, 750), vec2(1900, 900)])
  var found_close = 0, found_far = 0
  for _ in 0..20 {
    if find_site(edit habitat, home, :close) is not none { found_close += 1 }
    if find_site(edit habitat, home, :far) is not none { found_far += 1 }
  }

  expect found_close == 0 and found_far >= 10
}

// With one grove of trees, searches that aren't kept apart would all choose much the same place.
const grove: [Vec2; 2] = [vec2(1560, 700), vec2(1560, 820)]

test "a new mound keeps clear of a ruin, and of where other settlers are bound" {
  var habitat = habitat_with_trees(grove)
  best = sites_found(edit habitat)[0]
  var bound_there = copy habitat
  bound_there.sites[0].plan = :budding(best, 10)
  for _ in 0..20 { expect find_site(edit bound_there, best, :tempted) is none }

  expect habitat.colony.found(0) == 1
  stock(edit habitat.colony, 0, 1)
  expect habitat.colony.move(0, 0)
  habitat.sites[1].at = best
  expect sites_found(edit habitat).all(at => distance(at, best) >= 80)
}

test "a new mound stands inland, even if its food is at the very edge" {
  corner = vec2(75, 175)
  var habitat = habitat_with_trees([corner])
  for _ in 0..20 {
    expect find_site(edit habitat, corner, :tempted) is some(at) and at.x >= 70 and at.y >= 170
  }
}
