import ../life/props { Census, opening_forest_at_1200 }
import ../life/watcher { Origin, Sighting, Watcher }
import ./report { report_on }

// How many of these drops went between a place and each mound, as "name count" in a card's order.
fn listed(names: [Text]) -> List<Text> {
  var counts = Map<Text, Int>()
  for name in names { counts.get_or_insert(name, 0) += 1 }
  counts
    .map((name, drops) => (-drops, copy name))
    .sorted()
    .map(((fewer, name)) => "{name} {-fewer}")
}

fn rows_of(shares: [Share]) -> List<Text> { shares.map(share => "{share.name} {share.drops}") }

fn expect_true_cards(report: Report, seen: [Sighting]) {
  for suburb in report.suburbs {
    card = supplies_of(report, suburb.serial)
    got = seen.filter(drop => drop.to == suburb.name)
    givers = got.filter_map(drop => if drop.from is :mound(name) { some(copy name) } else { none })
    takers = seen.filter(drop => drop.from is :mound(name) and name == suburb.name)
    expect card.from_trees + card.from_neighbors == got.size
    expect card.from_neighbors == givers.size and rows_of(card.givers) == listed(givers)
    expect card.to_neighbors == takers.size
    expect rows_of(card.takers) == listed(takers.map(drop => copy drop.to))
    for share in card.givers + card.takers {
      expect share.is_gone == report.suburbs.all(other => other.name != share.name)
    }
  }
}

fn expect_true_note(report: Report, seen: [Sighting], tree: Size) {
  fed = seen.filter(drop => drop.from == :tree(tree)).map(drop => copy drop.to)
  expect rows_of(fed_by(report, :tree(tree))) == listed(fed)
}

fn expect_true_map(report: Report, seen: [Sighting], chosen: Suburb?) {
  var counts = Map<(Origin, Text), Int>()
  for drop in seen { counts.get_or_insert((drop.from, drop.to), 0) += 1 }
  names = report.suburbs.map(suburb => copy suburb.name)
  var arrows = List<Text>(), lines = List<Text>()
  for route, drops in counts {
    (origin, to) = route
    if not names.has(to) { continue }
    is_shown = chosen is none or chosen?.name == to
    match origin {
      :tree(index) => {
        if is_shown and drops >= 5 { lines.push("{index} to {to}") }
      }
      :mound(from) => {
        lead = drops - (counts.get((:mound(to), from)) else 0)
        if names.has(from) and (is_shown or chosen?.name == from) and lead >= 5 {
          arrows.push("{from} to {to}, {lead}")
        }
      }
    }
  }

  map = map_of(report, chosen?.serial)
  expect map.lines.map(line => "{line.tree} to {line.to.name}").sorted() == lines.sorted()
  expect map.arrows.map(arrow => "{arrow.from.name} to {arrow.to.name}, {arrow.drops}").sorted()
    == arrows.sorted()
}

test "at every second for twenty minutes, the figures are the drops that were seen to be put down" {
  set_time_limit(10m)
  seed = each(1, 2, 3)
  var watched = Watcher(seed)
  for second in 1..=1200 {
    watched.run_for(1)
    (now, seen) = (report_on(watched.world), watched.last_minute())
    expect_true_cards(now, seen)
    if seen.first()?.from is some(:tree(tree)) { expect_true_note(now, seen, tree) }
    expect_true_map(now, seen, none)
    expect_true_map(now, seen, now.suburbs[second % now.suburbs.size])
  }

  // Counting the drops changes nothing that the ants do.
  Report { ants, founded, abandoned, .. } = report_on(watched.world)
  if seed == 1 {
    expect Census { ants, founded, abandoned } == opening_forest_at_1200
  }
}

test "two mounds that have the same name are kept apart" {
  (first, namesake, taker) = (Serial(0), Serial(187), Serial(5))
  deliveries: List<Delivery> =
    [first, namesake, namesake].map(giver => Delivery { from: :mound(giver), to: taker, second: 0 })
  report = Report { deliveries }
  expect rows_of(supplies_of(report, taker).givers) == ["Needle Hill 2", "Needle Hill 1"]
  expect supplies_of(report, first).to_neighbors == 1
}
