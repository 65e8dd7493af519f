// Who has fed whom in the last minute, as the cards and the map say it.
import shading { Vec2 }
import ../life/ledger { Delivery, Serial, Source }
import ../life/site
import ./report { Report, Suburb }

// The map leaves out anything that's fewer drops than this.
const least_shown = 5

// Every figure is held to this one count, so no two can disagree.
spec fn drops_between(deliveries: [Delivery], from: Source, to: Serial) -> Int {
  deliveries.count(drop => drop.from == from and drop.to == to)
}

// ## The cards

// One row of a list of mounds.
pub data Share { key serial: Serial, name: Text, is_gone: Bool, drops: Size }

pub fn Share.label(self) -> Text {
  if @is_gone { "{@name} (gone)" } else { @name }
}

// The largest comes first, and ties are in alphabetical order.
spec fn is_ranked(shares: [Share]) -> Bool {
  every k in 1..shares.size {
    (above, below) = (shares[k - 1], shares[k])
    above.drops > below.drops or (above.drops == below.drops and above.name <= below.name)
  }
}

// A row for each of these mounds, with the number of times that it's named.
fn shares_of(report: Report, mounds: [Serial]) -> List<Share> {
  claim every share in result {
    share.drops == mounds.count(mound => mound == share.serial) > 0
  }

  claim every mound in mounds {
    any share in result { share.serial == mound }
  }

  claim result.sum(share => share.drops) == mounds.size and is_ranked(result)

  var shares = List<Share>()
  for k, serial in mounds {
    // Each mound so far has just one row, which has counted it every time.
    invariant every share in shares {
      share.drops == mounds[..k].count(mound => mound == share.serial) > 0
    }

    invariant every mound in mounds[..k] {
      any share in shares { share.serial == mound }
    }

    invariant every i, share in shares {
      every j, other in shares { i == j or share.serial != other.serial }
    }

    if shares.find_where(share => share.serial == serial) is some(row) {
      shares[row].drops += 1
    } else {
      is_gone = report.find(serial) is none
      shares.push(Share { serial, name: site.name_for(serial), is_gone, drops: 1 })
    }
  }

  shares.sort_by(share => (-share.drops, share.name[..]))
  shares
}

// Whether the list has each mound that a place has fed, with the right count.
spec fn lists_takers(shares: [Share], deliveries: [Delivery], source: Source) -> Bool {
  is_exact = every share in shares {
    share.drops == drops_between(deliveries, source, share.serial) > 0
  }

  is_exact and every drop in deliveries {
    drop.from != source or any share in shares { share.serial == drop.to }
  }
}

// The same for each mound that has fed this one.
spec fn lists_givers(shares: [Share], deliveries: [Delivery], mound: Serial) -> Bool {
  is_exact = every share in shares {
    share.drops == drops_between(deliveries, :mound(share.serial), mound) > 0
  }

  is_exact and every drop in deliveries {
    drop.to != mound
      or drop.from is :tree(_)
      or any share in shares { drop.from == :mound(share.serial) }
  }
}

// The mounds that a tree or a mound has fed.
pub fn fed_by(report: Report, source: Source) -> List<Share> {
  claim lists_takers(result, report.deliveries, source) and is_ranked(result)
  claim result.sum(share => share.drops) == report.deliveries.count(drop => drop.from == source)

  var takers = List<Serial>()
  for k, drop in report.deliveries {
    invariant every to: Serial {
      takers.count(taker => taker == to) == drops_between(report.deliveries[..k], source, to)
    }

    if drop.from == source { takers.push(drop.to) }
  }

  shares_of(report, takers)
}

fn feeders_of(report: Report, mound: Serial) -> List<Share> {
  claim lists_givers(result, report.deliveries, mound) and is_ranked(result)
  claim result.sum(share => share.drops)
    == report.deliveries.count(drop => drop.to == mound and drop.from is :mound(_))

  var givers = List<Serial>()
  for k, drop in report.deliveries {
    invariant every from: Serial {
      givers.count(giver => giver == from)
        == drops_between(report.deliveries[..k], :mound(from), mound)
    }

    if drop.to == mound and drop.from is :mound(giver) { givers.push(giver) }
  }

  shares_of(report, givers)
}

pub data Supplies {
  from_trees: Size,
  from_neighbors: Size,
  to_neighbors: Size,
  givers: List<Share>,
  takers: List<Share>,
}

pub fn supplies_of(report: Report, mound: Serial) -> Supplies {
  claim result.from_trees + result.from_neighbors
    == report.deliveries.count(drop => drop.to == mound)
  claim result.from_neighbors == result.givers.sum(share => share.drops)
  claim result.to_neighbors == result.takers.sum(share => share.drops)
  claim lists_givers(result.givers, report.deliveries, mound) and is_ranked(result.givers)
  claim lists_takers(result.takers, report.deliveries, :mound(mound)) and is_ranked(result.takers)

  Supplies {
    from_trees: report.deliveries.count(drop => drop.to == mound and drop.from is :tree(_)),
    from_neighbors: report.deliveries.count(drop => drop.to == mound and drop.from is :mound(_)),
    to_neighbors: report.deliveries.count(drop => drop.from == :mound(mound)),
    givers: feeders_of(report, mound),
    takers: fed_by(report, :mound(mound)),
  }
}

// What one card says it gave a neighbor is what that neighbor's card says it got.
pub proof fn cards_agree(
  report: Report,
  giver: Serial,
  gave: [Share],
  taker: Serial,
  got: [Share],
) {
  require lists_takers(gave, report.deliveries, :mound(giver))
  require lists_givers(got, report.deliveries, taker)
  claim every sent in gave {
    sent.serial != taker or any share in got { share.serial == giver and share.drops == sent.drops }
  }

  claim every share in got {
    share.serial != giver or any sent in gave { sent.serial == taker and sent.drops == share.drops }
  }
}

// ## The map

// `drops` is how many more went this way than the other.
pub data Arrow { from: Suburb, to: Suburb, drops: Int }
pub data Line { tree: Size, foot: Vec2, to: Suburb }
pub data SupplyMap { arrows: List<Arrow>, lines: List<Line> }

type Flows = Map<(Source, Serial), Size>

spec fn is_tally(flows: Flows, deliveries: [Delivery]) -> Bool {
  every from: Source {
    every to: Serial {
      (flows.get((from, to)) else 0) == drops_between(deliveries, from, to)
    }
  }
}

fn flows_of(deliveries: [Delivery]) -> Flows {
  claim is_tally(result, deliveries)

  var flows: Flows = Map()
  for drop in deliveries { flows.get_or_insert((drop.from, drop.to), 0) += 1 }
  flows
}

// If a mound is chosen, the map has only its arrows and lines.
pub fn map_of(report: Report, chosen: Serial?) -> SupplyMap {
  flows = flows_of(report.deliveries)
  SupplyMap { arrows: arrows_of(report, flows, chosen), lines: lines_of(report, flows, chosen) }
}

spec fn lead_of(report: Report, from: Serial, to: Serial) -> Int {
  drops_between(report.deliveries, :mound(from), to)
    - drops_between(report.deliveries, :mound(to), from)
}

spec fn is_arrow_due(report: Report, from: Serial, to: Serial, chosen: Serial?) -> Bool {
  lead_of(report, from, to) >= 5 and (chosen is none or chosen == from or chosen == to)
}

spec fn has_arrow(arrows: [Arrow], from: Serial, to: Serial) -> Bool {
  any arrow in arrows { arrow.from.serial == from and arrow.to.serial == to }
}

fn arrows_of(report: Report, flows: Flows, chosen: Serial?) -> List<Arrow> {
  proved require is_tally(flows, report.deliveries)
  claim every arrow in result {
    (from, to) = (arrow.from.serial, arrow.to.serial)
    is_arrow_due(report, from, to, chosen) and arrow.drops == lead_of(report, from, to)
  }

  claim every to in report.suburbs {
    every from in report.suburbs {
      not is_arrow_due(report, from.serial, to.serial, chosen)
        or has_arrow(result, from.serial, to.serial)
    }
  }

  var arrows = List<Arrow>()
  for to in report.suburbs {
    for from in report.suburbs {
      there = flows.get((:mound(from.serial), to.serial)) else 0
      back = flows.get((:mound(to.serial), from.serial)) else 0
      is_shown = chosen is none or chosen == from.serial or chosen == to.serial
      if is_shown and there - back >= least_shown {
        arrows.push(Arrow { from, to, drops: there - back })
      }
    }
  }

  arrows
}

spec fn is_line_due(report: Report, tree: Size, to: Serial, chosen: Serial?) -> Bool {
  drops_between(report.deliveries, :tree(tree), to) >= 5 and (chosen is none or chosen == to)
}

spec fn has_line(lines: [Line], tree: Size, to: Serial) -> Bool {
  any line in lines { line.tree == tree and line.to.serial == to }
}

fn lines_of(report: Report, flows: Flows, chosen: Serial?) -> List<Line> {
  proved require is_tally(flows, report.deliveries)
  claim every line in result { is_line_due(report, line.tree, line.to.serial, chosen) }
  claim every to in report.suburbs {
    every tree in 0..report.tree_feet.size {
      not is_line_due(report, tree, to.serial, chosen) or has_line(result, tree, to.serial)
    }
  }

  var lines = List<Line>()
  for to in report.suburbs {
    for tree, foot in report.tree_feet {
      drops = flows.get((:tree(tree), to.serial)) else 0
      is_shown = chosen is none or chosen == to.serial
      if is_shown and drops >= least_shown { lines.push(Line { tree, foot, to }) }
    }
  }

  lines
}
