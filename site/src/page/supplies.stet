// Who has fed whom in the last minute, as the cards and the map say it.
import shading { Vec2 }
import ../life/ledger { Delivery, Serial, Source }
import ../life/site
import ./report { Report, Suburb }

// The map leaves out anything that's fewer drops than this.
const least_shown = 5

// The drops that have gone from each place to each mound.
fn flows_of(deliveries: [Delivery]) -> Map<(Source, Serial), Size> {
  var flows = Map<(Source, Serial), Size>()
  for drop in deliveries { flows.get_or_insert((drop.from, drop.to), 0) += 1 }
  flows
}

// One row of a list of mounds.
pub data Share { key serial: Serial, name: Text, is_gone: Bool, drops: Size }

pub fn Share.label(self) -> Text {
  if @is_gone { "{@name} (gone)" } else { @name }
}

fn share_of(report: Report, serial: Serial, drops: Size) -> Share {
  Share { serial, name: site.name_for(serial), is_gone: report.find(serial) is none, drops }
}

fn ranked(shares: [Share]) -> List<Share> {
  shares.sorted_by(share => (-share.drops, share.name[..]))
}

// The mounds that a tree or a mound has fed.
pub fn fed_by(report: Report, source: Source) -> List<Share> {
  flows = flows_of(report.deliveries.filter(drop => drop.from == source))
  ranked(flows.map((route, drops) => share_of(report, route.1, drops)))
}

fn feeders_of(report: Report, mound: Serial) -> List<Share> {
  flows = flows_of(report.deliveries.filter(drop => drop.to == mound and drop.from is :mound(_)))
  ranked(flows.map((route, drops) => match route.0 {
    :mound(giver) => share_of(report, giver, drops)
    :tree(_) => panic("trees were left out")
  }))
}

// The figures on a card.
pub data Supplies {
  from_trees: Size,
  from_neighbors: Size,
  to_neighbors: Size,
  givers: List<Share>,
  takers: List<Share>,
}

pub fn supplies_of(report: Report, mound: Serial) -> Supplies {
  Supplies {
    from_trees: report.deliveries.count(drop => drop.to == mound and drop.from is :tree(_)),
    from_neighbors: report.deliveries.count(drop => drop.to == mound and drop.from is :mound(_)),
    to_neighbors: report.deliveries.count(drop => drop.from == :mound(mound)),
    givers: feeders_of(report, mound),
    takers: fed_by(report, :mound(mound)),
  }
}

// `drops` is how many more went this way than the other.
pub data Arrow { from: Suburb, to: Suburb, drops: Int }
pub data Line { tree: Size, foot: Vec2, to: Suburb }
pub data SupplyMap { arrows: List<Arrow>, lines: List<Line> }

// If a mound is chosen, the map has only its arrows and lines.
pub fn map_of(report: Report, chosen: Serial?) -> SupplyMap {
  flows = flows_of(report.deliveries)
  var arrows = List<Arrow>(), lines = List<Line>()
  for to in report.suburbs {
    is_shown = chosen is none or chosen == to.serial
    for from in report.suburbs {
      there = flows.get((:mound(from.serial), to.serial)) else 0
      back = flows.get((:mound(to.serial), from.serial)) else 0
      if there - back >= least_shown and (is_shown or chosen == from.serial) {
        arrows.push(Arrow { from, to, drops: there - back })
      }
    }

    for tree, foot in report.tree_feet {
      drops = flows.get((:tree(tree), to.serial)) else 0
      if drops >= least_shown and is_shown { lines.push(Line { tree, foot, to }) }
    }
  }

  SupplyMap { arrows, lines }
}
