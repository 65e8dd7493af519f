// Who has fed whom in the last minute, as the cards say it.
import ../life/ledger { Delivery, Serial, Source }
import ../life/site
import ./report { Report }

// The drops that have gone from one place to one mound.
pub data Flow { from: Source, to: Serial, drops: Size }

fn flows_of(deliveries: [Delivery]) -> List<Flow> {
  var counts = Map<(Source, Serial), Size>()
  for drop in deliveries { counts.get_or_insert((drop.from, drop.to), 0) += 1 }
  counts.map((route, drops) => Flow { from: route.0, to: route.1, drops })
}

// One row of a list of mounds.
pub data Share { key serial: Serial, name: Text, is_gone: Bool, drops: Size }

pub fn Share.label(self) -> Text {
  if @is_gone { "{@name} (gone)" } else { @name }
}

fn share_of(report: Report, serial: Serial, drops: Size) -> Share {
  Share { serial, name: site.name_for(serial), is_gone: report.find(serial) is none, drops }
}

fn ranked(shares: [Share]) -> List<Share> {
  shares.sorted_by(share => (-share.drops, share.name[..]))
}

// The mounds that a tree or a mound has fed.
pub fn fed_by(report: Report, source: Source) -> List<Share> {
  flows = flows_of(report.deliveries.filter(drop => drop.from == source))
  ranked(flows.map(flow => share_of(report, flow.to, flow.drops)))
}

fn feeders_of(report: Report, mound: Serial) -> List<Share> {
  flows = flows_of(report.deliveries.filter(drop => drop.to == mound and drop.from is :mound(_)))
  ranked(flows.map(flow => match flow.from {
    :mound(giver) => share_of(report, giver, flow.drops)
    :tree(_) => panic("trees were left out")
  }))
}

// The figures on a card.
pub data Supplies {
  from_trees: Size,
  from_neighbors: Size,
  to_neighbors: Size,
  givers: List<Share>,
  takers: List<Share>,
}

pub fn supplies_of(report: Report, mound: Serial) -> Supplies {
  Supplies {
    from_trees: report.deliveries.count(drop => drop.to == mound and drop.from is :tree(_)),
    from_neighbors: report.deliveries.count(drop => drop.to == mound and drop.from is :mound(_)),
    to_neighbors: report.deliveries.count(drop => drop.from == :mound(mound)),
    givers: feeders_of(report, mound),
    takers: fed_by(report, :mound(mound)),
  }
}
