// Splits a tray's deals into parts that have nothing to do with each other.
import graph
import ./menu { Deal, DealId, Menu }
import ./tray { Tray }

// The deals of each part, in the menu's order. The parts are in the order of the first kind on the
// tray that they can take. A deal that's out of reach is in none of them.
pub fn parts_of(menu: Menu, tray: Tray) -> List<List<DealId>> {
  require tray.counts.size == menu.pieces.size

  links = menu.deals.map(deal => links_of(deal, tray))
  var sets = graph.UnionFind.new()
  for own in links {
    for link in own { _ = sets.union(own[0], link) }
  }

  // A set's label is its smallest link, which is its first kind.
  labels = sets.labels(menu.pieces.size + menu.tokens.size)
  var parts = List.filled(labels.size, List<DealId>())
  for id, own in links {
    if own.first() is some(link) { parts[labels[link]].push(id) }
  }

  parts.filter(part => not part.is_empty())
}

// What could link a deal to another: the kinds on the tray that it can take, and the tokens that it
// names, which are numbered after the kinds. A deal that's out of reach links nothing.
fn links_of(deal: Deal, tray: Tray) -> List<Size> {
  var links = List<Size>()
  for slot in deal.slots {
    if slot.count > slot.kinds.sum(kind => tray.counts[kind]) { return [] }
    links.append(slot.kinds.filter(kind => tray.counts[kind] > 0))
  }

  for token, _ in deal.spends { links.push(tray.counts.size + token) }
  for token, _ in deal.earns { links.push(tray.counts.size + token) }
  links
}
