// Splits a tray's deals into parts that have nothing to do with each other.
part proofs/parts, proofs/shares

import graph
import ./excerpt { are_ascending }
import ./menu { DealId, Menu, Slot }
import ./sequence { card_gain_of }
import ./spending {
  earns, held_after, is_payable, is_payable_next, net_earned, never_in_debt, spends,
}
import ./till {
  Bundle, Pick, added_to_card, are_filled, are_on_tray, bundle_saving, deals_of, is_allowed,
  is_filled, pieces_taken, saving_of,
}
import ./tray { Tray }

pub spec fn is_in_reach(menu: Menu, tray: Tray, id: Int) -> Bool {
  menu.deals.get(id) is some(deal) and every slot in deal.slots {
    slot.count <= slot.kinds.sum(kind => tray.counts.get(kind) else 0)
  }
}

pub spec fn can_take(menu: Menu, tray: Tray, id: Int, kind: Int) -> Bool {
  (tray.counts.get(kind) else 0) > 0
    and menu.deals.get(id) is some(deal)
    and any slot in deal.slots { slot.kinds.any(each => each == kind) }
}

pub spec fn names(menu: Menu, id: Int, token: Int) -> Bool {
  spends(menu, id, token) > 0 or earns(menu, id, token) > 0
}

pub spec fn are_unrelated(menu: Menu, tray: Tray, a: Int, b: Int) -> Bool {
  every kind in 0..tray.counts.size {
    not (can_take(menu, tray, a, kind) and can_take(menu, tray, b, kind))
  } and every token in 0..menu.tokens.size { not (names(menu, a, token) and names(menu, b, token)) }
}

// No other deal that's in reach shares a kind or a token with these.
pub spec fn stands_apart(menu: Menu, tray: Tray, part: [DealId]) -> Bool {
  opaque
  every id in part {
    every other in 0..menu.deals.size {
      if is_in_reach(menu, tray, other) and not part.has(other) {
        are_unrelated(menu, tray, id, other)
      }
    }
  }
}

// Each deal that's in reach is in just one part, and the parts can't affect each other.
pub spec fn are_parts(menu: Menu, tray: Tray, parts: [List<DealId>]) -> Bool {
  every part in parts { are_ascending(part) and stands_apart(menu, tray, part) }
    and every id in 0..menu.deals.size {
      parts.count(part => part.has(id)) == if is_in_reach(menu, tray, id) { 1 } else { 0 }
    }
}

// The deals of each part, in the menu's order. The parts are in the order of the first kind on the
// tray that they can take. A deal that's out of reach is in none of them.
pub fn parts_of(menu: Menu, tray: Tray) -> List<List<DealId>> {
  require tray.counts.size == menu.pieces.size

  claim are_parts(menu, tray, result)

  links = List.filled_by(menu.deals.size, id => links_of(menu, tray, id))

  // A set's label is its smallest link, which is its first kind.
  labels = labels_for(links, menu.pieces.size + menu.tokens.size)
  var parts = List.filled(labels.size, List<DealId>())
  for id, own in links {
    invariant every label, part in parts {
      are_ascending(part)
        and every each in part { each < id and label_of(links, labels, each) == label }
    }

    invariant every done in 0..id {
      if label_of(links, labels, done) is some(label) {
        label < parts.size and parts[label].has(done)
      }
    }

    if own.first() is some(link) { parts[labels[link]].push(id) }
  }

  proof labels_make_parts(menu, tray, links, labels, parts)
  proof without_empty_parts(menu, tray, parts)
  parts.filter(part => not part.is_empty())
}

// What could link a deal to another: the kinds on the tray that it can take, and the tokens that it
// names, which are numbered after the kinds. A deal that's out of reach links nothing.
fn links_of(menu: Menu, tray: Tray, id: DealId) -> List<Size> {
  claim are_links_of(menu, tray, id, result)

  deal = menu.deals[id]
  if deal.slots.any(slot => slot.count > slot.kinds.sum(kind => tray.counts[kind])) { return [] }

  kinds = deal.slots.flat_map(slot => slot.kinds.filter(kind => tray.counts[kind] > 0))
  tokens = deal.spends.keys() + deal.earns.keys()
  proof takes_some_kind(tray, deal.slots[0])
  kinds + tokens.map(token => Size(tray.counts.size + token))
}

// Gives each link the smallest number that a chain of deals joins it to.
fn labels_for(links: [List<Size>], count: Size) -> List<Size> {
  claim are_joined(links, result)

  var sets = graph.UnionFind.new()
  for at, own in links {
    invariant every done in links[..at] {
      every link in done { sets.smallest_in_set(link) == sets.smallest_in_set(done[0]) }
    }

    for i, link in own {
      invariant every done in links[..at] {
        every each in done { sets.smallest_in_set(each) == sets.smallest_in_set(done[0]) }
      }

      invariant every each in own[..i] {
        sets.smallest_in_set(each) == sets.smallest_in_set(own[0])
      }

      _ = sets.union(own[0], link)
    }
  }

  sets.labels(count)
}
