// Terms and lemmas for the proof that the parts' searches add up to one of the whole tray.
part of rota

spec fn Part.is_for(self, menu: Menu, tray: Tray) -> Bool {
  is_excerpt(@excerpt, menu, @deals) and @search.is_for(@excerpt, tray)
}

// Each unfinished part is waiting once, and nothing else is.
spec fn are_waiting(parts: [Part], waiting: [Size]) -> Bool {
  every at in waiting { at < parts.size } and every at, part in parts {
    waiting.count_of(at) == if part.search.is_finished() { 0 } else { 1 }
  }
}

proof fn no_share_saves_more(part: Part, menu: Menu, tray: Tray, bundles: [Bundle]) {
  require part.is_for(menu, tray), part.search.is_finished(), is_allowed(menu, tray, bundles)
  require are_ascending(part.deals), stands_apart(menu, tray, part.deals)

  claim saving_of(menu, share_of(bundles, part.deals)) <= part.search.best_saving()

  share = share_of(bundles, part.deals)
  share_is_allowed(menu, tray, part.deals, bundles)
  own = share.map(bundle => in_excerpt(bundle, part.deals))
  rung_up_alike(part.excerpt, menu, part.deals, tray, own, share)
  search.nothing_saves_more(part.search, part.excerpt, tray, own)
}

spec fn in_excerpt(bundle: Bundle, ids: [DealId]) -> Bundle {
  if ids.find(bundle.deal) is some(at) { Bundle { ..bundle, deal: at } } else { bundle }
}

spec fn are_from(parts: [Part], bundles: [Bundle]) -> Bool {
  every bundle in bundles { parts.count(part => part.deals.has(bundle.deal)) > 0 }
}

proof fn part_is_added(
  menu: Menu,
  tray: Tray,
  parts: [Part],
  at: Int,
  others: [Bundle],
  own: [Bundle],
) {
  require are_parts(menu, tray, parts.map(part => part.deals)), 0 <= at < parts.size
  require is_allowed(menu, tray, others), are_from(parts[..at], others)
  require is_allowed(menu, tray, own), every bundle in own { parts[at].deals.has(bundle.deal) }

  claim is_allowed(menu, tray, others + own) and are_from(parts[..at + 1], others + own)

  prove parts.map(part => part.deals)[at] == parts[at].deals
  prove every bundle in others { not parts[at].deals.has(bundle.deal) } by {
    prove parts.map(part => part.deals).count(deals => deals.has(bundle.deal))
      == parts.count(part => part.deals.has(bundle.deal))
    prove parts[..at + 1].count(part => part.deals.has(bundle.deal)) <= 1
  }

  allowed_together(menu, tray, parts[at].deals, others, own)
}
