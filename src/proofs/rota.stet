// Terms and lemmas for the proof that the parts' searches add up to one of the whole tray.
part of rota

spec fn Part.is_for(self, menu: Menu, tray: Tray) -> Bool {
  is_excerpt(@excerpt, menu, tray, @deals) and @search.is_for(@excerpt.menu, @excerpt.tray)
}

// Each unfinished part is waiting once, and nothing else is.
spec fn are_waiting(parts: [Part], waiting: [Size]) -> Bool {
  every at in waiting { at < parts.size } and every at, part in parts {
    waiting.count_of(at) == if part.search.is_finished() { 0 } else { 1 }
  }
}

// Those with the fewest steps are first, and none is more than a step behind any other part.
spec fn are_in_turn(parts: [Part], waiting: [Size]) -> Bool {
  opaque
  every part in parts { part.steps.count >= 0 } and every place, at in waiting {
    every earlier in 0..place { steps_of(parts, waiting[earlier]) <= steps_of(parts, at) }
      and every part in parts { part.steps.count <= steps_of(parts, at) + 1 }
  }
}

spec fn steps_of(parts: [Part], at: Int) -> Int { parts.get(at)?.steps.count else 0 }

proof fn turn_is_taken(before: [Part], waited: [Size], after: [Part], waiting: [Size]) {
  require are_waiting(before, waited), are_in_turn(before, waited), not waited.is_empty()

  spec at = waited[0]

  require after.size == before.size,
    every i, part in after { i == at or identical(part, before[i]) }
  require after[at].deals == before[at].deals, after[at].steps.count == before[at].steps.count + 1
  require waiting == if after[at].search.is_finished() { waited[1..] } else { waited[1..] + [at] }

  claim are_waiting(after, waiting) and are_in_turn(after, waiting)
  claim after.map(part => part.deals) == before.map(part => part.deals)
}

proof fn at_most_a_step_behind(parts: [Part], at: Int) {
  require 0 <= at < parts.size,
    every part in parts { 0 <= part.steps.count <= parts[at].steps.count + 1 }

  claim parts.sum(part => part.steps.count) / parts.size <= parts[at].steps.count
}

spec fn Part.is_unbeaten_by(self, menu: Menu, tray: Tray, bundles: [Bundle]) -> Bool {
  share = share_of(bundles, @deals)
  does_no_better(menu, tray, share, @search.best_saving(), @search.best_card_gain())
}

// To save as much in all, the bundles have to save as much in every part.
proof fn unbeaten_together(parts: [Part], menu: Menu, tray: Tray, bundles: [Bundle]) {
  require every part in parts { part.is_unbeaten_by(menu, tray, bundles) }

  spec saving = parts.sum(part => saving_of(menu, share_of(bundles, part.deals)))
  spec best = parts.sum(part => part.search.best_saving())
  claim saving <= best
  claim if saving == best {
    parts.sum(part => added_to_card(menu, tray, share_of(bundles, part.deals)))
      <= parts.sum(part => part.search.best_card_gain())
  }

  if not parts.is_empty() {
    unbeaten_together(parts[..parts.size - 1], menu, tray, bundles)
  }
}

proof fn no_share_saves_more(part: Part, menu: Menu, tray: Tray, bundles: [Bundle]) {
  require part.is_for(menu, tray), part.search.is_finished(), is_allowed(menu, tray, bundles)
  require are_ascending(part.deals), stands_apart(menu, tray, part.deals)

  claim part.is_unbeaten_by(menu, tray, bundles)

  share = share_of(bundles, part.deals)
  share_is_allowed(menu, tray, part.deals, bundles)
  own = share.map(bundle => in_excerpt(bundle, part.deals))
  rung_up_alike(part.excerpt, menu, part.deals, tray, own, share)
  part_search.nothing_saves_more(part.search, part.excerpt.menu, part.excerpt.tray, own)
}

spec fn in_excerpt(bundle: Bundle, ids: [DealId]) -> Bundle {
  if ids.find(bundle.deal) is some(at) { Bundle { ..bundle, deal: at } } else { bundle }
}
