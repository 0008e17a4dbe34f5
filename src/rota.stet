// Searches each part of a tray by itself. The parts take turns, a step each, so a long one can't
// starve a short one. The turns don't depend on the step limit, so more steps only add to them.
part proofs/rota

import ./excerpt { Excerpt, are_ascending, excerpt_of, in_whole_menu, is_excerpt, rung_up_alike }
import ./menu { DealId, Menu }
import ./parts {
  allowed_together, are_parts, parts_of, share_is_allowed, share_of, shares_add_up, stands_apart,
}
import ./search { Search, is_worthwhile }
import ./till { Bundle, added_to_card, is_allowed, saving_of }
import ./tray { Tray }

// The search is of `excerpt`, which has just these deals.
type Part {
  deals: List<DealId>,
  search: PartSearch,
  excerpt: ProofOnly<Excerpt>,
  steps: ProofOnly<Steps> = proof_only(Steps { count: 0 }),
}

spec data Steps { count: Int }

// An excerpt doesn't ask for a token that's always held. If only such tokens linked its deals, it
// has parts of its own, and they share its turns.
type PartSearch = whole(Search) | split(Rota)

pub type Rota {
  parts: List<Part>,
  waiting: Deque<Size>,  // the unfinished parts, in the order of their turns
  menu: ProofOnly<Menu>,
  tray: ProofOnly<Tray>,
}
  claim are_parts(@menu, @tray, @parts.map(part => part.deals))
  claim every part in @parts { part.is_for(@menu, @tray) }
  claim are_waiting(@parts, @waiting.items()) and are_in_turn(@parts, @waiting.items())

pub spec fn Rota.is_for(self, menu: Menu, tray: Tray) -> Bool {
  identical(@menu, menu) and identical(@tray, tray)
}

// What the cheapest plan so far saves.
pub spec fn Rota.best_saving(self) -> Int { @parts.sum(part => part.search.best_saving()) }

// What that plan adds to the card.
pub spec fn Rota.best_card_gain(self) -> Int { @parts.sum(part => part.search.best_card_gain()) }

pub spec fn Rota.steps_taken(self) -> Int { @parts.sum(part => part.steps.count) }

// Each part has finished, or else has had an equal share of so many steps.
pub spec fn Rota.has_shared(self, steps: Int) -> Bool {
  every part in @parts {
    part.search.is_finished() or part.steps.count >= steps / @parts.size
  }
}

pub proof fn no_part_starves(rota: Rota) {
  claim rota.has_shared(rota.steps_taken())

  prove every at, part in rota.parts {
    if not part.search.is_finished() { part.steps.count >= rota.steps_taken() / rota.parts.size }
  } by {
    prove rota.waiting.items().has(at)
    at_most_a_step_behind(rota.parts, at)
  }
}

pub fn Rota.new(menu: Menu, tray: Tray) -> Rota {
  require tray.counts.size == menu.pieces.size

  claim result.is_for(menu, tray) and result.best_saving() == 0 and result.steps_taken() == 0
  claim result.best_card_gain() == 0

  var parts = List<Part>(), waiting = Deque<Size>()
  split = parts_of(menu, tray)
  for at, deals in split {
    invariant parts.map(part => part.deals) == split[..at] and are_waiting(parts, waiting.items())
    invariant every part in parts {
      part.is_for(menu, tray)
        and part.search.best_saving() == 0
        and part.search.best_card_gain() == 0
        and part.steps.count == 0
    }

    own = excerpt_of(menu, tray, deals)
    search = PartSearch.new(own.menu, own.tray)
    if not search.is_finished() { waiting.push_back(parts.size) }
    parts.push(Part { deals, search, excerpt: proof_only(own) })
  }

  Rota { parts, waiting, menu: proof_only(menu), tray: proof_only(tray) }
}

pub fn Rota.is_finished(self) -> Bool { @waiting.is_empty() }

// A finished search has found the greatest saving that the till would allow, and no plan that
// saves as much adds more to the card.
pub proof fn nothing_saves_more(rota: Rota, menu: Menu, tray: Tray, bundles: [Bundle]) {
  require rota.is_finished(), rota.is_for(menu, tray), is_allowed(menu, tray, bundles)

  claim saving_of(menu, bundles) <= rota.best_saving()
  claim if saving_of(menu, bundles) == rota.best_saving() {
    added_to_card(menu, tray, bundles) <= rota.best_card_gain()
  }

  shares_add_up(menu, tray, rota.parts.map(part => part.deals), bundles)
  prove every at, part in rota.parts { part.is_unbeaten_by(menu, tray, bundles) } by {
    prove rota.waiting.items().count_of(at) == 0
    no_share_saves_more(part, menu, tray, bundles)
  }

  unbeaten_together(rota.parts, menu, tray, bundles)
}

pub fn Rota.step(edit self) {
  require not @is_finished()

  claim @is_for(old @menu, old @tray) and @best_saving() >= (old self).best_saving()
  claim @steps_taken() == (old self).steps_taken() + 1 and Search.step.calls.size == 1

  spec before = self
  at = @waiting.pop_front() else panic("an unfinished search has a part waiting")
  @parts[at].search.step()
  @parts[at].steps = proof_only(Steps { count: @parts[at].steps.count + 1 })
  if not @parts[at].search.is_finished() { @waiting.push_back(at) }
  proof turn_is_taken(before.parts, before.waiting.items(), @parts, @waiting.items())
}

// Each part's cheapest plan so far, one after another.
pub fn Rota.best_bundles(self) -> List<Bundle> {
  claim is_allowed(@menu, @tray, result) and saving_of(@menu, result) == @best_saving()
  claim added_to_card(@menu, @tray, result) == @best_card_gain()
  claim is_worthwhile(result, @best_saving(), @best_card_gain())

  var bundles = List<Bundle>()
  for at, part in @parts {
    // The plans so far keep the rules together, and their savings and tokens add up.
    invariant is_allowed(@menu, @tray, bundles) and are_from(@parts[..at], bundles)
    invariant saving_of(@menu, bundles) == @parts[..at].sum(each => each.search.best_saving())
    invariant added_to_card(@menu, @tray, bundles)
      == @parts[..at].sum(each => each.search.best_card_gain())
    invariant is_worthwhile(
      bundles,
      saving_of(@menu, bundles),
      added_to_card(@menu, @tray, bundles),
    )

    own = part.best_bundles(proof_only(@menu), proof_only(@tray))
    proof part_is_added(@menu, @tray, @parts, at, bundles, own)
    bundles.append(own)
  }

  bundles
}

fn Part.best_bundles(self, menu: ProofOnly<Menu>, tray: ProofOnly<Tray>) -> List<Bundle> {
  proved require @is_for(menu, tray) and are_ascending(@deals)

  claim is_allowed(menu, tray, result) and saving_of(menu, result) == @search.best_saving()
  claim added_to_card(menu, tray, result) == @search.best_card_gain()
  claim is_worthwhile(result, @search.best_saving(), @search.best_card_gain())
  claim every bundle in result { @deals.has(bundle.deal) }

  own = @search.best_bundles()
  spec before = own
  bundles = in_whole_menu(own, @deals)
  proof rung_up_alike(@excerpt, menu, @deals, tray, before, bundles)
  bundles
}

fn PartSearch.new(menu: Menu, tray: Tray) -> PartSearch {
  require tray.counts.size == menu.pieces.size

  claim result.is_for(menu, tray) and result.best_saving() == 0 and result.best_card_gain() == 0

  if parts_of(menu, tray).size > 1 {
    :split(Rota.new(menu, tray))
  } else {
    :whole(Search.new(menu, tray))
  }
}

fn PartSearch.is_finished(self) -> Bool {
  match self {
    :whole(search) => search.is_finished()
    :split(rota) => rota.is_finished()
  }
}

fn PartSearch.step(edit self) {
  require not @is_finished()

  claim @is_for((old self).menu(), (old self).tray()) and @best_saving() >= (old self).best_saving()
  claim Search.step.calls.size == 1

  match edit self {
    :whole(search) => search.step()
    :split(rota) => rota.step()
  }
}

fn PartSearch.best_bundles(self) -> List<Bundle> {
  claim is_allowed(@menu(), @tray(), result) and saving_of(@menu(), result) == @best_saving()
  claim added_to_card(@menu(), @tray(), result) == @best_card_gain()
  claim is_worthwhile(result, @best_saving(), @best_card_gain())

  match self {
    :whole(search) => search.best_bundles()
    :split(rota) => rota.best_bundles()
  }
}
