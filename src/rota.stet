// Searches each part of a tray by itself. The parts take turns, a step each, so a long one can't
// starve a short one. The turns don't depend on the step limit, so more steps only add to them.
part proofs/rota

import ./excerpt { Excerpt, are_ascending, excerpt_of, in_whole_menu, is_excerpt, rung_up_alike }
import ./menu { DealId, Menu }
import ./part_search { PartSearch }
import ./parts { are_parts, parts_of, share_is_allowed, share_of, shares_add_up, stands_apart }
import ./proposal { Proposal, are_for_parts, does_no_better }
import ./search { Search }
import ./till { Bundle, added_to_card, is_allowed, saving_of }
import ./tray { Tray }

// The search is of `excerpt`, which has just these deals.
type Part {
  deals: List<DealId>,
  search: PartSearch,
  excerpt: ProofOnly<Excerpt>,
  steps: ProofOnly<Steps> = proof_only(Steps { count: 0 }),
}

spec data Steps { count: Int }

pub type Rota {
  parts: List<Part>,
  waiting: Deque<Size>,  // the unfinished parts, in the order of their turns
  pub readonly menu: ProofOnly<Menu>,
  pub readonly tray: ProofOnly<Tray>,
}
  claim are_parts(@menu, @tray, @parts.map(part => part.deals))
  claim every part in @parts { part.is_for(@menu, @tray) }
  claim are_waiting(@parts, @waiting.items()) and are_in_turn(@parts, @waiting.items())

pub spec fn Rota.is_for(self, menu: Menu, tray: Tray) -> Bool {
  identical(@menu, menu) and identical(@tray, tray)
}

// What the cheapest plan so far saves.
pub spec fn Rota.best_saving(self) -> Int { @parts.sum(part => part.search.best_saving()) }

// The same, for each part.
pub spec fn Rota.savings(self) -> [Int] { @parts.map(part => part.search.best_saving()) }

// What that plan adds to the card.
pub spec fn Rota.best_card_gain(self) -> Int { @parts.sum(part => part.search.best_card_gain()) }

pub spec fn are_no_less(savings: [Int], others: [Int]) -> Bool {
  savings.size == others.size and every at, saving in savings { saving >= others[at] }
}

pub proof fn savings_add_up(a: [Int], b: [Int]) {
  claim if are_no_less(a, b) { a.sum() >= b.sum() }
}

pub spec fn Rota.steps_taken(self) -> Int { @parts.sum(part => part.steps.count) }

// Each part has finished, or else has had an equal share of so many steps.
pub spec fn Rota.has_shared(self, steps: Int) -> Bool {
  every part in @parts {
    part.search.is_finished() or part.steps.count >= steps / @parts.size
  }
}

pub proof fn no_part_starves(rota: Rota) {
  claim rota.has_shared(rota.steps_taken())

  prove every at, part in rota.parts {
    if not part.search.is_finished() { part.steps.count >= rota.steps_taken() / rota.parts.size }
  } by {
    at_most_a_step_behind(rota.parts, at)
  }
}

pub fn Rota.new(menu: Menu, tray: Tray) -> Rota {
  require tray.counts.size == menu.pieces.size

  claim result.is_for(menu, tray) and result.best_saving() == 0 and result.steps_taken() == 0
  claim result.best_card_gain() == 0

  var parts = List<Part>(), waiting = Deque<Size>()
  split = parts_of(menu, tray)
  for at, deals in split {
    invariant parts.map(part => part.deals) == split[..at] and are_waiting(parts, waiting.items())
    invariant every part in parts {
      part.is_for(menu, tray)
        and part.search.best_saving() == 0
        and part.search.best_card_gain() == 0
        and part.steps.count == 0
    }

    own = excerpt_of(menu, tray, deals)
    search = PartSearch.new(own.menu, own.tray)
    if not search.is_finished() { waiting.push_back(parts.size) }
    parts.push(Part { deals, search, excerpt: proof_only(own) })
  }

  Rota { parts, waiting, menu: proof_only(menu), tray: proof_only(tray) }
}

pub fn Rota.is_finished(self) -> Bool { @waiting.is_empty() }

// No plan that the till would allow does better than a finished search's.
pub proof fn nothing_saves_more(rota: Rota, menu: Menu, tray: Tray, bundles: [Bundle]) {
  require rota.is_finished(), rota.is_for(menu, tray), is_allowed(menu, tray, bundles)

  claim does_no_better(menu, tray, bundles, rota.best_saving(), rota.best_card_gain())

  shares_add_up(menu, tray, rota.parts.map(part => part.deals), bundles)
  prove every at, part in rota.parts { part.is_unbeaten_by(menu, tray, bundles) } by {
    prove rota.waiting.items().count_of(at) == 0
    no_share_saves_more(part, menu, tray, bundles)
  }

  unbeaten_together(rota.parts, menu, tray, bundles)
}

pub fn Rota.step(edit self) {
  require not @is_finished()

  claim @is_for(old @menu, old @tray) and are_no_less(@savings(), (old self).savings())
  claim @steps_taken() == (old self).steps_taken() + 1 and Search.step.calls.size == 1

  spec before = self
  at = @waiting.pop_front() else panic("an unfinished search has a part waiting")
  @parts[at].search.step()
  @parts[at].steps = proof_only(Steps { count: @parts[at].steps.count + 1 })
  if not @parts[at].search.is_finished() { @waiting.push_back(at) }
  proof turn_is_taken(before.parts, before.waiting.items(), @parts, @waiting.items())
}

pub fn Rota.deals_by_part(self) -> List<List<DealId>> {
  claim are_parts(@menu, @tray, result)

  @parts.map(part => part.deals)
}

// Each part's cheapest plan so far.
pub fn Rota.proposals(self) -> List<Proposal> {
  claim are_for_parts(@menu, @tray, @parts.map(part => part.deals), result)
  claim result.map(each => each.saving) == @savings()
  claim result.sum(each => each.saving) == @best_saving()
  claim result.sum(each => added_to_card(@menu, @tray, each.bundles)) == @best_card_gain()

  var proposals = List<Proposal>()
  for part in @parts {
    proposals.push(part.proposal(proof_only(@menu), proof_only(@tray)))
  }

  proposals
}

fn Part.proposal(self, menu: ProofOnly<Menu>, tray: ProofOnly<Tray>) -> Proposal {
  proved require @is_for(menu, tray) and are_ascending(@deals)

  claim result.is_for_part(menu, tray, @deals) and result.saving == @search.best_saving()
  claim added_to_card(menu, tray, result.bundles) == @search.best_card_gain()

  Proposal { bundles: own, saving } = @search.proposal()
  spec before = own
  bundles = in_whole_menu(own, @deals)
  proof rung_up_alike(@excerpt, menu, @deals, tray, before, bundles)
  Proposal { bundles, saving }
}
