// Prices a tray: the search proposes a plan, and the till charges for it.
part proofs/pricing

import ./card { no_card }
import ./menu { DealId, Menu }
import ./parts { are_parts }
import ./proposal { Proposal, allowed_with_any_card, are_for_parts, cheaper_by_part, joined }
import ./rota { Rota, are_no_less, no_part_starves, nothing_saves_more }
import ./search { Search }
import ./spending { is_payable }
import ./till {
  Bundle, Receipt, added_to_card, carries_over, charges_each_piece_once, deals_on, follows_menu,
  has_no_needless_charge, is_allowed, keeps_limits, ordinary_price, saving_of,
}
import ./tray { Tray }
import ./trimming { trim_as_charged }

// `parts` has the deals of each part. `steps` leaves out those of a second search, without the
// card.
pub data Quote { receipt: Receipt, parts: List<List<DealId>>, steps: Int, is_finished: Bool }

pub fn quote(menu: Menu, tray: Tray, step_limit: Int) -> Quote {
  require tray.counts.size == menu.pieces.size, step_limit >= 0

  claim charges_each_piece_once(tray, result.receipt) and follows_menu(menu, result.receipt)
  claim keeps_limits(menu, result.receipt.lines)
  claim is_payable(menu, tray.card, deals_on(result.receipt.lines))
  claim carries_over(menu, tray.card, result.receipt)
  claim result.receipt.total <= ordinary_price(menu, tray)
  claim has_no_needless_charge(menu, result.receipt.lines)
  claim result.receipt.ordinary_total == ordinary_price(menu, tray)

  // The till accepts the search's plan, and no deal is used unless the customer saves by it, or
  // leaves with more tokens.
  claim till.ring_up never failed
  claim result.receipt.total < result.receipt.ordinary_total
    or result.receipt.lines.is_empty()
    or (tray.card != no_card and result.receipt.card.size(menu) > tray.card.size(menu))
  claim if step_limit == 0 { result.receipt.lines.is_empty() }

  // If the search finished, the till would give no cheaper receipt for any other plan.
  claim if result.is_finished {
    every plan: List<Bundle> {
      if till.ring_up(menu, tray, plan) returns other { result.receipt.total <= other.total }
    }
  }

  // Nor would it give one as cheap that leaves more tokens on the card.
  claim if result.is_finished {
    every plan: List<Bundle> {
      if till.ring_up(menu, tray, plan) returns other {
        other.total > result.receipt.total
          or other.card.size(menu) <= result.receipt.card.size(menu)
      }
    }
  }

  // The search keeps to its limit, and only gives up once it has reached it. With a card, a second
  // search may then take as many steps again.
  claim 0 <= result.steps <= step_limit
  claim result.is_finished or result.steps == step_limit
  claim if result.is_finished or tray.card == no_card {
    Search.step.calls.size == result.steps
  } else {
    Search.step.calls.size <= 2 * step_limit
  }

  // No part is left unfinished with less than an equal share of the limit, and a second search can
  // only lower the total.
  claim search_after(menu, tray, result.steps) is some(state)
    and state.has_shared(step_limit)
    and result.is_finished == state.is_finished()
    and result.receipt.total <= ordinary_price(menu, tray) - state.best_saving()

  // The lemmas below compare two quotes by these.
  claim any plan: List<Bundle> {
    is_allowed(menu, tray, plan)
      and result.receipt.total == ordinary_price(menu, tray) - saving_of(menu, plan)
  }

  claim best_findings(menu, tray, step_limit) returns _
    and result.receipt.total
      == ordinary_price(menu, tray) - best_findings(menu, tray, step_limit).saving()

  found = best_findings(menu, tray, step_limit)
  prove search_after(menu, tray, found.steps) is some(state)
    and found.saving() >= state.best_saving()

  whole = joined(proof_only(menu), proof_only(tray), proof_only(found.parts), found.proposals)
  receipt = till.ring_up(menu, tray, whole.bundles) catch refusal {
    panic("the till refused the search's plan: {refusal.name}")
  }

  proof trim_as_charged(menu, receipt, whole.bundles)
  Quote { receipt, parts: found.parts, steps: found.steps, is_finished: found.is_finished }
}

// A plan for each part of a tray, and how the search for them ended.
data Findings {
  parts: List<List<DealId>>,
  proposals: List<Proposal>,
  steps: Int,
  is_finished: Bool,
}

// A card changes the order in which deals are tried, so a search that's cut short may miss what
// it would find with no card. It's then made again without the card.
fn best_findings(menu: Menu, tray: Tray, step_limit: Int) -> Findings {
  require tray.counts.size == menu.pieces.size, step_limit >= 0

  claim result.are_sound(menu, tray, step_limit)
  claim if result.is_finished or tray.card == no_card {
    Search.step.calls.size == result.steps
  } else {
    Search.step.calls.size <= 2 * step_limit
  }

  claim findings(menu, tray, step_limit) returns _
  claim result.is_finished
    or tray.card == no_card
    or findings(menu, tray.with_card(no_card), step_limit) returns _
  claim if findings(menu, tray, step_limit) returns first {
    result.is_finished == first.is_finished
      and if first.is_finished or tray.card == no_card {
        result.savings() == first.savings()
      } else {
        if findings(menu, tray.with_card(no_card), step_limit) returns second {
          are_greater_of(result.savings(), first.savings(), second.savings())
        }
      }
  }

  own = findings(menu, tray, step_limit)
  if own.is_finished or tray.card == no_card { return own }

  other = findings(menu, tray.with_card(no_card), step_limit)
  if other.parts != own.parts { panic("a card doesn't change a tray's parts") }
  proposals = cheaper_by_part(
    proof_only(menu),
    proof_only(tray),
    proof_only(own.parts),
    own.proposals,
    other.proposals,
  )

  Findings { ..own, proposals }
}

// Only the plans are returned, so that two searches are never in memory at once.
fn findings(menu: Menu, tray: Tray, step_limit: Int) -> Findings {
  require tray.counts.size == menu.pieces.size, step_limit >= 0

  claim result.are_sound(menu, tray, step_limit) and Search.step.calls.size == result.steps

  // The plans are the best after just so many steps, as `more_steps_save_more` needs.
  claim search_after(menu, tray, result.steps) is some(state)
    and result.savings() == state.savings()

  var search = Rota.new(menu, tray), steps = 0
  while not search.is_finished() and steps < step_limit {
    invariant search.is_for(menu, tray)
      and (steps > 0 or search.best_saving() == search.best_card_gain() == 0)
    invariant search_after(menu, tray, steps) is some(state) and identical(state, search)
    invariant search.steps_taken() == steps

    search.step()
    steps += 1
  }

  prove every plan: List<Bundle> {
    if search.is_finished() and is_allowed(menu, tray, plan) {
      saving_of(menu, plan) < search.best_saving()
        or (saving_of(menu, plan) == search.best_saving()
          and added_to_card(menu, tray, plan) <= search.best_card_gain())
    }
  } by {
    nothing_saves_more(search, menu, tray, plan)
  }

  proof no_part_starves(search)
  Findings {
    parts: search.split(),
    proposals: search.proposals(),
    steps,
    is_finished: search.is_finished(),
  }
}

pub proof fn more_steps_never_cost_more(menu: Menu, tray: Tray, fewer: Int, more: Int) {
  require tray.counts.size == menu.pieces.size, 0 <= fewer <= more

  claim if quote(menu, tray, fewer) returns first {
    if quote(menu, tray, more) returns second { second.receipt.total <= first.receipt.total }
  } by {
    if best_findings(menu, tray, fewer) returns first {
      if best_findings(menu, tray, more) returns second {
        more_steps_save_more(menu, tray, fewer, more)
        more_steps_save_more(menu, tray.with_card(no_card), fewer, more)
        savings_add_up(second.savings(), first.savings())
      }
    }
  }
}

pub proof fn a_card_never_costs_more(menu: Menu, tray: Tray, step_limit: Int) {
  require tray.counts.size == menu.pieces.size, step_limit >= 0

  claim if quote(menu, tray, step_limit) returns regular {
    if quote(menu, tray.with_card(no_card), step_limit) returns stranger {
      regular.receipt.total <= stranger.receipt.total
    }
  } by {
    if best_findings(menu, tray, step_limit) returns regular {
      if best_findings(menu, tray.with_card(no_card), step_limit) returns stranger {
        // A search that finished has beaten the stranger's plan, like any other.
        prove every plan: List<Bundle> {
          if is_allowed(menu, tray.with_card(no_card), plan) { is_allowed(menu, tray, plan) }
        } by {
          allowed_with_any_card(menu, tray, plan)
        }

        maps_go_by_entries()
        prove tray.card != no_card or identical(tray, tray.with_card(no_card))
        prove regular.is_finished or are_no_less(regular.savings(), stranger.savings())
        savings_add_up(regular.savings(), stranger.savings())
      }
    }
  }
}
