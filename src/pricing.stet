// Prices a tray: the search proposes a plan, and the till charges for it.
part proofs/pricing

import ./card { no_card }
import ./menu { DealId, Menu }
import ./parts { are_parts }
import ./proposal {
  Proposal, allowed_with_any_card, are_for_parts, cheaper_by_part, does_no_better, joined,
}
import ./rota { Rota, are_no_less, no_part_starves, nothing_saves_more, savings_add_up }
import ./search { Search }
import ./spending { is_payable }
import ./till {
  Bundle, Receipt, added_to_card, carries_over, charges_each_piece_once, deals_on, follows_menu,
  has_no_needless_charge, is_allowed, keeps_limits, ordinary_price, saving_of,
}
import ./tray { Tray }
import ./trimming { trim_as_charged }

// How a tray was searched. `parts` has the deals of each part. This leaves out any retry without
// the card.
pub data SearchReport { parts: List<List<DealId>>, steps: Int, is_finished: Bool }

pub data Quote { receipt: Receipt, search: SearchReport }

pub fn quote(menu: Menu, tray: Tray, step_limit: Int) -> Quote {
  require tray.counts.size == menu.pieces.size, step_limit >= 0

  claim charges_each_piece_once(tray, result.receipt) and follows_menu(menu, result.receipt)
  claim keeps_limits(menu, result.receipt.lines)
  claim is_payable(menu, tray.card, deals_on(result.receipt.lines))
  claim carries_over(menu, tray.card, result.receipt)
  claim result.receipt.total <= ordinary_price(menu, tray)
  claim has_no_needless_charge(menu, result.receipt.lines)
  claim result.receipt.ordinary_total == ordinary_price(menu, tray)

  // The till accepts the search's plan, and no deal is used unless the customer saves by it, or
  // leaves with more tokens.
  claim till.ring_up never failed
  claim result.receipt.total < result.receipt.ordinary_total
    or result.receipt.lines.is_empty()
    or (tray.card != no_card and result.receipt.card.size(menu) > tray.card.size(menu))
  claim if step_limit == 0 { result.receipt.lines.is_empty() }

  // If the search finished, the till would give no cheaper receipt for any other plan.
  claim if result.search.is_finished {
    every plan: List<Bundle> {
      if till.ring_up(menu, tray, plan) returns other { result.receipt.total <= other.total }
    }
  }

  // Nor would it give one as cheap that leaves more tokens on the card.
  claim if result.search.is_finished {
    every plan: List<Bundle> {
      if till.ring_up(menu, tray, plan) returns other {
        other.total > result.receipt.total
          or other.card.size(menu) <= result.receipt.card.size(menu)
      }
    }
  }

  // The search keeps to its limit, and only gives up once it has reached it. With a card, a second
  // search may then take as many steps again.
  claim 0 <= result.search.steps <= step_limit
  claim result.search.is_finished or result.search.steps == step_limit
  claim if result.search.is_finished or tray.card == no_card {
    Search.step.calls.size == result.search.steps
  } else {
    Search.step.calls.size <= 2 * step_limit
  }

  // No part is left unfinished with less than an equal share of the limit, and a second search can
  // only lower the total.
  claim search_after(menu, tray, result.search.steps) is some(state)
    and state.has_shared(step_limit)
    and result.search.is_finished == state.is_finished()
    and result.receipt.total <= ordinary_price(menu, tray) - state.best_saving()

  // The lemmas below compare two quotes by these.
  claim any plan: List<Bundle> {
    is_allowed(menu, tray, plan)
      and result.receipt.total == ordinary_price(menu, tray) - saving_of(menu, plan)
  }

  claim search_with_retry(menu, tray, step_limit) returns _
    and result.receipt.total
      == ordinary_price(menu, tray) - search_with_retry(menu, tray, step_limit).saving()

  found = search_with_retry(menu, tray, step_limit)
  prove search_after(menu, tray, found.search.steps) is some(state)
    and found.saving() >= state.best_saving()

  whole =
    joined(proof_only(menu), proof_only(tray), proof_only(found.search.parts), found.proposals)
  receipt = till.ring_up(menu, tray, whole.bundles) catch refusal {
    panic("the till refused the search's plan: {refusal.name}")
  }

  proof trim_as_charged(menu, receipt, whole.bundles)
  Quote { receipt, search: found.search }
}

// What the search found, before the till has seen it: a plan for each part.
data Findings { proposals: List<Proposal>, search: SearchReport }

// A card changes the order in which deals are tried, so a search that's cut short may miss what
// it would find with no card. It's then retried without the card, and each part gets the cheaper
// of its two plans.
fn search_with_retry(menu: Menu, tray: Tray, step_limit: Int) -> Findings {
  require tray.counts.size == menu.pieces.size, step_limit >= 0

  claim result.are_sound(menu, tray, step_limit)
  claim if result.search.is_finished or tray.card == no_card {
    Search.step.calls.size == result.search.steps
  } else {
    Search.step.calls.size <= 2 * step_limit
  }

  claim search_once(menu, tray, step_limit) returns _
  claim result.search.is_finished
    or tray.card == no_card
    or search_once(menu, tray.with_card(no_card), step_limit) returns _
  claim if search_once(menu, tray, step_limit) returns tried {
    result.search.is_finished == tried.search.is_finished
      and if tried.search.is_finished or tray.card == no_card {
        result.savings() == tried.savings()
      } else {
        if search_once(menu, tray.with_card(no_card), step_limit) returns retried {
          are_greater_of(result.savings(), tried.savings(), retried.savings())
        }
      }
  }

  first = search_once(menu, tray, step_limit)
  if first.search.is_finished or tray.card == no_card { return first }

  retry = search_once(menu, tray.with_card(no_card), step_limit)
  if retry.search.parts != first.search.parts { panic("a card doesn't change a tray's parts") }
  proposals = cheaper_by_part(
    proof_only(menu),
    proof_only(tray),
    proof_only(first.search.parts),
    first.proposals,
    retry.proposals,
  )

  Findings { ..first, proposals }
}

// Only the plans are returned, so that two searches are never in memory at once.
fn search_once(menu: Menu, tray: Tray, step_limit: Int) -> Findings {
  require tray.counts.size == menu.pieces.size, step_limit >= 0

  claim result.are_sound(menu, tray, step_limit) and Search.step.calls.size == result.search.steps

  // The plans are the best after just so many steps, as `more_steps_save_more` needs.
  claim search_after(menu, tray, result.search.steps) is some(state)
    and result.savings() == state.savings()

  var rota = Rota.new(menu, tray), steps = 0
  while not rota.is_finished() and steps < step_limit {
    invariant rota.is_for(menu, tray)
      and (steps > 0 or rota.best_saving() == rota.best_card_gain() == 0)
    invariant search_after(menu, tray, steps) is some(state) and identical(state, rota)
    invariant rota.steps_taken() == steps

    rota.step()
    steps += 1
  }

  prove every plan: List<Bundle> {
    if rota.is_finished() and is_allowed(menu, tray, plan) {
      does_no_better(menu, tray, plan, rota.best_saving(), rota.best_card_gain())
    }
  } by {
    nothing_saves_more(rota, menu, tray, plan)
  }

  proof no_part_starves(rota)
  Findings {
    proposals: rota.proposals(),
    search: SearchReport { parts: rota.deals_by_part(), steps, is_finished: rota.is_finished() },
  }
}

pub proof fn more_steps_never_cost_more(menu: Menu, tray: Tray, fewer: Int, more: Int) {
  require tray.counts.size == menu.pieces.size, 0 <= fewer <= more

  claim if quote(menu, tray, fewer) returns first {
    if quote(menu, tray, more) returns second { second.receipt.total <= first.receipt.total }
  } by {
    if search_with_retry(menu, tray, fewer) returns first {
      if search_with_retry(menu, tray, more) returns second {
        more_steps_save_more(menu, tray, fewer, more)
        more_steps_save_more(menu, tray.with_card(no_card), fewer, more)
        prove second.search.is_finished or are_no_less(second.savings(), first.savings())
        prove second.search.is_finished or second.saving() >= first.saving()
      }
    }
  }
}

pub proof fn a_card_never_costs_more(menu: Menu, tray: Tray, step_limit: Int) {
  require tray.counts.size == menu.pieces.size, step_limit >= 0

  claim if quote(menu, tray, step_limit) returns regular {
    if quote(menu, tray.with_card(no_card), step_limit) returns stranger {
      regular.receipt.total <= stranger.receipt.total
    }
  } by {
    if search_with_retry(menu, tray, step_limit) returns regular {
      if search_with_retry(menu, tray.with_card(no_card), step_limit) returns stranger {
        // A search that finished has beaten the stranger's plan, like any other.
        prove every plan: List<Bundle> {
          if is_allowed(menu, tray.with_card(no_card), plan) { is_allowed(menu, tray, plan) }
        } by {
          allowed_with_any_card(menu, tray, plan)
        }

        maps_go_by_entries()
        prove tray.card != no_card or identical(tray, tray.with_card(no_card))
        prove regular.search.is_finished or are_no_less(regular.savings(), stranger.savings())
        savings_add_up(regular.savings(), stranger.savings())
      }
    }
  }
}
