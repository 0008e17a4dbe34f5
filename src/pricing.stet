// Prices a tray: the search proposes a plan, and the till charges for it.
import ./card { no_card }
import ./menu { Menu }
import ./rota { Rota, no_part_starves, nothing_saves_more }
import ./search { Search }
import ./till {
  Bundle, Receipt, added_to_card, carries_over, charges_each_piece_once, follows_menu,
  holds_before_spending, is_allowed, keeps_limits, ordinary_price, saving_of,
}
import ./tray { Tray }

pub data Quote { receipt: Receipt, steps: Int, is_finished: Bool }

pub fn quote(menu: Menu, tray: Tray, step_limit: Int) -> Quote {
  require tray.counts.size == menu.pieces.size, step_limit >= 0

  claim charges_each_piece_once(tray, result.receipt) and follows_menu(menu, result.receipt)
  claim keeps_limits(menu, result.receipt.lines)
  claim holds_before_spending(menu, tray.card, result.receipt.lines)
  claim carries_over(menu, tray.card, result.receipt)
  claim result.receipt.total <= ordinary_price(menu, tray)
  claim result.receipt.ordinary_total == ordinary_price(menu, tray)

  // The till accepts the search's plan, and no deal is used unless the customer saves by it, or
  // leaves with more tokens.
  claim till.ring_up never failed
  claim result.receipt.total < result.receipt.ordinary_total
    or result.receipt.lines.is_empty()
    or (tray.card != no_card and result.receipt.card.size(menu) > tray.card.size(menu))
  claim if step_limit == 0 { result.receipt.lines.is_empty() }

  // If the search finished, the till would give no cheaper receipt for any other plan.
  claim if result.is_finished {
    every plan: List<Bundle> {
      if till.ring_up(menu, tray, plan) returns other { result.receipt.total <= other.total }
    }
  }

  // Nor would it give one as cheap that leaves more tokens on the card.
  claim if result.is_finished {
    every plan: List<Bundle> {
      if till.ring_up(menu, tray, plan) returns other {
        other.total > result.receipt.total
          or other.card.size(menu) <= result.receipt.card.size(menu)
      }
    }
  }

  // The search keeps to its limit, and only gives up once it has reached it.
  claim Search.step.calls.size == result.steps
  claim 0 <= result.steps <= step_limit
  claim result.is_finished or result.steps == step_limit

  // The price is that of the best plan after just so many steps, as `more_steps_never_cost_more`
  // needs.
  claim search_after(menu, tray, result.steps) is some(state)
    and result.is_finished == state.is_finished()
    and result.receipt.total == ordinary_price(menu, tray) - state.best_saving()

  // No part is left unfinished with less than an equal share of the limit.
  claim search_after(menu, tray, result.steps) is some(state) and state.has_shared(step_limit)

  var search = Rota.new(menu, tray), steps = 0
  while not search.is_finished() and steps < step_limit {
    invariant search.is_for(menu, tray)
      and (steps > 0 or search.best_saving() == search.best_card_gain() == 0)
    invariant search_after(menu, tray, steps) is some(state) and identical(state, search)
    invariant search.steps_taken() == steps

    search.step()
    steps += 1
  }

  receipt = till.ring_up(menu, tray, search.best_bundles()) catch refusal {
    panic("the till refused the search's plan: {refusal.name}")
  }

  prove every plan: List<Bundle> {
    if search.is_finished() and is_allowed(menu, tray, plan) {
      saving_of(menu, plan) < search.best_saving()
        or (saving_of(menu, plan) == search.best_saving()
          and added_to_card(menu, tray, plan) <= search.best_card_gain())
    }
  } by {
    nothing_saves_more(search, menu, tray, plan)
  }

  proof no_part_starves(search)
  Quote { receipt, steps, is_finished: search.is_finished() }
}

pub proof fn more_steps_never_cost_more(menu: Menu, tray: Tray, fewer: Int, more: Int) {
  require tray.counts.size == menu.pieces.size, 0 <= fewer <= more

  claim if quote(menu, tray, fewer) returns first {
    if quote(menu, tray, more) returns second { second.receipt.total <= first.receipt.total }
  } by {
    if quote(menu, tray, fewer) returns first {
      if quote(menu, tray, more) returns second {
        search_improves(menu, tray, min(first.steps, second.steps), max(first.steps, second.steps))
      }
    }
  }
}

pub proof fn a_card_never_costs_more(menu: Menu, tray: Tray, step_limit: Int) {
  require tray.counts.size == menu.pieces.size, step_limit >= 0

  claim if quote(menu, tray, step_limit) returns regular {
    if quote(menu, tray.with_card(no_card), step_limit) returns stranger {
      regular.receipt.total <= stranger.receipt.total
    }
  }
}

// This is none if the search finished earlier.
spec fn search_after(menu: Menu, tray: Tray, steps: Int) -> Rota? {
  if steps <= 0 { started(menu, tray) } else { stepped(try search_after(menu, tray, steps - 1)) }
}

fn started(menu: Menu, tray: Tray) -> Rota? { Rota.new(menu, tray) }

fn stepped(search: Rota) -> Rota? {
  if search.is_finished() { return none }
  var next = copy search
  next.step()
  next
}

proof fn search_improves(menu: Menu, tray: Tray, fewer: Int, more: Int) {
  require tray.counts.size == menu.pieces.size, 0 <= fewer <= more

  claim if fewer < more and search_after(menu, tray, more) is some(later) {
    search_after(menu, tray, fewer) is some(earlier)
      and not earlier.is_finished()
      and earlier.best_saving() <= later.best_saving()
  }

  decreases more - fewer

  if fewer < more { search_improves(menu, tray, fewer, more - 1) }
}
