// Prices a tray: the search proposes a plan, and the till charges for it.
import ./menu { Menu }
import ./search { Search }
import ./till {
  Receipt, charges_each_piece_once, earns_before_spending, follows_menu, keeps_limits,
  ordinary_price,
}
import ./tray { Tray }

pub data Quote { receipt: Receipt, steps: Int, is_finished: Bool }

pub fn quote(menu: Menu, tray: Tray, step_limit: Int) -> Quote {
  require tray.counts.size == menu.pieces.size, step_limit >= 0

  claim charges_each_piece_once(tray, result.receipt) and follows_menu(menu, result.receipt)
  claim keeps_limits(menu, result.receipt.lines)
  claim earns_before_spending(menu, result.receipt.lines)
  claim result.receipt.total <= ordinary_price(menu, tray)

  claim result.receipt.ordinary_total == ordinary_price(menu, tray)

  // The till accepts the search's plan, and no deal is used unless the customer saves by it.
  claim till.ring_up never failed
  claim result.receipt.total < result.receipt.ordinary_total or result.receipt.lines.is_empty()
  claim if step_limit == 0 { result.receipt.lines.is_empty() }

  // The search keeps to its limit, and only gives up once it has reached it.
  claim Search.step.calls.size == result.steps <= step_limit
  claim result.is_finished or result.steps == step_limit

  var search = Search.new(menu, tray), steps = 0
  while not search.is_finished() and steps < step_limit {
    invariant search.is_for(menu, tray) and (steps > 0 or search.best_saving() == 0)

    search.step()
    steps += 1
  }

  receipt = till.ring_up(menu, tray, search.best_bundles()) catch refusal {
    panic("the till refused the search's plan: {refusal.name}")
  }

  Quote { receipt, steps, is_finished: search.is_finished() }
}
