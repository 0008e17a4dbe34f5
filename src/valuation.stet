// How a proof shows that no assignment of pieces saves more than some amount. Only claims use this.
//
// Give a value to each piece and to each place in a slot, so that a piece and a place together are
// worth at least the discount for putting that piece there. Then no assignment's discounts add up
// to more than all the pieces and places are worth. These values are the transportation problem's
// dual.
part proofs/rivals, proofs/gains

import ./board { Board, Source, offer_is_deal }
import ./menu { DealId }
import ./sequence { Plan }
import ./sums { sum_by_keys }
import ./till {
  Bundle, Pick, are_filled, are_on_tray, bundle_saving, deals_of, discount_on, is_filled,
  pieces_taken, saving_of,
}

// A value for one piece of each pile, and for one place in each opening.
pub spec data Valuation { piles: List<Int>, openings: List<Int> }

pub spec fn Valuation.of_pile(self, pile: Int) -> Int { @piles.get(pile) else 0 }

pub spec fn Valuation.of_opening(self, opening: Int) -> Int { @openings.get(opening) else 0 }

// A piece and a place that it may go in are worth at least `weight` times the discount.
pub spec fn Valuation.covers(self, board: Board, weight: Int) -> Bool {
  every pile in 0..board.piles.size { @of_pile(pile) >= 0 }
    and every at, opening in board.openings {
      every source in opening.sources {
        @of_pile(source.pile) + @of_opening(at) >= weight * source.discount
      }
    }
}

pub spec fn Valuation.is_exact_for(self, opening: Int, source: Source) -> Bool {
  @of_pile(source.pile) + @of_opening(opening) == source.discount
}

pub spec fn Valuation.of_tray(self, board: Board) -> Int {
  range_list(0, board.piles.size).sum(at => (board.piles.get(at)?.size else 0) * @of_pile(at))
}

// `places` has a number for each opening.
pub spec fn Valuation.of_places(self, places: [Int]) -> Int {
  range_list(0, places.size).sum(at => (places.get(at) else 0) * @of_opening(at))
}

pub spec fn places_for(board: Board, used: [DealId]) -> [Int] {
  board.openings.map(opening => used.count_of(opening.deal) * opening.count)
}

pub spec fn Valuation.worth(self, board: Board, used: [DealId]) -> Int {
  @of_tray(board) + @of_places(places_for(board, used))
}

pub spec fn Valuation.of_slot(self, board: Board, opening: Int) -> Int {
  (board.openings.get(opening)?.count else 0) * @of_opening(opening)
}

// The places in one use of a deal.
pub spec fn Valuation.of_deal(self, board: Board, deal: Int) -> Int {
  offer = board.offers.get(deal) else return 0
  range_list(0, offer.slot_count).sum(slot => @of_slot(board, offer.first_opening + slot))
}

// No assignment for these uses saves more than the amount.
pub spec fn saves_at_most(board: Board, used: [DealId], amount: Int) -> Bool {
  opaque
  any values: Valuation {
    values.covers(board, 1) and values.worth(board, used) - board.set_prices(used) <= amount
  }
}

// No valuation shows a lower saving, as is so if some assignment saves this much.
pub spec fn saves_at_least(board: Board, used: [DealId], amount: Int) -> Bool {
  opaque
  every values: Valuation {
    if values.covers(board, 1) { values.worth(board, used) - board.set_prices(used) >= amount }
  }
}

// Think of some slots as -1 each, and the piles that they draw from as 1. If that makes the total
// negative, there are too few pieces for those slots.
pub spec fn Valuation.is_bottleneck(self, board: Board) -> Bool {
  @covers(board, 0) and every at in 0..board.openings.size { @of_opening(at) <= 0 }
}

// No bottleneck rules these uses out.
pub spec fn may_fit(board: Board, used: [DealId]) -> Bool {
  opaque
  every values: Valuation {
    if values.is_bottleneck(board) { values.worth(board, used) >= 0 }
  }
}

// `more` uses each deal at least as often.
pub spec fn includes(more: [DealId], used: [DealId]) -> Bool {
  every deal in used { used.count_of(deal) <= more.count_of(deal) }
}

// No more than `room` further uses of the deal can fit, whatever else is added.
pub spec fn has_room_for_at_most(board: Board, used: [DealId], deal: DealId, room: Int) -> Bool {
  opaque
  every plan: Plan {
    if includes(plan.deals, used) and may_fit(board, plan.deals) {
      plan.deals.count_of(deal) - used.count_of(deal) <= room
    }
  }
}

pub proof fn more_places(board: Board, values: Valuation, fewer: [Int], more: [Int], at: Int) {
  require values.is_bottleneck(board), fewer.size == board.openings.size, more.size == fewer.size
  require every i, count in fewer { count <= more[i] }

  claim values.of_places(more) <= values.of_places(fewer)
  claim if 0 <= at < fewer.size {
    values.of_places(more)
      <= values.of_places(fewer) + (more[at] - fewer[at]) * values.of_opening(at)
  }

  openings = range_list(0, fewer.size)
  sum_le(
    openings,
    i => (more.get(i) else 0) * values.of_opening(i),
    i => (fewer.get(i) else 0) * values.of_opening(i),
  )
  if 0 <= at < fewer.size {
    between = fewer.with_item_at(at, more[at])
    sum_differs_at(
      openings,
      at,
      i => (fewer.get(i) else 0) * values.of_opening(i),
      i => (between.get(i) else 0) * values.of_opening(i),
    )
  }
}

pub proof fn more_uses_more_places(board: Board, used: [DealId], more: [DealId]) {
  require includes(more, used)

  claim every at, count in places_for(board, used) { 0 <= count <= places_for(board, more)[at] }
}

pub proof fn fewer_uses_fit(board: Board, used: [DealId], more: [DealId]) {
  require includes(more, used), may_fit(board, more)

  claim may_fit(board, used)

  more_uses_more_places(board, used, more)
  prove every values: Valuation {
    if values.is_bottleneck(board) { values.worth(board, used) >= 0 }
  }
}

pub proof fn places_by_deal(board: Board, values: Valuation, used: [DealId]) {
  claim values.of_places(places_for(board, used)) == used.sum(deal => values.of_deal(board, deal))

  if used.last() is some(deal) {
    most = used[..used.size - 1]
    prove used == most + [deal]
    places_by_deal(board, values, most)
    openings_of_deal(board, values, deal, board.openings.size)
    prove every at in 0..board.openings.size {
      (places_for(board, used).get(at) else 0) * values.of_opening(at)
        == (places_for(board, most).get(at) else 0) * values.of_opening(at)
          + share_of_deal(board, values, deal, at)
    }

    prove values.of_places(places_for(board, used))
      == values.of_places(places_for(board, most))
        + range_list(0, board.openings.size).sum(at => share_of_deal(board, values, deal, at))
  }
}

spec fn share_of_deal(board: Board, values: Valuation, deal: DealId, opening: Int) -> Int {
  if board.openings.get(opening)?.deal == deal { values.of_slot(board, opening) } else { 0 }
}

proof fn openings_of_deal(board: Board, values: Valuation, deal: DealId, end: Int) {
  require 0 <= end <= board.openings.size

  spec first = board.offers.get(deal)?.first_opening else 0
  spec slot_count = board.offers.get(deal)?.slot_count else 0
  claim range_list(0, end).sum(at => share_of_deal(board, values, deal, at))
    == range_list(0, min(end - first, slot_count)).sum(slot => values.of_slot(board, first + slot))

  if end > 0 { openings_of_deal(board, values, deal, end - 1) }
}
