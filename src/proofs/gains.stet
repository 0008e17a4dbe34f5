// The fact that the search rests on: as other deals are added, a deal's gain never grows.
part of valuation

pub proof fn gain_never_grows(
  board: Board,
  used: [DealId],
  saving: Int,
  deal: DealId,
  gain: Int,
  more: [DealId],
  more_saving: Int,
) {
  require saves_at_least(board, used, saving), saves_at_most(board, used + [deal], saving + gain)
  require includes(more, used), saves_at_most(board, more, more_saving)

  claim saves_at_most(board, more + [deal], more_saving + gain)

  prove every a: Valuation {
    every b: Valuation {
      if a.covers(board, 1)
          and a.worth(board, more) - board.set_prices(more) <= more_saving
          and b.covers(board, 1)
          and b.worth(board, used + [deal]) - board.set_prices(used + [deal]) <= saving + gain {
        saves_at_most(board, more + [deal], more_saving + gain)
      }
    }
  } by {
    worth_of_blends(board, a, b, used, more, deal)

    // The lower blend is worth at least the first saving, which leaves this much for the higher.
    prove lower(board, a, b).worth(board, used) - board.set_prices(used) >= saving
    prove higher(board, a, b).worth(board, more + [deal]) - board.set_prices(more + [deal])
      <= more_saving + gain
  }
}

// Each piece has the higher of its two values, and each place the lower.
spec fn higher(board: Board, a: Valuation, b: Valuation) -> Valuation {
  opaque

  claim every at in 0..board.piles.size { result.of_pile(at) == max(a.of_pile(at), b.of_pile(at)) }
  claim every at in 0..board.openings.size {
    result.of_opening(at) == min(a.of_opening(at), b.of_opening(at))
  }

  Valuation {
    piles: range_list(0, board.piles.size).map(at => max(a.of_pile(at), b.of_pile(at))),
    openings: range_list(0, board.openings.size).map(at => min(a.of_opening(at), b.of_opening(at))),
  }
}

// The values that `higher` leaves over.
spec fn lower(board: Board, a: Valuation, b: Valuation) -> Valuation {
  opaque

  claim every at in 0..board.piles.size { result.of_pile(at) == min(a.of_pile(at), b.of_pile(at)) }
  claim every at in 0..board.openings.size {
    result.of_opening(at) == max(a.of_opening(at), b.of_opening(at))
  }

  Valuation {
    piles: range_list(0, board.piles.size).map(at => min(a.of_pile(at), b.of_pile(at))),
    openings: range_list(0, board.openings.size).map(at => max(a.of_opening(at), b.of_opening(at))),
  }
}

proof fn worth_of_blends(
  board: Board,
  a: Valuation,
  b: Valuation,
  used: [DealId],
  more: [DealId],
  deal: DealId,
) {
  require a.covers(board, 1), b.covers(board, 1), includes(more, used)

  spec high = higher(board, a, b)
  spec low = lower(board, a, b)
  claim high.covers(board, 1) and low.covers(board, 1)
  claim high.worth(board, more + [deal]) + low.worth(board, used)
    <= a.worth(board, more) + b.worth(board, used + [deal])

  prove every at, pile in board.piles {
    pile.size * high.of_pile(at) + pile.size * low.of_pile(at)
      == pile.size * a.of_pile(at) + pile.size * b.of_pile(at)
  } by {
    cases a.of_pile(at) < b.of_pile(at)
  }

  prove high.of_tray(board) + low.of_tray(board) == a.of_tray(board) + b.of_tray(board)

  more_uses_more_places(board, used, more)
  few = places_for(board, used)
  many = places_for(board, more)
  prove every at in 0..board.openings.size {
    many[at] * high.of_opening(at) + few[at] * low.of_opening(at)
      <= many[at] * a.of_opening(at) + few[at] * b.of_opening(at)
  } by {
    cases a.of_opening(at) < b.of_opening(at)
  }

  sum_le(
    range_list(0, board.openings.size),
    at => (many.get(at) else 0) * high.of_opening(at) + (few.get(at) else 0) * low.of_opening(at),
    at => (many.get(at) else 0) * a.of_opening(at) + (few.get(at) else 0) * b.of_opening(at),
  )
  prove high.of_places(many) + low.of_places(few) <= a.of_places(many) + b.of_places(few)

  prove every at in 0..board.openings.size { high.of_slot(board, at) <= b.of_slot(board, at) }
  prove high.of_deal(board, deal) <= b.of_deal(board, deal)
  places_by_deal(board, high, more)
  places_by_deal(board, high, more + [deal])
  places_by_deal(board, b, used)
  places_by_deal(board, b, used + [deal])
}

// The order of the uses doesn't matter, and a higher amount is a ceiling too.
pub proof fn ceiling_carries_over(
  board: Board,
  a: [DealId],
  b: [DealId],
  amount: Int,
  higher_amount: Int,
) {
  require is_permutation(a, b), amount <= higher_amount, saves_at_most(board, a, amount)

  claim saves_at_most(board, b, higher_amount)

  prove places_for(board, a) == places_for(board, b)
}

// So further uses gain no more together than each would by itself.
pub proof fn gains_add_up(
  board: Board,
  used: [DealId],
  saving: Int,
  rest: [DealId],
  gain: fn(DealId) -> Int,
) {
  require saves_at_least(board, used, saving), saves_at_most(board, used, saving)
  require every deal in rest { saves_at_most(board, used + [deal], saving + gain(deal)) }

  claim saves_at_most(board, used + rest, saving + rest.sum(gain))

  if rest.last() is some(deal) {
    most = rest[..rest.size - 1]
    gains_add_up(board, used, saving, most, gain)
    gain_never_grows(board, used, saving, deal, gain(deal), used + most, saving + most.sum(gain))
  }
}
