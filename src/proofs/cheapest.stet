// Terms and lemmas for the proof that an assignment is the cheapest for its uses.
part of assignment

// The values leave nothing over, so the pieces and places are worth just the discounts.
spec fn Assignment.is_tight(self, board: Board) -> Bool {
  @values.covers(board, 1)
    and every pile, count in @loose { count == 0 or @values.of_pile(pile) == 0 }
    and every each in @placements { @values.is_exact_for(each.opening, each.source) }
}

// With nothing placed, the pieces are worth nothing, and any place is worth the highest price.
spec fn first_values(board: Board) -> Valuation {
  Valuation { piles: [], openings: board.openings.map(_ => 99_999_999_999) }
}

// A pile's value rises to what a chain gains there beyond `best`, and an opening's falls to match.
spec fn values_after(board: Board, values: Valuation, reach: Reach, best: Int) -> Valuation {
  opaque

  claim every pile in 0..board.piles.size {
    result.of_pile(pile)
      == if reach.gain_at(pile) is some(gain) {
        max(values.of_pile(pile), gain - best)
      } else {
        values.of_pile(pile)
      }
  }

  claim every at in 0..board.openings.size {
    result.of_opening(at)
      == if reach.gain_to(at) is some(gain) {
        min(values.of_opening(at), best - gain)
      } else {
        values.of_opening(at)
      }
  }

  Valuation {
    piles: range_list(0, board.piles.size).map(pile => if reach.gain_at(pile) is some(gain) {
      max(values.of_pile(pile), gain - best)
    } else {
      values.of_pile(pile)
    }),
    openings: range_list(0, board.openings.size).map(at => if reach.gain_to(at) is some(gain) {
      min(values.of_opening(at), best - gain)
    } else {
      values.of_opening(at)
    }),
  }
}

spec fn Reach.gain_to(self, opening: Int) -> Int? {
  if 0 <= opening < @gains.size { @gains[opening] } else { none }
}

// The chain is the reach's, and no chain to a loose piece gains more.
spec fn Assignment.is_best_chain(self, reach: Reach, chain: [Link]) -> Bool {
  chain.first() is some(end)
    and end.source.pile < @loose.size
    and @loose[end.source.pile] > 0
    and every link in chain { reach.has(link) }
    and every pile, count in @loose {
      count == 0 or not is_at_least(reach.gain_at(pile), end.gain + 1)
    }
}

proof fn values_stay_tight(board: Board, before: Assignment, reach: Reach, chain: [Link]) {
  require before.holds_tray(board),
    before.is_tight(board),
    reach.is_settled(board, before.placements)
  require is_chain(board, before.placements, reach.start, chain), before.is_best_chain(reach, chain)

  spec values = values_after(board, before.values, reach, chain[0].gain)
  claim values.covers(board, 1)
  claim every pile, count in before.loose { count == 0 or values.of_pile(pile) == 0 }
  claim every each in before.placements { values.is_exact_for(each.opening, each.source) }
  claim every link in chain { values.is_exact_for(link.opening, link.source) }

  prove every i, link in chain { values.is_exact_for(link.opening, link.source) } by {
    chain_gains_enough(board, before, reach, chain, i)
    link_is_exact(board, before.placements, reach, link)
  }
}

proof fn chain_gains_enough(board: Board, before: Assignment, reach: Reach, chain: [Link], i: Int) {
  require before.holds_tray(board), before.is_tight(board), 0 <= i < chain.size
  require is_chain(board, before.placements, reach.start, chain), before.is_best_chain(reach, chain)

  claim chain[i].gain - chain[0].gain >= before.values.of_pile(chain[i].source.pile)

  if i > 0 { chain_gains_enough(board, before, reach, chain, i - 1) }
}

spec fn places_filled(board: Board, placements: [Placement]) -> [Int] {
  range_list(0, board.openings.size).map(at => placed_in(placements, at))
}

spec fn loose_worth(values: Valuation, loose: [Size]) -> Int {
  range_list(0, loose.size).sum(pile => (loose.get(pile) else 0) * values.of_pile(pile))
}

spec fn placed_worth(values: Valuation, placements: [Placement]) -> Int {
  placements.sum(
    each => each.count * (values.of_pile(each.source.pile) + values.of_opening(each.opening))
  )
}

// The tray and the filled places can be added up piece by piece.
proof fn worth_by_pieces(board: Board, assignment: Assignment, values: Valuation) {
  require assignment.holds_tray(board)

  spec placements = assignment.placements
  claim values.of_tray(board) + values.of_places(places_filled(board, placements))
    == loose_worth(values, assignment.loose) + placed_worth(values, placements)

  sum_by_keys(
    placements,
    board.piles.size,
    each => each.source.pile,
    each => each.count,
    pile => values.of_pile(pile),
    pile => (board.piles.get(pile)?.size else 0) - (assignment.loose.get(pile) else 0),
  )

  sum_by_keys(
    placements,
    board.openings.size,
    each => each.opening,
    each => each.count,
    at => values.of_opening(at),
    at => places_filled(board, placements).get(at) else 0,
  )

  prove values.of_tray(board)
    == loose_worth(values, assignment.loose)
      + placements.sum(each => each.count * values.of_pile(each.source.pile))
}

proof fn worth_of_uses(board: Board, assignment: Assignment, values: Valuation) {
  require assignment.is_sound(board)

  claim values.worth(board, assignment.deals_used)
    == loose_worth(values, assignment.loose) + placed_worth(values, assignment.placements)

  worth_by_pieces(board, assignment, values)
  prove places_filled(board, assignment.placements) == places_for(board, assignment.deals_used)
}

// No other assignment for the same uses saves more.
pub proof fn is_cheapest(board: Board, assignment: Assignment) {
  require assignment.is_sound(board)

  claim saves_at_most(board, assignment.deals_used, assignment.saving)

  worth_of_uses(board, assignment, assignment.values)
  prove loose_worth(assignment.values, assignment.loose) == 0
  prove placed_worth(assignment.values, assignment.placements)
    == total_discount(assignment.placements)
}

pub proof fn saving_is_reached(board: Board, assignment: Assignment) {
  require assignment.is_sound(board)

  claim saves_at_least(board, assignment.deals_used, assignment.saving)

  placements = assignment.placements
  prove assignment.holds_tray(board)
  prove every values: Valuation {
    if values.covers(board, 1) {
      values.worth(board, assignment.deals_used) >= total_discount(placements)
    }
  } by {
    worth_of_uses(board, assignment, values)
    prove every each in placements {
      each.source.discount <= values.of_pile(each.source.pile) + values.of_opening(each.opening)
    }
  }
}

// If no chain gets to a loose piece, then what's reached is a bottleneck, and it's already full.
spec fn reached(board: Board, reach: Reach) -> Valuation {
  opaque

  claim every pile in 0..board.piles.size {
    result.of_pile(pile) == if reach.gain_at(pile) is none { 0 } else { 1 }
  }

  claim every at in 0..board.openings.size {
    result.of_opening(at) == if reach.gain_to(at) is none { 0 } else { -1 }
  }

  Valuation {
    piles: range_list(0, board.piles.size)
      .map(pile => if reach.gain_at(pile) is none { 0 } else { 1 }),
    openings: range_list(0, board.openings.size)
      .map(at => if reach.gain_to(at) is none { 0 } else { -1 }),
  }
}

proof fn no_chain_no_room(board: Board, assignment: Assignment, reach: Reach, used: [DealId]) {
  spec places = places_for(board, used)

  require assignment.holds_tray(board), reach.is_settled(board, assignment.placements)
  require every pile, count in assignment.loose { count == 0 or reach.gain_at(pile) is none }
  require places[reach.start] > placed_in(assignment.placements, reach.start)
  require every at, count in places { count >= placed_in(assignment.placements, at) }

  claim not may_fit(board, used)

  values = reached(board, reach)
  prove values.is_bottleneck(board)
  worth_by_pieces(board, assignment, values)
  prove every pile, count in assignment.loose { count * values.of_pile(pile) == 0 }
  prove loose_worth(values, assignment.loose) == 0
  prove every each in assignment.placements {
    values.of_pile(each.source.pile) + values.of_opening(each.opening) == 0
  }

  more_places(board, values, places_filled(board, assignment.placements), places, reach.start)
}
