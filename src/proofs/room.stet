// Terms and lemmas for the proof that no plan has room for more uses than an assignment says.
part of assignment

spec fn movable(board: Board, placement: Placement, opening: Int) -> Int {
  choices = board.openings.get(placement.opening)?.sources.size else 0
  if placement.opening != opening and choices > 1 { placement.count } else { 0 }
}

spec fn movable_from(board: Board, placements: [Placement], opening: Int, pile: Int) -> Int {
  claim result >= 0

  placements.sum(each => if each.source.pile == pile { movable(board, each, opening) } else { 0 })
}

spec fn Assignment.available(self, board: Board, opening: Int, pile: Int) -> Int {
  claim result >= 0

  (@loose.get(pile) else 0) + movable_from(board, @placements, opening, pile)
}

spec fn draws_from(board: Board, opening: Int, pile: Int) -> Bool {
  board.openings.get(opening) is some(found) and found.sources.any(source => source.pile == pile)
}

spec fn is_confined(board: Board, opening: Int, other: Int) -> Bool {
  other == opening
    or (board.openings.get(other) is some(found)
      and found.sources.size == 1
      and draws_from(board, opening, found.sources[0].pile))
}

// The bottleneck of an opening's piles, with the openings that have nowhere else to go.
spec fn around(board: Board, opening: Int) -> Valuation {
  opaque

  claim every pile in 0..board.piles.size {
    result.of_pile(pile) == if draws_from(board, opening, pile) { 1 } else { 0 }
  }

  claim every at in 0..board.openings.size {
    result.of_opening(at) == if is_confined(board, opening, at) { -1 } else { 0 }
  }

  Valuation {
    piles: range_list(0, board.piles.size)
      .map(pile => if draws_from(board, opening, pile) { 1 } else { 0 }),
    openings: range_list(0, board.openings.size)
      .map(at => if is_confined(board, opening, at) { -1 } else { 0 }),
  }
}

proof fn worth_around(board: Board, assignment: Assignment, opening: Int) {
  require assignment.is_sound(board), 0 <= opening < board.openings.size

  spec sources = board.openings[opening].sources
  spec values = around(board, opening)
  claim values.is_bottleneck(board) and values.of_opening(opening) == -1
  claim values.worth(board, assignment.deals_used)
    <= sources.sum(source => assignment.available(board, opening, source.pile))

  placements = assignment.placements
  choices = board.openings[opening].sources
  piles = range_list(0, board.piles.size)
  prove assignment.holds_tray(board)
  worth_of_uses(board, assignment, values)
  prove every each in placements {
    each.count * (values.of_pile(each.source.pile) + values.of_opening(each.opening))
      == movable(board, each, opening) * values.of_pile(each.source.pile)
  } by {
    prove board.may_draw(each.opening, each.source)
  }

  prove placed_worth(values, placements)
    == placements.sum(each => movable(board, each, opening) * values.of_pile(each.source.pile))
  sum_by_keys(
    placements,
    board.piles.size,
    each => each.source.pile,
    each => movable(board, each, opening),
    pile => values.of_pile(pile),
    pile => movable_from(board, placements, opening, pile),
  )
  prove values.worth(board, assignment.deals_used)
    == piles.sum(pile => assignment.available(board, opening, pile) * values.of_pile(pile))

  sum_by_keys(
    choices,
    board.piles.size,
    source => source.pile,
    _ => 1,
    pile => assignment.available(board, opening, pile),
    pile => choices.count(source => source.pile == pile),
  )
  prove every pile in piles {
    values.of_pile(pile) <= choices.count(source => source.pile == pile)
  }

  sum_le(
    piles,
    pile => assignment.available(board, opening, pile) * values.of_pile(pile),
    pile => choices.count(source => source.pile == pile)
      * assignment.available(board, opening, pile),
  )
}

proof fn room_in_opening(board: Board, assignment: Assignment, at: Int, pieces: Int) {
  require assignment.is_sound(board), 0 <= at < board.openings.size

  spec opening = board.openings[at]
  spec used = assignment.deals_used

  require pieces == opening.sources.sum(source => assignment.available(board, at, source.pile)) >= 0

  claim has_room_for_at_most(board, used, opening.deal, pieces / opening.count)

  worth_around(board, assignment, at)
  prove every plan: Plan {
    if includes(plan.deals, used) and may_fit(board, plan.deals) {
      plan.deals.count_of(opening.deal) - used.count_of(opening.deal) <= pieces / opening.count
    }
  } by {
    more_places(
      board,
      around(board, at),
      places_for(board, used),
      places_for(board, plan.deals),
      at,
    )
  }
}

// Further uses can't take more pieces than are loose.
pub proof fn rest_takes_loose_pieces(board: Board, assignment: Assignment, rest: [DealId]) {
  require assignment.is_sound(board), may_fit(board, assignment.deals_used + rest)

  claim rest.sum(deal => pieces_in(board.menu, deal)) <= assignment.loose_count()

  used = assignment.deals_used
  values = Valuation { piles: board.piles.map(_ => 1), openings: board.openings.map(_ => -1) }
  prove values.is_bottleneck(board)
  worth_of_uses(board, assignment, values)

  prove placed_worth(values, assignment.placements) == 0
  prove loose_worth(values, assignment.loose) == assignment.loose_count()
  places_by_deal(board, values, used)
  places_by_deal(board, values, used + rest)
  prove every deal in rest { values.of_deal(board, deal) == -pieces_in(board.menu, deal) } by {
    places_in_deal(board, values, deal)
  }
}

proof fn places_in_deal(board: Board, values: Valuation, deal: DealId) {
  require every at in 0..board.openings.size { values.of_opening(at) == -1 }

  claim values.of_deal(board, deal) == -pieces_in(board.menu, deal)
}
