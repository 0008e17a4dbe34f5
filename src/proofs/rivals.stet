// What valuations say of some uses holds for any bundles that the till would accept for them.
part of valuation

pub proof fn bundles_fit(board: Board, bundles: [Bundle]) {
  require are_filled(board.menu, bundles), are_on_tray(board.tray, bundles)

  claim may_fit(board, deals_of(bundles))

  prove every values: Valuation {
    if values.is_bottleneck(board) { values.worth(board, deals_of(bundles)) >= 0 }
  } by {
    worth_covers_bundles(board, values, 0, bundles)
  }
}

pub proof fn bundles_keep_to_ceiling(board: Board, bundles: [Bundle], amount: Int) {
  require are_filled(board.menu, bundles), are_on_tray(board.tray, bundles)
  require saves_at_most(board, deals_of(bundles), amount)

  claim saving_of(board.menu, bundles) <= amount

  used = deals_of(bundles)
  prove every values: Valuation {
    if values.covers(board, 1) {
      saving_of(board.menu, bundles) <= values.worth(board, used) - board.set_prices(used)
    }
  } by {
    worth_covers_bundles(board, values, 1, bundles)
  }
}

proof fn worth_covers_bundles(board: Board, values: Valuation, weight: Int, bundles: [Bundle]) {
  require values.covers(board, weight),
    are_filled(board.menu, bundles),
    are_on_tray(board.tray, bundles)

  spec used = deals_of(bundles)
  claim weight * (saving_of(board.menu, bundles) + board.set_prices(used))
    <= values.worth(board, used)

  taken_covers_bundles(board, values, weight, bundles)
  places_by_deal(board, values, used)
  sum_le(
    range_list(0, board.piles.size),
    at => pieces_taken(bundles, pile_kind(board, at)) * values.of_pile(at),
    at => (board.piles.get(at)?.size else 0) * values.of_pile(at),
  )
}

spec fn pile_kind(board: Board, pile: Int) -> Int { board.piles.get(pile)?.kind else 0 }

spec fn pile_for(board: Board, pick: Pick) -> Int {
  board.piles.find_where(pile => pile.kind == pick.kind) else -1
}

spec fn are_in_stock(board: Board, picks: [Pick]) -> Bool {
  every pick in picks {
    board.tray.counts.get(pick.kind) is some(count) and count > 0
  }
}

spec fn taken_worth(board: Board, values: Valuation, bundles: [Bundle]) -> Int {
  range_list(0, board.piles.size)
    .sum(at => pieces_taken(bundles, pile_kind(board, at)) * values.of_pile(at))
}

spec fn picked_worth(board: Board, values: Valuation, picks: [Pick]) -> Int {
  range_list(0, board.piles.size)
    .sum(at => picks.count(pick => pick.kind == pile_kind(board, at)) * values.of_pile(at))
}

proof fn taken_covers_bundles(board: Board, values: Valuation, weight: Int, bundles: [Bundle]) {
  require values.covers(board, weight), are_filled(board.menu, bundles)
  require every bundle in bundles { are_in_stock(board, bundle.picks) }

  spec used = deals_of(bundles)
  claim weight * (saving_of(board.menu, bundles) + board.set_prices(used))
    <= taken_worth(board, values, bundles) + used.sum(deal => values.of_deal(board, deal))

  if bundles.last() is some(bundle) {
    most = bundles[..bundles.size - 1]
    prove bundles == most + [bundle] and used == deals_of(most) + [bundle.deal]
    taken_covers_bundles(board, values, weight, most)
    picks_cover_bundle(board, values, weight, bundle)
    prove every at in 0..board.piles.size {
      pieces_taken(bundles, pile_kind(board, at))
        == pieces_taken(most, pile_kind(board, at))
          + bundle.picks.count(pick => pick.kind == pile_kind(board, at))
    }

    prove taken_worth(board, values, bundles)
      == taken_worth(board, values, most) + picked_worth(board, values, bundle.picks)
    prove saving_of(board.menu, bundles) + board.set_prices(used)
      == saving_of(board.menu, most)
        + board.set_prices(deals_of(most))
        + bundle_saving(board.menu, bundle)
        + board.offers[bundle.deal].price
  }
}

proof fn picks_cover_bundle(board: Board, values: Valuation, weight: Int, bundle: Bundle) {
  require values.covers(board, weight),
    is_filled(board.menu, bundle),
    are_in_stock(board, bundle.picks)

  claim weight * (bundle_saving(board.menu, bundle) + board.offers[bundle.deal].price)
    <= picked_worth(board, values, bundle.picks) + values.of_deal(board, bundle.deal)

  offer_is_deal(board, bundle.deal)
  picks = bundle.picks
  deal = board.menu.deals[bundle.deal]
  first = board.offers[bundle.deal].first_opening
  prove every pick in picks {
    0 <= pile_for(board, pick) < board.piles.size
      and weight * discount_on(board.menu, deal, pick)
        <= values.of_pile(pile_for(board, pick)) + values.of_opening(first + pick.slot)
  } by {
    pick_has_source(board, values, weight, bundle.deal, pick)
  }

  prove every at in 0..board.piles.size {
    every pick in picks {
      (pile_for(board, pick) == at) == (pick.kind == pile_kind(board, at))
    }
  }

  sum_by_keys(
    picks,
    board.piles.size,
    pick => pile_for(board, pick),
    _ => 1,
    at => values.of_pile(at),
    at => picks.count(pick => pick.kind == pile_kind(board, at)),
  )
  sum_by_keys(
    picks,
    deal.slots.size,
    pick => pick.slot,
    _ => 1,
    slot => values.of_opening(first + slot),
    slot => board.openings.get(first + slot)?.count else 0,
  )
  sum_scaled(
    picks,
    weight,
    pick => discount_on(board.menu, deal, pick),
    pick => weight * discount_on(board.menu, deal, pick),
  )
  sum_le(
    picks,
    pick => weight * discount_on(board.menu, deal, pick),
    pick => values.of_pile(pile_for(board, pick)) + values.of_opening(first + pick.slot),
  )
}

proof fn pick_has_source(board: Board, values: Valuation, weight: Int, id: DealId, pick: Pick) {
  require values.covers(board, weight), id < board.offers.size, are_in_stock(board, [pick])

  spec deal = board.menu.deals[id]
  spec opening = board.offers[id].first_opening + pick.slot

  require pick.slot < deal.slots.size, deal.slots[pick.slot].kinds.has(pick.kind)

  claim 0 <= pile_for(board, pick) < board.piles.size
  claim weight * discount_on(board.menu, deal, pick)
    <= values.of_pile(pile_for(board, pick)) + values.of_opening(opening)
}
