// Terms and lemmas for the proof that an assignment's bundles hold just its pieces.
part of assignment

spec fn is_accepted(board: Board, stock: [List<Kind>]) -> Bool {
  stock.size == board.openings.size and every opening, kinds in stock {
    every kind in kinds { board.accepts(opening, kind) }
  }
}

spec fn in_stock(stock: [List<Kind>], kind: Int) -> Int {
  claim result >= 0

  stock.sum(kinds => kinds.count(each => each == kind))
}

spec fn opening_discount(board: Board, opening: Int, kinds: [Kind]) -> Int {
  kinds.sum(kind => board.discount_at(opening, kind))
}

spec fn stock_discount(board: Board, stock: [List<Kind>]) -> Int {
  range_list(0, stock.size).sum(at => opening_discount(board, at, stock.get(at) else []))
}

// The same, for one deal's openings.
spec fn stock_discount_by(board: Board, stock: [List<Kind>], deal: Int) -> Int {
  range_list(0, stock.size).sum(at => share_of_stock(board, stock, deal, at))
}

spec fn share_of_stock(board: Board, stock: [List<Kind>], deal: Int, at: Int) -> Int {
  if board.openings.get(at)?.deal == deal {
    opening_discount(board, at, stock.get(at) else [])
  } else {
    0
  }
}

// Whatever discount the stock has lost was this deal's.
spec fn is_taken_for(board: Board, deal: Int, before: [List<Kind>], after: [List<Kind>]) -> Bool {
  taken = stock_discount(board, before) - stock_discount(board, after)
  every each in 0..board.offers.size {
    stock_discount_by(board, after, each)
      == stock_discount_by(board, before, each) - if each == deal { taken } else { 0 }
  }
}

spec fn placed_of_kind(board: Board, placements: [Placement], kind: Int) -> Int {
  placements.sum(each => if board.kind_of(each.source) == kind { each.count } else { 0 })
}

proof fn empty_stock(board: Board, stock: [List<Kind>]) {
  require every kinds in stock { kinds.is_empty() }

  claim stock_discount(board, stock) == 0
  claim every deal in 0..board.offers.size { stock_discount_by(board, stock, deal) == 0 }
  claim every kind in 0..board.tray.counts.size { in_stock(stock, kind) == 0 }
}

proof fn stock_changed(board: Board, before: [List<Kind>], after: [List<Kind>], opening: Int) {
  require 0 <= opening < before.size, after.size == before.size
  require every at, kinds in before { at == opening or after[at] == kinds }

  claim stock_discount(board, after) - opening_discount(board, opening, after[opening])
    == stock_discount(board, before) - opening_discount(board, opening, before[opening])
  claim every kind in 0..board.tray.counts.size {
    in_stock(after, kind) - after[opening].count(each => each == kind)
      == in_stock(before, kind) - before[opening].count(each => each == kind)
  }

  claim if board.openings.get(opening) is some(changed) {
    is_taken_for(board, changed.deal, before, after)
  }

  sum_differs_at(
    range_list(0, before.size),
    opening,
    at => opening_discount(board, at, before.get(at) else []),
    at => opening_discount(board, at, after.get(at) else []),
  )
}

proof fn kinds_added(
  board: Board,
  opening: Int,
  before: [Kind],
  after: [Kind],
  kind: Kind,
  count: Int,
) {
  require count >= 0, after.size == before.size + count, before.is_prefix_of(after)
  require every at in before.size..after.size { after[at] == kind }

  claim opening_discount(board, opening, after)
    == opening_discount(board, opening, before) + count * board.discount_at(opening, kind)
  claim every other in 0..board.tray.counts.size {
    after.count(each => each == other)
      == before.count(each => each == other) + if other == kind { count } else { 0 }
  }

  decreases count

  if count > 0 {
    kinds_added(board, opening, before, after[..after.size - 1], kind, count - 1)
  }
}

proof fn placed_pieces_are_on_tray(board: Board, assignment: Assignment, kind: Int) {
  require assignment.holds_tray(board), 0 <= kind < board.tray.counts.size

  claim placed_of_kind(board, assignment.placements, kind) <= board.tray.counts[kind]
}

// The picks are what has been taken from the stock, for one use of the deal.
spec fn are_taken(
  board: Board,
  deal: DealId,
  first: [List<Kind>],
  stock: [List<Kind>],
  picks: [Pick],
) -> Bool {
  offer = board.offers.get(deal) else return false
  is_accepted(board, stock)
    and is_taken_for(board, deal, first, stock)
    and every pick in picks {
      pick.slot < offer.slot_count and board.accepts(offer.first_opening + pick.slot, pick.kind)
    }
    and every kind in 0..board.tray.counts.size {
      in_stock(stock, kind) + picks.count(pick => pick.kind == kind) == in_stock(first, kind)
    }
    and stock_discount(board, stock)
        + picks.sum(pick => board.discount_at(offer.first_opening + pick.slot, pick.kind))
      == stock_discount(board, first)
}

proof fn one_more_taken(
  board: Board,
  deal: DealId,
  first: [List<Kind>],
  before: [List<Kind>],
  after: [List<Kind>],
  picks: [Pick],
  pick: Pick,
) {
  require are_taken(board, deal, first, before, picks), pick.slot < board.offers[deal].slot_count

  spec opening = board.offers[deal].first_opening + pick.slot

  require after.size == before.size, before[opening] == after[opening] + [pick.kind]
  require every at, kinds in before { at == opening or after[at] == kinds }

  claim are_taken(board, deal, first, after, picks + [pick])

  stock_changed(board, before, after, opening)
}

proof fn picks_fill_deal(board: Board, bundle: Bundle) {
  require bundle.deal < board.offers.size

  spec offer = board.offers[bundle.deal]

  require every pick in bundle.picks {
    pick.slot < offer.slot_count and board.accepts(offer.first_opening + pick.slot, pick.kind)
  }

  require every at in 0..offer.slot_count {
    bundle.picks.count(pick => pick.slot == at) == board.openings[offer.first_opening + at].count
  }

  claim is_filled(board.menu, bundle)
  claim bundle_saving(board.menu, bundle)
    == bundle.picks.sum(pick => board.discount_at(offer.first_opening + pick.slot, pick.kind))
      - offer.price
}
