// Terms and lemmas for the proof that an assignment keeps track of every piece.
part of assignment

spec fn placed_in(placements: [Placement], opening: Int) -> Int {
  placements.sum(each => if each.opening == opening { each.count } else { 0 })
}

spec fn drawn_from(placements: [Placement], pile: Int) -> Int {
  placements.sum(each => if each.source.pile == pile { each.count } else { 0 })
}

spec fn total_discount(placements: [Placement]) -> Int {
  placements.sum(each => each.count * each.source.discount)
}

spec fn discount_by(board: Board, placements: [Placement], deal: Int) -> Int {
  placements.sum(each => {
    if board.openings.get(each.opening)?.deal == deal {
      each.count * each.source.discount
    } else {
      0
    }
  })
}

spec fn set_prices_by(board: Board, used: [DealId], deal: Int) -> Int {
  used.count(each => each == deal) * (board.offers.get(deal)?.price else 0)
}

spec fn are_allowed(board: Board, placements: [Placement]) -> Bool {
  every each in placements { board.may_draw(each.opening, each.source) }
}

// Each piece is either loose, or in a slot that may have it.
spec fn Assignment.holds_tray(self, board: Board) -> Bool {
  @loose.size == board.piles.size
    and are_allowed(board, @placements)
    and every at, pile in board.piles { @loose[at] + drawn_from(@placements, at) == pile.size }
}

// One opening has `count` more pieces, and the others have as many as they had.
spec fn is_fuller(
  board: Board,
  before: [Placement],
  after: [Placement],
  opening: Int,
  count: Int,
) -> Bool {
  every at in 0..board.openings.size {
    placed_in(after, at) == placed_in(before, at) + if at == opening { count } else { 0 }
  }
}

// The old placements are where they were, though their counts may have changed.
spec fn extends(before: [Placement], after: [Placement]) -> Bool {
  before.size <= after.size and every at, each in before {
    after[at].opening == each.opening and after[at].source == each.source
  }
}

spec fn is_changed_by(
  before: [Placement],
  after: [Placement],
  opening: Int,
  source: Source,
  count: Int,
) -> Bool {
  every at: Size {
    placed_in(after, at) == placed_in(before, at) + if at == opening { count } else { 0 }
  }
    and every at: Size {
      drawn_from(after, at) == drawn_from(before, at) + if at == source.pile { count } else { 0 }
    }
    and total_discount(after) == total_discount(before) + count * source.discount
}

proof fn empty_placements_add_nothing(board: Board, before: [Placement], after: [Placement]) {
  require after == before.filter(each => each.count > 0)

  claim every at in 0..board.openings.size { placed_in(after, at) == placed_in(before, at) }
  claim every at in 0..board.piles.size { drawn_from(after, at) == drawn_from(before, at) }
  claim total_discount(after) == total_discount(before)
}

// `link` gives up a piece of the pile that `earlier` draws from.
spec fn follows(placements: [Placement], link: Link, earlier: Link) -> Bool {
  link.gives_up is some(at)
    and at < placements.size
    and placements[at].opening == link.opening
    and placements[at].source.pile == earlier.source.pile
    and link.gain == earlier.gain - placements[at].source.discount + link.source.discount
}

spec fn is_chain(board: Board, placements: [Placement], start: Int, chain: [Link]) -> Bool {
  chain.last() is some(first)
    and first.gives_up is none
    and first.opening == start
    and first.gain == first.source.discount
    and every link in chain { board.may_draw(link.opening, link.source) }
    and every i in 1..chain.size { follows(placements, chain[i - 1], chain[i]) }
}

spec fn is_at_least(gain: Int?, least: Int) -> Bool { gain is some(found) and found >= least }

spec fn Reach.gain_at(self, pile: Int) -> Int? {
  if 0 <= pile < @links.size and @links[pile] is some(link) { link.gain } else { none }
}

spec fn Reach.has(self, link: Link) -> Bool {
  link.source.pile < @links.size and @links[link.source.pile] == link
}

// Some chain gets to the opening by giving up this placement, and gains at least this much.
spec fn Reach.leads_to(
  self,
  placements: [Placement],
  opening: Int,
  gives_up: Size?,
  gain: Int,
) -> Bool {
  at = gives_up else return opening == @start and gain == 0
  at < placements.size
    and placements[at].opening == opening
    and is_at_least(@gain_at(placements[at].source.pile), gain + placements[at].source.discount)
}

// Each link comes from a chain, and each opening's gain has been passed on to its piles.
spec fn Reach.is_consistent(self, board: Board, placements: [Placement]) -> Bool {
  @links.size == board.piles.size
    and @gains.size == board.openings.size
    and every pile, found in @links {
      if found is some(link) {
        link.source.pile == pile
          and board.may_draw(link.opening, link.source)
          and @leads_to(placements, link.opening, link.gives_up, link.gain - link.source.discount)
      }
    }
    and every at, opening in board.openings {
      if @gains[at] is some(gain) {
        every source in opening.sources {
          is_at_least(@gain_at(source.pile), gain + source.discount)
        }
      }
    }
}

// Giving up this placement leads to no better chain.
spec fn Reach.has_tried(self, placement: Placement) -> Bool {
  if @gain_at(placement.source.pile) is some(gain) {
    placement.opening < @gains.size
      and is_at_least(@gains[placement.opening], gain - placement.source.discount)
  }
}

spec fn Reach.is_settled(self, board: Board, placements: [Placement]) -> Bool {
  @is_consistent(board, placements)
    and @start < @gains.size
    and is_at_least(@gains[@start], 0)
    and every placement in placements { @has_tried(placement) }
}

// Once nothing can be improved, a link's gain is exactly that of the chain behind it.
proof fn link_is_exact(board: Board, placements: [Placement], reach: Reach, link: Link) {
  require reach.is_settled(board, placements), reach.has(link)

  claim board.may_draw(link.opening, link.source)
  claim reach.gains[link.opening] is some(gain) and link.gain == gain + link.source.discount
  claim if link.gives_up is some(at) {
    at < placements.size
      and placements[at].source.pile < reach.links.size
      and reach.links[placements[at].source.pile] is some(earlier)
      and reach.has(earlier)
      and follows(placements, link, earlier)
  } else {
    link.opening == reach.start and link.gain == link.source.discount
  }
}
