// Terms for the proof that the search only makes plans that the till accepts.
part of search

// The deals that led to this node, in order.
spec fn Node.path(self) -> [DealId] { @assignment.deals_used }

// A node keeps to the limits, and its counts are those of its path. It may be short of tokens.
spec fn Node.is_sound(self, board: Board) -> Bool {
  opaque
  @assignment.is_sound(board)
    and @uses.are_those_of(@path())
    and @last_deal == @path().last()
    and @tokens.size == board.menu.tokens.size
    and every token, held in @tokens {
      held == held_after(board.menu, board.tray.card, @path(), token)
    }
    and @card_gain == card_gain(board.menu, board.tray.card, @path())
    and is_within_limits(board.menu, @path())
}

spec fn Frame.is_sound(self, board: Board) -> Bool {
  @node.is_sound(board)
    and is_payable(board.menu, board.tray.card, @node.path())
    and are_ranked(@moves)
    and every move in @moves { @node.has_measured(board, move) }
    and every move in @moves {
      if move.is_open {
        is_payable_next(board.menu, board.tray.card, @node.path(), move.deal)
      }
    }
}

spec fn Arrival.is_sound(self, board: Board, uses: Uses) -> Bool {
  uses.are_those_of(@path)
    and @last_deal == @path.last()
    and is_payable(board.menu, board.tray.card, @path)
}

spec fn Node.can_drop(self, board: Board, dropped: [DealId]) -> Bool {
  are_needless(board.menu, @uses, @assignment.savings(board), dropped)
}

spec fn Node.saving_without(self, board: Board, dropped: [DealId]) -> Int {
  @assignment.saving + refund_for(@assignment.savings(board), dropped)
}

spec fn Trimmed.is_sound(self, board: Board) -> Bool {
  opaque
  @node.is_sound(board)
    and is_payable(board.menu, board.tray.card, @node.path())
    and @node.can_drop(board, @dropped)
    and @saving == @node.saving_without(board, @dropped)
}

// The plan saves more than the score, or else is a whole node that has it.
spec fn Trimmed.is_as_good_as(self, score: Score) -> Bool {
  @saving > score.saving
    or (@saving == score.saving and @dropped.is_empty() and @node.card_gain == score.card_gain)
}

// What these uses add to the card, if some deals are left off.
spec fn gain_without(board: Board, used: [DealId], dropped: [DealId]) -> Int {
  used.sum(deal => if dropped.has(deal) {
    0
  } else {
    card_gain_of(board.menu, board.tray.card, deal)
  })
}

proof fn gain_of_rest(board: Board, bundles: [Bundle], used: [DealId], dropped: [DealId]) {
  require is_permutation(deals_of(bundles), used)

  claim added_to_card(board.menu, board.tray, without_deals(bundles, dropped))
    == gain_without(board, used, dropped)

  prove gain_without(board, deals_of(bundles), dropped) == gain_without(board, used, dropped)
}
