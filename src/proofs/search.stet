// Terms for the proof that the search only makes plans that the till accepts.
part of search

// The deals that led to this node, in order.
spec fn Node.path(self) -> [DealId] { @assignment.deals_used }

// A node keeps to the limits, and its counts are those of its path. It may be short of tokens.
spec fn Node.is_sound(self, board: Board) -> Bool {
  opaque
  @assignment.is_sound(board)
    and @uses.are_those_of(@path())
    and @last_deal == @path().last()
    and @tokens.size == board.menu.tokens.size
    and every token, held in @tokens {
      held == held_after(board.menu, board.tray.card, @path(), token)
    }
    and @card_gain == card_gain(board.menu, board.tray.card, @path())
    and is_within_limits(board.menu, @path())
}

spec fn Frame.is_sound(self, board: Board) -> Bool {
  @node.is_sound(board)
    and is_payable(board.menu, board.tray.card, @node.path())
    and are_ranked(@moves)
    and every move in @moves { @node.has_measured(board, move) }
    and every move in @moves {
      if move.is_open {
        can_afford(board.menu, board.tray.card, @node.path(), move.deal)
      }
    }
}

spec fn Arrival.is_sound(self, board: Board, uses: Uses) -> Bool {
  uses.are_those_of(@path)
    and @last_deal == @path.last()
    and is_payable(board.menu, board.tray.card, @path)
}
