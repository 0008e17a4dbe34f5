// Terms and lemmas for the proof that no plan below a node does better than the node's ceilings.
part of search

// These uses keep the limits, and may fit the tray.
spec fn is_feasible(board: Board, used: [DealId]) -> Bool {
  may_fit(board, used) and is_within_limits(board.menu, used)
}

spec fn Node.has_measured(self, board: Board, move: Move) -> Bool {
  opaque
  saves_at_most(board, @path() + [move.deal], @assignment.saving + move.gain)
    and move.card_gain == card_gain_of(board.menu, board.tray.card, move.deal)
    and move.pieces == pieces_in(board.menu, move.deal)
    and every plan: Plan {
      if includes(plan.deals, @path()) and is_feasible(board, plan.deals) {
        plan.deals.count_of(move.deal) - @path().count_of(move.deal) <= move.most_uses
      }
    }
}

spec fn moves_for(moves: [Move], deal: DealId) -> Int { moves.count(move => move.deal == deal) }

// The node's path can go on with `rest`, which is made of the frame's moves.
spec fn Frame.may_go_on(self, board: Board, rest: [DealId]) -> Bool {
  opaque
  is_feasible(board, @node.path() + rest)
    and is_payable(board.menu, board.tray.card, @node.path() + rest)
    and every deal in rest { moves_for(@moves, deal) == 1 }
}

spec fn Frame.saves_at_most(self, board: Board, amount: Int) -> Bool {
  opaque
  every rest: Plan {
    if @may_go_on(board, rest.deals) { saves_at_most(board, @node.path() + rest.deals, amount) }
  }
}

// The most that a plan can save without beating the score. If it adds more to the card, even the
// same saving would beat it.
spec fn Score.ceiling_at(self, gain: Int) -> Int {
  if gain > @card_gain { @saving - 1 } else { @saving }
}

spec fn Score.ceiling_for(self, board: Board, used: [DealId]) -> Int {
  @ceiling_at(card_gain(board.menu, board.tray.card, used))
}

spec fn Frame.is_beaten_by(self, board: Board, best: Score) -> Bool {
  opaque
  every rest: Plan {
    if @may_go_on(board, rest.deals) {
      saves_at_most(
        board,
        @node.path() + rest.deals,
        best.ceiling_for(board, @node.path() + rest.deals),
      )
    }
  }
}

proof fn sum_by_moves(
  moves: [Move],
  rest: [DealId],
  amount: fn(Move) -> Int,
  of_deal: fn(DealId) -> Int,
) {
  require every deal in rest { moves_for(moves, deal) == 1 }
  require every move in moves {
    if rest.has(move.deal) { amount(move) == of_deal(move.deal) }
  }

  claim moves.sum(move => rest.count_of(move.deal) * amount(move)) == rest.sum(of_deal)

  prove every move in moves {
    rest.count_of(move.deal) * amount(move)
      == rest.sum(deal => if move.deal == deal { amount(move) } else { 0 })
  } by {
    for_each_use(rest, move.deal, amount(move))
  }

  prove every deal in rest {
    of_deal(deal) == moves.sum(move => if move.deal == deal { amount(move) } else { 0 })
  } by {
    for_each_move(moves, deal, of_deal(deal))
  }

  sum_by_rows_or_columns(
    moves,
    rest,
    (move, deal) => if move.deal == deal { amount(move) } else { 0 },
    move => rest.count_of(move.deal) * amount(move),
    of_deal,
  )
}

proof fn for_each_use(rest: [DealId], deal: DealId, amount: Int) {
  claim rest.sum(each => if deal == each { amount } else { 0 }) == rest.count_of(deal) * amount

  if not rest.is_empty() { for_each_use(rest[..rest.size - 1], deal, amount) }
}

proof fn for_each_move(moves: [Move], deal: DealId, amount: Int) {
  claim moves.sum(move => if move.deal == deal { amount } else { 0 })
    == moves_for(moves, deal) * amount

  if not moves.is_empty() { for_each_move(moves[..moves.size - 1], deal, amount) }
}

proof fn rest_is_possible(board: Board, frame: Frame, rest: [DealId]) {
  require frame.is_sound(board), frame.may_go_on(board, rest)

  spec node = frame.node
  claim is_possible(rest, frame.moves, board.menu, node.assignment.loose_count(), node.tokens)

  menu = board.menu
  moves = frame.moves
  whole = Plan { deals: node.path() + rest }
  prove every move in moves { rest.count_of(move.deal) <= move.most_uses }

  rest_takes_loose_pieces(board, node.assignment, rest)
  sum_by_moves(moves, rest, move => move.pieces, deal => pieces_in(menu, deal))

  never_in_debt(menu, board.tray.card, whole.deals)
  prove every move in moves {
    every token, count in node.tokens {
      rest.count_of(move.deal) * spends(menu, move.deal, token)
        <= count + moves.sum(other => rest.count_of(other.deal) * earns(menu, other.deal, token))
    }
  } by {
    sum_by_moves(
      moves,
      rest,
      other => earns(menu, other.deal, token),
      deal => earns(menu, deal, token),
    )
    spending_of_one(menu, rest, move.deal, token)
  }
}

proof fn spending_of_one(menu: Menu, rest: [DealId], deal: DealId, token: Int) {
  claim rest.count_of(deal) * spends(menu, deal, token)
    <= rest.sum(each => earns(menu, each, token)) - net_earned(menu, rest, token)

  if rest.last() is some(last) { spending_of_one(menu, rest[..rest.size - 1], deal, token) }
}

spec fn gain_for(moves: [Move], deal: Int) -> Int {
  if moves.find_where(move => move.deal == deal) is some(at) { moves[at].gain } else { 0 }
}

proof fn rest_gains_at_most(board: Board, frame: Frame, rest: [DealId]) {
  require frame.is_sound(board), frame.may_go_on(board, rest)

  spec node = frame.node
  claim saves_at_most(
    board,
    node.path() + rest,
    node.assignment.saving + gain_of(rest, frame.moves),
  )

  moves = frame.moves
  used = node.path()
  saving = node.assignment.saving
  is_cheapest(board, node.assignment)
  saving_is_reached(board, node.assignment)

  gains_add_up(board, used, saving, rest, deal => gain_for(moves, deal))

  sum_by_moves(moves, rest, move => move.gain, deal => gain_for(moves, deal))
}

proof fn ceiling_holds(board: Board, frame: Frame, gain: Int, best: Score) {
  spec node = frame.node

  require frame.is_sound(board)
  require every plan: Plan {
    if is_possible(
      plan.deals,
      frame.moves,
      board.menu,
      node.assignment.loose_count(),
      node.tokens,
    ) {
      gain_of(plan.deals, frame.moves) <= gain
    }
  }

  spec ceiling = node.assignment.saving + gain
  claim frame.saves_at_most(board, ceiling)
  claim if ceiling < best.saving { frame.is_beaten_by(board, best) }

  prove every rest: Plan {
    if frame.may_go_on(board, rest.deals) {
      saves_at_most(board, node.path() + rest.deals, ceiling)
    }
  } by {
    rest_gains_at_most(board, frame, rest.deals)
    rest_is_possible(board, frame, rest.deals)
  }
}

proof fn card_ceiling_holds(board: Board, frame: Frame, gain: Int, best: Score) {
  spec node = frame.node

  require frame.is_sound(board), frame.saves_at_most(board, best.saving)
  require every plan: Plan {
    if is_possible(
      plan.deals,
      frame.moves,
      board.menu,
      node.assignment.loose_count(),
      node.tokens,
    ) {
      card_gain_by(plan.deals, frame.moves) <= gain
    }
  }

  claim if node.card_gain + gain <= best.card_gain { frame.is_beaten_by(board, best) }

  prove every rest: Plan {
    if frame.may_go_on(board, rest.deals) {
      card_gain(board.menu, board.tray.card, node.path() + rest.deals) <= node.card_gain + gain
    }
  } by {
    rest_is_possible(board, frame, rest.deals)
    sum_by_moves(
      frame.moves,
      rest.deals,
      move => move.card_gain,
      deal => card_gain_of(board.menu, board.tray.card, deal),
    )
  }
}
