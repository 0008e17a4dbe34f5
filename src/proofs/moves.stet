// Terms and lemmas for the proof of the ceiling on a branch's gain.
part of moves

spec fn most_earned(moves: [Move], menu: Menu, token: Int) -> Int {
  moves.sum(move => move.most_uses * earns(menu, move.deal, token))
}

proof fn tokens_suffice(
  plan: [DealId],
  moves: [Move],
  menu: Menu,
  loose_pieces: Int,
  held: [Int],
  move: Move,
) {
  require is_possible(plan, moves, menu, loose_pieces, held), moves.has(move)

  claim every token, count in held {
    plan.count_of(move.deal) * spends(menu, move.deal, token)
      <= count + most_earned(moves, menu, token)
  } by {
    sum_le(
      moves,
      other => plan.count_of(other.deal) * earns(menu, other.deal, token),
      other => other.most_uses * earns(menu, other.deal, token),
    )
  }
}

// The ceiling has gained `gain` from `pieces` with the first `done` moves. Either that's above all
// of the plan's gain, or the plan is behind so far, and no later move pays well enough to catch up.
spec fn is_outdone(plan: [DealId], moves: [Move], done: Int, gain: Int, pieces: Int) -> Bool {
  if not (0 <= done <= moves.size) { return false }
  lead = gain - gain_of(plan, moves[..done])
  extra = pieces - pieces_of(plan, moves[..done])
  gain_of(plan, moves) <= gain
    or (lead >= 0 and every later in done..moves.size {
      lead * moves[later].pieces >= extra * moves[later].gain
    })
}

proof fn whole_uses(plan: [DealId], moves: [Move], at: Int, gain: Int, pieces: Int, uses: Int) {
  require are_ranked(moves), 0 <= at < moves.size, is_outdone(plan, moves, at, gain, pieces)

  spec move = moves[at]

  require move.gain > 0, plan.count_of(move.deal) <= uses

  claim is_outdone(plan, moves, at + 1, gain + uses * move.gain, pieces + uses * move.pieces)

  spare = uses - plan.count_of(move.deal)
  prove every later in at + 1..moves.size {
    spare * move.gain * moves[later].pieces >= spare * move.pieces * moves[later].gain
  }
}

proof fn last_pieces(
  plan: [DealId],
  moves: [Move],
  at: Int,
  gain: Int,
  pieces: Int,
  left: Int,
  more: Int,
) {
  require are_ranked(moves), 0 <= at < moves.size, is_outdone(plan, moves, at, gain, pieces)

  spec move = moves[at]

  require move.gain > 0, pieces_of(plan, moves) <= pieces + left
  require more >= 0, move.gain * left < (more + 1) * move.pieces

  claim gain_of(plan, moves) <= gain + more

  if gain_of(plan, moves) > gain {
    extra = pieces - pieces_of(plan, moves[..at])
    rest = moves[at..]
    rest_pays_less(plan, rest, move)
    prove pieces_of(plan, rest) <= extra + left
  }
}

proof fn rest_pays_less(plan: [DealId], rest: [Move], move: Move) {
  require every later in rest { pays_at_least(move, later) }

  claim gain_of(plan, rest) * move.pieces <= move.gain * pieces_of(plan, rest)

  if rest.last() is some(last) { rest_pays_less(plan, rest[..rest.size - 1], move) }
}

proof fn rest_gains_nothing(plan: [DealId], moves: [Move], at: Int, gain: Int, pieces: Int) {
  require are_ranked(moves), 0 <= at < moves.size, is_outdone(plan, moves, at, gain, pieces)
  require moves[at].gain <= 0

  claim gain_of(plan, moves) <= gain

  prove every later in moves[at..] { later.gain <= 0 } by { prove pays_at_least(moves[at], later) }
}

proof fn possible_in_tokens(
  plan: [DealId],
  moves: [Move],
  for_card: [Move],
  menu: Menu,
  loose_pieces: Int,
  held: [Int],
) {
  require is_permutation(for_card, moves.map(paid_in_tokens))
  require is_possible(plan, moves, menu, loose_pieces, held)

  claim is_possible(plan, for_card, menu, loose_pieces, held)
  claim gain_of(plan, for_card) == card_gain_by(plan, moves)

  paid = moves.map(paid_in_tokens)
  prove every token in 0..held.size {
    for_card.sum(move => plan.count_of(move.deal) * earns(menu, move.deal, token))
      == moves.sum(move => plan.count_of(move.deal) * earns(menu, move.deal, token))
  } by {
    permutation_sum(
      for_card,
      paid,
      move => plan.count_of(move.deal) * earns(menu, move.deal, token),
    )
  }
}
