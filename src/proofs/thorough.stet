// The proof that the search skips nothing that could be cheaper, or as cheap with more tokens.
//
// Take a smallest plan that might save more than some ceiling, and call it a goal. While saving
// more than that would beat the best score, some frame on the stack still leads to the goal, and
// has kept every deal that the goal needs. So the stack can't be empty, and a finished search
// leaves no such goal.
part of search

spec data Goal { deals: List<DealId>, ceiling: Int }

spec fn is_plan(board: Board, deals: [DealId]) -> Bool {
  is_feasible(board, deals)
    and is_payable(board.menu, board.tray.card, deals)
    and every deal in deals { deal < board.menu.deals.size }
}

// It may save more than its ceiling, but not if it drops a use that adds no token.
spec fn Goal.is_unbeaten(self, board: Board) -> Bool {
  opaque
  is_plan(board, @deals)
    and not saves_at_most(board, @deals, @ceiling)
    and every at, deal in @deals {
      if adds_no_token(board.menu, deal) { saves_at_most(board, @deals.without(at), @ceiling) }
    }
}

spec fn Goal.would_beat(self, board: Board, best: Score) -> Bool {
  best.ceiling_for(board, @deals) <= @ceiling
}

spec fn Goal.needs(self, used: [DealId], deal: DealId) -> Bool {
  used.count_of(deal) < @deals.count_of(deal)
}

spec fn Frame.leads_to(self, board: Board, goal: Goal) -> Bool {
  leads_to(board.menu, board.tray.card, @node.path(), goal.deals)
}

// Each deal that the goal needs is untried or a move, and any move that leads to it is open.
spec fn Frame.keeps(self, board: Board, goal: Goal) -> Bool {
  opaque
  every deal in goal.deals {
    if goal.needs(@node.path(), deal) { @untried.count_of(deal) + moves_for(@moves, deal) == 1 }
  }
    and every move in @moves {
      move.is_open
        or not leads_to(board.menu, board.tray.card, @node.path() + [move.deal], goal.deals)
    }
}

// The frame at `lead` is the deepest node that has been entered on the way to the goal.
spec fn is_lead(
  board: Board,
  stack: [Frame],
  arrivals: Map<Uses, Arrival>,
  goal: Goal,
  lead: Int,
) -> Bool {
  0 <= lead < stack.size
    and stack[lead].leads_to(board, goal)
    and stack[lead].keeps(board, goal)
    and every at in lead + 1..stack.size { not stack[at].leads_to(board, goal) }
    and every _, arrival in arrivals {
      arrival.path.size <= stack[lead].node.path().size
        or not leads_to(board.menu, board.tray.card, arrival.path, goal.deals)
    }
}

spec fn pursues(board: Board, stack: [Frame], arrivals: Map<Uses, Arrival>, goal: Goal) -> Bool {
  any lead in 0..stack.size { is_lead(board, stack, arrivals, goal, lead) }
}

spec fn is_thorough(
  board: Board,
  stack: [Frame],
  arrivals: Map<Uses, Arrival>,
  best: Score,
) -> Bool {
  opaque
  every goal: Goal {
    if goal.is_unbeaten(board) and goal.would_beat(board, best) {
      pursues(board, stack, arrivals, goal)
    }
  }
}

// The best score is at least the node's, and that of each of its open moves.
spec fn Frame.is_counted_in(self, best: Score) -> Bool {
  not @node.score().beats(best) and every move in @moves {
    if move.is_open {
      @node.assignment.saving + move.gain <= best.ceiling_at(@node.card_gain + move.card_gain)
    }
  }
}

// Starting.

proof fn root_is_thorough(board: Board, stack: [Frame], arrivals: Map<Uses, Arrival>) {
  require stack.size == 1, stack[0].node.path().is_empty(), stack[0].moves.is_empty()
  require stack[0].untried.size == board.menu.deals.size,
    every at, deal in stack[0].untried { deal == at }
  require every _, arrival in arrivals { arrival.path.is_empty() }

  claim is_thorough(board, stack, arrivals, no_score)

  prove every goal: Goal {
    if goal.is_unbeaten(board) { pursues(board, stack, arrivals, goal) }
  } by {
    first_step(board.menu, board.tray.card, goal.deals)
    prove every deal in goal.deals { stack[0].untried.count_of(deal) == 1 } by {
      listed_once(stack[0].untried, deal)
    }
  }
}

proof fn listed_once(deals: [DealId], deal: DealId) {
  require every at, each in deals { each == at }

  claim deals.count_of(deal) == if deal < deals.size { 1 } else { 0 }

  if not deals.is_empty() { listed_once(deals[..deals.size - 1], deal) }
}

// Trying a deal.

// No goal that has these uses has another of the deal.
spec fn is_needless(board: Board, used: [DealId], deal: DealId) -> Bool {
  opaque
  every goal: Goal {
    if goal.is_unbeaten(board) and includes(goal.deals, used) { not goal.needs(used, deal) }
  }
}

proof fn no_room_no_need(board: Board, used: [DealId], deal: DealId) {
  claim is_feasible(board, used + [deal]) or is_needless(board, used, deal)

  prove every goal: Goal {
    if goal.is_unbeaten(board) and includes(goal.deals, used) and goal.needs(used, deal) {
      is_feasible(board, used + [deal])
    }
  } by {
    fewer_are_feasible(board, used + [deal], goal.deals)
  }
}

proof fn fewer_are_feasible(board: Board, used: [DealId], more: [DealId]) {
  require includes(more, used), is_feasible(board, more)

  claim is_feasible(board, used)

  fewer_uses_fit(board, used, more)
}

proof fn no_gain_no_need(board: Board, node: Node, move: Move) {
  require node.is_sound(board), node.has_measured(board, move)
  require move.gain <= 0, adds_no_token(board.menu, move.deal)

  claim is_needless(board, node.path(), move.deal)

  used = node.path()
  saving_is_reached(board, node.assignment)
  prove every goal: Goal {
    if goal.is_unbeaten(board) and includes(goal.deals, used) { not goal.needs(used, move.deal) }
  } by {
    if goal.needs(used, move.deal) and goal.deals.find(move.deal) is some(at) {
      fewer = goal.deals.without(at)
      gain_never_grows(
        board, used, node.assignment.saving, move.deal, move.gain, fewer, goal.ceiling,
      )
      ceiling_carries_over(
        board,
        fewer + [move.deal],
        goal.deals,
        goal.ceiling + move.gain,
        goal.ceiling,
      )
    }
  }
}

// `moves` are the frame's, and one more for the deal, which is open if it's affordable.
spec fn are_added(board: Board, frame: Frame, moves: [Move], deal: DealId) -> Bool {
  opaque
  every each: DealId {
    moves_for(moves, each) == moves_for(frame.moves, each) + if each == deal { 1 } else { 0 }
  }
    and every move in moves {
      frame.moves.has(move)
        or move.is_open
        or not is_payable_next(board.menu, board.tray.card, frame.node.path(), move.deal)
    }
}

proof fn move_is_added(board: Board, frame: Frame, moves: [Move], move: Move) {
  require is_permutation(moves, frame.moves + [move]),
    move.is_open == is_payable_next(board.menu, board.tray.card, frame.node.path(), move.deal)

  claim are_added(board, frame, moves, move.deal)
}

// The two stacks only differ in what the top frame has left to do.
spec fn has_same_nodes(before: [Frame], after: [Frame]) -> Bool {
  before.size == after.size > 0
    and every at in 0..before.size - 1 { identical(before[at], after[at]) }
    and identical(before[before.size - 1].node, after[before.size - 1].node)
}

proof fn trying_is_thorough(
  board: Board,
  before: [Frame],
  after: [Frame],
  arrivals: Map<Uses, Arrival>,
  deal: DealId,
  old_best: Score,
  best: Score,
) {
  require is_thorough(board, before, arrivals, old_best),
    not old_best.beats(best),
    has_same_nodes(before, after)

  spec was = before[before.size - 1]
  spec now = after[before.size - 1]

  require was.untried == now.untried + [deal]
  require are_added(board, was, now.moves, deal)
    or (now.moves == was.moves and is_needless(board, was.node.path(), deal))

  claim is_thorough(board, after, arrivals, best)

  prove every goal: Goal {
    every lead in 0..before.size {
      if goal.is_unbeaten(board) and is_lead(board, before, arrivals, goal, lead) {
        is_lead(board, after, arrivals, goal, lead)
      }
    }
  } by {
    if lead == before.size - 1 {
      prove every move in now.moves {
        move.is_open
          or not leads_to(board.menu, board.tray.card, now.node.path() + [move.deal], goal.deals)
      }
    }
  }
}

// Leaving a node.

proof fn leaving_is_thorough(
  board: Board,
  stack: [Frame],
  arrivals: Map<Uses, Arrival>,
  best: Score,
) {
  require is_thorough(board, stack, arrivals, best), stack.size > 0

  spec top = stack[stack.size - 1]

  require top.is_sound(board), top.is_counted_in(best), top.untried.is_empty()
  require top.moves.all(move => not move.is_open) or top.is_beaten_by(board, best)

  claim is_thorough(board, stack[..stack.size - 1], arrivals, best)

  prove every goal: Goal {
    every lead in 0..stack.size {
      if goal.is_unbeaten(board)
          and goal.would_beat(board, best)
          and is_lead(board, stack, arrivals, goal, lead) {
        is_lead(board, stack[..stack.size - 1], arrivals, goal, lead)
      }
    }
  } by {
    if lead == stack.size - 1 {
      lead_has_open_move(board, top, goal, best)
      lead_is_hopeful(board, top, goal, best)
    }
  }
}

proof fn lead_has_open_move(board: Board, frame: Frame, goal: Goal, best: Score) {
  require frame.is_sound(board), frame.is_counted_in(best), frame.untried.is_empty()
  require goal.is_unbeaten(board),
    goal.would_beat(board, best),
    frame.leads_to(board, goal),
    frame.keeps(board, goal)

  claim frame.moves.any(move => move.is_open)

  used = frame.node.path()
  next_step(board.menu, board.tray.card, used, goal.deals)
  if is_permutation(used, goal.deals) {
    is_cheapest(board, frame.node.assignment)
    ceiling_carries_over(board, used, goal.deals, frame.node.assignment.saving, goal.ceiling)
  }

  prove every deal in goal.deals {
    if leads_to(board.menu, board.tray.card, used + [deal], goal.deals) {
      frame.moves.any(move => move.is_open)
    }
  } by {
    step_back(board.menu, board.tray.card, used, deal, goal.deals)
    prove moves_for(frame.moves, deal) == 1
    prove frame.moves.any(move => move.deal == deal)
  }
}

proof fn lead_is_hopeful(board: Board, frame: Frame, goal: Goal, best: Score) {
  require frame.untried.is_empty(), goal.is_unbeaten(board), goal.would_beat(board, best)
  require frame.leads_to(board, goal), frame.keeps(board, goal)

  claim not frame.is_beaten_by(board, best)

  used = frame.node.path()
  prove every rest: Plan {
    if is_permutation(used + rest.deals, goal.deals)
        and is_payable(board.menu, board.tray.card, used + rest.deals) {
      not frame.is_beaten_by(board, best)
    }
  } by {
    fewer_are_feasible(board, used + rest.deals, goal.deals)
    prove every deal in rest.deals { moves_for(frame.moves, deal) == 1 } by {
      permutation_count_of(used + rest.deals, goal.deals, deal)
    }

    ceiling = best.ceiling_for(board, used + rest.deals)
    if saves_at_most(board, used + rest.deals, ceiling) {
      ceiling_carries_over(board, used + rest.deals, goal.deals, ceiling, goal.ceiling)
    }
  }
}

// Exploring a move.

proof fn child_is_as_measured(board: Board, frame: Frame, at: Int, child: Node) {
  require frame.is_sound(board), 0 <= at < frame.moves.size, frame.moves[at].is_open

  spec move = frame.moves[at]

  require child.is_sound(board), child.path() == frame.node.path() + [move.deal]

  claim is_payable(board.menu, board.tray.card, child.path())
  claim child.assignment.saving <= frame.node.assignment.saving + move.gain
  claim child.card_gain == frame.node.card_gain + move.card_gain

  saving_is_reached(board, child.assignment)
}

// The frame still keeps each goal that one more use of the deal doesn't lead to.
spec fn keeps_others(board: Board, was: Frame, now: Frame, deal: DealId) -> Bool {
  opaque
  every goal: Goal {
    if was.leads_to(board, goal)
        and was.keeps(board, goal)
        and not leads_to(board.menu, board.tray.card, was.node.path() + [deal], goal.deals) {
      now.keeps(board, goal)
    }
  }
}

proof fn move_is_closed(board: Board, was: Frame, now: Frame, at: Int) {
  require was.is_sound(board), 0 <= at < was.moves.size, was.moves[at].is_open
  require identical(now.node, was.node), now.untried == was.untried

  spec move = was.moves[at]

  require now.moves == was.moves.with_item_at(at, Move { ..move, is_open: false })
    or (now.moves == was.moves.without(at) and need_not_wait(board.menu, move.deal))

  claim keeps_others(board, was, now, move.deal) and now.is_sound(board)

  used = was.node.path()
  prove every goal: Goal {
    if was.leads_to(board, goal)
        and was.keeps(board, goal)
        and not leads_to(board.menu, board.tray.card, used + [move.deal], goal.deals) {
      now.keeps(board, goal)
    }
  } by {
    if need_not_wait(board.menu, move.deal) and goal.needs(used, move.deal) {
      without_waiting(board.menu, board.tray.card, used, move.deal, goal.deals)
    }
  }
}

proof fn revisiting_is_thorough(
  board: Board,
  before: [Frame],
  after: [Frame],
  arrivals: Map<Uses, Arrival>,
  deal: DealId,
  uses: Uses,
  best: Score,
) {
  require is_thorough(board, before, arrivals, best), has_same_nodes(before, after)

  spec was = before[before.size - 1]
  spec path = was.node.path() + [deal]

  require keeps_others(board, was, after[before.size - 1], deal)
  require uses.are_those_of(path), arrivals.has(uses), arrivals[uses].is_sound(board, uses)

  claim is_thorough(board, after, arrivals, best)

  earlier = arrivals[uses].path
  prove every goal: Goal {
    every lead in 0..before.size {
      if is_lead(board, before, arrivals, goal, lead) {
        is_lead(board, after, arrivals, goal, lead)
      }
    }
  } by {
    if lead == before.size - 1 and leads_to(board.menu, board.tray.card, path, goal.deals) {
      same_lead(board.menu, board.tray.card, path, earlier, goal.deals)
    }
  }
}

proof fn entering_is_thorough(
  board: Board,
  before: [Frame],
  closed: [Frame],
  child: Frame,
  earlier: Map<Uses, Arrival>,
  arrivals: Map<Uses, Arrival>,
  deal: DealId,
  best: Score,
) {
  require is_thorough(board, before, earlier, best), has_same_nodes(before, closed)

  spec was = before[before.size - 1]
  spec path = was.node.path() + [deal]

  require keeps_others(board, was, closed[before.size - 1], deal), was.untried.is_empty()
  require child.node.path() == path,
    child.moves.is_empty(),
    child.untried == was.moves.map(move => move.deal)
  require every uses, arrival in arrivals {
    arrival.path == path or (earlier.get(uses) is some(known) and known.path == arrival.path)
  }

  claim is_thorough(board, closed + [child], arrivals, best)

  after = closed + [child]
  prove every goal: Goal {
    every lead in 0..before.size {
      if is_lead(board, before, earlier, goal, lead) { pursues(board, after, arrivals, goal) }
    }
  } by {
    if leads_to(board.menu, board.tray.card, path, goal.deals) {
      step_back(board.menu, board.tray.card, was.node.path(), deal, goal.deals)
      prove lead == before.size - 1
      prove every each in goal.deals { child.untried.count_of(each) == moves_for(was.moves, each) }
      prove child.keeps(board, goal)
    }
  }
}

// Finishing.

proof fn all_are_beaten(board: Board, arrivals: Map<Uses, Arrival>, best: Score, deals: [DealId]) {
  require is_thorough(board, [], arrivals, best), is_plan(board, deals)

  spec ceiling = best.ceiling_for(board, deals)
  claim saves_at_most(board, deals, ceiling)

  decreases deals.size

  prove every at, deal in deals {
    if adds_no_token(board.menu, deal) { saves_at_most(board, deals.without(at), ceiling) }
  } by {
    payable_without(board.menu, board.tray.card, deals, at)
    fewer_are_feasible(board, deals.without(at), deals)
    all_are_beaten(board, arrivals, best, deals.without(at))

    // Leaving it out takes nothing off the card, so the shorter plan's ceiling is no higher.
    prove best.ceiling_for(board, deals.without(at)) <= ceiling
  }

  // If it weren't beaten, it would be a goal, and the empty stack would have a frame for it.
  prove not Goal { deals, ceiling }.is_unbeaten(board)
}
