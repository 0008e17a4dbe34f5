// What the search could do next, and a ceiling on what that could save.
part proofs/moves

import ./menu { Deal, DealId, Menu }
import ./sequence { Plan }
import ./spending { add_tokens, earns, spends }

// One more use of a deal. A move that isn't open can't be made from this node, or has been
// explored, but its deal may still be used further down.
pub data Move {
  deal: DealId,
  gain: Int,       // centavos saved, which no later use of the deal can exceed
  card_gain: Int,  // kept tokens that it earns, less those that it spends
  pieces: Int,
  most_uses: Int,
  is_open: Bool,
}

// Compares what two moves gain for each piece that they take, first in centavos and then in tokens.
fn pays_better(a: Move, b: Move) -> Bool {
  lead = i128(a.gain) * b.pieces - i128(b.gain) * a.pieces
  lead > 0 or (lead == 0 and i128(a.card_gain) * b.pieces > i128(b.card_gain) * a.pieces)
}

// The best paying come first.
pub spec fn are_ranked(moves: [Move]) -> Bool {
  every at, move in moves {
    move.pieces > 0
      and move.most_uses >= 0
      and every earlier in 0..at { pays_at_least(moves[earlier], move) }
  }
}

spec fn pays_at_least(a: Move, b: Move) -> Bool { a.gain * b.pieces >= b.gain * a.pieces }

pub fn insert_by_pay(edit moves: List<Move>, move: Move) {
  proved require are_ranked(moves) and move.pieces > 0 and move.most_uses >= 0

  claim are_ranked(moves) and is_permutation(moves, old moves + [move])

  at = moves.partition_point(other => pays_better(other, move))

  moves.insert(at, move)
}

// The plan keeps to each move's most uses, to the loose pieces, and to the tokens that it could
// have.
pub spec fn is_possible(
  plan: [DealId],
  moves: [Move],
  menu: Menu,
  loose_pieces: Int,
  held: [Int],
) -> Bool {
  pieces_of(plan, moves) <= loose_pieces and every move in moves {
    plan.count_of(move.deal) <= move.most_uses and every token, count in held {
      plan.count_of(move.deal) * spends(menu, move.deal, token)
        <= count + moves.sum(other => plan.count_of(other.deal) * earns(menu, other.deal, token))
    }
  }
}

pub spec fn pieces_of(plan: [DealId], moves: [Move]) -> Int {
  moves.sum(move => plan.count_of(move.deal) * move.pieces)
}

pub spec fn gain_of(plan: [DealId], moves: [Move]) -> Int {
  moves.sum(move => plan.count_of(move.deal) * move.gain)
}

pub spec fn card_gain_by(plan: [DealId], moves: [Move]) -> Int {
  moves.sum(move => plan.count_of(move.deal) * move.card_gain)
}

// No plan that's made of these moves gains more than this. It fills the loose pieces with the best
// paying moves, as if any piece suited any deal and the last use could be a part of one.
pub fn most_to_gain(
  moves: [Move],
  menu: ProofOnly<Menu>,
  deals: [Deal],
  loose_pieces: Int,
  held: [Int],
) -> Int {
  proved require identical(deals, menu.deals[..]) and held.size == menu.tokens.size
  proved require are_ranked(moves) and loose_pieces >= 0 and every count in held { count >= 0 }

  claim every plan: Plan {
    if is_possible(plan.deals, moves, menu, loose_pieces, held) {
      gain_of(plan.deals, moves) <= result
    }
  }

  supply = most_tokens(moves, menu, deals, held)
  var gain = 0, pieces_left = loose_pieces
  for at, move in moves {
    invariant pieces_left >= 0
    invariant every plan: Plan {
      if is_possible(plan.deals, moves, menu, loose_pieces, held) {
        is_outdone(plan.deals, moves, at, gain, loose_pieces - pieces_left)
      }
    }

    if move.gain <= 0 {
      prove every plan: Plan {
        if is_possible(plan.deals, moves, menu, loose_pieces, held) {
          gain_of(plan.deals, moves) <= gain
        }
      } by {
        rest_gains_nothing(plan.deals, moves, at, gain, loose_pieces - pieces_left)
      }

      break
    }

    uses = most_affordable(move, deals[move.deal], supply)
    pieces = min(uses * move.pieces, pieces_left)
    more = move.gain.mul_div(pieces, move.pieces, :down) else panic("a tray's price fits an Int")
    prove more >= 0 and more * move.pieces <= move.gain * pieces < (more + 1) * move.pieces
    prove every plan: Plan {
      if is_possible(plan.deals, moves, menu, loose_pieces, held) {
        is_outdone(plan.deals, moves, at + 1, gain + more, loose_pieces - pieces_left + pieces)
      }
    } by {
      tokens_suffice(plan.deals, moves, menu, loose_pieces, held, move)
      if pieces == uses * move.pieces {
        prove more == uses * move.gain
        whole_uses(plan.deals, moves, at, gain, loose_pieces - pieces_left, uses)
      } else {
        last_pieces(plan.deals, moves, at, gain, loose_pieces - pieces_left, pieces_left, more)
      }
    }

    gain += more
    pieces_left -= pieces
  }

  gain
}

// The same ceiling, on what the card gains.
pub fn most_for_card(
  moves: [Move],
  menu: ProofOnly<Menu>,
  deals: [Deal],
  loose_pieces: Int,
  held: [Int],
) -> Int {
  proved require identical(deals, menu.deals[..]) and held.size == menu.tokens.size
  proved require are_ranked(moves) and loose_pieces >= 0 and every count in held { count >= 0 }

  claim every plan: Plan {
    if is_possible(plan.deals, moves, menu, loose_pieces, held) {
      card_gain_by(plan.deals, moves) <= result
    }
  }

  if moves.all(move => move.card_gain <= 0) { return 0 }

  var for_card = List<Move>()
  for at, move in moves {
    invariant are_ranked(for_card) and is_permutation(for_card, moves[..at].map(paid_in_tokens))

    insert_by_pay(edit for_card, paid_in_tokens(move))
  }

  prove every plan: Plan {
    if is_possible(plan.deals, moves, menu, loose_pieces, held) {
      is_possible(plan.deals, for_card, menu, loose_pieces, held)
        and gain_of(plan.deals, for_card) == card_gain_by(plan.deals, moves)
    }
  } by {
    possible_in_tokens(plan.deals, moves, for_card, menu, loose_pieces, held)
  }

  most_to_gain(for_card, menu, deals, loose_pieces, held)
}

fn paid_in_tokens(move: Move) -> Move { Move { ..move, gain: move.card_gain } }

// The tokens that there would be if every move were made as often as it can be, and spent none.
fn most_tokens(moves: [Move], menu: ProofOnly<Menu>, deals: [Deal], held: [Int]) -> List<Int> {
  proved require identical(deals, menu.deals[..]) and held.size == menu.tokens.size
  proved require are_ranked(moves)

  claim result.size == held.size and every token, count in result {
    count == held[token] + most_earned(moves, menu, token) >= held[token]
  }

  var supply = copy held
  for move in moves {
    add_tokens(edit supply, deals[move.deal].earns, move.most_uses)
  }

  supply
}

fn most_affordable(move: Move, deal: Deal, supply: [Int]) -> Int {
  proved require move.most_uses >= 0 and every count in supply { count >= 0 }

  claim result >= 0
  claim result == move.most_uses
    or any token, count in supply { (result + 1) * (deal.spends.get(token) else 0) > count }

  var uses = move.most_uses
  for token, count in deal.spends { uses = min(uses, supply[token] / count) }

  uses
}
