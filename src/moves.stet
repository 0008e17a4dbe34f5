// What the search could do next, and a ceiling on what that could save.
import ./menu { Deal, DealId }

// One more use of a deal. A move that isn't open can't be made from this node, or has been
// explored, but its deal may still be used further down.
pub data Move {
  deal: DealId,
  gain: Int,  // centavos saved, which no later use of the deal can exceed
  pieces: Int,
  most_uses: Int,
  is_open: Bool,
}

// Compares what two moves gain for each piece that they take.
pub fn pays_better(a: Move, b: Move) -> Bool { i128(a.gain) * b.pieces > i128(b.gain) * a.pieces }

// No plan that's made of these moves gains more than this. It fills the loose pieces with the best
// paying moves, which have to come first, as if any piece suited any deal and the last use could be
// a part of one.
pub fn most_to_gain(moves: [Move], deals: [Deal], loose_pieces: Int, held: [Int]) -> Int {
  var supply = copy held
  for move in moves {
    for token, count in deals[move.deal].earns { supply[token] += move.most_uses * count }
  }

  var gain = 0, pieces_left = loose_pieces
  for move in moves {
    if move.gain <= 0 { break }
    var uses = move.most_uses
    for token, count in deals[move.deal].spends { uses = min(uses, supply[token] / count) }
    pieces = min(uses * move.pieces, pieces_left)
    gain += move.gain.mul_div(pieces, move.pieces, :down) else panic("a tray's price fits an Int")
    pieces_left -= pieces
  }

  gain
}
