// A depth-first search over how often each deal is used. One step tries one more use of one deal.
//
// What it skips rests on one fact about assignments: as other deals are added, a deal's gain never
// grows, and a deal that didn't fit never comes to fit.
import ./assignment { Assignment }
import ./board { Board }
import ./menu { Deal, DealId, Menu, Token }
import ./moves { Move, most_to_gain, pays_better }
import ./till { Bundle }
import ./tray { Tray }
import ./uses { Uses }

type Node { uses: Uses, last_deal: DealId?, tokens: List<Int>, assignment: Assignment }

// A node's deals are all tried, a step each, before any of the moves that they give is explored.
// The moves are kept with the best paying first.
type Frame { node: Node, untried: List<DealId>, moves: List<Move> = [] }

pub type Search {
  deals: List<Deal>,
  can_go_first: List<Bool>,
  board: Board,
  stack: List<Frame> = [],
  last_deals: Map<Uses, DealId?> = Map(),  // for the uses of each node that has been entered
  best: Node,
}
  claim every frame in @stack { frame.node.assignment.is_sound(@board) }

pub fn Search.new(menu: Menu, tray: Tray) -> Search {
  deals = menu.deals
  board = Board.new(menu, tray)
  root = Node {
    uses: Uses(),
    last_deal: none,
    tokens: List.filled(menu.tokens.size, 0),
    assignment: Assignment.new(board),
  }

  var search = Search { deals, can_go_first: which_can_go_first(deals), board, best: root }
  search.enter(root, List.filled_by(deals.size, deal => deal))
  search.find_next_step()
  search
}

// A deal can go first if using it as soon as it's affordable never leaves another deal short of a
// token. That's so if its tokens only come from deals that spend none, since those can all be used
// ahead of the rest.
fn which_can_go_first(deals: [Deal]) -> List<Bool> {
  var traded = Set<Token>()
  for deal in deals {
    if not deal.spends.is_empty() { traded.extend(deal.earns.keys()) }
  }

  deals.map(deal => not deal.spends.any((token, _) => traded.has(token)))
}

pub fn Search.is_finished(self) -> Bool { @stack.is_empty() }

pub fn Search.step(edit self) {
  require not @is_finished()

  top = @stack.size - 1
  deal = @stack[top].untried.pop() else panic("the top frame has a deal to try")
  if @after(@stack[top].node, deal) is some(child) {
    move = @move_to(child, @stack[top].node, deal)
    if move.gain > 0 or not @deals[deal].earns.is_empty() {
      edit moves = @stack[top].moves
      moves.insert(moves.partition_point(other => pays_better(other, move)), move)
    }

    if move.is_open and child.assignment.saving > @best.assignment.saving { @best = child }
  }

  @find_next_step()
}

// This doesn't ask whether the deal is affordable, since its gain is wanted either way.
fn Search.after(self, node: Node, deal: DealId) -> Node? {
  proved require node.assignment.is_sound(@board)

  if @deals[deal].limit is some(limit) and node.uses.times(deal) == limit { return none }
  assignment = try node.assignment.with_use(@board, deal)
  var uses = copy node.uses, tokens = copy node.tokens
  uses.add(deal)
  for token, count in @deals[deal].spends { tokens[token] -= count }
  for token, count in @deals[deal].earns { tokens[token] += count }
  Node { uses, last_deal: deal, tokens, assignment }
}

fn Search.move_to(self, child: Node, parent: Node, deal: DealId) -> Move {
  var most_uses = parent.assignment.room_for(@board, deal)
  if @deals[deal].limit is some(limit) {
    most_uses = min(most_uses, limit - parent.uses.times(deal))
  }

  Move {
    deal,
    gain: child.assignment.saving - parent.assignment.saving,
    pieces: @deals[deal].slots.sum(slot => slot.count),
    most_uses,
    is_open: @deals[deal].spends.all((token, count) => parent.tokens[token] >= count),
  }
}

// Goes down and up the tree until the top frame has a deal to try, or the search is finished.
fn Search.find_next_step(edit self) {
  while not @stack.is_empty() {
    top = @stack.size - 1
    if not @stack[top].untried.is_empty() { return }
    match @stack[top].moves.find_where(move => move.is_open) {
      some(at) if @may_beat_best(@stack[top]) => @explore(top, at)
      else => _ = @stack.pop()
    }
  }
}

fn Search.may_beat_best(self, frame: Frame) -> Bool {
  node = frame.node
  gain = most_to_gain(frame.moves, @deals, node.assignment.loose_pieces(), node.tokens)
  node.assignment.saving + gain > @best.assignment.saving
}

fn Search.explore(edit self, top: Size, at: Size) {
  deal = @stack[top].moves[at].deal
  untried = @stack[top].moves.map(move => move.deal)

  // If the deal can go first, the child covers every plan that uses it again.
  edit moves = @stack[top].moves
  if @can_go_first[deal] { _ = moves.remove(at) } else { moves[at].is_open = false }

  child = @after(@stack[top].node, deal) else panic("this move fit when it was tried")
  if not @last_deals.has(child.uses) { @enter(child, untried) }
}

fn Search.enter(edit self, take node: Node, take untried: List<DealId>) {
  proved require node.assignment.is_sound(@board)

  @last_deals[node.uses] = node.last_deal
  @stack.push(Frame { node, untried })
}

// The cheapest plan so far, in an order in which its tokens can be paid.
pub fn Search.best_bundles(self) -> List<Bundle> {
  var deals_used = List<DealId>(), uses = copy @best.uses, last_deal = @best.last_deal
  while last_deal is some(deal) {
    deals_used.push(deal)
    uses.remove(deal)
    last_deal = @last_deals.get(uses) else panic("a node's parent has been entered")
  }

  deals_used.reverse()
  @best.assignment.bundles(@board, deals_used)
}
