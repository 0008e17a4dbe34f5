// A depth-first search over how often each deal is used. One step tries one more use of one deal.
//
// What it skips rests on one fact about assignments: as other deals are added, a deal's gain never
// grows, and a deal that didn't fit never comes to fit.
import ./assignment { Assignment, Board }
import ./menu { Deal, DealId, Menu, Token }
import ./till { Bundle }
import ./tray { Tray }

// Here a deal is a position in the list that the search was made from.
type Node { uses: List<Size>, last_deal: Size?, tokens: List<Int>, assignment: Assignment }

// One more use of a deal, and the centavos that it would save. A move that isn't open can't be made
// from this node, or has been explored, but its deal may still be used further down.
type Move { deal: Size, gain: Int, is_open: Bool }

// A node's deals are all tried, a step each, before any of the moves that they give is explored.
type Frame { node: Node, untried: List<Size>, moves: List<Move> = [] }

pub type Search {
  deals: List<Deal>,
  can_go_first: List<Bool>,
  board: Board,
  stack: List<Frame> = [],
  last_deals: Map<List<Size>, Size?> = Map(),  // for the uses of each node that has been entered
  best: Node,
}

pub fn Search.new(menu: Menu, tray: Tray, ids: [DealId]) -> Search {
  deals = ids.map(id => menu.deals[id])
  board = Board.new(menu, tray, ids)
  root = Node {
    uses: List.filled(deals.size, 0),
    last_deal: none,
    tokens: List.filled(menu.tokens.size, 0),
    assignment: Assignment.new(board),
  }

  var search = Search { deals, can_go_first: which_can_go_first(deals), board, best: root }
  search.enter(root, List.filled_by(ids.size, deal => deal))
  search.find_next_step()
  search
}

// A deal can go first if using it as soon as it's affordable never leaves another deal short of a
// token. That's so if its tokens only come from deals that spend none, since those can all be used
// ahead of the rest.
fn which_can_go_first(deals: [Deal]) -> List<Bool> {
  var traded = Set<Token>()
  for deal in deals {
    if not deal.spends.is_empty() { traded.extend(deal.earns.keys()) }
  }

  deals.map(deal => not deal.spends.any((token, _) => traded.has(token)))
}

pub fn Search.is_finished(self) -> Bool { @stack.is_empty() }

pub fn Search.step(edit self) {
  require not @is_finished()

  top = @stack.size - 1
  deal = @stack[top].untried.pop() else panic("the top frame has a deal to try")
  if @after(@stack[top].node, deal) is some(child) {
    gain = child.assignment.saving - @stack[top].node.assignment.saving
    is_open = @deals[deal].spends.all((token, count) => @stack[top].node.tokens[token] >= count)
    if gain > 0 or not @deals[deal].earns.is_empty() {
      @stack[top].moves.push(Move { deal, gain, is_open })
    }

    if is_open and child.assignment.saving > @best.assignment.saving { @best = child }
  }

  @find_next_step()
}

// This doesn't ask whether the deal is affordable, since its gain is wanted either way.
fn Search.after(self, node: Node, deal: Size) -> Node? {
  if @deals[deal].limit is some(limit) and node.uses[deal] == limit { return none }
  assignment = try node.assignment.with_use(@board, deal)
  var uses = copy node.uses, tokens = copy node.tokens
  uses[deal] += 1
  for token, count in @deals[deal].spends { tokens[token] -= count }
  for token, count in @deals[deal].earns { tokens[token] += count }
  Node { uses, last_deal: deal, tokens, assignment }
}

// Goes down and up the tree until the top frame has a deal to try, or the search is finished.
fn Search.find_next_step(edit self) {
  while not @stack.is_empty() {
    top = @stack.size - 1
    if not @stack[top].untried.is_empty() { return }
    match @stack[top].moves.find_where(move => move.is_open) {
      some(at) => @explore(top, at)
      none => _ = @stack.pop()
    }
  }
}

fn Search.explore(edit self, top: Size, at: Size) {
  deal = @stack[top].moves[at].deal
  untried = @stack[top].moves.map(move => move.deal)

  // If the deal can go first, the child covers every plan that uses it again.
  edit moves = @stack[top].moves
  if @can_go_first[deal] { _ = moves.remove(at) } else { moves[at].is_open = false }

  child = @after(@stack[top].node, deal) else panic("this move fit when it was tried")
  if not @last_deals.has(child.uses) { @enter(child, untried) }
}

fn Search.enter(edit self, take node: Node, take untried: List<Size>) {
  @last_deals[node.uses] = node.last_deal
  @stack.push(Frame { node, untried })
}

// The cheapest plan so far, in an order in which its tokens can be paid.
pub fn Search.best_bundles(self) -> List<Bundle> {
  var deals_used = List<Size>(), uses = copy @best.uses, last_deal = @best.last_deal
  while last_deal is some(deal) {
    deals_used.push(deal)
    uses[deal] -= 1
    last_deal = @last_deals.get(uses) else panic("a node's parent has been entered")
  }

  deals_used.reverse()
  @best.assignment.bundles(@board, deals_used)
}
