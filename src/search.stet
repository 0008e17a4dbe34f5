// A depth-first search over how often each deal is used. One step tries one more use of one deal.
//
// What it skips rests on one fact about assignments: as other deals are added, a deal's gain never
// grows, and a deal that didn't fit never comes to fit.
import ./assignment { Assignment, Board }
import ./menu { Deal, DealId, Menu }
import ./till { Bundle }
import ./tray { Tray }

// Here a deal is a position in the list that the search was made from.
type Node { uses: List<Size>, assignment: Assignment }

// One more use of a deal, and the centavos that it would save.
type Move { deal: Size, gain: Int }

// A node's deals are all tried, a step each, before any of the moves that they give is explored.
type Frame { node: Node, untried: List<Size>, moves: List<Move> = [] }

pub type Search { deals: List<Deal>, board: Board, stack: List<Frame>, best: Node }

pub fn Search.new(menu: Menu, tray: Tray, deals: [DealId]) -> Search {
  board = Board.new(menu, tray, deals)
  root = Node { uses: List.filled(deals.size, 0), assignment: Assignment.new(board) }
  frame = Frame { node: root, untried: List.filled_by(deals.size, deal => deal) }
  var search = Search { deals: deals.map(id => menu.deals[id]), board, stack: [frame], best: root }
  search.find_next_step()
  search
}

pub fn Search.is_finished(self) -> Bool { @stack.is_empty() }

pub fn Search.step(edit self) {
  require not @is_finished()

  top = @stack.size - 1
  deal = @stack[top].untried.pop() else panic("the top frame has a deal to try")
  if @after(@stack[top].node, deal) is some(child) {
    gain = child.assignment.saving - @stack[top].node.assignment.saving
    if gain > 0 { @stack[top].moves.push(Move { deal, gain }) }
    if child.assignment.saving > @best.assignment.saving { @best = child }
  }

  @find_next_step()
}

fn Search.after(self, node: Node, deal: Size) -> Node? {
  if @deals[deal].limit is some(limit) and node.uses[deal] == limit { return none }
  assignment = try node.assignment.with_use(@board, deal)
  var uses = copy node.uses
  uses[deal] += 1
  Node { uses, assignment }
}

// Goes down and up the tree until the top frame has a deal to try, or the search is finished.
fn Search.find_next_step(edit self) {
  while not @stack.is_empty() {
    top = @stack.size - 1
    if not @stack[top].untried.is_empty() { return }
    if @stack[top].moves.is_empty() { _ = @stack.pop() } else { @explore_next_move(top) }
  }
}

fn Search.explore_next_move(edit self, top: Size) {
  untried = @stack[top].moves.map(move => move.deal)

  // The child covers every plan that uses this deal again, so the other moves leave it out.
  move = @stack[top].moves.remove(0)
  child = @after(@stack[top].node, move.deal) else panic("this move fit when it was tried")
  @stack.push(Frame { node: child, untried })
}

// The cheapest plan so far. It's only replaced by one that's strictly cheaper.
pub fn Search.best_bundles(self) -> List<Bundle> {
  var deals_used = List<Size>()
  for deal, times in @best.uses { deals_used.grow_by(times, deal) }
  @best.assignment.bundles(@board, deals_used)
}
