// A depth-first search over how often each deal is used. One step tries one more use of one deal.
//
// What it skips rests on one fact about assignments: as other deals are added, a deal's gain never
// grows, and a deal that didn't fit never comes to fit. proofs/thorough.stet has the whole
// argument.
part proofs/search, proofs/branches, proofs/thorough

import ./assignment { Assignment, is_cheapest, rest_takes_loose_pieces, saving_is_reached }
import ./board { Board }
import ./menu { Deal, DealId, Menu, Token, pieces_in }
import ./moves {
  Move, are_ranked, card_gain_by, gain_of, insert_by_pay, is_possible, most_for_card, most_to_gain,
  pieces_of,
}
import ./proposal { Proposal, does_no_better }
import ./sequence {
  Plan, adds_no_token, card_gain, card_gain_of, first_step, is_within_limits, leads_to,
  need_not_wait, next_step, payable_after_reordering, payable_without, same_lead, spends_nothing,
  step_back, without_waiting,
}
import ./spending {
  can_pay, earns, held_after, is_payable, is_payable_next, net_earned, never_in_debt, pay, spends,
  tokens_of_deal,
}
import ./till { Bundle, added_to_card, deals_of, is_allowed, saving_of }
import ./tray { Tray }
import ./trimming {
  are_needless, is_trim, needless_deals, refund_for, trimming_is_sound, without_deals,
}
import ./uses { Uses, same_uses }
import ./valuation {
  bundles_fit, bundles_keep_to_ceiling, ceiling_carries_over, fewer_uses_fit, gain_never_grows,
  gains_add_up, includes, may_fit, saves_at_most,
}

type Node {
  uses: Uses,
  last_deal: DealId?,
  tokens: List<Int>,
  card_gain: Int = 0,  // kept tokens earned, less those spent
  assignment: Assignment,
}

// Today's total comes first, and the card only settles a tie.
data Score { saving: Int, card_gain: Int }

const no_score = Score { saving: 0, card_gain: 0 }

fn Score.beats(self, other: Score) -> Bool {
  @saving > other.saving or (@saving == other.saving and @card_gain > other.card_gain)
}

fn Node.score(self) -> Score { Score { saving: @assignment.saving, card_gain: @card_gain } }

// A node's deals are all tried, a step each, before any of the moves that they give is explored.
// The moves are kept with the best paying first.
type Frame { node: Node, untried: List<DealId>, moves: List<Move> = [] }

// A node's plan without its needless deals, and what that saves.
type Trimmed { node: Node, dropped: List<DealId> = [], saving: Int = 0 }

// How the search first came to some uses.
type Arrival { last_deal: DealId?, path: ProofOnly<List<DealId>> }

fn Node.arrival(self) -> Arrival { Arrival { last_deal: @last_deal, path: proof_only(@path()) } }

pub type Search {
  deals: List<Deal>,
  need_not_wait: List<Bool>,
  card_gains: List<Int>,  // for one use of each deal
  board: Board,
  stack: List<Frame>,
  arrivals: Map<Uses, Arrival>,  // for the uses of each node that has been entered
  to_beat: Score,                // the highest of any node so far, with none of its deals left off
  best: Trimmed,                 // the plan that's proposed, which never gets dearer
}
  claim identical(@deals, @board.menu.deals)
  claim @card_gains.size == @deals.size and every deal, gain in @card_gains {
    gain == card_gain_of(@board.menu, @board.tray.card, deal)
  }
  claim every frame in @stack { frame.is_sound(@board) }
  claim every uses, arrival in @arrivals { arrival.is_sound(@board, uses) }
  claim @best.is_sound(@board) and @best.is_as_good_as(@to_beat)
  claim @to_beat.beats(no_score)
    or (@to_beat == no_score and @best.node.path().is_empty() and @best.saving == 0)

  // Nothing that could beat the score has been skipped, and so nothing that could beat `best`.
  claim @need_not_wait.size == @deals.size and every deal, is_ready in @need_not_wait {
    if is_ready { need_not_wait(@board.menu, deal) }
  }
  claim every frame in @stack { frame.is_counted_in(@to_beat) }
  claim is_thorough(@board, @stack, @arrivals, @to_beat)

pub spec fn Search.menu(self) -> Menu { @board.menu }

pub spec fn Search.tray(self) -> Tray { @board.tray }

pub spec fn Search.is_for(self, menu: Menu, tray: Tray) -> Bool {
  identical(@menu(), menu) and identical(@tray(), tray)
}

pub spec fn Search.best_saving(self) -> Int { @best.saving }

pub spec fn Search.best_card_gain(self) -> Int {
  gain_without(@board, @best.node.path(), @best.dropped)
}

pub fn Search.new(menu: Menu, tray: Tray) -> Search {
  claim result.is_for(menu, tray) and result.best_saving() == 0 and result.best_card_gain() == 0

  deals = menu.deals
  board = Board.new(menu, tray)
  root = Node {
    uses: Uses(),
    last_deal: none,
    tokens: tray.card.first_tokens(menu),
    assignment: Assignment.new(board),
  }

  var arrivals = Map<Uses, Arrival>()
  arrivals[root.uses] = root.arrival()
  stack: List<Frame> = [Frame { node: root, untried: List.filled_by(deals.size, deal => deal) }]
  proof root_is_thorough(board, stack, arrivals)

  var search = Search {
    deals,
    need_not_wait: which_need_not_wait(menu),
    card_gains: List.filled_by(deals.size, deal => tray.card.gain_from(menu, deal)),
    board,
    stack,
    arrivals,
    to_beat: no_score,
    best: Trimmed { node: root },
  }

  search.find_next_step()
  search
}

// A deal need not wait if using it as soon as it can be paid never leaves another deal short of a
// token. That's so if the tokens that it uses up only come from deals that spend none, since those
// can all be used ahead of the rest.
fn which_need_not_wait(menu: Menu) -> List<Bool> {
  claim result.size == menu.deals.size
  claim every deal, is_ready in result {
    if is_ready { need_not_wait(menu, deal) }
  }

  var traded = Set<Token>()
  for at, deal in menu.deals {
    invariant every earlier in 0..at {
      spends_nothing(menu, earlier) or every token in 0..menu.tokens.size {
        earns(menu, earlier, token) == 0 or traded.has(token)
      }
    }

    if not deal.spends.is_empty() { traded.extend(deal.earns.keys()) }
  }

  menu.deals.map(deal => {
    not deal.spends.any((token, _) => deal.net_earning(token) < 0 and traded.has(token))
  })
}

pub fn Search.is_finished(self) -> Bool { @stack.is_empty() }

// No plan that the till would allow does better than a finished search's.
pub proof fn nothing_saves_more(search: Search, menu: Menu, tray: Tray, bundles: [Bundle]) {
  require search.is_finished(), search.is_for(menu, tray), is_allowed(menu, tray, bundles)

  claim does_no_better(menu, tray, bundles, search.best_saving(), search.best_card_gain())

  // The bundles' deals are a plan, so they're beaten like any other.
  bundles_fit(search.board, bundles)
  best = search.to_beat
  all_are_beaten(search.board, search.arrivals, best, deals_of(bundles))

  // That ceiling on the bundles' deals holds whichever pieces they take.
  bundles_keep_to_ceiling(search.board, bundles, best.ceiling_for(search.board, deals_of(bundles)))
}

pub fn Search.step(edit self) {
  require not @is_finished()

  claim identical(@board, old @board) and @best_saving() >= (old self).best_saving()

  top = @stack.size - 1
  spec before = self
  spec node = @stack[top].node
  deal = @stack[top].untried.last() else panic("the top frame has a deal to try")
  if @after(@stack[top].node, deal) is some(child) {
    move = @move_to(child, @stack[top].node, deal)
    if move.gain > 0 or @deals[deal].adds_a_token() {
      insert_by_pay(edit @stack[top].moves, move)
      prove are_added(@board, before.stack[top], @stack[top].moves, deal) by {
        move_is_added(@board, before.stack[top], @stack[top].moves, move)
      }
    } else {
      proof no_gain_no_need(@board, node, move)
    }

    if move.is_open and child.score().beats(@to_beat) {
      @to_beat = child.score()
      @best.improve_by(@board, @deals, child)
    }
  }

  _ = @stack[top].untried.pop()
  proof trying_is_thorough(@board, before.stack, @stack, @arrivals, deal, before.to_beat, @to_beat)
  @find_next_step()
}

// Takes the node's plan, without its needless deals, if that's the cheapest so far. The node has
// just set the score to beat, so it also wins a tie if it loses no deal.
fn Trimmed.improve_by(edit self, board: Board, deals: [Deal], take node: Node) {
  proved require @is_sound(board) and identical(deals, board.menu.deals[..])
  proved require node.is_sound(board) and is_payable(board.menu, board.tray.card, node.path())

  claim @is_sound(board) and @saving >= old @saving and @is_as_good_as((old node).score())

  savings = node.assignment.savings_by_deal(board, node.uses)
  dropped = needless_deals(proof_only(board.menu), deals, node.uses, savings)
  saving = node.assignment.saving - dropped.sum(deal => savings[deal])
  if saving > @saving or (saving == @saving and dropped.is_empty()) {
    self = Trimmed { node, dropped, saving }
  }
}

// This doesn't ask whether the deal is affordable, since its gain is wanted either way.
fn Search.after(self, node: Node, deal: DealId) -> Node? {
  proved require node.is_sound(@board)

  claim if result is some(child) {
    child.is_sound(@board) and child.path() == node.path() + [deal]
  }

  claim if result is none { is_needless(@board, node.path(), deal) }

  proof no_room_no_need(@board, node.path(), deal)
  if @deals[deal].limit is some(limit) and node.uses.times(deal) == limit { return none }
  assignment = try node.assignment.with_use(@board, deal)
  var uses = copy node.uses, tokens = copy node.tokens
  uses.add(deal)
  pay(edit tokens, @deals[deal])
  proof tokens_of_deal(@board.menu, deal, @deals[deal])
  Node { uses, last_deal: deal, tokens, card_gain: node.card_gain + @card_gains[deal], assignment }
}

fn Search.move_to(self, child: Node, parent: Node, deal: DealId) -> Move {
  proved require parent.is_sound(@board)
    and is_payable(@board.menu, @board.tray.card, parent.path())
  proved require child.is_sound(@board) and child.path() == parent.path() + [deal]

  claim parent.has_measured(@board, result)
    and result.gain == child.assignment.saving - parent.assignment.saving
  claim result.pieces > 0 and result.most_uses >= 0
  claim result.deal == deal
    and result.is_open == is_payable_next(@board.menu, @board.tray.card, parent.path(), deal)

  var most_uses = parent.assignment.room_for(@board, deal)
  if @deals[deal].limit is some(limit) {
    most_uses = min(most_uses, limit - parent.uses.times(deal))
  }

  proof tokens_of_deal(@board.menu, deal, @deals[deal])
  proof never_in_debt(@board.menu, @board.tray.card, parent.path())
  proof is_cheapest(@board, child.assignment)
  Move {
    deal,
    gain: child.assignment.saving - parent.assignment.saving,
    card_gain: @card_gains[deal],
    pieces: @deals[deal].slots.sum(slot => slot.count),
    most_uses,
    is_open: can_pay(parent.tokens, @deals[deal]),
  }
}

// Goes down and up the tree until the top frame has a deal to try, or the search is finished.
fn Search.find_next_step(edit self) {
  claim identical(@board, old @board) and identical(@best, old @best)
  claim @to_beat == old @to_beat

  while not @stack.is_empty() {
    top = @stack.size - 1
    if not @stack[top].untried.is_empty() { return }
    match @stack[top].moves.find_where(move => move.is_open) {
      some(at) if @may_beat_score(@stack[top]) => @explore(top, at)
      else => {
        proof leaving_is_thorough(@board, @stack, @arrivals, @to_beat)
        _ = @stack.pop()
      }
    }
  }
}

fn Search.may_beat_score(self, frame: Frame) -> Bool {
  proved require frame.is_sound(@board)

  claim result or frame.is_beaten_by(@board, @to_beat)

  node = frame.node
  loose_pieces = node.assignment.loose_pieces()
  gain = most_to_gain(frame.moves, @board.menu, @deals, loose_pieces, node.tokens)
  saving = node.assignment.saving + gain
  proof ceiling_holds(@board, frame, gain, @to_beat)
  if saving != @to_beat.saving { return saving > @to_beat.saving }

  for_card = most_for_card(frame.moves, @board.menu, @deals, loose_pieces, node.tokens)
  proof card_ceiling_holds(@board, frame, for_card, @to_beat)
  node.card_gain + for_card > @to_beat.card_gain
}

fn Search.explore(edit self, top: Size, at: Size) {
  proved require top == @stack.size - 1 and @stack[top].untried.is_empty()
  proved require at < @stack[top].moves.size and @stack[top].moves[at].is_open

  claim identical(@board, old @board) and identical(@best, old @best)
  claim @to_beat == old @to_beat

  deal = @stack[top].moves[at].deal
  untried = @stack[top].moves.map(move => move.deal)
  child = @after(@stack[top].node, deal) else panic("this move fit when it was tried")
  spec before = self
  proof child_is_as_measured(@board, @stack[top], at, child)

  // If the deal need not wait, the child covers every plan that uses it again.
  edit moves = @stack[top].moves
  if @need_not_wait[deal] { _ = moves.remove(at) } else { moves[at].is_open = false }

  proof move_is_closed(@board, before.stack[top], @stack[top], at)
  spec closed = @stack
  if @arrivals.has(child.uses) {
    proof revisiting_is_thorough(
      @board, before.stack, closed, @arrivals, deal, child.uses, @to_beat,
    )
  } else {
    @arrivals[child.uses] = child.arrival()
    @stack.push(Frame { node: child, untried })
    proof entering_is_thorough(
      @board,
      before.stack,
      closed,
      @stack[top + 1],
      before.arrivals,
      @arrivals,
      deal,
      @to_beat,
    )
  }
}

// The cheapest plan so far.
pub fn Search.proposal(self) -> Proposal {
  claim result.is_sound(@menu(), @tray()) and result.saving == @best_saving()
  claim added_to_card(@menu(), @tray(), result.bundles) == @best_card_gain()

  prove @best.saving > 0 or @best_card_gain() == @best.node.card_gain
  Proposal { bundles: @bundles_for(@best.node, @best.dropped), saving: @best.saving }
}

fn Search.bundles_for(self, node: Node, dropped: [DealId]) -> List<Bundle> {
  proved require node.is_sound(@board) and is_payable(@menu(), @tray().card, node.path())
  proved require node.can_drop(@board, dropped)

  claim is_allowed(@menu(), @tray(), result) and is_trim(@menu(), result)
  claim saving_of(@menu(), result) == node.saving_without(@board, dropped)
  claim added_to_card(@menu(), @tray(), result) == gain_without(@board, node.path(), dropped)
  claim result.size <= node.path().size

  var bundles = node.assignment.bundles(@board, @order_of(node))
  spec all = bundles
  proof trimming_is_sound(
    @menu(),
    @tray(),
    all,
    node.uses,
    node.assignment.savings(@board),
    dropped,
  )
  proof gain_of_rest(@board, all, node.path(), dropped)
  bundles.retain(bundle => not dropped.has(bundle.deal))
  bundles
}

// An order in which the node's uses can be paid.
fn Search.order_of(self, node: Node) -> List<DealId> {
  proved require node.is_sound(@board) and is_payable(@menu(), @tray().card, node.path())

  claim is_permutation(result, node.path()) and is_payable(@board.menu, @board.tray.card, result)

  var deals_used = List<DealId>(), uses = copy node.uses, last_deal = node.last_deal
  spec var path = node.path()
  while last_deal is some(deal) {
    invariant uses.are_those_of(path) and last_deal == path.last()
    invariant is_permutation(path + deals_used.reversed(), node.path())
    invariant is_payable(@board.menu, @board.tray.card, path + deals_used.reversed())

    spec earlier = path[..path.size - 1]
    prove path + deals_used.reversed() == earlier + (deals_used + [deal]).reversed()
    deals_used.push(deal)
    uses.remove(deal)
    arrival = @arrivals.get(uses) else panic("a node's parent has been entered")
    last_deal = arrival.last_deal
    spec path = arrival.path
    proof same_uses(uses, earlier, path)
    proof payable_after_reordering(
      @board.menu,
      @board.tray.card,
      earlier,
      path,
      deals_used.reversed(),
    )
  }

  deals_used.reversed()
}
