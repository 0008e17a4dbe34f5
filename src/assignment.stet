// Once it's settled how often each deal is used, which pieces should go in which slots?
//
// That's a transportation problem, so it needs no search. Each use is added along the best chain of
// moves, such as "take a concha from that deal, which takes a loose oreja in its place". If the
// assignment was the cheapest for the old uses, it's then the cheapest for the new ones.
part proofs/assignment, proofs/bundles, proofs/cheapest, proofs/room

import ./board { Board, Source, offer_is_deal, source_is_accepted }
import ./menu { DealId, Kind, pieces_in }
import ./sequence { Plan }
import ./sums { sum_by_keys }
import ./till {
  Bundle, Pick, are_filled, are_on_tray, bundle_saving, deals_of, is_filled, pieces_taken,
  saving_by, saving_of,
}
import ./uses { Uses }
import ./valuation {
  Valuation, has_room_for_at_most, includes, may_fit, more_places, places_by_deal, places_for,
  saves_at_least, saves_at_most,
}

// Pieces that are in a slot, over all the uses of its deal.
type Placement { opening: Size, source: Source, count: Size }

pub type Assignment {
  loose: List<Size>,  // for each pile, the pieces that are in no deal
  placements: List<Placement> = [],
  pub readonly saving: Int = 0,  // centavos below the ordinary prices, which may be negative
  pub readonly deals_used: ProofOnly<List<DealId>> = proof_only([]),
  values: ProofOnly<Valuation>,  // which show that no other assignment for these uses is cheaper
}

// No piece is lost or doubled, each slot holds just what its deal's uses need, and `saving` is
// right, and can't be bettered.
pub spec fn Assignment.is_sound(self, board: Board) -> Bool {
  opaque
  @holds_tray(board)
    and @is_tight(board)
    and every deal in @deals_used { deal < board.offers.size }
    and every at, opening in board.openings {
      placed_in(@placements, at) == @deals_used.count_of(opening.deal) * opening.count
    }
    and @saving == total_discount(@placements) - board.set_prices(@deals_used)
}

pub fn Assignment.new(board: Board) -> Assignment {
  claim result.is_sound(board) and result.deals_used.is_empty() and result.saving == 0

  Assignment { loose: board.piles.map(pile => pile.size), values: proof_only(first_values(board)) }
}

// Returns none if the tray hasn't the pieces for one more use, however they're arranged.
pub fn Assignment.with_use(self, board: Board, deal: DealId) -> Assignment? {
  proved require @is_sound(board)

  claim if result is some(next) {
    next.is_sound(board) and next.deals_used == @deals_used + [deal]
  }

  claim if result is none { not may_fit(board, @deals_used + [deal]) }

  offer = board.offers[deal]
  var next = copy self
  next.saving -= offer.price
  for opening in offer.first_opening..offer.first_opening + offer.slot_count {
    invariant every at, each in board.openings {
      placed_in(next.placements, at)
        == placed_in(@placements, at)
          + if offer.first_opening <= at < opening { each.count } else { 0 }
    }

    if not next.fill(board, opening, proof_only(@deals_used + [deal])) { return none }
  }

  next.deals_used = proof_only(@deals_used + [deal])
  next
}

// Puts one use's pieces in an opening. Returns false if there aren't enough.
fn Assignment.fill(edit self, board: Board, opening: Size, used: ProofOnly<List<DealId>>) -> Bool {
  proved require @holds_tray(board) and @is_tight(board)
  proved require every at, each in board.openings {
    places_for(board, used)[at]
      >= placed_in(@placements, at) + if at == opening { each.count } else { 0 }
  }

  claim @holds_tray(board) and @is_tight(board)
  claim result or not may_fit(board, used)
  claim @saving - total_discount(@placements) == old @saving - total_discount(old @placements)
  claim if result {
    is_fuller(board, old @placements, @placements, opening, board.openings[opening].count)
  }

  var missing: Int = board.openings[opening].count
  while missing > 0 {
    invariant is_fuller(
      board,
      old @placements,
      @placements,
      opening,
      board.openings[opening].count - missing,
    )

    reach = @reach_from(board, opening)
    chain = @best_chain(proof_only(board), reach) else {
      proof no_chain_no_room(board, self, reach, used)
      return false
    }

    proof values_stay_tight(board, self, reach, chain)
    @values = proof_only(values_after(board, @values, reach, chain[0].gain))
    missing -= @move_along(proof_only(board), proof_only(opening), chain, missing)
  }

  true
}

pub fn Assignment.loose_pieces(self) -> Int {
  claim result == @loose_count() >= 0

  @loose.sum()
}

pub spec fn Assignment.loose_count(self) -> Int { @loose.sum() }

// What each deal saves, over all its uses.
pub spec fn Assignment.savings(self, board: Board) -> [Int] {
  range_list(0, board.offers.size).map(deal => {
    discount_by(board, @placements, deal) - set_prices_by(board, @deals_used, deal)
  })
}

pub fn Assignment.savings_by_deal(self, board: Board, uses: Uses) -> List<Int> {
  proved require @is_sound(board) and uses.are_those_of(@deals_used)

  claim result == @savings(board)

  var savings = List.filled(board.offers.size, 0)
  for at, tally in uses.tallies {
    invariant savings.size == board.offers.size and every deal, saving in savings {
      is_done = uses.tallies[..at].any(done => done.deal == deal)
      saving == if is_done { -set_prices_by(board, @deals_used, deal) } else { 0 }
    }

    prove tally.times == uses.times(tally.deal) == @deals_used.count_of(tally.deal)
    savings[tally.deal] = -tally.times * board.offers[tally.deal].price
  }

  for placement in @placements {
    savings[board.openings[placement.opening].deal] += placement.count * placement.source.discount
  }

  savings
}

// No more than this many further uses of the deal can fit. It may be fewer.
pub fn Assignment.room_for(self, board: Board, deal: DealId) -> Int {
  proved require @is_sound(board)

  claim result >= 0 and has_room_for_at_most(board, @deals_used, deal, result)

  offer = board.offers[deal]
  var room = Int.max_value()
  for opening in offer.first_opening..offer.first_opening + offer.slot_count {
    invariant if opening == offer.first_opening {
      room == Int.max_value()
    } else {
      has_room_for_at_most(board, @deals_used, deal, room)
    }

    pieces = @pieces_within_reach(board, opening)
    proof room_in_opening(board, self, opening, pieces)
    room = min(room, pieces / board.openings[opening].count)
  }

  room
}

// Another slot may give up its pieces, unless it has no other pile to draw from.
fn Assignment.pieces_within_reach(self, board: Board, opening: Size) -> Int {
  proved require @holds_tray(board)

  claim result
    == board.openings[opening].sources.sum(source => @available(board, opening, source.pile))
    >= 0

  var available = copy @loose
  for at, placement in @placements {
    invariant available.size == @loose.size and every pile, count in available {
      count == @loose[pile] + movable_from(board, @placements[..at], opening, pile)
    }

    if placement.opening != opening and board.openings[placement.opening].sources.size > 1 {
      available[placement.source.pile] += placement.count
    }
  }

  board.openings[opening].sources.sum(source => available[source.pile])
}

// One link of a chain: `opening` draws from `source`, in place of a piece that it gives up from the
// placement `gives_up`. The first link gives up nothing. `gain` is the chain's discount this far.
type Link { opening: Size, source: Source, gives_up: Size?, gain: Int }

// The best chains from `start`: for each pile the last link of the best one that draws from it, and
// for each opening the most that's gained on the way to it.
type Reach { start: Size, links: List<Link?>, gains: List<Int?> }

// Finds the way to put one more piece in the start that gains the most. It's listed from its end,
// where a loose piece is drawn.
fn Assignment.best_chain(self, board: ProofOnly<Board>, reach: Reach) -> List<Link>? {
  proved require @holds_tray(board) and reach.is_settled(board, @placements)

  claim if result is some(chain) {
    is_chain(board, @placements, reach.start, chain) and @is_best_chain(reach, chain)
  } else {
    every pile, count in @loose { count == 0 or reach.gain_at(pile) is none }
  }

  var end: Link? = none
  for pile, found in reach.links {
    invariant if end is some(link) { reach.has(link) and @loose[link.source.pile] > 0 }
    invariant every earlier in 0..pile {
      if @loose[earlier] > 0 and reach.gain_at(earlier) is some(gain) {
        end is some(best) and best.gain >= gain
      }
    }

    link = found else continue
    if @loose[pile] > 0 and not (end is some(best) and best.gain >= link.gain) { end = link }
  }

  var chain: List<Link> = [try end]
  while chain[chain.size - 1].gives_up is some(at) {
    invariant chain.first() == end and chain.size > 0 and every link in chain { reach.has(link) }

    proof link_is_exact(board, @placements, reach, chain[chain.size - 1])
    chain.push(
      reach.links[@placements[at].source.pile] else panic("a chain leads back to its start")
    )
  }

  chain
}

// This is Bellman-Ford. It ends because the assignment is the cheapest, so no circle of moves gains
// anything.
fn Assignment.reach_from(self, board: Board, start: Size) -> Reach {
  proved require @holds_tray(board)

  claim result.start == start and result.is_settled(board, @placements)

  var reach = Reach {
    start,
    links: List.filled(board.piles.size, none),
    gains: List.filled(board.openings.size, none),
  }

  reach.extend(board, proof_only(@placements), start, none, 0)

  var has_improved = true
  while has_improved {
    invariant reach.start == start
      and reach.is_consistent(board, @placements)
      and is_at_least(reach.gains[start], 0)

    has_improved = false
    for at, placement in @placements {
      invariant reach.start == start
        and reach.is_consistent(board, @placements)
        and is_at_least(reach.gains[start], 0)
      invariant has_improved or every earlier in @placements[..at] { reach.has_tried(earlier) }

      link = reach.links[placement.source.pile] else continue
      gain = link.gain - placement.source.discount
      if reach.gains[placement.opening] is some(best) and best >= gain { continue }
      reach.extend(board, proof_only(@placements), placement.opening, at, gain)
      has_improved = true
    }
  }

  reach
}

// Records a better way to an opening, and extends it to the piles that the opening draws from.
fn Reach.extend(
  edit self,
  board: Board,
  placements: ProofOnly<List<Placement>>,
  opening: Size,
  gives_up: Size?,
  so_far: Int,
) {
  proved require @is_consistent(board, placements)
    and @leads_to(placements, opening, gives_up, so_far)

  claim @start == old @start and @is_consistent(board, placements)
  claim @gains == (old @gains).with_item_at(opening, so_far)

  for at, source in board.openings[opening].sources {
    invariant @start == old @start and @gains == old @gains and @is_consistent(board, placements)
    invariant @leads_to(placements, opening, gives_up, so_far)
    invariant every done in board.openings[opening].sources[..at] {
      is_at_least(@gain_at(done.pile), so_far + done.discount)
    }

    gain = so_far + source.discount
    if @links[source.pile] is some(best) and best.gain >= gain { continue }
    @links[source.pile] = Link { opening, source, gives_up, gain }
  }

  @gains[opening] = so_far
}

// Moves as many of the wanted pieces as the chain can carry, and returns how many that was.
fn Assignment.move_along(
  edit self,
  board: ProofOnly<Board>,
  start: ProofOnly<Size>,
  chain: [Link],
  wanted: Int,
) -> Int {
  proved require @holds_tray(board) and is_chain(board, @placements, start, chain) and wanted > 0
  proved require @is_tight(board)
    and every link in chain { @values.is_exact_for(link.opening, link.source) }

  claim @holds_tray(board) and @is_tight(board) and 0 <= result <= wanted
  claim @saving - total_discount(@placements) == old @saving - total_discount(old @placements)
  claim is_fuller(board, old @placements, @placements, start, result)

  end = chain[0]
  var count = min(wanted, @loose[end.source.pile])
  for link in chain {
    if link.gives_up is some(at) { count = min(count, @placements[at].count) }
  }

  @loose[end.source.pile] -= count
  @saving += count * end.gain
  for i, link in chain {
    invariant every each in @placements { @values.is_exact_for(each.opening, each.source) }
    invariant are_allowed(board, @placements) and extends(old @placements, @placements)
    invariant every pile in 0..board.piles.size {
      drawn_from(@placements, pile)
        == drawn_from(old @placements, pile)
          + (if pile == end.source.pile { count } else { 0 })
          - (if i < chain.size and pile == chain[i].source.pile { count } else { 0 })
    }

    invariant is_fuller(
      board,
      old @placements,
      @placements,
      start,
      if i == chain.size { count } else { 0 },
    )
    invariant total_discount(@placements)
      == total_discount(old @placements)
        + count * end.gain
        - (if i < chain.size { count * chain[i].gain } else { 0 })

    if link.gives_up is some(at) { give_up(edit @placements, at, count) }
    place(edit @placements, link.opening, link.source, count)
  }

  spec before = @placements
  @placements.retain(placement => placement.count > 0)
  proof empty_placements_add_nothing(board, before, @placements)
  count
}

fn give_up(edit placements: List<Placement>, at: Size, count: Size) {
  claim placements.size == old placements.size and extends(old placements, placements)
  claim is_changed_by(
    old placements,
    placements,
    placements[at].opening,
    placements[at].source,
    -count,
  )

  placements[at].count -= count
}

fn place(edit placements: List<Placement>, opening: Size, source: Source, count: Size) {
  claim extends(old placements, placements)
  claim every added in placements[old placements.size..] {
    added.opening == opening and added.source == source
  }

  claim is_changed_by(old placements, placements, opening, source, count)

  match placements.find_where(each => each.opening == opening and each.source == source) {
    some(at) => placements[at].count += count
    none => placements.push(Placement { opening, source, count })
  }
}

// For each opening, the kind of each piece that's in it.
type Stock = List<List<Kind>>

// Shares out each slot's pieces among the uses of its deal. `deals_used` lists those uses.
pub fn Assignment.bundles(self, board: Board, deals_used: [DealId]) -> List<Bundle> {
  proved require @is_sound(board) and is_permutation(deals_used, @deals_used)

  claim deals_of(result) == deals_used and are_filled(board.menu, result)
  claim are_on_tray(board.tray, result) and saving_of(board.menu, result) == @saving
  claim every deal, saving in @savings(board) { saving_by(board.menu, result, deal) == saving }

  var stock = @pieces_by_opening(board), bundles = List<Bundle>()
  for at, deal in deals_used {
    invariant is_accepted(board, stock)
      and deals_of(bundles) == deals_used[..at]
      and are_filled(board.menu, bundles)

    invariant every kind, count in board.tray.counts {
      pieces_taken(bundles, kind) + in_stock(stock, kind) <= count
    }

    invariant every i, opening in board.openings {
      stock[i].size == deals_used[at..].count_of(opening.deal) * opening.count
    }

    invariant saving_of(board.menu, bundles) + stock_discount(board, stock)
      == total_discount(@placements) - board.set_prices(deals_used[..at])

    invariant every each in 0..board.offers.size {
      saving_by(board.menu, bundles, each) + stock_discount_by(board, stock, each)
        == discount_by(board, @placements, each) - set_prices_by(board, deals_used[..at], each)
    }

    bundles.push(take_bundle(edit stock, board, deal))
  }

  proof empty_stock(board, stock)
  bundles
}

fn Assignment.pieces_by_opening(self, board: Board) -> Stock {
  proved require @holds_tray(board)

  claim is_accepted(board, result) and stock_discount(board, result) == total_discount(@placements)
  claim every deal in 0..board.offers.size {
    stock_discount_by(board, result, deal) == discount_by(board, @placements, deal)
  }

  claim every opening, kinds in result { kinds.size == placed_in(@placements, opening) }
  claim every kind, count in board.tray.counts { in_stock(result, kind) <= count }

  var stock: Stock = List.filled(board.openings.size, List<Kind>())
  proof empty_stock(board, stock)
  for at, placement in @placements {
    invariant is_accepted(board, stock)
      and stock_discount(board, stock) == total_discount(@placements[..at])
    invariant every deal in 0..board.offers.size {
      stock_discount_by(board, stock, deal) == discount_by(board, @placements[..at], deal)
    }

    invariant every opening, kinds in stock { kinds.size == placed_in(@placements[..at], opening) }
    invariant every kind in 0..board.tray.counts.size {
      in_stock(stock, kind) == placed_of_kind(board, @placements[..at], kind)
    }

    spec before = stock
    proof source_is_accepted(board, placement.opening, placement.source)
    stock[placement.opening].grow_by(placement.count, board.piles[placement.source.pile].kind)
    proof stock_changed(board, before, stock, placement.opening)
    proof kinds_added(
      board,
      placement.opening,
      before[placement.opening],
      stock[placement.opening],
      board.piles[placement.source.pile].kind,
      placement.count,
    )
  }

  prove every kind, count in board.tray.counts { in_stock(stock, kind) <= count } by {
    placed_pieces_are_on_tray(board, self, kind)
  }

  // Sorted, so that like pieces share a line of the receipt, and the menu's first come off first.
  for opening in 0..stock.size {
    invariant every deal in 0..board.offers.size {
      stock_discount_by(board, stock, deal) == discount_by(board, @placements, deal)
    }

    spec before = stock
    stock[opening].sort_by_int(kind => -kind)
    proof stock_changed(board, before, stock, opening)
  }

  stock
}

// Takes the pieces for one use of a deal.
fn take_bundle(edit stock: Stock, board: Board, deal: DealId) -> Bundle {
  proved require is_accepted(board, stock)

  claim is_accepted(board, stock) and result.deal == deal and is_filled(board.menu, result)
  claim every pick in result.picks { pick.kind < board.tray.counts.size }
  claim every kind in 0..board.tray.counts.size {
    in_stock(stock, kind) + result.picks.count(pick => pick.kind == kind)
      == in_stock(old stock, kind)
  }

  claim every at, opening in board.openings {
    stock[at].size == (old stock)[at].size - if opening.deal == deal { opening.count } else { 0 }
  }

  claim bundle_saving(board.menu, result) + stock_discount(board, stock)
    == stock_discount(board, old stock) - board.offers[deal].price
  claim is_taken_for(board, deal, old stock, stock)

  offer = board.offers[deal]
  var picks = List<Pick>()
  for slot in 0..offer.slot_count {
    invariant every at in 0..offer.slot_count {
      picks.count(pick => pick.slot == at)
        == if at < slot { board.openings[offer.first_opening + at].count } else { 0 }
    }

    invariant every at, each in board.openings {
      stock[at].size
        == (old stock)[at].size
          - if offer.first_opening <= at < offer.first_opening + slot { each.count } else { 0 }
    }

    opening = offer.first_opening + slot
    spec earlier_stock = stock
    spec earlier_picks = picks
    for taken in 0..board.openings[opening].count {
      invariant every at in 0..offer.slot_count {
        picks.count(pick => pick.slot == at)
          == earlier_picks.count(pick => pick.slot == at) + if at == slot { taken } else { 0 }
      }

      invariant every at, kinds in stock {
        kinds.size == earlier_stock[at].size - if at == opening { taken } else { 0 }
      }

      spec before = stock
      kind = stock[opening].pop() else panic("each use has filled its slots")
      proof one_more_taken(board, deal, old stock, before, stock, picks, Pick { slot, kind })
      picks.push(Pick { slot, kind })
    }
  }

  proof picks_fill_deal(board, Bundle { deal, picks })
  Bundle { deal, picks }
}
