// Once it's settled how often each deal is used, which pieces should go in which slots?
//
// That's a transportation problem, so it needs no search. Each use is added along the best chain of
// moves, such as "take a concha from that deal, which takes a loose oreja in its place". If the
// assignment was the cheapest for the old uses, it's then the cheapest for the new ones.
import ./board { Board, Source }
import ./menu { DealId, Kind }
import ./till { Bundle, Pick }

// Pieces that are in a slot, over all the uses of its deal.
type Placement { opening: Size, source: Source, count: Size }

pub type Assignment {
  loose: List<Size>,  // for each pile, the pieces that are in no deal
  placements: List<Placement> = [],
  pub readonly saving: Int = 0,  // centavos below the ordinary prices, which may be negative
}

pub fn Assignment.new(board: Board) -> Assignment {
  Assignment { loose: board.piles.map(pile => pile.size) }
}

// Returns none if the tray hasn't the pieces for one more use, however they're arranged.
pub fn Assignment.with_use(self, board: Board, deal: DealId) -> Assignment? {
  offer = board.offers[deal]
  var next = copy self
  next.saving -= offer.price
  for opening in offer.first_opening..offer.first_opening + offer.slot_count {
    var missing: Int = board.openings[opening].count
    while missing > 0 {
      missing -= next.move_along(try next.best_chain(board, opening), missing)
    }
  }

  next
}

pub fn Assignment.loose_pieces(self) -> Int { @loose.sum() }

// No more than this many further uses of the deal can fit. It may be fewer.
pub fn Assignment.room_for(self, board: Board, deal: DealId) -> Int {
  offer = board.offers[deal]
  var room = Int.max_value()
  for opening in offer.first_opening..offer.first_opening + offer.slot_count {
    // Another slot may give up its pieces, unless it has no other pile to draw from.
    var available = copy @loose
    for placement in @placements {
      if placement.opening != opening and board.openings[placement.opening].sources.size > 1 {
        available[placement.source.pile] += placement.count
      }
    }

    pieces = board.openings[opening].sources.sum(source => available[source.pile])
    room = min(room, pieces / board.openings[opening].count)
  }

  room
}

// One link of a chain: `opening` draws from `source`, in place of a piece that it gives up from the
// placement `gives_up`. The first link gives up nothing. `gain` is the chain's discount this far.
type Link { opening: Size, source: Source, gives_up: Size?, gain: Int }

// Finds the way to put one more piece in `start` that gains the most. It's listed from its end,
// where a loose piece is drawn.
fn Assignment.best_chain(self, board: Board, start: Size) -> List<Link>? {
  links = @best_links(board, start)
  var end: Link? = none
  for pile, found in links {
    link = found else continue
    if @loose[pile] > 0 and not (end is some(best) and best.gain >= link.gain) { end = link }
  }

  var chain: List<Link> = [try end]
  while chain[chain.size - 1].gives_up is some(at) {
    chain.push(links[@placements[at].source.pile] else panic("a chain leads back to its start"))
  }

  chain
}

// For each pile, finds the last link of the best chain that draws from it, by Bellman-Ford. This
// ends because the assignment is the cheapest, so no circle of moves gains anything.
fn Assignment.best_links(self, board: Board, start: Size) -> List<Link?> {
  var links = List<Link?>.filled(board.piles.size, none)
  var gains = List<Int?>.filled(board.openings.size, none)
  gains[start] = 0
  extend_chains(edit links, board, start, none, 0)

  var has_improved = true
  while has_improved {
    has_improved = false
    for at, placement in @placements {
      link = links[placement.source.pile] else continue
      gain = link.gain - placement.source.discount
      if gains[placement.opening] is some(best) and best >= gain { continue }
      gains[placement.opening] = gain
      extend_chains(edit links, board, placement.opening, at, gain)
      has_improved = true
    }
  }

  links
}

fn extend_chains(edit links: [Link?], board: Board, opening: Size, gives_up: Size?, so_far: Int) {
  for source in board.openings[opening].sources {
    gain = so_far + source.discount
    if links[source.pile] is some(best) and best.gain >= gain { continue }
    links[source.pile] = Link { opening, source, gives_up, gain }
  }
}

// Moves as many of the wanted pieces as the chain can carry, and returns how many that was.
fn Assignment.move_along(edit self, chain: [Link], wanted: Int) -> Int {
  end = chain[0]
  var count = min(wanted, @loose[end.source.pile])
  for link in chain {
    if link.gives_up is some(at) { count = min(count, @placements[at].count) }
  }

  @loose[end.source.pile] -= count
  @saving += count * end.gain
  for link in chain {
    if link.gives_up is some(at) { @placements[at].count -= count }
    @place(link.opening, link.source, count)
  }

  @placements.retain(placement => placement.count > 0)
  count
}

fn Assignment.place(edit self, opening: Size, source: Source, count: Size) {
  match @placements.find_where(each => each.opening == opening and each.source == source) {
    some(at) => @placements[at].count += count
    none => @placements.push(Placement { opening, source, count })
  }
}

// Shares out each slot's pieces among the uses of its deal. `deals_used` lists those uses.
pub fn Assignment.bundles(self, board: Board, deals_used: [DealId]) -> List<Bundle> {
  var pieces = List.filled(board.openings.size, List<Kind>())
  for placement in @placements {
    pieces[placement.opening].grow_by(placement.count, board.piles[placement.source.pile].kind)
  }

  // Sorted, so that like pieces share a line of the receipt, and the menu's first come off first.
  for edit kinds in pieces { kinds.sort_by_int(kind => -kind) }

  var bundles = List<Bundle>()
  for deal in deals_used {
    offer = board.offers[deal]
    var picks = List<Pick>()
    for slot in 0..offer.slot_count {
      opening = offer.first_opening + slot
      for _ in 0..board.openings[opening].count {
        kind = pieces[opening].pop() else panic("each use has filled its slots")
        picks.push(Pick { slot, kind })
      }
    }

    bundles.push(Bundle { deal, picks })
  }

  bundles
}
