// The menu's deals, and just the part of the tray that they can take.
import ./menu { Count, DealId, Kind, Menu, Slot }
import ./money { Price }
import ./till { discount_in }
import ./tray { Tray }

// The pieces of one kind on the tray.
pub data Pile { kind: Kind, size: Size }

// A pile that a slot may draw from, and the centavos that it takes off each piece.
pub data Source { pile: Size, discount: Price }

pub data Opening { deal: DealId, count: Count, sources: List<Source> }

// A deal whose slots are the openings from `first_opening` on.
pub data Offer { price: Price, first_opening: Size, slot_count: Size }

pub type Board {
  pub readonly piles: List<Pile>,
  pub readonly openings: List<Opening>,
  pub readonly offers: List<Offer>,
  pub readonly menu: ProofOnly<Menu>,
  pub readonly tray: ProofOnly<Tray>,
}
  claim @offers.size == @menu.deals.size and are_laid_out(@offers, @openings)
  claim every opening in @openings {
    every source in opening.sources { source.pile < @piles.size }
  }

  claim are_piles_of(@tray, @piles) and follow_menu(@menu, @tray, @piles, @offers, @openings)

pub spec fn Board.may_draw(self, opening: Int, source: Source) -> Bool {
  0 <= opening < @openings.size
    and source.pile < @piles.size
    and @openings[opening].sources.has(source)
}

pub spec fn Board.slot_of(self, opening: Int) -> Slot? {
  deal = (try @openings.get(opening)).deal
  (try @menu.deals.get(deal)).slots.get(opening - (try @offers.get(deal)).first_opening)
}

pub spec fn Board.accepts(self, opening: Int, kind: Int) -> Bool {
  0 <= kind < @tray.counts.size
    and @slot_of(opening) is some(slot)
    and slot.kinds.any(each => each == kind)
}

pub spec fn Board.discount_at(self, opening: Int, kind: Int) -> Int {
  if @slot_of(opening) is some(slot) { discount_in(@menu, slot, kind) } else { 0 }
}

pub spec fn Board.kind_of(self, source: Source) -> Int { @piles.get(source.pile)?.kind else 0 }

pub proof fn offer_is_deal(board: Board, deal: DealId) {
  require deal < board.offers.size

  spec offer = board.offers[deal]
  spec slots = board.menu.deals[deal].slots
  claim offer.price == board.menu.deals[deal].price and offer.slot_count == slots.size
  claim every at, slot in slots {
    board.slot_of(offer.first_opening + at) == slot
      and board.openings[offer.first_opening + at].count == slot.count
  }
}

pub proof fn source_is_accepted(board: Board, opening: Int, source: Source) {
  require board.may_draw(opening, source)

  claim board.accepts(opening, board.kind_of(source))
  claim board.discount_at(opening, board.kind_of(source)) == source.discount
}

pub spec fn Board.set_prices(self, used: [DealId]) -> Int {
  used.sum(deal => @offers.get(deal)?.price else 0)
}

// Each deal has a run of openings to itself.
pub spec fn are_laid_out(offers: [Offer], openings: [Opening]) -> Bool {
  every deal, offer in offers {
    offer.first_opening + offer.slot_count <= openings.size
      and every at in offer.first_opening..offer.first_opening + offer.slot_count {
        openings[at].deal == deal
      }
  }
    and every at, opening in openings {
      opening.deal < offers.size
        and 0 <= at - offers[opening.deal].first_opening < offers[opening.deal].slot_count
    }
}

pub spec fn are_piles_of(tray: Tray, piles: [Pile]) -> Bool {
  opaque
  every pile in piles { tray.counts.get(pile.kind) == pile.size } and every a, pile in piles {
    every b in 0..a { piles[b].kind != pile.kind }
  }
}

pub spec fn follow_menu(
  menu: Menu,
  tray: Tray,
  piles: [Pile],
  offers: [Offer],
  openings: [Opening],
) -> Bool {
  opaque
  every id, offer in offers {
    menu.deals.get(id) is some(deal)
      and offer.price == deal.price
      and offer.slot_count == deal.slots.size
      and every at, slot in deal.slots {
        openings.get(offer.first_opening + at) is some(opening)
          and opening.count == slot.count
          and are_sources_of(menu, tray, piles, slot, opening.sources)
      }
  }
}

// The sources are just those of the slot's kinds that are on the tray, each with its discount.
pub spec fn are_sources_of(
  menu: Menu,
  tray: Tray,
  piles: [Pile],
  slot: Slot,
  sources: [Source],
) -> Bool {
  opaque
  every source in sources {
    piles.get(source.pile) is some(pile)
      and slot.kinds.has(pile.kind)
      and source.discount == discount_in(menu, slot, pile.kind)
  }
    and every kind in slot.kinds {
      tray.counts.get(kind) == 0 or any source in sources { piles.get(source.pile)?.kind == kind }
    }
}

pub fn Board.new(menu: Menu, tray: Tray) -> Board {
  claim identical(result.menu, menu) and identical(result.tray, tray)

  var piles = Piles { tray: proof_only(tray) }, openings = List<Opening>(), offers = List<Offer>()
  for id, deal in menu.deals {
    invariant offers.size == id and are_laid_out(offers, openings)

    offer = Offer { price: deal.price, first_opening: openings.size, slot_count: deal.slots.size }
    spec earlier = openings
    spec earlier_piles = piles.list
    for at, slot in deal.slots {
      invariant openings.size == earlier.size + at and earlier.is_prefix_of(openings)

      invariant every done in 0..at {
        openings[earlier.size + done].deal == id
          and openings[earlier.size + done].count == deal.slots[done].count
          and are_sources_of(
            menu,
            tray,
            piles.list,
            deal.slots[done],
            openings[earlier.size + done].sources,
          )
      }

      sources = piles.sources_for(menu, tray, slot)
      prove every done in 0..at {
        are_sources_of(
          menu,
          tray,
          piles.list,
          deal.slots[done],
          openings[earlier.size + done].sources,
        )
      }

      openings.push(Opening { deal: id, count: slot.count, sources })
    }

    proof offers_stay(menu, tray, earlier_piles, piles.list, offers, earlier, openings)
    offers.push(offer)
  }

  Board { piles: piles.list, openings, offers, menu: proof_only(menu), tray: proof_only(tray) }
}

// The piles that the slots so far can draw from.
type Piles { list: List<Pile> = [], by_kind: Map<Kind, Size> = Map(), tray: ProofOnly<Tray> }
  claim are_piles_of(@tray, @list)
  claim every at, pile in @list { @by_kind.get(pile.kind) == at }
  claim every kind, at in @by_kind { @list.get(at)?.kind == kind }

fn Piles.sources_for(edit self, menu: Menu, tray: Tray, slot: Slot) -> List<Source> {
  proved require identical(@tray, tray)
  claim identical(@tray, tray) and (old @list).is_prefix_of(@list)
  claim every source in result { source.pile < @list.size }
  claim are_sources_of(menu, tray, @list, slot, result)

  var sources = List<Source>()
  for kind in slot.kinds {
    if tray.counts[kind] == 0 { continue }
    piece = menu.pieces[kind]
    sources.push(Source {
      pile: @pile_of(tray, kind),
      discount: piece.price - slot.charge_for(piece),
    })
  }

  sources
}

fn Piles.pile_of(edit self, tray: Tray, kind: Kind) -> Size {
  proved require identical(@tray, tray)
  claim identical(@tray, tray) and (old @list).is_prefix_of(@list)
  claim result < @list.size and @list[result].kind == kind

  pile = @by_kind.get_or_insert(kind, @list.size)
  if pile == @list.size { @list.push(Pile { kind, size: tray.counts[kind] }) }
  pile
}

proof fn offers_stay(
  menu: Menu,
  tray: Tray,
  before: [Pile],
  after: [Pile],
  offers: [Offer],
  earlier: [Opening],
  openings: [Opening],
) {
  require before.is_prefix_of(after), earlier.is_prefix_of(openings)
  require follow_menu(menu, tray, before, offers, earlier)

  claim follow_menu(menu, tray, after, offers, openings)
}
