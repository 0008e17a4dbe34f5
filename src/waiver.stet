// Takes out of a menu the tokens that its deals only ask for, where the card is sure to supply
// them. The search then needn't mind those tokens, and they don't tie unrelated deals together.
part proofs/waiver

import ./card { Card }
import ./menu { Count, Deal, DealId, Menu, Token }
import ./proposal { Proposal }
import ./sequence { card_gain_of, feeds, gives_back, is_within_limits, kept_by }
import ./spending { earns, is_payable, is_payable_next, net_earned, spends, tokens_of_deal }
import ./till {
  Bundle, added_to_card, are_filled, are_on_tray, bundle_saving, deals_of, is_allowed, saving_by,
  saving_of,
}
import ./tray { Tray }
import ./trimming { is_trim }

// If another deal can use up a token that a deal asks for, that deal has to go first in the plan.
pub data Waiver { menu: Menu, goes_first: List<Bool> }

// `own` has the menu's deals, except that they may not ask for what the card supplies.
pub spec fn is_waived(own: Menu, goes_first: [Bool], menu: Menu, card: Card) -> Bool {
  identical(own.pieces, menu.pieces)
    and own.tokens.size == menu.tokens.size
    and own.deals.size == menu.deals.size == goes_first.size
    and every id, deal in menu.deals {
      own.deals[id].slots == deal.slots
        and own.deals[id].price == deal.price
        and own.deals[id].limit == deal.limit
        and every token in 0..menu.tokens.size {
          trades_alike(own, goes_first[id], menu, card, id, token)
        }
    }
}

// Returns none if there's nothing to take out.
pub fn waiver_for(menu: Menu, card: Card) -> Waiver? {
  claim if result is some(waiver) { is_waived(waiver.menu, waiver.goes_first, menu, card) }

  used_up = tokens_used_up(menu)
  var deals = List<Deal>(), goes_first = List<Bool>()
  for id, deal in menu.deals {
    invariant deals.size == id == goes_first.size and every done, own in deals {
      has_terms_of(own, goes_first[done], menu.deals[done], card, used_up)
    }

    // A deal that spends anything else may need what other deals earn, so it can't go first.
    is_first = deal.spends.all((token, _) => is_only_shown(deal, card, token))
      and deal.spends.any((token, _) => used_up.has(token))
    deals.push(waived_deal(deal, is_first, card, used_up))
    goes_first.push(is_first)
  }

  if deals == menu.deals { return none }
  own = Menu { ..menu, deals }
  prove every id, deal in menu.deals {
    every token in 0..menu.tokens.size { trades_alike(own, goes_first[id], menu, card, id, token) }
  } by {
    tokens_of_deal(menu, id, deal)
    tokens_of_deal(own, id, own.deals[id])
  }

  Waiver { menu: own, goes_first }
}

// The card has what the deal spends of this token, and the deal gives it back.
fn is_only_shown(deal: Deal, card: Card, token: Token) -> Bool {
  deal.net_earning(token) >= 0
    and (deal.spends.get(token) else 0) <= (card.counts.get(token) else 0)
}

fn tokens_used_up(menu: Menu) -> Set<Token> {
  claim every token in 0..menu.tokens.size { result.has(token) or lasts(menu, token) }

  var used_up = Set<Token>()
  for id, deal in menu.deals {
    invariant every token in 0..menu.tokens.size {
      used_up.has(token) or every done in 0..id { gives_back(menu, done, token) }
    }

    proof tokens_of_deal(menu, id, deal)
    used_up.extend(deal.spends.keys().filter(token => deal.net_earning(token) < 0))
  }

  used_up
}

fn waived_deal(deal: Deal, is_first: Bool, card: Card, used_up: Set<Token>) -> Deal {
  proved require not is_first or every token, _ in deal.spends { is_only_shown(deal, card, token) }

  claim has_terms_of(result, is_first, deal, card, used_up)

  var own = copy deal
  for token, _ in deal.spends {
    invariant has_terms_of(own, is_first, deal, card, used_up)

    if not is_only_shown(deal, card, token) or (used_up.has(token) and not is_first) { continue }
    _ = own.spends.swap_remove(token)
    added = deal.net_earning(token)
    if added > 0 { own.earns[token] = Count(added) } else { _ = own.earns.swap_remove(token) }
  }

  own
}

// Turns a plan for the waived menu into one for the real menu.
pub fn in_real_order(
  own: ProofOnly<Menu>,
  goes_first: [Bool],
  menu: ProofOnly<Menu>,
  tray: ProofOnly<Tray>,
  proposal: Proposal,
) -> Proposal {
  proved require is_waived(own, goes_first, menu, tray.card) and proposal.is_sound(own, tray)

  claim result.is_sound(menu, tray) and result.saving == proposal.saving
  claim added_to_card(menu, tray, result.bundles) == added_to_card(own, tray, proposal.bundles)

  first = proposal.bundles.filter(bundle => goes_first[bundle.deal])
  rest = proposal.bundles.filter(bundle => not goes_first[bundle.deal])
  proof allowed_in_real_order(own, goes_first, menu, tray, proposal.bundles, first, rest)
  Proposal { bundles: first + rest, saving: proposal.saving }
}

// Any plan for the real menu is one for the waived menu too, so searching that one misses nothing.
pub proof fn allowed_when_waived(
  own: Menu,
  goes_first: [Bool],
  menu: Menu,
  tray: Tray,
  bundles: [Bundle],
) {
  require is_waived(own, goes_first, menu, tray.card), is_allowed(menu, tray, bundles)

  claim is_allowed(own, tray, bundles) and saving_of(own, bundles) == saving_of(menu, bundles)
  claim added_to_card(own, tray, bundles) == added_to_card(menu, tray, bundles)

  priced_alike(own, goes_first, menu, tray, bundles)
  payable_when_waived(own, goes_first, menu, tray.card, deals_of(bundles))
}
