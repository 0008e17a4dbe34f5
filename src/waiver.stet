// Takes out of a menu the conditions that a card always meets, so that the search needn't mind
// them.
import ./card { Card }
import ./menu { Count, Deal, DealId, Menu, Token }
import ./sequence {
  can_afford, card_gain_of, earns, feeds, gives_back, held_after, is_payable, kept_by, net_earned,
  spends, tokens_of_deal,
}

// `own` is the menu, except that its deals may not ask for what's always held.
pub spec fn is_waived(own: Menu, menu: Menu, card: Card) -> Bool {
  identical(own.pieces, menu.pieces)
    and own.tokens.size == menu.tokens.size
    and own.deals.size == menu.deals.size
    and every id, deal in menu.deals {
      own.deals[id].slots == deal.slots
        and own.deals[id].price == deal.price
        and own.deals[id].limit == deal.limit
        and every token in 0..menu.tokens.size { trades_alike(own, menu, card, id, token) }
    }
}

spec fn trades_alike(own: Menu, menu: Menu, card: Card, deal: Int, token: Int) -> Bool {
  spent = spends(menu, deal, token)
  earns(own, deal, token) - spends(own, deal, token) == earns(menu, deal, token) - spent
    and (spends(own, deal, token) == spent
      or (spends(own, deal, token) == 0 and spent <= card.count(token) and lasts(menu, token)))
}

// No deal uses the token up.
spec fn lasts(menu: Menu, token: Int) -> Bool {
  opaque
  every deal in 0..menu.deals.size { gives_back(menu, deal, token) }
}

pub fn waived(menu: Menu, card: Card) -> Menu {
  claim is_waived(result, menu, card)

  used_up = tokens_used_up(menu)
  var deals = List<Deal>()
  for id, deal in menu.deals {
    invariant deals.size == id
      and every done, own in deals { has_terms_of(own, menu.deals[done], card, used_up) }

    deals.push(waived_deal(deal, card, used_up))
  }

  own = Menu { ..menu, deals }
  prove every id, deal in menu.deals {
    every token in 0..menu.tokens.size { trades_alike(own, menu, card, id, token) }
  } by {
    tokens_of_deal(menu, id, deal)
    tokens_of_deal(own, id, own.deals[id])
  }

  own
}

fn tokens_used_up(menu: Menu) -> Set<Token> {
  claim every token in 0..menu.tokens.size { result.has(token) or lasts(menu, token) }

  var used_up = Set<Token>()
  for id, deal in menu.deals {
    invariant every token in 0..menu.tokens.size {
      used_up.has(token) or every done in 0..id { gives_back(menu, done, token) }
    }

    proof tokens_of_deal(menu, id, deal)
    used_up.extend(deal.spends.keys().filter(token => deal.net_earning(token) < 0))
  }

  used_up
}

fn waived_deal(deal: Deal, card: Card, used_up: Set<Token>) -> Deal {
  claim has_terms_of(result, deal, card, used_up)

  var own = copy deal
  for token, count in deal.spends {
    invariant has_terms_of(own, deal, card, used_up)

    added = deal.net_earning(token)
    if added < 0 or used_up.has(token) or count > (card.counts.get(token) else 0) { continue }
    _ = own.spends.swap_remove(token)
    if added > 0 { own.earns[token] = Count(added) } else { _ = own.earns.swap_remove(token) }
  }

  own
}

spec fn has_terms_of(own: Deal, deal: Deal, card: Card, used_up: Set<Token>) -> Bool {
  own.slots == deal.slots
    and own.price == deal.price
    and own.limit == deal.limit
    and every token: Token {
      spent = deal.spends.get(token) else 0
      own.net_earning(token) == deal.net_earning(token)
        and ((own.spends.get(token) else 0) == spent
          or (not own.spends.has(token) and spent <= card.count(token) and not used_up.has(token)))
    }
}

pub proof fn waived_gains_alike(own: Menu, menu: Menu, card: Card, deal: Int) {
  require is_waived(own, menu, card), 0 <= deal < menu.deals.size

  claim card_gain_of(own, card, deal) == card_gain_of(menu, card, deal)

  prove every token in 0..menu.tokens.size {
    kept_by(own, card, deal, token) == kept_by(menu, card, deal, token)
  }
}

pub proof fn waived_feeds_less(own: Menu, menu: Menu, card: Card) {
  require is_waived(own, menu, card)

  claim every deal in 0..menu.deals.size {
    every other in 0..menu.deals.size { not feeds(own, deal, other) or feeds(menu, deal, other) }
  }
}

pub proof fn waived_payable_alike(own: Menu, menu: Menu, card: Card, used: [DealId]) {
  require is_waived(own, menu, card), every deal in used { deal < menu.deals.size }

  claim every token in 0..menu.tokens.size {
    net_earned(own, used, token) == net_earned(menu, used, token)
      and (not lasts(menu, token) or net_earned(menu, used, token) >= 0)
  }

  claim is_payable(own, card, used) == is_payable(menu, card, used)

  decreases used.size

  if used.last() is some(deal) {
    most = used[..used.size - 1]
    waived_payable_alike(own, menu, card, most)
    prove can_afford(own, card, most, deal) == can_afford(menu, card, most, deal)
  }
}
