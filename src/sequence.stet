// What tokens and limits allow of a sequence of deals. Only claims use these terms.
part proofs/reordering

import ./card { Card }
import ./menu { DealId, Menu }
import ./spending {
  earns, held_after, is_payable, is_payable_next, net_earned, never_in_debt, payable_with_one_more,
  spends,
}

// The kept tokens that these uses earn, less those that they spend.
pub spec fn card_gain(menu: Menu, card: Card, used: [DealId]) -> Int {
  used.sum(deal => card_gain_of(menu, card, deal))
}

pub spec fn card_gain_of(menu: Menu, card: Card, deal: Int) -> Int {
  opaque

  claim if adds_no_token(menu, deal) { result <= 0 }

  range_list(0, menu.tokens.size).sum(token => kept_by(menu, card, deal, token))
}

pub spec fn kept_by(menu: Menu, card: Card, deal: Int, token: Int) -> Int {
  if card.keeps(token) { earns(menu, deal, token) - spends(menu, deal, token) } else { 0 }
}

pub spec fn is_within_limits(menu: Menu, used: [DealId]) -> Bool {
  every id, deal in menu.deals {
    if deal.limit is some(limit) { used.count_of(id) <= limit }
  }
}

// Some uses of deals, however many, for a claim to range over.
pub spec data Plan { deals: List<DealId> }

// After `used`, the rest of the goal's deals can be paid for in some order.
pub spec fn leads_to(menu: Menu, card: Card, used: [DealId], goal: [DealId]) -> Bool {
  opaque
  any rest: Plan {
    is_permutation(used + rest.deals, goal) and is_payable(menu, card, used + rest.deals)
  }
}

pub spec fn spends_nothing(menu: Menu, deal: Int) -> Bool {
  every token in 0..menu.tokens.size { spends(menu, deal, token) == 0 }
}

pub spec fn gives_back(menu: Menu, deal: Int, token: Int) -> Bool {
  spends(menu, deal, token) <= earns(menu, deal, token)
}

// The other deal spends a token that this one earns.
pub spec fn feeds(menu: Menu, deal: Int, other: Int) -> Bool {
  deal != other and any token in 0..menu.tokens.size {
    earns(menu, deal, token) > 0 and spends(menu, other, token) > 0
  }
}

// At most, the deal gives back what it spends.
pub spec fn adds_no_token(menu: Menu, deal: Int) -> Bool {
  every token in 0..menu.tokens.size { earns(menu, deal, token) <= spends(menu, deal, token) }
}

// The tokens that this deal uses up only come from deals that spend none.
pub spec fn need_not_wait(menu: Menu, deal: Int) -> Bool {
  opaque
  every token in 0..menu.tokens.size {
    gives_back(menu, deal, token) or every other in 0..menu.deals.size {
      earns(menu, other, token) == 0 or spends_nothing(menu, other)
    }
  }
}

// What's affordable next doesn't depend on the order of the deals so far.
pub proof fn payable_after_reordering(
  menu: Menu,
  card: Card,
  a: [DealId],
  b: [DealId],
  rest: [DealId],
) {
  require is_permutation(a, b), is_payable(menu, card, a + rest), is_payable(menu, card, b)

  claim is_payable(menu, card, b + rest)

  decreases rest.size

  if rest.last() is some(deal) {
    most = rest[..rest.size - 1]
    prove a + rest == (a + most) + [deal] and b + rest == (b + most) + [deal]
    payable_after_reordering(menu, card, a, b, most)
    prove every token in 0..menu.tokens.size {
      held_after(menu, card, a + most, token) == held_after(menu, card, b + most, token)
    }
  }
}
