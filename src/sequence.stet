// What tokens and limits allow of a sequence of deals. Only claims use these terms.
import ./menu { DealId, Menu }

pub spec fn spends(menu: Menu, deal: Int, token: Int) -> Int {
  claim result >= 0

  if 0 <= token < menu.tokens.size { menu.deals.get(deal)?.spends.get(token) else 0 } else { 0 }
}

pub spec fn earns(menu: Menu, deal: Int, token: Int) -> Int {
  claim result >= 0

  if 0 <= token < menu.tokens.size { menu.deals.get(deal)?.earns.get(token) else 0 } else { 0 }
}

pub spec fn held_after(menu: Menu, used: [DealId], token: Int) -> Int {
  used.sum(deal => earns(menu, deal, token) - spends(menu, deal, token))
}

pub spec fn can_afford(menu: Menu, used: [DealId], deal: Int) -> Bool {
  every token in 0..menu.tokens.size { spends(menu, deal, token) <= held_after(menu, used, token) }
}

pub spec fn is_payable(menu: Menu, used: [DealId]) -> Bool {
  every at in 0..used.size { can_afford(menu, used[..at], used[at]) }
}

pub spec fn is_within_limits(menu: Menu, used: [DealId]) -> Bool {
  every id, deal in menu.deals {
    if deal.limit is some(limit) { used.count_of(id) <= limit }
  }
}
