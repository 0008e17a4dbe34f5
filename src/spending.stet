// The rule that no token is spent before it's held. Claims call whatever keeps it "payable", and
// code keeps it with `can_pay` and `pay`.
import ./card { Card }
import ./menu { Count, Deal, DealId, Menu, Token }

pub spec fn spends(menu: Menu, deal: Int, token: Int) -> Int {
  claim result >= 0

  if 0 <= token < menu.tokens.size { menu.deals.get(deal)?.spends.get(token) else 0 } else { 0 }
}

pub spec fn earns(menu: Menu, deal: Int, token: Int) -> Int {
  claim result >= 0

  if 0 <= token < menu.tokens.size { menu.deals.get(deal)?.earns.get(token) else 0 } else { 0 }
}

pub spec fn net_earned(menu: Menu, used: [DealId], token: Int) -> Int {
  used.sum(deal => earns(menu, deal, token) - spends(menu, deal, token))
}

pub spec fn held_at_first(menu: Menu, card: Card) -> [Int] {
  range_list(0, menu.tokens.size).map(token => card.count(token))
}

pub spec fn held_after(menu: Menu, card: Card, used: [DealId], token: Int) -> Int {
  card.count(token) + net_earned(menu, used, token)
}

// Reading down these uses, each one's tokens are held when it's made.
pub spec fn is_payable(menu: Menu, card: Card, used: [DealId]) -> Bool {
  opaque
  every at in 0..used.size { is_payable_next(menu, card, used[..at], used[at]) }
}

// The same, for just one more use.
pub spec fn is_payable_next(menu: Menu, card: Card, used: [DealId], deal: Int) -> Bool {
  every token in 0..menu.tokens.size {
    spends(menu, deal, token) <= held_after(menu, card, used, token)
  }
}

// Whether the deal can be used so many times in a row. Each use changes a count by as much, so if
// any use is short of a token, the first or the last one is.
pub fn can_pay(held: [Int], deal: Deal, times: Size = 1) -> Bool {
  proved require every count in held { count >= 0 }

  claim result == every token, count in held {
    spent = deal.spends.get(token) else 0
    spent <= count and (spent == 0 or spent <= count + (times - 1) * deal.net_earning(token))
  }

  deal.spends.all((token, spent) => {
    spent <= held[token]
      and (times == 1 or spent <= held[token] + (times - 1) * deal.net_earning(token))
  })
}

// Spends and earns the tokens for so many uses. A count goes below 0 if they can't be paid.
pub fn pay(edit held: List<Int>, deal: Deal, times: Size = 1) {
  claim held.size == old held.size
    and every token, count in held { count == (old held)[token] + times * deal.net_earning(token) }

  add_tokens(edit held, deal.spends, -times)
  add_tokens(edit held, deal.earns, times)
}

pub fn add_tokens(edit tokens: List<Int>, counts: Map<Token, Count>, times: Int) {
  claim tokens.size == old tokens.size and every token, held in tokens {
    held == (old tokens)[token] + times * (counts.get(token) else 0)
  }

  for token, count in counts {
    invariant tokens.size == old tokens.size and every each, held in tokens {
      held
        == (old tokens)[each] + if _rest.has(each) { 0 } else { times * (counts.get(each) else 0) }
    }

    tokens[token] += times * count
  }
}

pub proof fn tokens_of_deal(menu: Menu, id: DealId, deal: Deal) {
  require id < menu.deals.size, identical(menu.deals[id], deal)

  claim every token in 0..menu.tokens.size {
    spends(menu, id, token) == (deal.spends.get(token) else 0)
      and earns(menu, id, token) == (deal.earns.get(token) else 0)
  }
}

pub proof fn payable_with_one_more(menu: Menu, card: Card, used: [DealId], deal: DealId) {
  claim is_payable(menu, card, used + [deal])
    == (is_payable(menu, card, used) and is_payable_next(menu, card, used, deal))
}

pub proof fn never_in_debt(menu: Menu, card: Card, used: [DealId]) {
  require is_payable(menu, card, used)

  claim every token in 0..menu.tokens.size { held_after(menu, card, used, token) >= 0 }
}
