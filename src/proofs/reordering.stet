// Lemmas on which changes to a sequence of deals keep it payable.
part of sequence

pub proof fn first_step(menu: Menu, card: Card, goal: [DealId]) {
  require is_payable(menu, card, goal)

  claim leads_to(menu, card, [], goal)

  leads_by(menu, card, [], Plan { deals: goal }, goal)
}

proof fn leads_by(menu: Menu, card: Card, used: [DealId], rest: Plan, goal: [DealId]) {
  require is_permutation(used + rest.deals, goal), is_payable(menu, card, used + rest.deals)

  claim leads_to(menu, card, used, goal)
}

// Short of the goal, some deal that it still needs can come next.
pub proof fn next_step(menu: Menu, card: Card, used: [DealId], goal: [DealId]) {
  require leads_to(menu, card, used, goal)

  claim is_permutation(used, goal) or any deal in goal { leads_to(menu, card, used + [deal], goal) }

  prove every rest: Plan {
    if is_permutation(used + rest.deals, goal) and is_payable(menu, card, used + rest.deals) {
      is_permutation(used, goal) or any deal in goal { leads_to(menu, card, used + [deal], goal) }
    }
  } by {
    if rest.deals.first() is some(next) {
      prove used + rest.deals == (used + [next]) + rest.deals[1..]
      leads_by(menu, card, used + [next], Plan { deals: rest.deals[1..] }, goal)
      prove goal.has(next)
    }
  }
}

pub proof fn step_back(menu: Menu, card: Card, used: [DealId], deal: DealId, goal: [DealId]) {
  require leads_to(menu, card, used + [deal], goal)

  claim leads_to(menu, card, used, goal)
    and is_payable_next(menu, card, used, deal)
    and used.count_of(deal) < goal.count_of(deal)

  prove every rest: Plan {
    if is_permutation(used + [deal] + rest.deals, goal)
        and is_payable(menu, card, used + [deal] + rest.deals) {
      leads_to(menu, card, used, goal)
        and is_payable_next(menu, card, used, deal)
        and used.count_of(deal) < goal.count_of(deal)
    }
  } by {
    prove used + [deal] + rest.deals == used + ([deal] + rest.deals)
    leads_by(menu, card, used, Plan { deals: [deal] + rest.deals }, goal)
    payable_by_token(menu, card, used + [deal], rest.deals)
    payable_with_one_more(menu, card, used, deal)
    permutation_count_of(used + [deal] + rest.deals, goal, deal)
  }
}

pub proof fn same_lead(menu: Menu, card: Card, a: [DealId], b: [DealId], goal: [DealId]) {
  require leads_to(menu, card, a, goal), is_permutation(a, b), is_payable(menu, card, b)

  claim leads_to(menu, card, b, goal)

  prove every rest: Plan {
    if is_permutation(a + rest.deals, goal) and is_payable(menu, card, a + rest.deals) {
      leads_to(menu, card, b, goal)
    }
  } by {
    payable_after_reordering(menu, card, a, b, rest.deals)
  }
}

// Starting with `held` of one token, these deals are never short of it.
spec fn pays(menu: Menu, token: Int, held: Int, deals: [DealId]) -> Bool {
  deal = deals.last() else return true
  most = deals[..deals.size - 1]
  pays(menu, token, held, most)
    and spends(menu, deal, token) <= held + net_earned(menu, most, token)
}

proof fn payable_by_token(menu: Menu, card: Card, used: [DealId], rest: [DealId]) {
  claim is_payable(menu, card, used + rest)
    == (is_payable(menu, card, used) and every token in 0..menu.tokens.size {
      pays(menu, token, held_after(menu, card, used, token), rest)
    })

  decreases rest.size

  if rest.last() is some(deal) {
    most = rest[..rest.size - 1]
    payable_by_token(menu, card, used, most)
  }
}

// A deal can be left out, if what it adds is there from the start.
proof fn pays_without(menu: Menu, token: Int, held: Int, more: Int, deals: [DealId], at: Int) {
  require pays(menu, token, held, deals),
    0 <= at < deals.size,
    more >= held + max(earns(menu, deals[at], token) - spends(menu, deals[at], token), 0)

  claim pays(menu, token, more, deals.without(at))

  decreases deals.size

  most = deals[..deals.size - 1]
  if at == most.size {
    pays_with_more(menu, token, held, more, most)
  } else {
    pays_without(menu, token, held, more, most, at)
  }
}

proof fn pays_with_more(menu: Menu, token: Int, held: Int, more: Int, deals: [DealId]) {
  require pays(menu, token, held, deals), more >= held

  claim pays(menu, token, more, deals)
}

pub proof fn payable_without(menu: Menu, card: Card, goal: [DealId], at: Int) {
  require is_payable(menu, card, goal), 0 <= at < goal.size, adds_no_token(menu, goal[at])

  claim is_payable(menu, card, goal.without(at))

  prove every token in 0..menu.tokens.size {
    pays(menu, token, card.count(token), goal.without(at))
  } by {
    pays_without(menu, token, card.count(token), card.count(token), goal, at)
  }

  payable_by_token(menu, card, [], goal.without(at))
}

spec fn free_of(menu: Menu, deals: [DealId]) -> [DealId] {
  deals.filter(deal => spends_nothing(menu, deal))
}

spec fn spenders_of(menu: Menu, deals: [DealId]) -> [DealId] {
  deals.filter(deal => not spends_nothing(menu, deal))
}

// The deals that spend nothing can all be used ahead of the others.
proof fn pays_with_free_first(menu: Menu, token: Int, held: Int, more: Int, deals: [DealId]) {
  require 0 <= token < menu.tokens.size, pays(menu, token, held, deals)
  require more >= held + net_earned(menu, free_of(menu, deals), token)

  claim pays(menu, token, more, spenders_of(menu, deals))

  decreases deals.size

  if deals.last() is some(deal) {
    most = deals[..deals.size - 1]
    pays_with_free_first(menu, token, held, more, most)
    if not spends_nothing(menu, deal) {
      prove net_earned(menu, most, token)
        == net_earned(menu, free_of(menu, most), token)
          + net_earned(menu, spenders_of(menu, most), token)
    }
  }
}

proof fn pays_if_none_is_spent(menu: Menu, token: Int, held: Int, deals: [DealId]) {
  require held >= 0, every deal in deals { spends(menu, deal, token) == 0 }

  claim pays(menu, token, held, deals)

  if not deals.is_empty() {
    pays_if_none_is_spent(menu, token, held, deals[..deals.size - 1])
  }
}

proof fn pays_if_none_is_earned(menu: Menu, token: Int, held: Int, deals: [DealId]) {
  require held + net_earned(menu, deals, token) >= 0,
    every deal in deals { earns(menu, deal, token) == 0 }

  claim pays(menu, token, held, deals)

  if not deals.is_empty() {
    pays_if_none_is_earned(menu, token, held, deals[..deals.size - 1])
  }
}

// If the goal needs a deal that need not wait, it can come next as soon as it can be paid.
pub proof fn without_waiting(menu: Menu, card: Card, used: [DealId], deal: DealId, goal: [DealId]) {
  require leads_to(menu, card, used, goal),
    is_payable_next(menu, card, used, deal),
    need_not_wait(menu, deal)
  require used.count_of(deal) < goal.count_of(deal)

  claim leads_to(menu, card, used + [deal], goal)

  prove every rest: Plan {
    if is_permutation(used + rest.deals, goal) and is_payable(menu, card, used + rest.deals) {
      leads_to(menu, card, used + [deal], goal)
    }
  } by {
    if rest.deals.find(deal) is some(at) {
      others = rest.deals.without(at)
      moved_to_front(menu, card, used, rest.deals, at)
      leads_by(
        menu,
        card,
        used + [deal],
        Plan { deals: free_of(menu, others) + spenders_of(menu, others) },
        goal,
      )
    }
  }
}

// The new order is that deal, then those that spend nothing, and then the others as they were.
proof fn moved_to_front(menu: Menu, card: Card, used: [DealId], rest: [DealId], at: Int) {
  require is_payable(menu, card, used + rest), 0 <= at < rest.size
  require is_payable_next(menu, card, used, rest[at]), need_not_wait(menu, rest[at])

  spec deal = rest[at]
  spec free = free_of(menu, rest.without(at))
  spec spenders = spenders_of(menu, rest.without(at))
  claim is_permutation(used + [deal] + (free + spenders), used + rest)
  claim is_payable(menu, card, used + [deal] + (free + spenders))

  others = rest.without(at)
  permutation_partition(
    others,
    each => spends_nothing(menu, each),
    each => not spends_nothing(menu, each),
  )
  prove is_permutation([deal] + others, rest)
  prove is_permutation(used + [deal] + free + spenders, used + rest)

  payable_by_token(menu, card, used, rest)
  payable_with_one_more(menu, card, used, deal)
  never_in_debt(menu, card, used + [deal])
  never_in_debt(menu, card, used + rest)
  prove every token in 0..menu.tokens.size {
    pays(menu, token, held_after(menu, card, used + [deal], token), free)
  } by {
    pays_if_none_is_spent(menu, token, held_after(menu, card, used + [deal], token), free)
  }

  payable_by_token(menu, card, used + [deal], free)
  prove every token in 0..menu.tokens.size {
    pays(menu, token, held_after(menu, card, used + [deal] + free, token), spenders)
  } by {
    held = held_after(menu, card, used + [deal] + free, token)
    if gives_back(menu, deal, token) {
      pays_without(
        menu,
        token,
        held_after(menu, card, used, token),
        held_after(menu, card, used + [deal], token),
        rest,
        at,
      )
      pays_with_free_first(menu, token, held_after(menu, card, used + [deal], token), held, others)
    } else {
      prove held_after(menu, card, used + [deal] + free + spenders, token)
        == held_after(menu, card, used + rest, token)
      prove every other in spenders { earns(menu, other, token) == 0 }
      pays_if_none_is_earned(menu, token, held, spenders)
    }
  }

  payable_by_token(menu, card, used + [deal] + free, spenders)
  prove used + [deal] + (free + spenders) == used + [deal] + free + spenders
}
