// Terms and lemmas for the proof that entries can be paid use by use, in the order that they're
// listed.
part of entries

spec fn Ledger.is_for(self, menu: Menu, card: Card) -> Bool {
  identical(@menu, menu) and identical(@card, card)
}

spec fn are_counts(menu: Menu, held: [Int]) -> Bool {
  held.size == menu.tokens.size and every count in held { count >= 0 }
}

spec fn Entry.adds(self, menu: Menu, token: Token) -> Int {
  @amount(menu, :earned(token)) - @amount(menu, :spent(token))
}

spec fn added_by(menu: Menu, entries: [Entry], token: Token) -> Int {
  sum_of(menu, entries, :earned(token)) - sum_of(menu, entries, :spent(token))
}

spec fn Entry.is_payable(self, menu: Menu, held: [Int]) -> Bool {
  every token in 0..menu.tokens.size { @can_be_paid(menu, token, held.get(token) else 0) }
}

spec fn are_payable_from(menu: Menu, start: [Int], entries: [Entry]) -> Bool {
  every token in 0..menu.tokens.size {
    every at, entry in entries {
      held = (start.get(token) else 0) + added_by(menu, entries[..at], token)
      entry.can_be_paid(menu, token, held)
    }
  }
}

spec fn is_left_from(menu: Menu, start: [Int], entries: [Entry], held: [Int]) -> Bool {
  every token in 0..menu.tokens.size {
    (held.get(token) else 0) == (start.get(token) else 0) + added_by(menu, entries, token)
  }
}

proof fn first_and_last_use(menu: Menu, entry: Entry, token: Token, held: Int) {
  spec spent = spends(menu, entry.deal, token)

  require spent <= held
  require spent == 0 or spent <= held + (entry.times - 1) * (earns(menu, entry.deal, token) - spent)

  claim entry.can_be_paid(menu, token, held)
}

proof fn one_more_payable(
  menu: Menu,
  start: [Int],
  listed: [Entry],
  next: Entry,
  before: [Int],
  after: [Int],
) {
  require are_payable_from(menu, start, listed), is_left_from(menu, start, listed, before)
  require next.is_payable(menu, before), is_left_from(menu, before, [next], after)

  claim are_payable_from(menu, start, listed + [next])
  claim is_left_from(menu, start, listed + [next], after)
}

// An entry that holds all it spends at its start can be paid use by use.
proof fn stretch_is_payable(
  menu: Menu,
  card: Card,
  entries: [Entry],
  from: Size,
  own: [Entry],
  held: [Int],
) {
  require are_paid_ahead(menu, card, entries), held.size == menu.tokens.size
  require from + own.size <= entries.size, own == entries[from..from + own.size]
  require every token, count in held { count == left_after(menu, card, entries[..from], token) }

  claim are_payable_from(menu, held, own)

  prove every token in 0..menu.tokens.size {
    every at, entry in own {
      entry.can_be_paid(menu, token, held[token] + added_by(menu, own[..at], token))
    }
  } by {
    prove is_paid_ahead(menu, card, entries, token, from + at)
    prove entries[..from + at] == entries[..from] + own[..at]
    paid_ahead_is_paid(menu, entry, token, held[token] + added_by(menu, own[..at], token))
  }
}

proof fn paid_ahead_is_paid(menu: Menu, entry: Entry, token: Token, held: Int) {
  require entry.amount(menu, :spent(token)) <= held

  claim entry.can_be_paid(menu, token, held)
}

proof fn pushing_is_paid_for(menu: Menu, card: Card, entries: [Entry], more: Entry) {
  require are_paid_for(menu, card, entries)
  require every token in 0..menu.tokens.size {
    more.can_be_paid(menu, token, left_after(menu, card, entries, token))
  }

  claim are_paid_for(menu, card, entries + [more])
}

// The last entry has gained `more`.
proof fn joining_is_paid_for(menu: Menu, card: Card, before: [Entry], after: [Entry], more: Entry) {
  require are_paid_for(menu, card, before), before.size == after.size > 0

  spec last = before.size - 1

  require before[..last] == after[..last], before[last].deal == after[last].deal == more.deal
  require after[last].times == before[last].times + more.times
  require every token in 0..menu.tokens.size {
    more.can_be_paid(menu, token, left_after(menu, card, before, token))
  }

  claim are_paid_for(menu, card, after)

  prove every token in 0..menu.tokens.size {
    after[last].can_be_paid(menu, token, left_after(menu, card, before[..last], token))
  } by {
    held = left_after(menu, card, before[..last], token)
    paid_in_turn(menu, before[last], more, after[last], token, held)
  }
}

proof fn paid_in_turn(menu: Menu, a: Entry, b: Entry, both: Entry, token: Token, held: Int) {
  require a.deal == b.deal == both.deal, both.times == a.times + b.times
  require a.can_be_paid(menu, token, held), b.can_be_paid(menu, token, held + a.adds(menu, token))

  claim both.can_be_paid(menu, token, held)

  spent = spends(menu, a.deal, token)
  net = earns(menu, a.deal, token) - spent
  prove every done in a.times..both.times { spent <= held + done * net } by {
    prove spent <= held + a.adds(menu, token) + (done - a.times) * net
  }
}
