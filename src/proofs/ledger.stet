// Terms and lemmas for the proof that entries can be paid use by use, in the order that they're
// listed.
part of entries

spec fn Ledger.is_for(self, menu: Menu, start: [Int]) -> Bool {
  identical(@menu, menu) and identical(@start, start)
}

spec fn are_counts(menu: Menu, held: [Int]) -> Bool {
  held.size == menu.tokens.size and every count in held { count >= 0 }
}

spec fn Entry.adds(self, menu: Menu, token: Token) -> Int {
  @amount(menu, :earned(token)) - @amount(menu, :spent(token))
}

spec fn added_by(menu: Menu, entries: [Entry], token: Token) -> Int {
  sum_of(menu, entries, :earned(token)) - sum_of(menu, entries, :spent(token))
}

spec fn Entry.is_payable(self, menu: Menu, held: [Int]) -> Bool {
  every token in 0..menu.tokens.size { @is_payable_in(menu, token, held.get(token) else 0) }
}

spec fn is_left_from(menu: Menu, start: [Int], entries: [Entry], held: [Int]) -> Bool {
  every token in 0..menu.tokens.size {
    (held.get(token) else 0) == held_below(menu, start, entries, token)
  }
}

proof fn first_and_last_use(menu: Menu, entry: Entry, token: Token, held: Int) {
  spec spent = spends(menu, entry.deal, token)

  require spent <= held
  require spent == 0 or spent <= held + (entry.times - 1) * (earns(menu, entry.deal, token) - spent)

  claim entry.is_payable_in(menu, token, held)
}

proof fn one_more_payable(
  menu: Menu,
  start: [Int],
  listed: [Entry],
  next: Entry,
  before: [Int],
  after: [Int],
) {
  require are_payable(menu, start, listed), is_left_from(menu, start, listed, before)
  require next.is_payable(menu, before), is_left_from(menu, before, [next], after)

  claim are_payable(menu, start, listed + [next])
  claim is_left_from(menu, start, listed + [next], after)
}

// An entry that holds all it spends at its start can be paid use by use.
proof fn stretch_is_payable(
  menu: Menu,
  start: [Int],
  entries: [Entry],
  from: Size,
  own: [Entry],
  held: [Int],
) {
  require are_payable_in_advance(menu, start, entries), held.size == menu.tokens.size
  require from + own.size <= entries.size, own == entries[from..from + own.size]
  require every token, count in held { count == held_below(menu, start, entries[..from], token) }

  claim are_payable(menu, held, own)

  prove every token in 0..menu.tokens.size {
    every at, entry in own {
      entry.is_payable_in(menu, token, held[token] + added_by(menu, own[..at], token))
    }
  } by {
    prove is_payable_in_advance(menu, start, entries, token, from + at)
    prove entries[..from + at] == entries[..from] + own[..at]
    in_advance_is_payable(menu, entry, token, held[token] + added_by(menu, own[..at], token))
  }
}

proof fn in_advance_is_payable(menu: Menu, entry: Entry, token: Token, held: Int) {
  require entry.amount(menu, :spent(token)) <= held

  claim entry.is_payable_in(menu, token, held)
}

proof fn pushing_is_payable(menu: Menu, start: [Int], entries: [Entry], more: Entry) {
  require are_payable(menu, start, entries)
  require every token in 0..menu.tokens.size {
    more.is_payable_in(menu, token, held_below(menu, start, entries, token))
  }

  claim are_payable(menu, start, entries + [more])
}

// The last entry has gained `more`.
proof fn joining_is_payable(
  menu: Menu,
  start: [Int],
  before: [Entry],
  after: [Entry],
  more: Entry,
) {
  require are_payable(menu, start, before), before.size == after.size > 0

  spec last = before.size - 1

  require before[..last] == after[..last], before[last].deal == after[last].deal == more.deal
  require after[last].times == before[last].times + more.times
  require every token in 0..menu.tokens.size {
    more.is_payable_in(menu, token, held_below(menu, start, before, token))
  }

  claim are_payable(menu, start, after)

  prove every token in 0..menu.tokens.size {
    after[last].is_payable_in(menu, token, held_below(menu, start, before[..last], token))
  } by {
    held = held_below(menu, start, before[..last], token)
    payable_in_turn(menu, before[last], more, after[last], token, held)
  }
}

proof fn payable_in_turn(menu: Menu, a: Entry, b: Entry, both: Entry, token: Token, held: Int) {
  require a.deal == b.deal == both.deal, both.times == a.times + b.times
  require a.is_payable_in(menu, token, held),
    b.is_payable_in(menu, token, held + a.adds(menu, token))

  claim both.is_payable_in(menu, token, held)

  spent = spends(menu, a.deal, token)
  net = earns(menu, a.deal, token) - spent
  prove every done in a.times..both.times { spent <= held + done * net } by {
    prove spent <= held + a.adds(menu, token) + (done - a.times) * net
  }
}
