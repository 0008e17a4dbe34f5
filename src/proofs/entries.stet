// Terms and lemmas for the proof that entries can be paid use by use, in the order that they're
// listed.
part of entries

spec fn Ledger.is_for(self, menu: Menu, start: [Int]) -> Bool {
  identical(@menu, menu) and identical(@start, start)
}

spec fn is_left_from(menu: Menu, start: [Int], entries: [Entry], held: [Int]) -> Bool {
  every token in 0..menu.tokens.size {
    (held.get(token) else 0) == held_below(menu, start, entries, token)
  }
}

proof fn first_and_last_use(menu: Menu, entry: Entry, token: Token, held: Int) {
  spec spent = spends(menu, entry.deal, token)

  require spent <= held
  require spent == 0 or spent <= held + (entry.times - 1) * (earns(menu, entry.deal, token) - spent)

  claim entry.is_payable_in(menu, token, held)
}

proof fn one_more_payable(
  menu: Menu,
  start: [Int],
  listed: [Entry],
  next: Entry,
  before: [Int],
  after: [Int],
) {
  require are_payable(menu, start, listed), is_left_from(menu, start, listed, before)
  require next.is_payable(menu, before), is_left_from(menu, before, [next], after)

  claim are_payable(menu, start, listed + [next])
  claim is_left_from(menu, start, listed + [next], after)
}

proof fn pushing_is_payable(menu: Menu, start: [Int], entries: [Entry], more: Entry) {
  require are_payable(menu, start, entries)
  require every token in 0..menu.tokens.size {
    more.is_payable_in(menu, token, held_below(menu, start, entries, token))
  }

  claim are_payable(menu, start, entries + [more])
}

// The last entry has gained `more`.
proof fn joining_is_payable(
  menu: Menu,
  start: [Int],
  before: [Entry],
  after: [Entry],
  more: Entry,
) {
  require are_payable(menu, start, before), before.size == after.size > 0

  spec last = before.size - 1

  require before[..last] == after[..last], before[last].deal == after[last].deal == more.deal
  require after[last].times == before[last].times + more.times
  require every token in 0..menu.tokens.size {
    more.is_payable_in(menu, token, held_below(menu, start, before, token))
  }

  claim are_payable(menu, start, after)

  prove every token in 0..menu.tokens.size {
    after[last].is_payable_in(menu, token, held_below(menu, start, before[..last], token))
  } by {
    held = held_below(menu, start, before[..last], token)
    payable_in_turn(menu, before[last], more, after[last], token, held)
  }
}

proof fn payable_in_turn(menu: Menu, a: Entry, b: Entry, both: Entry, token: Token, held: Int) {
  require a.deal == b.deal == both.deal, both.times == a.times + b.times
  require a.is_payable_in(menu, token, held),
    b.is_payable_in(menu, token, held + added_by(menu, [a], token))

  claim both.is_payable_in(menu, token, held)

  spent = spends(menu, a.deal, token)
  net = earns(menu, a.deal, token) - spent
  prove every done in a.times..both.times { spent <= held + done * net } by {
    prove spent <= held + added_by(menu, [a], token) + (done - a.times) * net
  }
}

// Some entries in a row can be paid from what's held above them.
proof fn stretch_is_payable(
  menu: Menu,
  start: [Int],
  entries: [Entry],
  from: Size,
  own: [Entry],
  held: [Int],
) {
  require from + own.size <= entries.size, own == entries[from..from + own.size]
  require are_payable(menu, start, entries), is_left_from(menu, start, entries[..from], held)

  claim are_payable(menu, held, own)

  prove every token in 0..menu.tokens.size {
    every at, entry in own {
      entry.is_payable_in(menu, token, held_below(menu, held, own[..at], token))
    }
  } by {
    prove entries[..from + at] == entries[..from] + own[..at]
  }
}

// The till's rule for lines is the same rule for entries of one use each.
proof fn payable_as_lines(menu: Menu, card: Card, lines: [Line], uses: [Entry]) {
  require is_payable(menu, card, deals_on(lines)), lines.size == uses.size
  require every k, line in lines { uses[k].deal == line.bundle.deal and uses[k].times == 1 }

  spec start = held_at_first(menu, card)
  claim are_payable(menu, start, uses)

  prove every token in 0..menu.tokens.size {
    every at, entry in uses {
      entry.is_payable_in(menu, token, held_below(menu, start, uses[..at], token))
    }
  } by {
    tokens_as_lines(menu, lines, uses, token, at)
    prove is_payable_next(menu, card, deals_on(lines)[..at], deals_on(lines)[at])
  }
}

proof fn tokens_as_lines(menu: Menu, lines: [Line], uses: [Entry], token: Token, size: Int) {
  require token < menu.tokens.size, 0 <= size <= lines.size == uses.size
  require every k, line in lines { uses[k].deal == line.bundle.deal and uses[k].times == 1 }

  claim added_by(menu, uses[..size], token) == net_earned(menu, deals_on(lines)[..size], token)

  if size > 0 { tokens_as_lines(menu, lines, uses, token, size - 1) }
}
