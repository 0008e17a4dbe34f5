// Why `join_as_tokens_allow` spends no token that isn't held. Uses only stand at or below the purse
// of each token that they spend, and a purse never holds more than any entry from there down can
// spare.
part of entries_fallback

// This is stricter than `are_payable`. All that an entry spends is held before its first use, so it
// can't count on what its own uses earn.
spec fn are_payable_in_advance(menu: Menu, start: [Int], entries: [Entry]) -> Bool {
  every token in 0..menu.tokens.size {
    every at in 0..entries.size { is_payable_in_advance(menu, start, entries, token, at) }
  }
}

spec fn is_payable_in_advance(
  menu: Menu,
  start: [Int],
  entries: [Entry],
  token: Token,
  at: Int,
) -> Bool {
  0 <= at < entries.size
    and sum_of(menu, entries[..at + 1], :spent(token))
      <= (start.get(token) else 0) + sum_of(menu, entries[..at], :earned(token))
}

// The purse has paid for all the entries, and for `ahead` more. A token that has no purse hasn't
// been earned or spent.
spec fn is_purse(
  menu: Menu,
  start: [Int],
  entries: [Entry],
  token: Token,
  purse: Purse?,
  ahead: Int,
) -> Bool {
  spent = sum_of(menu, entries, :spent(token))
  found = purse else return ahead == spent == sum_of(menu, entries, :earned(token)) == 0
  found.at <= entries.size
    and 0 <= found.count
    and found.count
      == (start.get(token) else 0)
        + sum_of(menu, entries[..found.at], :earned(token))
        - spent
        - ahead
}

spec fn has_earned(
  menu: Menu,
  start: [Int],
  more: Entry,
  at: Size,
  token: Token,
  before: Purse?,
  after: Purse?,
) -> Bool {
  earned = more.amount(menu, :earned(token))
  now = after else return before is none and earned == 0
  was = before else return now.at == at and now.count == (start.get(token) else 0)
  now.at == was.at and now.count == was.count + if at < was.at { earned } else { 0 }
}

// `more` has joined the entry at `at`, or is a new one at the end.
spec fn is_added(menu: Menu, before: [Entry], after: [Entry], more: Entry, at: Size) -> Bool {
  at <= before.size
    and after.size == max(before.size, at + 1)
    and every k in 0..before.size { k == at or after[k] == before[k] }
    and every figure: Figure {
      after[at].amount(menu, figure)
        == more.amount(menu, figure)
          + if at < before.size { before[at].amount(menu, figure) } else { 0 }
    }
}

proof fn first_entries(
  menu: Menu,
  before: [Entry],
  after: [Entry],
  more: Entry,
  at: Size,
  figure: Figure,
  size: Int,
) {
  require is_added(menu, before, after, more, at), 0 <= size <= after.size

  claim sum_of(menu, after[..size], figure)
    == sum_of(menu, before[..min(size, before.size)], figure)
      + if at < size { more.amount(menu, figure) } else { 0 }

  if size > 0 {
    first_entries(menu, before, after, more, at, figure, size - 1)
  }
}

proof fn tokens_only_grow(menu: Menu, entries: [Entry], token: Token, fewer: Int, size: Int) {
  require 0 <= fewer <= size <= entries.size

  claim 0
    <= sum_of(menu, entries[..fewer], :earned(token))
    <= sum_of(menu, entries[..size], :earned(token))
  claim 0
    <= sum_of(menu, entries[..fewer], :spent(token))
    <= sum_of(menu, entries[..size], :spent(token))
}

proof fn still_payable_in_advance(
  menu: Menu,
  start: [Int],
  before: [Entry],
  after: [Entry],
  more: Entry,
  at: Size,
  token: Token,
  purse: Purse?,
) {
  require is_added(menu, before, after, more, at), are_counts(menu, start)
  require every k in 0..before.size { is_payable_in_advance(menu, start, before, token, k) }
  require is_purse(menu, start, before, token, purse, more.amount(menu, :spent(token)))
  require spends(menu, more.deal, token) == 0 or (purse is some(found) and found.at <= at)

  claim every k in 0..after.size { is_payable_in_advance(menu, start, after, token, k) } by {
    first_entries(menu, before, after, more, at, :earned(token), k)
    first_entries(menu, before, after, more, at, :spent(token), k + 1)
    tokens_only_grow(menu, before, token, min(k + 1, before.size), before.size)
    if purse is some(found) { tokens_only_grow(menu, before, token, min(found.at, k), k) }
  }
}

proof fn still_a_purse(
  menu: Menu,
  start: [Int],
  before: [Entry],
  after: [Entry],
  more: Entry,
  at: Size,
  token: Token,
  was: Purse?,
  now: Purse?,
) {
  require is_added(menu, before, after, more, at), are_counts(menu, start)
  require is_purse(menu, start, before, token, was, more.amount(menu, :spent(token)))
  require has_earned(menu, start, more, at, token, was, now)

  claim is_purse(menu, start, after, token, now, 0)

  first_entries(menu, before, after, more, at, :earned(token), after.size)
  first_entries(menu, before, after, more, at, :spent(token), after.size)
  if now is some(found) {
    first_entries(menu, before, after, more, at, :earned(token), found.at)
    tokens_only_grow(menu, before, token, found.at, before.size)
  }
}

// For one use, there's no difference between the two rules.
proof fn single_uses_pay_in_advance(menu: Menu, start: [Int], uses: [Entry]) {
  require are_payable(menu, start, uses), every each in uses { each.times == 1 }

  claim are_payable_in_advance(menu, start, uses)

  prove every token in 0..menu.tokens.size {
    every at in 0..uses.size { is_payable_in_advance(menu, start, uses, token, at) }
  }
}
