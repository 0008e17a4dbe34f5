// The fallback for a part that's stuck, where some deals can't be paid as one entry each. No deal
// moves down, and uses are only joined as far as their tokens allow.
part proofs/entries_fallback

import ./entry { Entry, Figure, are_counts, are_payable, held_below, sum_of }
import ./menu { DealId, Menu, Token }
import ./spending { spends, tokens_of_deal }

// `uses` are one part's, in the till's order, and `start` has the tokens that are held above them.
pub fn fallback_entries(menu: Menu, start: [Int], uses: [Entry]) -> List<Entry> {
  proved require are_counts(menu, start) and are_payable(menu, start, uses)
  proved require every each in uses { each.times == 1 }

  claim are_payable(menu, start, result)
  claim every figure: Figure { sum_of(menu, result, figure) == sum_of(menu, uses, figure) }

  proof single_uses_pay_in_advance(menu, start, uses)

  // Joining uses moves what they earn up the receipt, which lets a second pass join more.
  join_as_tokens_allow(menu, start, join_as_tokens_allow(menu, start, uses))
}

// Spends the oldest tokens first. Uses join their deal's last entry if the tokens that they spend
// all come from above it, so those that spend none always do.
fn join_as_tokens_allow(menu: Menu, start: [Int], uses: [Entry]) -> List<Entry> {
  proved require are_counts(menu, start) and are_payable_in_advance(menu, start, uses)

  claim are_payable_in_advance(menu, start, result)
  claim every figure: Figure { sum_of(menu, result, figure) == sum_of(menu, uses, figure) }

  var sheet = Sheet {}, purses = Purses {}
  for done, each in uses {
    invariant every figure: Figure {
      sum_of(menu, sheet.entries, figure) == sum_of(menu, uses[..done], figure)
    }

    // The sheet is always a receipt that could be printed, and the purses say what it can spare.
    invariant are_payable_in_advance(menu, start, sheet.entries)
    invariant every token in 0..menu.tokens.size {
      is_purse(menu, start, sheet.entries, token, purses.of(token), 0)
    }

    prove every token in 0..menu.tokens.size {
      each.amount(menu, :spent(token)) <= held_below(menu, start, sheet.entries, token)
    } by {
      prove is_payable_in_advance(menu, start, uses, token, done)
    }

    spec before = sheet.entries
    earliest = purses.spend(menu, start, sheet.entries, each)
    spec spent = purses
    at = sheet.add(proof_only(menu), each, earliest)
    purses.earn(menu, start, each, at)
    prove every token in 0..menu.tokens.size {
      is_purse(menu, start, sheet.entries, token, purses.of(token), 0)
        and every k in 0..sheet.entries.size {
          is_payable_in_advance(menu, start, sheet.entries, token, k)
        }
    } by {
      still_payable_in_advance(menu, start, before, sheet.entries, each, at, token, spent.of(token))
      still_a_purse(
        menu,
        start,
        before,
        sheet.entries,
        each,
        at,
        token,
        spent.of(token),
        purses.of(token),
      )
    }
  }

  sheet.entries
}

// The entries so far, and where each deal's last one stands.
type Sheet { entries: List<Entry> = [], last: Map<DealId, Size> = Map() }
  claim every deal, at in @last { at < @entries.size and @entries[at].deal == deal }

// Adds to the deal's last entry, unless that stands before `earliest`, and otherwise begins a new
// one. Returns where the entry stands.
fn Sheet.add(edit self, menu: ProofOnly<Menu>, more: Entry, earliest: Size) -> Size {
  claim min(earliest, old @entries.size) <= result
  claim is_added(menu, old @entries, @entries, more, result)
  claim every figure: Figure {
    sum_of(menu, @entries, figure) == sum_of(menu, old @entries, figure) + more.amount(menu, figure)
  }

  if @last.get(more.deal) is some(at) and at >= earliest {
    @entries[at].join(menu, more)
    return at
  }

  @last[more.deal] = @entries.size
  @entries.push(more)
  @entries.size - 1
}

// What's unspent of one token, from the card and the entries above `at`.
type Purse { count: Int, at: Size }

// A purse starts at the first entry that names its token, since those above earn none of it.
fn Purse.new(start: [Int], token: Token, at: Size) -> Purse { Purse { count: start[token], at } }

type Purses { by_token: Map<Token, Purse> = Map() }

spec fn Purses.of(self, token: Int) -> Purse? { @by_token.get(token) }

// Pays for more uses, and returns the earliest place where they may stand.
fn Purses.spend(edit self, menu: Menu, start: [Int], entries: [Entry], more: Entry) -> Size {
  proved require are_counts(menu, start)
  proved require every token in 0..menu.tokens.size {
    is_purse(menu, start, entries, token, @of(token), 0)
      and more.amount(menu, :spent(token)) <= held_below(menu, start, entries, token)
  }

  claim result <= entries.size
  claim every token in 0..menu.tokens.size {
    is_purse(menu, start, entries, token, @of(token), more.amount(menu, :spent(token)))
      and (spends(menu, more.deal, token) == 0
        or (@of(token) is some(purse) and purse.at <= result))
  }

  var earliest: Size = 0
  deal = menu.deals[more.deal]
  proof tokens_of_deal(menu, more.deal, deal)
  for token, count in deal.spends {
    invariant earliest <= entries.size
    invariant every each in 0..menu.tokens.size {
      if _rest.has(each) or not deal.spends.has(each) {
        is_purse(menu, start, entries, each, @of(each), 0)
      } else {
        is_purse(menu, start, entries, each, @of(each), more.amount(menu, :spent(each)))
          and @of(each) is some(purse)
          and purse.at <= earliest
      }
    }

    edit purse = @by_token.get_or_insert(token, Purse(start, token, entries.size))
    purse = purse.after_spending(menu, proof_only(start), entries, token, more.times * count)
    earliest = max(earliest, purse.at)
  }

  earliest
}

// Takes in what further entries earn, but only as far down as it has to.
fn Purse.after_spending(
  self,
  menu: Menu,
  start: ProofOnly<List<Int>>,
  entries: [Entry],
  token: Token,
  amount: Int,
) -> Purse {
  proved require token < menu.tokens.size and is_purse(menu, start, entries, token, self, 0)
  proved require amount <= held_below(menu, start, entries, token)

  claim is_purse(menu, start, entries, token, result, amount)

  var count = @count, at = @at
  while count < amount {
    invariant is_purse(menu, start, entries, token, Purse { count, at }, 0)

    // The tokens are always found, since the till has checked the uses in this order.
    prove at < entries.size
    entry = entries[at]
    deal = menu.deals[entry.deal]
    count += entry.times * (deal.earns.get(token) else 0)
    at += 1
  }

  Purse { count: count - amount, at }
}

// Counts what more uses earn, if they've joined an entry that a purse has already taken in.
fn Purses.earn(edit self, menu: Menu, start: [Int], more: Entry, at: Size) {
  claim every token in 0..menu.tokens.size {
    has_earned(menu, start, more, at, token, (old self).of(token), @of(token))
  }

  deal = menu.deals[more.deal]
  proof tokens_of_deal(menu, more.deal, deal)
  for token, count in deal.earns {
    invariant every each in 0..menu.tokens.size {
      if _rest.has(each) or not deal.earns.has(each) {
        @of(each) == (old self).of(each)
      } else {
        has_earned(menu, start, more, at, each, (old self).of(each), @of(each))
      }
    }

    edit purse = @by_token.get_or_insert(token, Purse(start, token, at))
    if at < purse.at { purse.count += more.times * count }
  }
}
