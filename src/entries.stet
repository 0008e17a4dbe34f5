// Gathers the uses of each deal into the entries of a printed receipt.
part proofs/entries

import ./card { Card }
import ./menu { DealId, Kind, Menu, Token }
import ./moves { add_tokens }
import ./sequence { earns, spends, tokens_of_deal }
import ./till { Line, Pick, holds_before_spending }

// One or more uses of a deal, with their charges and their pieces added up.
pub data Entry { deal: DealId, times: Size, charge: Int, picks: List<Pick> }

// What can be added up over a receipt's deals, as a whole or for one deal.
pub type Figure =
  | charges
  | pieces(Kind)
  | spent(Token)
  | earned(Token)
  | uses_of(DealId)
  | charges_of(DealId)
  | picks_of(DealId, Pick)

pub spec fn Entry.amount(self, menu: Menu, figure: Figure) -> Int {
  match figure {
    :charges => @charge
    :pieces(kind) => @picks.count(pick => pick.kind == kind)
    :spent(token) => @times * spends(menu, @deal, token)
    :earned(token) => @times * earns(menu, @deal, token)
    :uses_of(deal) => if deal == @deal { @times } else { 0 }
    :charges_of(deal) => if deal == @deal { @charge } else { 0 }
    :picks_of(deal, pick) => if deal == @deal { @picks.count_of(pick) } else { 0 }
  }
}

pub spec fn sum_of(menu: Menu, entries: [Entry], figure: Figure) -> Int {
  entries.sum(entry => entry.amount(menu, figure))
}

spec fn sum_of_lines(menu: Menu, lines: [Line], figure: Figure) -> Int {
  lines.sum(line => match figure {
    :charges => line.charge
    :pieces(kind) => line.bundle.picks.count(pick => pick.kind == kind)
    :spent(token) => spends(menu, line.bundle.deal, token)
    :earned(token) => earns(menu, line.bundle.deal, token)
    :uses_of(deal) => if deal == line.bundle.deal { 1 } else { 0 }
    :charges_of(deal) => if deal == line.bundle.deal { line.charge } else { 0 }
    :picks_of(deal, pick) => if deal == line.bundle.deal {
      line.bundle.picks.count_of(pick)
    } else {
      0
    }
  })
}

// What an entry and those above it spend was all on the card, or earned by the entries above it.
pub spec fn are_paid_for(menu: Menu, card: Card, entries: [Entry]) -> Bool {
  every token in 0..menu.tokens.size {
    every at in 0..entries.size { is_paid_for(menu, card, entries, token, at) }
  }
}

pub spec fn is_paid_for(menu: Menu, card: Card, entries: [Entry], token: Token, at: Int) -> Bool {
  0 <= at < entries.size
    and sum_of(menu, entries[..at + 1], :spent(token))
      <= card.count(token) + sum_of(menu, entries[..at], :earned(token))
}

pub spec fn has_no_deal_twice_running(entries: [Entry]) -> Bool {
  every at in 1..entries.size { entries[at - 1].deal != entries[at].deal }
}

// Each deal has one entry, where its first use stands, unless that would move a use above the
// tokens that pay for it. `card` is what the customer brought.
pub fn entries_of(menu: Menu, card: Card, lines: [Line]) -> List<Entry> {
  proved require holds_before_spending(menu, card, lines)

  claim are_paid_for(menu, card, result) and has_no_deal_twice_running(result)

  // Nothing is added or lost, or moved from one deal to another.
  claim every figure: Figure {
    sum_of(menu, result, figure) == sum_of_lines(menu, lines, figure)
  }

  uses = lines.map(line => Entry {
    deal: line.bundle.deal,
    times: 1,
    charge: line.charge,
    picks: line.bundle.picks,
  })

  whole = one_for_each_deal(menu, uses)
  if can_pay(menu, card, whole) { return whole }

  prove every token in 0..menu.tokens.size {
    every at in 0..uses.size { is_paid_for(menu, card, uses, token, at) }
  } by {
    paid_as_lines(menu, card, lines, uses, token, at)
  }

  // Joining uses moves what they earn up the receipt, which lets a second pass join more.
  join_as_tokens_allow(menu, card, join_as_tokens_allow(menu, card, uses))
}

fn one_for_each_deal(menu: Menu, uses: [Entry]) -> List<Entry> {
  claim every figure: Figure { sum_of(menu, result, figure) == sum_of(menu, uses, figure) }

  var sheet = Sheet {}
  for each in uses { _ = sheet.add(proof_only(menu), each, highest: 0) }

  sheet.entries
}

// An entry has to hold all that it spends before it gets what it earns.
fn can_pay(menu: Menu, card: Card, entries: [Entry]) -> Bool {
  claim result == are_paid_for(menu, card, entries)

  var held = card.first_tokens(menu)
  for at, entry in entries {
    invariant held.size == menu.tokens.size
      and every token, count in held { count == left_after(menu, card, entries[..at], token) >= 0 }

    invariant every token in 0..menu.tokens.size {
      every before in 0..at { is_paid_for(menu, card, entries, token, before) }
    }

    deal = menu.deals[entry.deal]
    proof tokens_of_deal(menu, entry.deal, deal)
    prove every token, count in held {
      is_paid_for(menu, card, entries, token, at)
        == (entry.times * (deal.spends.get(token) else 0) <= count)
    }

    if deal.spends.any((token, count) => entry.times * count > held[token]) { return false }
    add_tokens(edit held, deal.spends, -entry.times)
    add_tokens(edit held, deal.earns, entry.times)
  }

  true
}

// Spends the oldest tokens first. Uses join their deal's last entry if the tokens that they spend
// all come from above it, so those that spend none always do.
fn join_as_tokens_allow(menu: Menu, card: Card, uses: [Entry]) -> List<Entry> {
  proved require are_paid_for(menu, card, uses)

  claim are_paid_for(menu, card, result)
  claim every figure: Figure { sum_of(menu, result, figure) == sum_of(menu, uses, figure) }

  var sheet = Sheet {}, purses = Purses {}
  for done, each in uses {
    invariant every figure: Figure {
      sum_of(menu, sheet.entries, figure) == sum_of(menu, uses[..done], figure)
    }

    // The sheet is always a receipt that could be printed, and the purses say what it can spare.
    invariant are_paid_for(menu, card, sheet.entries)
    invariant every token in 0..menu.tokens.size {
      is_purse(menu, card, sheet.entries, token, purses.of(token), 0)
    }

    prove every token in 0..menu.tokens.size {
      each.amount(menu, :spent(token)) <= left_after(menu, card, sheet.entries, token)
    } by {
      prove is_paid_for(menu, card, uses, token, done)
    }

    spec before = sheet.entries
    highest = purses.spend(menu, card, sheet.entries, each)
    spec spent = purses
    at = sheet.add(proof_only(menu), each, highest)
    purses.earn(menu, card, each, at)
    prove every token in 0..menu.tokens.size {
      is_purse(menu, card, sheet.entries, token, purses.of(token), 0)
        and every k in 0..sheet.entries.size { is_paid_for(menu, card, sheet.entries, token, k) }
    } by {
      still_paid_for(menu, card, before, sheet.entries, each, at, token, spent.of(token))
      still_a_purse(
        menu,
        card,
        before,
        sheet.entries,
        each,
        at,
        token,
        spent.of(token),
        purses.of(token),
      )
    }
  }

  sheet.entries
}

// What's unspent of one token, from the card and the entries above `at`.
type Purse { count: Int, at: Size }

// A purse starts at the first entry that names its token, and so never goes through other parts.
fn Purse.new(card: Card, token: Token, at: Size) -> Purse {
  Purse { count: card.counts.get(token) else 0, at }
}

type Purses { by_token: Map<Token, Purse> = Map() }

spec fn Purses.of(self, token: Int) -> Purse? { @by_token.get(token) }

// Pays for more uses, and returns the highest place where they may stand.
fn Purses.spend(edit self, menu: Menu, card: Card, entries: [Entry], more: Entry) -> Size {
  proved require every token in 0..menu.tokens.size {
    is_purse(menu, card, entries, token, @of(token), 0)
      and more.amount(menu, :spent(token)) <= left_after(menu, card, entries, token)
  }

  claim result <= entries.size
  claim every token in 0..menu.tokens.size {
    is_purse(menu, card, entries, token, @of(token), more.amount(menu, :spent(token)))
      and (spends(menu, more.deal, token) == 0
        or (@of(token) is some(purse) and purse.at <= result))
  }

  var highest: Size = 0
  deal = menu.deals[more.deal]
  proof tokens_of_deal(menu, more.deal, deal)
  for token, count in deal.spends {
    invariant highest <= entries.size
    invariant every each in 0..menu.tokens.size {
      if _rest.has(each) or not deal.spends.has(each) {
        is_purse(menu, card, entries, each, @of(each), 0)
      } else {
        is_purse(menu, card, entries, each, @of(each), more.amount(menu, :spent(each)))
          and @of(each) is some(purse)
          and purse.at <= highest
      }
    }

    purse = @by_token.get(token) else Purse(card, token, entries.size)
    after = purse.after_spending(menu, proof_only(card), entries, token, more.times * count)
    highest = max(highest, after.at)
    @by_token[token] = after
  }

  highest
}

// Takes in what further entries earn, but only as far down as it has to.
fn Purse.after_spending(
  self,
  menu: Menu,
  card: ProofOnly<Card>,
  entries: [Entry],
  token: Token,
  amount: Int,
) -> Purse {
  proved require token < menu.tokens.size and is_purse(menu, card, entries, token, self, 0)
  proved require amount <= left_after(menu, card, entries, token)

  claim is_purse(menu, card, entries, token, result, amount)

  var count = @count, at = @at
  while count < amount {
    invariant is_purse(menu, card, entries, token, Purse { count, at }, 0)

    // The tokens are always found, since the till has checked the uses in this order.
    prove at < entries.size
    entry = entries[at]
    deal = menu.deals[entry.deal]
    count += entry.times * (deal.earns.get(token) else 0)
    at += 1
  }

  Purse { count: count - amount, at }
}

// Counts what more uses earn, if they've joined an entry that a purse has already taken in.
fn Purses.earn(edit self, menu: Menu, card: Card, more: Entry, at: Size) {
  claim every token in 0..menu.tokens.size {
    has_earned(menu, card, more, at, token, (old self).of(token), @of(token))
  }

  deal = menu.deals[more.deal]
  proof tokens_of_deal(menu, more.deal, deal)
  for token, count in deal.earns {
    invariant every each in 0..menu.tokens.size {
      if _rest.has(each) or not deal.earns.has(each) {
        @of(each) == (old self).of(each)
      } else {
        has_earned(menu, card, more, at, each, (old self).of(each), @of(each))
      }
    }

    edit purse = @by_token.get_or_insert(token, Purse(card, token, at))
    if at < purse.at { purse.count += more.times * count }
  }
}

// The entries so far, and where each deal's last one stands.
type Sheet { entries: List<Entry> = [], last: Map<DealId, Size> = Map() }
  claim every deal, at in @last { at < @entries.size and @entries[at].deal == deal }

// Adds to the deal's last entry, unless that stands above `highest`, and otherwise begins a new
// one. Returns where the entry stands.
fn Sheet.add(edit self, menu: ProofOnly<Menu>, more: Entry, highest: Size) -> Size {
  claim min(highest, old @entries.size) <= result
  claim is_added(menu, old @entries, @entries, more, result)
  claim every figure: Figure {
    sum_of(menu, @entries, figure) == sum_of(menu, old @entries, figure) + more.amount(menu, figure)
  }

  if @last.get(more.deal) is some(at) and at >= highest {
    @entries[at].times += more.times
    @entries[at].charge += more.charge
    @entries[at].picks.extend(more.picks)
    return at
  }

  @last[more.deal] = @entries.size
  @entries.push(more)
  @entries.size - 1
}
