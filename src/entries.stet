// Gathers the uses of each deal into the entries of a printed receipt.
part proofs/entries, proofs/ledger

import ./card { Card }
import ./menu { DealId, Kind, Menu, Token }
import ./spending {
  can_pay, earns, held_at_first, is_payable, net_earned, pay, spends, tokens_of_deal,
}
import ./till { Line, Pick, deals_on }

// One or more uses of a deal, with their charges and their pieces added up.
pub data Entry { deal: DealId, times: Size, charge: Int, picks: List<Pick> }

// What can be added up over a receipt's deals, as a whole or for one deal.
pub type Figure =
  | charges
  | pieces(Kind)
  | spent(Token)
  | earned(Token)
  | uses_of(DealId)
  | charges_of(DealId)
  | picks_of(DealId, Pick)

pub spec fn Entry.amount(self, menu: Menu, figure: Figure) -> Int {
  match figure {
    :charges => @charge
    :pieces(kind) => @picks.count(pick => pick.kind == kind)
    :spent(token) => @times * spends(menu, @deal, token)
    :earned(token) => @times * earns(menu, @deal, token)
    :uses_of(deal) => if deal == @deal { @times } else { 0 }
    :charges_of(deal) => if deal == @deal { @charge } else { 0 }
    :picks_of(deal, pick) => if deal == @deal { @picks.count_of(pick) } else { 0 }
  }
}

pub spec fn sum_of(menu: Menu, entries: [Entry], figure: Figure) -> Int {
  entries.sum(entry => entry.amount(menu, figure))
}

spec fn sum_of_lines(menu: Menu, lines: [Line], figure: Figure) -> Int {
  lines.sum(line => match figure {
    :charges => line.charge
    :pieces(kind) => line.bundle.picks.count(pick => pick.kind == kind)
    :spent(token) => spends(menu, line.bundle.deal, token)
    :earned(token) => earns(menu, line.bundle.deal, token)
    :uses_of(deal) => if deal == line.bundle.deal { 1 } else { 0 }
    :charges_of(deal) => if deal == line.bundle.deal { line.charge } else { 0 }
    :picks_of(deal, pick) => if deal == line.bundle.deal {
      line.bundle.picks.count_of(pick)
    } else {
      0
    }
  })
}

// Reading down the entries, use by use, no token is spent before it's held. `start` has the count
// of each token above them.
pub spec fn are_payable(menu: Menu, start: [Int], entries: [Entry]) -> Bool {
  every token in 0..menu.tokens.size {
    every at, entry in entries {
      entry.is_payable_in(menu, token, held_below(menu, start, entries[..at], token))
    }
  }
}

// The same, for one entry and one token.
spec fn Entry.is_payable_in(self, menu: Menu, token: Token, held: Int) -> Bool {
  spent = spends(menu, @deal, token)
  every done in 0..@times { spent <= held + done * (earns(menu, @deal, token) - spent) }
}

spec fn held_below(menu: Menu, start: [Int], entries: [Entry], token: Token) -> Int {
  (start.get(token) else 0) + added_by(menu, entries, token)
}

pub spec fn has_no_deal_twice_running(entries: [Entry]) -> Bool {
  every at in 1..entries.size { entries[at - 1].deal != entries[at].deal }
}

// Each deal has one entry, except in a part where those can't be paid. `card` is what the customer
// brought, and `parts` has the deals of each part.
pub fn entries_of(menu: Menu, card: Card, parts: [List<DealId>], lines: [Line]) -> List<Entry> {
  proved require is_payable(menu, card, deals_on(lines))

  claim are_payable(menu, held_at_first(menu, card), result) and has_no_deal_twice_running(result)

  // Nothing is added or lost, or moved from one deal to another.
  claim every figure: Figure {
    sum_of(menu, result, figure) == sum_of_lines(menu, lines, figure)
  }

  start = card.first_tokens(menu)
  uses = lines.map(line => Entry {
    deal: line.bundle.deal,
    times: 1,
    charge: line.charge,
    picks: line.bundle.picks,
  })

  prove every token in 0..menu.tokens.size {
    every at in 0..uses.size { is_payable_in_advance(menu, start, uses, token, at) }
  } by {
    payable_as_lines(menu, card, start, lines, uses, token, at)
  }

  // Joining uses moves what they earn up the receipt, which lets a second pass join more.
  joined = join_as_tokens_allow(menu, start, join_as_tokens_allow(menu, start, uses))

  part_of = part_numbers(menu, parts)
  var ledger = Ledger.new(menu, start), from: Size = 0
  while from < joined.size {
    invariant ledger.is_for(menu, start) and from <= joined.size
    invariant every figure: Figure {
      sum_of(menu, ledger.entries, figure) == sum_of(menu, joined[..from], figure)
    }

    rest = joined[from..]
    size = rest.find_where(each => part_of[each.deal] != part_of[rest[0].deal]) else rest.size
    own = rest[..size]
    proof stretch_is_payable(menu, start, joined, from, own, ledger.held)
    match in_payable_order(menu, ledger.held, one_for_each_deal(menu, own)) {
      some(whole) => ledger.add_all(menu, whole)
      none => ledger.add_all(menu, own)
    }

    from += size
  }

  ledger.entries
}

// A deal that's out of reach is in no part.
fn part_numbers(menu: Menu, parts: [List<DealId>]) -> List<Size?> {
  var numbers: List<Size?> = List.filled(menu.deals.size, none)
  for number, deals in parts {
    for deal in deals { numbers[deal] = number }
  }

  numbers
}

fn one_for_each_deal(menu: Menu, uses: [Entry]) -> List<Entry> {
  claim every figure: Figure { sum_of(menu, result, figure) == sum_of(menu, uses, figure) }

  var sheet = Sheet {}
  for each in uses { _ = sheet.add(proof_only(menu), each, highest: 0) }

  sheet.entries
}

// Lists next the first entry that can be paid. Returns none if some are left, and none of them can.
fn in_payable_order(menu: Menu, start: [Int], take waiting: List<Entry>) -> List<Entry>? {
  proved require are_counts(menu, start)

  claim if result is some(listed) {
    are_payable(menu, start, listed) and every figure: Figure {
      sum_of(menu, listed, figure) == sum_of(menu, old waiting, figure)
    }
  }

  var held = copy start, listed = List<Entry>()
  while not waiting.is_empty() {
    invariant every figure: Figure {
      sum_of(menu, listed, figure) + sum_of(menu, waiting, figure)
        == sum_of(menu, old waiting, figure)
    }

    next = waiting.remove(try first_payable(menu, held, waiting))
    spec before = held
    pay_for(edit held, menu, next)
    proof one_more_payable(menu, start, listed, next, before, held)
    listed.push(next)
  }

  listed
}

fn first_payable(menu: Menu, held: [Int], entries: [Entry]) -> Size? {
  proved require are_counts(menu, held)

  claim if result is some(at) { at < entries.size and entries[at].is_payable(menu, held) }

  at = try entries.find_where(entry => can_pay(held, menu.deals[entry.deal], entry.times))
  prove every token, count in held { entries[at].is_payable_in(menu, token, count) } by {
    tokens_of_deal(menu, entries[at].deal, menu.deals[entries[at].deal])
    first_and_last_use(menu, entries[at], token, count)
  }

  at
}

fn pay_for(edit held: List<Int>, menu: Menu, entry: Entry) {
  proved require are_counts(menu, held) and entry.is_payable(menu, held)

  claim are_counts(menu, held) and is_left_from(menu, old held, [entry], held)

  deal = menu.deals[entry.deal]
  proof tokens_of_deal(menu, entry.deal, deal)
  pay(edit held, deal, entry.times)
}

// The receipt's entries so far, and the tokens that are held below them.
type Ledger {
  entries: List<Entry>,
  held: List<Int>,
  menu: ProofOnly<Menu>,
  start: ProofOnly<List<Int>>,
}
  claim are_payable(@menu, @start, @entries) and has_no_deal_twice_running(@entries)
  claim are_counts(@menu, @held)
    and every token, count in @held { count == held_below(@menu, @start, @entries, token) }

fn Ledger.new(menu: Menu, start: [Int]) -> Ledger {
  proved require are_counts(menu, start)

  claim result.is_for(menu, start) and result.entries.is_empty()

  Ledger { entries: [], held: start, menu: proof_only(menu), start: proof_only(start) }
}

fn Ledger.add_all(edit self, menu: Menu, more: [Entry]) {
  proved require identical(@menu, menu) and are_payable(menu, @held, more)

  claim @is_for(menu, old @start) and every figure: Figure {
    sum_of(menu, @entries, figure)
      == sum_of(menu, old @entries, figure) + sum_of(menu, more, figure)
  }

  for at, entry in more {
    invariant @is_for(menu, old @start) and every figure: Figure {
      sum_of(menu, @entries, figure)
        == sum_of(menu, old @entries, figure) + sum_of(menu, more[..at], figure)
    }

    prove is_left_from(menu, old @held, more[..at], @held)
    @add(menu, entry)
  }
}

// The entry joins the one above it, if that's for the same deal.
fn Ledger.add(edit self, menu: Menu, entry: Entry) {
  proved require identical(@menu, menu) and entry.is_payable(menu, @held)

  claim @is_for(menu, old @start) and every figure: Figure {
    sum_of(menu, @entries, figure)
      == sum_of(menu, old @entries, figure) + entry.amount(menu, figure)
  }

  pay_for(edit @held, menu, entry)
  if @entries.last()?.deal == entry.deal {
    @entries[@entries.size - 1].join(proof_only(menu), entry)
    proof joining_is_payable(menu, @start, old @entries, @entries, entry)
  } else {
    proof pushing_is_payable(menu, @start, @entries, entry)
    @entries.push(entry)
  }
}

fn Entry.join(edit self, menu: ProofOnly<Menu>, more: Entry) {
  proved require @deal == more.deal

  claim @deal == more.deal and @times == old @times + more.times
  claim every figure: Figure {
    @amount(menu, figure) == (old self).amount(menu, figure) + more.amount(menu, figure)
  }

  @times += more.times
  @charge += more.charge
  @picks.extend(more.picks)
}

// Spends the oldest tokens first. Uses join their deal's last entry if the tokens that they spend
// all come from above it, so those that spend none always do.
fn join_as_tokens_allow(menu: Menu, start: [Int], uses: [Entry]) -> List<Entry> {
  proved require are_payable_in_advance(menu, start, uses)

  claim are_payable_in_advance(menu, start, result)
  claim every figure: Figure { sum_of(menu, result, figure) == sum_of(menu, uses, figure) }

  var sheet = Sheet {}, purses = Purses {}
  for done, each in uses {
    invariant every figure: Figure {
      sum_of(menu, sheet.entries, figure) == sum_of(menu, uses[..done], figure)
    }

    // The sheet is always a receipt that could be printed, and the purses say what it can spare.
    invariant are_payable_in_advance(menu, start, sheet.entries)
    invariant every token in 0..menu.tokens.size {
      is_purse(menu, start, sheet.entries, token, purses.of(token), 0)
    }

    prove every token in 0..menu.tokens.size {
      each.amount(menu, :spent(token)) <= held_below(menu, start, sheet.entries, token)
    } by {
      prove is_payable_in_advance(menu, start, uses, token, done)
    }

    spec before = sheet.entries
    highest = purses.spend(menu, start, sheet.entries, each)
    spec spent = purses
    at = sheet.add(proof_only(menu), each, highest)
    purses.earn(menu, start, each, at)
    prove every token in 0..menu.tokens.size {
      is_purse(menu, start, sheet.entries, token, purses.of(token), 0)
        and every k in 0..sheet.entries.size {
          is_payable_in_advance(menu, start, sheet.entries, token, k)
        }
    } by {
      still_payable_in_advance(menu, start, before, sheet.entries, each, at, token, spent.of(token))
      still_a_purse(
        menu,
        start,
        before,
        sheet.entries,
        each,
        at,
        token,
        spent.of(token),
        purses.of(token),
      )
    }
  }

  sheet.entries
}

// What's unspent of one token, from the card and the entries above `at`.
type Purse { count: Int, at: Size }

// A purse starts at the first entry that names its token, and so never goes through other parts.
fn Purse.new(start: [Int], token: Token, at: Size) -> Purse { Purse { count: start[token], at } }

type Purses { by_token: Map<Token, Purse> = Map() }

spec fn Purses.of(self, token: Int) -> Purse? { @by_token.get(token) }

// Pays for more uses, and returns the highest place where they may stand.
fn Purses.spend(edit self, menu: Menu, start: [Int], entries: [Entry], more: Entry) -> Size {
  proved require every token in 0..menu.tokens.size {
    is_purse(menu, start, entries, token, @of(token), 0)
      and more.amount(menu, :spent(token)) <= held_below(menu, start, entries, token)
  }

  claim result <= entries.size
  claim every token in 0..menu.tokens.size {
    is_purse(menu, start, entries, token, @of(token), more.amount(menu, :spent(token)))
      and (spends(menu, more.deal, token) == 0
        or (@of(token) is some(purse) and purse.at <= result))
  }

  var highest: Size = 0
  deal = menu.deals[more.deal]
  proof tokens_of_deal(menu, more.deal, deal)
  for token, count in deal.spends {
    invariant highest <= entries.size
    invariant every each in 0..menu.tokens.size {
      if _rest.has(each) or not deal.spends.has(each) {
        is_purse(menu, start, entries, each, @of(each), 0)
      } else {
        is_purse(menu, start, entries, each, @of(each), more.amount(menu, :spent(each)))
          and @of(each) is some(purse)
          and purse.at <= highest
      }
    }

    purse = @by_token.get(token) else Purse(start, token, entries.size)
    after = purse.after_spending(menu, proof_only(start), entries, token, more.times * count)
    highest = max(highest, after.at)
    @by_token[token] = after
  }

  highest
}

// Takes in what further entries earn, but only as far down as it has to.
fn Purse.after_spending(
  self,
  menu: Menu,
  start: ProofOnly<List<Int>>,
  entries: [Entry],
  token: Token,
  amount: Int,
) -> Purse {
  proved require token < menu.tokens.size and is_purse(menu, start, entries, token, self, 0)
  proved require amount <= held_below(menu, start, entries, token)

  claim is_purse(menu, start, entries, token, result, amount)

  var count = @count, at = @at
  while count < amount {
    invariant is_purse(menu, start, entries, token, Purse { count, at }, 0)

    // The tokens are always found, since the till has checked the uses in this order.
    prove at < entries.size
    entry = entries[at]
    deal = menu.deals[entry.deal]
    count += entry.times * (deal.earns.get(token) else 0)
    at += 1
  }

  Purse { count: count - amount, at }
}

// Counts what more uses earn, if they've joined an entry that a purse has already taken in.
fn Purses.earn(edit self, menu: Menu, start: [Int], more: Entry, at: Size) {
  claim every token in 0..menu.tokens.size {
    has_earned(menu, start, more, at, token, (old self).of(token), @of(token))
  }

  deal = menu.deals[more.deal]
  proof tokens_of_deal(menu, more.deal, deal)
  for token, count in deal.earns {
    invariant every each in 0..menu.tokens.size {
      if _rest.has(each) or not deal.earns.has(each) {
        @of(each) == (old self).of(each)
      } else {
        has_earned(menu, start, more, at, each, (old self).of(each), @of(each))
      }
    }

    edit purse = @by_token.get_or_insert(token, Purse(start, token, at))
    if at < purse.at { purse.count += more.times * count }
  }
}

// The entries so far, and where each deal's last one stands.
type Sheet { entries: List<Entry> = [], last: Map<DealId, Size> = Map() }
  claim every deal, at in @last { at < @entries.size and @entries[at].deal == deal }

// Adds to the deal's last entry, unless that stands above `highest`, and otherwise begins a new
// one. Returns where the entry stands.
fn Sheet.add(edit self, menu: ProofOnly<Menu>, more: Entry, highest: Size) -> Size {
  claim min(highest, old @entries.size) <= result
  claim is_added(menu, old @entries, @entries, more, result)
  claim every figure: Figure {
    sum_of(menu, @entries, figure) == sum_of(menu, old @entries, figure) + more.amount(menu, figure)
  }

  if @last.get(more.deal) is some(at) and at >= highest {
    @entries[at].join(menu, more)
    return at
  }

  @last[more.deal] = @entries.size
  @entries.push(more)
  @entries.size - 1
}
