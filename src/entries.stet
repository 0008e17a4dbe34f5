// Gathers the uses of each deal into the entries of a printed receipt.
import ./card { Card }
import ./menu { DealId, Kind, Menu, Token }
import ./moves { add_tokens }
import ./sequence { earns, spends }
import ./till { Line, Pick }

// One or more uses of a deal, with their charges and their pieces added up.
pub data Entry { deal: DealId, times: Size, charge: Int, picks: List<Pick> }

// What can be added up over a receipt's deals, as a whole or for one deal.
pub type Figure =
  | charges
  | pieces(Kind)
  | spent(Token)
  | earned(Token)
  | uses_of(DealId)
  | charges_of(DealId)
  | picks_of(DealId, Pick)

pub spec fn Entry.amount(self, menu: Menu, figure: Figure) -> Int {
  match figure {
    :charges => @charge
    :pieces(kind) => @picks.count(pick => pick.kind == kind)
    :spent(token) => @times * spends(menu, @deal, token)
    :earned(token) => @times * earns(menu, @deal, token)
    :uses_of(deal) => if deal == @deal { @times } else { 0 }
    :charges_of(deal) => if deal == @deal { @charge } else { 0 }
    :picks_of(deal, pick) => if deal == @deal { @picks.count_of(pick) } else { 0 }
  }
}

pub spec fn sum_of(menu: Menu, entries: [Entry], figure: Figure) -> Int {
  entries.sum(entry => entry.amount(menu, figure))
}

spec fn sum_of_lines(menu: Menu, lines: [Line], figure: Figure) -> Int {
  lines.sum(line => match figure {
    :charges => line.charge
    :pieces(kind) => line.bundle.picks.count(pick => pick.kind == kind)
    :spent(token) => spends(menu, line.bundle.deal, token)
    :earned(token) => earns(menu, line.bundle.deal, token)
    :uses_of(deal) => if deal == line.bundle.deal { 1 } else { 0 }
    :charges_of(deal) => if deal == line.bundle.deal { line.charge } else { 0 }
    :picks_of(deal, pick) => if deal == line.bundle.deal {
      line.bundle.picks.count_of(pick)
    } else {
      0
    }
  })
}

// Each deal has one entry, where its first use stands, unless that would move a use above the
// tokens that pay for it. `card` is what the customer brought.
pub fn entries_of(menu: Menu, card: Card, lines: [Line]) -> List<Entry> {
  // Nothing is added or lost, or moved from one deal to another.
  claim every figure: Figure {
    sum_of(menu, result, figure) == sum_of_lines(menu, lines, figure)
  }

  uses = lines.map(line => Entry {
    deal: line.bundle.deal,
    times: 1,
    charge: line.charge,
    picks: line.bundle.picks,
  })

  whole = one_for_each_deal(menu, uses)
  if can_pay(menu, card, whole) { return whole }

  // Joining uses moves what they earn up the receipt, which lets a second pass join more.
  join_as_tokens_allow(menu, card, join_as_tokens_allow(menu, card, uses))
}

fn one_for_each_deal(menu: Menu, uses: [Entry]) -> List<Entry> {
  claim every figure: Figure { sum_of(menu, result, figure) == sum_of(menu, uses, figure) }

  var sheet = Sheet {}
  for done, each in uses {
    invariant every figure: Figure {
      sum_of(menu, sheet.entries, figure) == sum_of(menu, uses[..done], figure)
    }

    _ = sheet.add(proof_only(menu), each, highest: 0)
  }

  sheet.entries
}

// An entry has to hold all that it spends before it gets what it earns.
fn can_pay(menu: Menu, card: Card, entries: [Entry]) -> Bool {
  var held = card.first_tokens(menu)
  for entry in entries {
    deal = menu.deals[entry.deal]
    if deal.spends.any((token, count) => entry.times * count > held[token]) { return false }
    add_tokens(edit held, deal.spends, -entry.times)
    add_tokens(edit held, deal.earns, entry.times)
  }

  true
}

// Spends the oldest tokens first. Uses join their deal's last entry if the tokens that they spend
// all come from above it, so those that spend none always do.
fn join_as_tokens_allow(menu: Menu, card: Card, uses: [Entry]) -> List<Entry> {
  claim every figure: Figure { sum_of(menu, result, figure) == sum_of(menu, uses, figure) }

  var sheet = Sheet {}, purses = Map<Token, Purse>()
  for done, each in uses {
    invariant every figure: Figure {
      sum_of(menu, sheet.entries, figure) == sum_of(menu, uses[..done], figure)
    }

    deal = menu.deals[each.deal]
    var highest: Size = 0
    for token, count in deal.spends {
      edit purse = purses.get_or_insert(token, Purse(card, token, sheet.entries.size))
      purse.spend(menu, sheet.entries, token, each.times * count)
      highest = max(highest, purse.at)
    }

    at = sheet.add(proof_only(menu), each, highest)
    for token, count in deal.earns {
      edit purse = purses.get_or_insert(token, Purse(card, token, at))
      if at < purse.at { purse.count += each.times * count }
    }
  }

  sheet.entries
}

// What's unspent of one token, from the card and the entries above `at`.
type Purse { count: Int, at: Size }

// A purse starts at the first entry that names its token, and so never goes through other parts.
fn Purse.new(card: Card, token: Token, at: Size) -> Purse {
  Purse { count: card.counts.get(token) else 0, at }
}

// Takes in what further entries earn, but only as far down as it has to.
fn Purse.spend(edit self, menu: Menu, entries: [Entry], token: Token, amount: Int) {
  while @count < amount {
    entry = entries[@at]
    @count += entry.times * (menu.deals[entry.deal].earns.get(token) else 0)
    @at += 1
  }

  @count -= amount
}

// The entries so far, and where each deal's last one stands.
type Sheet { entries: List<Entry> = [], last: Map<DealId, Size> = Map() }
  claim every deal, at in @last { at < @entries.size and @entries[at].deal == deal }

// Adds to the deal's last entry, unless that stands above `highest`, and otherwise begins a new
// one. Returns where the entry stands.
fn Sheet.add(edit self, menu: ProofOnly<Menu>, more: Entry, highest: Size) -> Size {
  claim every figure: Figure {
    sum_of(menu, @entries, figure) == sum_of(menu, old @entries, figure) + more.amount(menu, figure)
  }

  if @last.get(more.deal) is some(at) and at >= highest {
    @entries[at].times += more.times
    @entries[at].charge += more.charge
    @entries[at].picks.extend(more.picks)
    return at
  }

  @last[more.deal] = @entries.size
  @entries.push(more)
  @entries.size - 1
}
