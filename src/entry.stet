// An entry of a printed receipt, and the terms that claims use for a list of them.
import ./menu { DealId, Kind, Menu, Token }
import ./spending { earns, spends }
import ./till { Line, Pick }

// One or more uses of a deal, with their charges and their pieces added up.
pub data Entry { deal: DealId, times: Size, charge: Int, picks: List<Pick> }

pub fn Entry.join(edit self, menu: ProofOnly<Menu>, more: Entry) {
  proved require @deal == more.deal

  claim @deal == more.deal and @times == old @times + more.times
  claim every figure: Figure {
    @amount(menu, figure) == (old self).amount(menu, figure) + more.amount(menu, figure)
  }

  @times += more.times
  @charge += more.charge
  @picks.extend(more.picks)
}

// What can be added up over a receipt's deals, as a whole or for one deal.
pub type Figure =
  | charges
  | pieces(Kind)
  | spent(Token)
  | earned(Token)
  | uses_of(DealId)
  | charges_of(DealId)
  | picks_of(DealId, Pick)

pub spec fn Entry.amount(self, menu: Menu, figure: Figure) -> Int {
  match figure {
    :charges => @charge
    :pieces(kind) => @picks.count(pick => pick.kind == kind)
    :spent(token) => @times * spends(menu, @deal, token)
    :earned(token) => @times * earns(menu, @deal, token)
    :uses_of(deal) => if deal == @deal { @times } else { 0 }
    :charges_of(deal) => if deal == @deal { @charge } else { 0 }
    :picks_of(deal, pick) => if deal == @deal { @picks.count_of(pick) } else { 0 }
  }
}

pub spec fn sum_of(menu: Menu, entries: [Entry], figure: Figure) -> Int {
  entries.sum(entry => entry.amount(menu, figure))
}

pub spec fn sum_of_lines(menu: Menu, lines: [Line], figure: Figure) -> Int {
  lines.sum(line => match figure {
    :charges => line.charge
    :pieces(kind) => line.bundle.picks.count(pick => pick.kind == kind)
    :spent(token) => spends(menu, line.bundle.deal, token)
    :earned(token) => earns(menu, line.bundle.deal, token)
    :uses_of(deal) => if deal == line.bundle.deal { 1 } else { 0 }
    :charges_of(deal) => if deal == line.bundle.deal { line.charge } else { 0 }
    :picks_of(deal, pick) => if deal == line.bundle.deal {
      line.bundle.picks.count_of(pick)
    } else {
      0
    }
  })
}

// Reading down the entries, use by use, no token is spent before it's held. `start` has the count
// of each token above them.
pub spec fn are_payable(menu: Menu, start: [Int], entries: [Entry]) -> Bool {
  every token in 0..menu.tokens.size {
    every at, entry in entries {
      entry.is_payable_in(menu, token, held_below(menu, start, entries[..at], token))
    }
  }
}

// The same, for one entry.
pub spec fn Entry.is_payable(self, menu: Menu, held: [Int]) -> Bool {
  every token in 0..menu.tokens.size { @is_payable_in(menu, token, held.get(token) else 0) }
}

// The same, for one entry and one token.
pub spec fn Entry.is_payable_in(self, menu: Menu, token: Token, held: Int) -> Bool {
  spent = spends(menu, @deal, token)
  every done in 0..@times { spent <= held + done * (earns(menu, @deal, token) - spent) }
}

pub spec fn held_below(menu: Menu, start: [Int], entries: [Entry], token: Token) -> Int {
  (start.get(token) else 0) + added_by(menu, entries, token)
}

pub spec fn added_by(menu: Menu, entries: [Entry], token: Token) -> Int {
  sum_of(menu, entries, :earned(token)) - sum_of(menu, entries, :spent(token))
}

// `held` has a count for each token, and none is negative.
pub spec fn are_counts(menu: Menu, held: [Int]) -> Bool {
  held.size == menu.tokens.size and every count in held { count >= 0 }
}
