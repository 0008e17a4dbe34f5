// Gathers the uses of each deal into the entries of a printed receipt.
//
// Each deal has one entry. Within a part, the next is the deal with the earliest first use, among
// those that can be paid. If some are left and none can be, the part is stuck, and
// entries_fallback.stet lists it instead.
part proofs/entries

import ./card { Card }
import ./entries_fallback { fallback_entries }
import ./entry {
  Entry, Figure, added_by, are_counts, are_payable, held_below, sum_of, sum_of_lines,
}
import ./menu { DealId, Menu, Token }
import ./spending {
  can_pay, earns, held_at_first, is_payable, is_payable_next, net_earned, pay, spends,
  tokens_of_deal,
}
import ./till { Line, deals_on }

// `card` is what the customer brought, and `parts` has the deals of each part.
pub fn entries_of(menu: Menu, card: Card, parts: [List<DealId>], lines: [Line]) -> List<Entry> {
  proved require is_payable(menu, card, deals_on(lines))

  spec start = held_at_first(menu, card)
  claim are_payable(menu, start, result) and has_no_deal_twice_running(result)

  // Nothing is added or lost, or moved from one deal to another.
  claim every figure: Figure {
    sum_of(menu, result, figure) == sum_of_lines(menu, lines, figure)
  }

  uses = lines.map(line => Entry {
    deal: line.bundle.deal,
    times: 1,
    charge: line.charge,
    picks: line.bundle.picks,
  })

  proof payable_as_lines(menu, card, lines, uses)

  part_of = part_numbers(menu, parts)
  var ledger = Ledger.new(menu, card.first_tokens(menu)), from: Size = 0
  while from < uses.size {
    invariant ledger.is_for(menu, start) and from <= uses.size
    invariant every figure: Figure {
      sum_of(menu, ledger.entries, figure) == sum_of(menu, uses[..from], figure)
    }

    rest = uses[from..]
    part = part_of[rest[0].deal]
    size = rest.find_where(each => part_of[each.deal] != part) else rest.size
    own = rest[..size]
    proof stretch_is_payable(menu, start, uses, from, own, ledger.held)
    listed = in_payable_order(menu, ledger.held, one_for_each_deal(proof_only(menu), own))
      else fallback_entries(menu, ledger.held, own)
    ledger.add_all(menu, listed)
    from += size
  }

  ledger.entries
}

pub spec fn has_no_deal_twice_running(entries: [Entry]) -> Bool {
  every at in 1..entries.size { entries[at - 1].deal != entries[at].deal }
}

// A deal that's out of reach is in no part.
fn part_numbers(menu: Menu, parts: [List<DealId>]) -> List<Size?> {
  var numbers: List<Size?> = List.filled(menu.deals.size, none)
  for number, deals in parts {
    for deal in deals { numbers[deal] = number }
  }

  numbers
}

// The entries are in the order of their deals' first uses.
fn one_for_each_deal(menu: ProofOnly<Menu>, uses: [Entry]) -> List<Entry> {
  claim every figure: Figure { sum_of(menu, result, figure) == sum_of(menu, uses, figure) }

  var entries = List<Entry>(), places = Map<DealId, Size>()
  for done, each in uses {
    invariant every deal, at in places { at < entries.size and entries[at].deal == deal }
    invariant every figure: Figure {
      sum_of(menu, entries, figure) == sum_of(menu, uses[..done], figure)
    }

    if places.get(each.deal) is some(at) {
      entries[at].join(menu, each)
    } else {
      places[each.deal] = entries.size
      entries.push(each)
    }
  }

  entries
}

// Lists next the first entry that can be paid. Returns none if some are left, and none of them can.
fn in_payable_order(menu: Menu, start: [Int], take waiting: List<Entry>) -> List<Entry>? {
  proved require are_counts(menu, start)

  claim if result is some(listed) {
    are_payable(menu, start, listed) and every figure: Figure {
      sum_of(menu, listed, figure) == sum_of(menu, old waiting, figure)
    }
  }

  var held = copy start, listed = List<Entry>()
  while not waiting.is_empty() {
    invariant every figure: Figure {
      sum_of(menu, listed, figure) + sum_of(menu, waiting, figure)
        == sum_of(menu, old waiting, figure)
    }

    next = waiting.remove(try first_payable(menu, held, waiting))
    spec before = held
    pay_for(edit held, menu, next)
    proof one_more_payable(menu, start, listed, next, before, held)
    listed.push(next)
  }

  listed
}

fn first_payable(menu: Menu, held: [Int], entries: [Entry]) -> Size? {
  proved require are_counts(menu, held)

  claim if result is some(at) { at < entries.size and entries[at].is_payable(menu, held) }

  at = try entries.find_where(entry => can_pay(held, menu.deals[entry.deal], entry.times))
  prove every token, count in held { entries[at].is_payable_in(menu, token, count) } by {
    tokens_of_deal(menu, entries[at].deal, menu.deals[entries[at].deal])
    first_and_last_use(menu, entries[at], token, count)
  }

  at
}

fn pay_for(edit held: List<Int>, menu: Menu, entry: Entry) {
  proved require are_counts(menu, held) and entry.is_payable(menu, held)

  claim are_counts(menu, held) and is_left_from(menu, old held, [entry], held)

  pay(edit held, menu.deals[entry.deal], entry.times)
}

// The receipt's entries so far, and the tokens that are held below them.
type Ledger {
  entries: List<Entry>,
  held: List<Int>,
  menu: ProofOnly<Menu>,
  start: ProofOnly<List<Int>>,
}
  claim are_payable(@menu, @start, @entries) and has_no_deal_twice_running(@entries)
  claim are_counts(@menu, @held)
    and every token, count in @held { count == held_below(@menu, @start, @entries, token) }

fn Ledger.new(menu: Menu, start: [Int]) -> Ledger {
  proved require are_counts(menu, start)

  claim result.is_for(menu, start) and result.entries.is_empty()

  Ledger { entries: [], held: start, menu: proof_only(menu), start: proof_only(start) }
}

fn Ledger.add_all(edit self, menu: Menu, more: [Entry]) {
  proved require identical(@menu, menu) and are_payable(menu, @held, more)

  claim @is_for(menu, old @start) and every figure: Figure {
    sum_of(menu, @entries, figure)
      == sum_of(menu, old @entries, figure) + sum_of(menu, more, figure)
  }

  for at, entry in more {
    invariant @is_for(menu, old @start) and every figure: Figure {
      sum_of(menu, @entries, figure)
        == sum_of(menu, old @entries, figure) + sum_of(menu, more[..at], figure)
    }

    prove is_left_from(menu, old @held, more[..at], @held)
    @add(menu, entry)
  }
}

// The entry joins the one above it if that's for the same deal, which only happens in a part that's
// stuck.
fn Ledger.add(edit self, menu: Menu, entry: Entry) {
  proved require identical(@menu, menu) and entry.is_payable(menu, @held)

  claim @is_for(menu, old @start) and every figure: Figure {
    sum_of(menu, @entries, figure)
      == sum_of(menu, old @entries, figure) + entry.amount(menu, figure)
  }

  pay_for(edit @held, menu, entry)
  if @entries.last()?.deal == entry.deal {
    @entries[@entries.size - 1].join(proof_only(menu), entry)
    proof joining_is_payable(menu, @start, old @entries, @entries, entry)
  } else {
    proof pushing_is_payable(menu, @start, @entries, entry)
    @entries.push(entry)
  }
}
