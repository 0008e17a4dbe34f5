// The till works out every charge, and a Receipt can only come from here. Other code proposes which
// pieces go in which deals, and the till refuses a proposal that breaks a rule.
part proofs/till

import ./card { Card }
import ./menu { Deal, DealId, Kind, Menu, Slot }
import ./sequence { card_gain, card_gain_of, feeds, is_within_limits, kept_by }
import ./spending { can_pay, held_after, is_payable, is_payable_next, pay, tokens_of_deal }
import ./sums { sum_by_keys }
import ./tray { Tray }

// One piece, in one of a deal's slots.
pub data Pick { slot: Size, kind: Kind }

// One use of a deal.
pub data Bundle { deal: DealId, picks: List<Pick> }

pub data Line { bundle: Bundle, charge: Int }

// The pieces of one kind that are charged at their ordinary price.
pub data Alone { count: Size, charge: Int }

// `alone` has an item for each piece on the menu. Amounts are in centavos. `card` is what the
// customer carries away.
pub type Receipt {
  pub readonly lines: List<Line>,
  pub readonly alone: List<Alone>,
  pub readonly total: Int,
  pub readonly ordinary_total: Int,
  pub readonly card: Card,
}
  // The lines add up to the total, and the bakery never pays anyone to take its bread.
  claim @total == @lines.sum(line => line.charge) + @alone.sum(each => each.charge)
  claim 0 <= @total <= @ordinary_total

  // Nothing is charged for a kind of piece that the receipt doesn't list.
  claim every each in @alone { each.count > 0 or each.charge == 0 }

pub type Refusal =
  | no_such_deal
  | wrong_pieces
  | not_on_tray
  | over_limit
  | token_not_earned
  | dearer_than_ordinary

// Every piece on the tray is charged exactly once, and nothing else is charged.
pub spec fn charges_each_piece_once(tray: Tray, receipt: Receipt) -> Bool {
  receipt.alone.size == tray.counts.size
    and every kind, count in tray.counts {
      receipt.alone[kind].count + pieces_in_deals(receipt.lines, kind) == count
    }
    and every line in receipt.lines {
      every pick in line.bundle.picks { pick.kind < tray.counts.size }
    }
}

pub spec fn deals_on(lines: [Line]) -> [DealId] { lines.map(line => line.bundle.deal) }

pub spec fn pieces_in_deals(lines: [Line], kind: Int) -> Int {
  lines.sum(line => line.bundle.picks.count(pick => pick.kind == kind))
}

pub spec fn ordinary_price(menu: Menu, tray: Tray) -> Int {
  range_list(0, tray.counts.size).sum(kind => (tray.counts.get(kind) else 0) * price_of(menu, kind))
}

pub spec fn price_of(menu: Menu, kind: Int) -> Int { menu.pieces.get(kind)?.price else 0 }

// Each deal has just the pieces that it asks for, and each charge is the menu's.
pub spec fn follows_menu(menu: Menu, receipt: Receipt) -> Bool {
  every line in receipt.lines { is_on_terms(menu, line) }
    and every kind, alone in receipt.alone { alone.charge == alone.count * price_of(menu, kind) }
}

spec fn is_on_terms(menu: Menu, line: Line) -> Bool {
  deal = menu.deals.get(line.bundle.deal) else return false
  picks = line.bundle.picks
  fills(deal, picks) and line.charge == deal.price + picks.sum(pick => share(menu, deal, pick))
}

pub spec fn fills(deal: Deal, picks: [Pick]) -> Bool {
  every pick in picks {
    pick.slot < deal.slots.size and deal.slots[pick.slot].kinds.has(pick.kind)
  } and every at, slot in deal.slots { picks.count(pick => pick.slot == at) == slot.count }
}

spec fn share(menu: Menu, deal: Deal, pick: Pick) -> Int {
  slot = deal.slots.get(pick.slot) else return 0
  price_of(menu, pick.kind) * (100 - slot.percent_off) / 100
}

pub spec fn keeps_limits(menu: Menu, lines: [Line]) -> Bool {
  every id, deal in menu.deals {
    if deal.limit is some(limit) { lines.count(line => line.bundle.deal == id) <= limit }
  }
}

// No deal costs more than its pieces, over all its uses, unless another spends a token that it
// earns.
pub spec fn has_no_needless_charge(menu: Menu, lines: [Line]) -> Bool {
  every line in lines {
    extra_for(menu, lines, line.bundle.deal) <= 0
      or any other in lines { feeds(menu, line.bundle.deal, other.bundle.deal) }
  }
}

pub spec fn extra_for(menu: Menu, lines: [Line], deal: Int) -> Int {
  lines.sum(line => if line.bundle.deal == deal { extra_on(menu, line) } else { 0 })
}

spec fn extra_on(menu: Menu, line: Line) -> Int {
  line.charge - line.bundle.picks.sum(pick => price_of(menu, pick.kind))
}

// Of each token that it keeps, the card has what was brought, plus what the lines earn, less what
// they spend. It has no other token.
pub spec fn carries_over(menu: Menu, brought: Card, receipt: Receipt) -> Bool {
  every token in 0..menu.tokens.size {
    receipt.card.keeps(token) == brought.keeps(token)
      and (not brought.keeps(token)
        or receipt.card.count(token) == held_after(menu, brought, deals_on(receipt.lines), token))
  }
}

// A way to ring up the tray, whatever it costs.
pub spec fn is_allowed(menu: Menu, tray: Tray, bundles: [Bundle]) -> Bool {
  are_filled(menu, bundles)
    and are_on_tray(tray, bundles)
    and is_within_limits(menu, deals_of(bundles))
    and is_payable(menu, tray.card, deals_of(bundles))
}

pub spec fn deals_of(bundles: [Bundle]) -> [DealId] { bundles.map(bundle => bundle.deal) }

pub spec fn are_filled(menu: Menu, bundles: [Bundle]) -> Bool {
  every bundle in bundles { is_filled(menu, bundle) }
}

pub spec fn is_filled(menu: Menu, bundle: Bundle) -> Bool {
  bundle.deal < menu.deals.size and fills(menu.deals[bundle.deal], bundle.picks)
}

pub spec fn are_on_tray(tray: Tray, bundles: [Bundle]) -> Bool {
  every bundle in bundles {
    every pick in bundle.picks { pick.kind < tray.counts.size }
  } and every kind, count in tray.counts { pieces_taken(bundles, kind) <= count }
}

pub spec fn pieces_taken(bundles: [Bundle], kind: Int) -> Int {
  bundles.sum(bundle => bundle.picks.count(pick => pick.kind == kind))
}

// Centavos below the ordinary prices, which may be negative.
pub spec fn saving_of(menu: Menu, bundles: [Bundle]) -> Int {
  bundles.sum(bundle => bundle_saving(menu, bundle))
}

// The same, for one deal over all its uses.
pub spec fn saving_by(menu: Menu, bundles: [Bundle], deal: Int) -> Int {
  bundles.sum(bundle => if bundle.deal == deal { bundle_saving(menu, bundle) } else { 0 })
}

pub spec fn bundle_saving(menu: Menu, bundle: Bundle) -> Int {
  deal = menu.deals.get(bundle.deal) else return 0
  bundle.picks.sum(pick => discount_on(menu, deal, pick)) - deal.price
}

pub spec fn discount_on(menu: Menu, deal: Deal, pick: Pick) -> Int {
  if deal.slots.get(pick.slot) is some(slot) { discount_in(menu, slot, pick.kind) } else { 0 }
}

pub spec fn discount_in(menu: Menu, slot: Slot, kind: Int) -> Int {
  price_of(menu, kind) - price_of(menu, kind) * (100 - slot.percent_off) / 100
}

// Tokens added to the card, which may be negative too.
pub spec fn added_to_card(menu: Menu, tray: Tray, bundles: [Bundle]) -> Int {
  card_gain(menu, tray.card, deals_of(bundles))
}

// Charges for these bundles, in order, and then for whatever is left on the tray.
pub fn ring_up(menu: Menu, tray: Tray, bundles: [Bundle]) -> Receipt {
  require tray.counts.size == menu.pieces.size

  claim if succeeds {
    charges_each_piece_once(tray, result) and follows_menu(menu, result)
  }

  claim if succeeds {
    keeps_limits(menu, result.lines) and is_payable(menu, tray.card, deals_on(result.lines))
  }

  claim if succeeds { carries_over(menu, tray.card, result) }
  claim if succeeds { result.ordinary_total == ordinary_price(menu, tray) }
  claim if succeeds { result.lines.map(line => line.bundle) == bundles }
  claim if bundles.is_empty() { succeeds }

  // It refuses nothing else.
  claim succeeds == (is_allowed(menu, tray, bundles) and saving_of(menu, bundles) >= 0)
  claim if succeeds {
    result.total == ordinary_price(menu, tray) - saving_of(menu, bundles)
      and result.card.size(menu) == tray.card.size(menu) + added_to_card(menu, tray, bundles)
  }

  var left = copy tray.counts, lines = List<Line>()
  for at, bundle in bundles {
    invariant left.size == tray.counts.size and lines.map(line => line.bundle) == bundles[..at]
    invariant every line in lines { is_on_terms(menu, line) and line.charge >= 0 }
    invariant every kind, count in tray.counts {
      left[kind] + pieces_taken(bundles[..at], kind) == count
    }

    invariant every line in lines {
      every pick in line.bundle.picks { pick.kind < tray.counts.size }
    }

    invariant lines.sum(line => line.charge) + worth(menu, left)
      == ordinary_price(menu, tray) - saving_of(menu, bundles[..at])

    prove every kind in 0..left.size {
      pieces_taken(bundles[..at], kind) + bundle.picks.count(pick => pick.kind == kind)
        <= pieces_taken(bundles, kind)
    }

    spec before = left
    take_pieces(edit left, bundle.picks)
    proof taking_pieces(menu, before, left, bundle.picks)
    lines.push(line_for(menu, bundle))
  }

  proof lines_and_bundles(menu, lines, bundles)
  check_limits(menu, lines)
  held = check_tokens(menu, tray.card, lines)

  alone = charge_alone(menu, left)
  total = lines.sum(line => line.charge) + alone.sum(each => each.charge)
  ordinary_total = charge_alone(menu, tray.counts).sum(each => each.charge)
  if total > ordinary_total { fail Refusal.dearer_than_ordinary }
  card = tray.card.ending_with(held)
  proof card_adds_up(menu, tray.card, card, deals_of(bundles))
  Receipt { lines, alone, total, ordinary_total, card }
}

fn take_pieces(edit left: List<Size>, picks: [Pick]) {
  claim left.size == old left.size
  claim if succeeds {
    every pick in picks { pick.kind < left.size } and every kind, count in left {
      count + picks.count(pick => pick.kind == kind) == (old left)[kind]
    }
  }

  claim if fails {
    picks.any(pick => pick.kind >= left.size)
      or any kind, count in old left { picks.count(pick => pick.kind == kind) > count }
  }

  for pick in picks {
    if pick.kind >= left.size or left[pick.kind] == 0 { fail Refusal.not_on_tray }
    left[pick.kind] -= 1
  }
}

fn line_for(menu: Menu, bundle: Bundle) -> Line {
  claim if succeeds {
    result.bundle == bundle and is_on_terms(menu, result) and result.charge >= 0
  }

  claim succeeds == is_filled(menu, bundle)
  claim if succeeds {
    result.charge
      == bundle.picks.sum(pick => price_of(menu, pick.kind)) - bundle_saving(menu, bundle)
  }

  deal = menu.deals.get(bundle.deal) else fail Refusal.no_such_deal
  for pick in bundle.picks {
    slot = deal.slots.get(pick.slot) else fail Refusal.wrong_pieces
    if not slot.kinds.has(pick.kind) { fail Refusal.wrong_pieces }
  }

  for at, slot in deal.slots {
    if bundle.picks.count(pick => pick.slot == at) != slot.count { fail Refusal.wrong_pieces }
  }

  var charge: Int = deal.price
  for pick in bundle.picks {
    charge += deal.slots[pick.slot].charge_for(menu.pieces[pick.kind])
  }

  Line { bundle, charge }
}

fn check_limits(menu: Menu, lines: [Line]) {
  claim succeeds == keeps_limits(menu, lines)

  var uses = List.filled(menu.deals.size, 0)
  for at, line in lines {
    invariant every id, times in uses { times == lines[..at].count(each => each.bundle.deal == id) }

    uses[line.bundle.deal] += 1
  }

  for id, deal in menu.deals {
    if deal.limit is some(limit) and uses[id] > limit { fail Refusal.over_limit }
  }
}

// Returns how many of each token are left.
fn check_tokens(menu: Menu, card: Card, lines: [Line]) -> List<Int> {
  spec used = deals_on(lines)
  claim succeeds == is_payable(menu, card, used)
  claim if succeeds {
    result.size == menu.tokens.size
      and every token, count in result { count == held_after(menu, card, used, token) }
  }

  var held = card.first_tokens(menu)
  for at, line in lines {
    invariant every token, count in held { count == held_after(menu, card, used[..at], token) >= 0 }
    invariant every done in 0..at { is_payable_next(menu, card, used[..done], used[done]) }

    deal = menu.deals[line.bundle.deal]
    proof tokens_of_deal(menu, line.bundle.deal, deal)
    if not can_pay(held, deal) { fail Refusal.token_not_earned }
    pay(edit held, deal)
  }

  held
}

fn charge_alone(menu: Menu, counts: [Size]) -> List<Alone> {
  claim result.size == counts.size
  claim every kind, alone in result {
    alone.count == counts[kind] and alone.charge == counts[kind] * price_of(menu, kind)
  }

  var alone = List<Alone>()
  for kind, count in counts {
    alone.push(Alone { count, charge: count * menu.pieces[kind].price })
  }

  alone
}
