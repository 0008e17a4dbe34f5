// The proof that a tray can be priced a part at a time. Any plan splits into a share for each part,
// and plans for different parts can be rung up one after another.
part of parts

pub spec fn share_of(bundles: [Bundle], part: [DealId]) -> [Bundle] {
  bundles.filter(bundle => part.has(bundle.deal))
}

// Splitting a plan.

pub proof fn shares_add_up(menu: Menu, tray: Tray, parts: [List<DealId>], bundles: [Bundle]) {
  require are_parts(menu, tray, parts), is_allowed(menu, tray, bundles)

  claim saving_of(menu, bundles) == parts.sum(part => saving_of(menu, share_of(bundles, part)))
  claim added_to_card(menu, tray, bundles)
    == parts.sum(part => added_to_card(menu, tray, share_of(bundles, part)))

  used_deals_are_in_reach(menu, tray, bundles)
  sum_by_shares(parts, bundles, bundle => bundle_saving(menu, bundle))
  sum_by_shares(parts, bundles, bundle => card_gain_of(menu, tray.card, bundle.deal))
}

proof fn sum_by_shares(parts: [List<DealId>], bundles: [Bundle], amount: fn(Bundle) -> Int) {
  require every bundle in bundles { parts.count(part => part.has(bundle.deal)) == 1 }

  claim bundles.sum(amount) == parts.sum(part => share_of(bundles, part).sum(amount))

  sum_by_rows_or_columns(
    bundles,
    parts,
    (bundle, part) => if part.has(bundle.deal) { amount(bundle) } else { 0 },
    amount,
    part => share_of(bundles, part).sum(amount),
  )
}

pub proof fn share_is_allowed(menu: Menu, tray: Tray, part: [DealId], bundles: [Bundle]) {
  require stands_apart(menu, tray, part), is_allowed(menu, tray, bundles)

  claim is_allowed(menu, tray, share_of(bundles, part))

  share = share_of(bundles, part)
  used_deals_are_in_reach(menu, tray, bundles)

  prove deals_of(share) == deals_of(bundles).filter(deal => part.has(deal))
  share_is_payable(menu, tray, part, deals_of(bundles))
}

proof fn share_is_payable(menu: Menu, tray: Tray, part: [DealId], used: [DealId]) {
  require stands_apart(menu, tray, part), is_payable(menu, tray.card, used)
  require every deal in used { is_in_reach(menu, tray, deal) }

  spec share = used.filter(deal => part.has(deal))
  claim is_payable(menu, tray.card, share)
  claim every id in part {
    every token in 0..menu.tokens.size {
      if names(menu, id, token) {
        held_after(menu, tray.card, share, token) == held_after(menu, tray.card, used, token)
      }
    }
  }

  decreases used.size

  if used.last() is some(deal) {
    most = used[..used.size - 1]
    earlier = most.filter(each => part.has(each))
    share_is_payable(menu, tray, part, most)
    if part.has(deal) {
      never_in_debt(menu, tray.card, earlier)
      prove is_payable_next(menu, tray.card, earlier, deal)
    }
  }
}

// So leaving out the deals that are out of reach loses nothing.
proof fn used_deals_are_in_reach(menu: Menu, tray: Tray, bundles: [Bundle]) {
  require are_filled(menu, bundles), are_on_tray(tray, bundles)

  claim every bundle in bundles { is_in_reach(menu, tray, bundle.deal) } by {
    deal_is_in_reach(menu, tray, bundle)
  }
}

spec fn fits(tray: Tray, picks: [Pick]) -> Bool {
  every pick in picks { pick.kind < tray.counts.size }
    and every kind, count in tray.counts { picks.count(pick => pick.kind == kind) <= count }
}

proof fn deal_is_in_reach(menu: Menu, tray: Tray, bundle: Bundle) {
  require is_filled(menu, bundle), fits(tray, bundle.picks)

  claim is_in_reach(menu, tray, bundle.deal)

  prove every at, slot in menu.deals[bundle.deal].slots {
    slot.count <= slot.kinds.sum(kind => tray.counts.get(kind) else 0)
  } by {
    picks_of_kinds(tray, bundle.picks, slot.kinds)
    prove bundle.picks.count(pick => pick.slot == at)
      <= bundle.picks.count(pick => slot.kinds.has(pick.kind))
  }
}

proof fn picks_of_kinds(tray: Tray, picks: [Pick], kinds: [Size]) {
  require fits(tray, picks)

  claim picks.count(pick => kinds.has(pick.kind)) <= kinds.sum(kind => tray.counts.get(kind) else 0)

  decreases kinds.size

  if kinds.last() is some(kind) {
    most = kinds[..kinds.size - 1]
    picks_of_kinds(tray, picks, most)
  }
}

// Joining plans.

pub proof fn allowed_together(
  menu: Menu,
  tray: Tray,
  part: [DealId],
  others: [Bundle],
  own: [Bundle],
) {
  require stands_apart(menu, tray, part),
    is_allowed(menu, tray, others),
    is_allowed(menu, tray, own)
  require every bundle in others { not part.has(bundle.deal) }
  require every bundle in own { part.has(bundle.deal) }

  claim is_allowed(menu, tray, others + own)

  used_deals_are_in_reach(menu, tray, others)
  prove every kind, count in tray.counts { pieces_taken(others + own, kind) <= count } by {
    taker_of(menu, tray, others, kind)
    taker_of(menu, tray, own, kind)
  }

  prove deals_of(others + own) == deals_of(others) + deals_of(own)

  payable_in_turn(menu, tray, deals_of(others), deals_of(own))
}

proof fn taker_of(menu: Menu, tray: Tray, bundles: [Bundle], kind: Int) {
  require are_filled(menu, bundles), are_on_tray(tray, bundles), 0 <= kind < tray.counts.size

  claim pieces_taken(bundles, kind) == 0
    or any bundle in bundles { can_take(menu, tray, bundle.deal, kind) }
}

// The second deals find the card as it was, since the first name none of their tokens.
proof fn payable_in_turn(menu: Menu, tray: Tray, first: [DealId], second: [DealId]) {
  require is_payable(menu, tray.card, first), is_payable(menu, tray.card, second)
  require every a in second {
    every b in first { are_unrelated(menu, tray, a, b) }
  }

  claim is_payable(menu, tray.card, first + second)

  decreases second.size

  if second.last() is some(deal) {
    most = second[..second.size - 1]
    payable_in_turn(menu, tray, first, most)
    never_in_debt(menu, tray.card, first + most)
    prove every token in 0..menu.tokens.size {
      if spends(menu, deal, token) > 0 { net_earned(menu, first, token) == 0 }
    }
  }
}
