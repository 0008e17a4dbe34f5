// Terms and lemmas for the proof that a waived menu has the same plans, but for their order.
part of waiver

// No deal uses the token up.
spec fn lasts(menu: Menu, token: Int) -> Bool {
  opaque
  every deal in 0..menu.deals.size { gives_back(menu, deal, token) }
}

spec fn trades_alike(
  own: Menu,
  is_first: Bool,
  menu: Menu,
  card: Card,
  deal: Int,
  token: Int,
) -> Bool {
  spent = spends(menu, deal, token)
  is_shown = spent <= card.count(token) and gives_back(menu, deal, token)
  earns(own, deal, token) - spends(own, deal, token) == earns(menu, deal, token) - spent
    and (is_shown or not is_first)
    and (spends(own, deal, token) == spent
      or (spends(own, deal, token) == 0 and is_shown and (is_first or lasts(menu, token))))
}

// The same, in terms of the two deals.
spec fn has_terms_of(
  own: Deal,
  is_first: Bool,
  deal: Deal,
  card: Card,
  used_up: Set<Token>,
) -> Bool {
  own.slots == deal.slots
    and own.price == deal.price
    and own.limit == deal.limit
    and every token: Token {
      is_shown = is_only_shown(deal, card, token)
      own.net_earning(token) == deal.net_earning(token)
        and (is_shown or not is_first)
        and (own.spends.get(token) == deal.spends.get(token)
          or (not own.spends.has(token) and is_shown and (is_first or not used_up.has(token))))
    }
}

// Everything but the order is the same under both menus.
proof fn priced_alike(own: Menu, goes_first: [Bool], menu: Menu, tray: Tray, bundles: [Bundle]) {
  require is_waived(own, goes_first, menu, tray.card)
  require every bundle in bundles { bundle.deal < menu.deals.size }

  claim are_filled(own, bundles) == are_filled(menu, bundles)
  claim is_within_limits(own, deals_of(bundles)) == is_within_limits(menu, deals_of(bundles))
  claim saving_of(own, bundles) == saving_of(menu, bundles)
  claim added_to_card(own, tray, bundles) == added_to_card(menu, tray, bundles)
  claim if is_trim(own, bundles) { is_trim(menu, bundles) }

  prove every bundle in bundles { bundle_saving(own, bundle) == bundle_saving(menu, bundle) }
  prove every bundle in bundles {
    card_gain_of(own, tray.card, bundle.deal) == card_gain_of(menu, tray.card, bundle.deal)
  } by {
    prove every token in 0..menu.tokens.size {
      kept_by(own, tray.card, bundle.deal, token) == kept_by(menu, tray.card, bundle.deal, token)
    }
  }

  prove every bundle in bundles {
    saving_by(own, bundles, bundle.deal) == saving_by(menu, bundles, bundle.deal)
  }

  prove every bundle in bundles {
    every other in bundles {
      if feeds(own, bundle.deal, other.deal) { feeds(menu, bundle.deal, other.deal) }
    }
  }
}

proof fn payable_when_waived(
  own: Menu,
  goes_first: [Bool],
  menu: Menu,
  card: Card,
  used: [DealId],
) {
  require is_waived(own, goes_first, menu, card), every deal in used { deal < menu.deals.size }
  require is_payable(menu, card, used)

  claim is_payable(own, card, used)
  claim every token in 0..menu.tokens.size {
    net_earned(own, used, token) == net_earned(menu, used, token)
  }

  decreases used.size

  if used.last() is some(deal) {
    most = used[..used.size - 1]
    payable_when_waived(own, goes_first, menu, card, most)
  }
}

spec fn first_of(goes_first: [Bool], used: [DealId]) -> [DealId] {
  used.filter(deal => goes_first.get(deal) == true)
}

spec fn rest_of(goes_first: [Bool], used: [DealId]) -> [DealId] {
  used.filter(deal => goes_first.get(deal) != true)
}

proof fn tokens_add_up(own: Menu, goes_first: [Bool], menu: Menu, card: Card, used: [DealId]) {
  require is_waived(own, goes_first, menu, card), every deal in used { deal < menu.deals.size }

  spec first = first_of(goes_first, used)
  spec rest = rest_of(goes_first, used)
  claim is_payable(menu, card, first)
  claim every token in 0..menu.tokens.size {
    net_earned(own, used, token) == net_earned(menu, first, token) + net_earned(menu, rest, token)
      and net_earned(menu, first, token) >= 0
      and (net_earned(menu, rest, token) >= 0 or not lasts(menu, token))
  }

  decreases used.size

  if used.last() is some(deal) {
    most = used[..used.size - 1]
    tokens_add_up(own, goes_first, menu, card, most)
    if goes_first[deal] {
      prove is_payable_next(menu, card, first_of(goes_first, most), deal)
    }
  }
}

// The other deals can be paid after `ahead`, which earns all that the first deals do.
proof fn rest_is_payable(
  own: Menu,
  goes_first: [Bool],
  menu: Menu,
  card: Card,
  ahead: [DealId],
  used: [DealId],
) {
  require is_waived(own, goes_first, menu, card), every deal in used { deal < menu.deals.size }
  require is_payable(own, card, used), is_payable(menu, card, ahead)
  require every token in 0..menu.tokens.size {
    net_earned(menu, ahead, token) >= net_earned(menu, first_of(goes_first, used), token)
  }

  claim is_payable(menu, card, ahead + rest_of(goes_first, used))

  decreases used.size

  if used.last() is some(deal) {
    most = used[..used.size - 1]
    earlier = ahead + rest_of(goes_first, most)
    rest_is_payable(own, goes_first, menu, card, ahead, most)
    if not goes_first[deal] {
      tokens_add_up(own, goes_first, menu, card, most)
      prove is_payable_next(own, card, most, deal)
      prove is_payable_next(menu, card, earlier, deal)
    }
  }
}

proof fn allowed_in_real_order(
  own: Menu,
  goes_first: [Bool],
  menu: Menu,
  tray: Tray,
  bundles: [Bundle],
  first: [Bundle],
  rest: [Bundle],
) {
  require is_waived(own, goes_first, menu, tray.card)
  require is_allowed(own, tray, bundles), is_trim(own, bundles)
  require first == bundles.filter(bundle => goes_first.get(bundle.deal) == true)
  require rest == bundles.filter(bundle => goes_first.get(bundle.deal) != true)

  claim is_allowed(menu, tray, first + rest) and is_trim(menu, first + rest)
  claim saving_of(menu, first + rest) == saving_of(own, bundles)
  claim added_to_card(menu, tray, first + rest) == added_to_card(own, tray, bundles)

  used = deals_of(bundles)
  priced_alike(own, goes_first, menu, tray, bundles)
  permutation_partition(
    bundles,
    bundle => goes_first.get(bundle.deal) == true,
    bundle => goes_first.get(bundle.deal) != true,
  )
  tokens_add_up(own, goes_first, menu, tray.card, used)
  rest_is_payable(own, goes_first, menu, tray.card, first_of(goes_first, used), used)
  prove deals_of(first) == first_of(goes_first, used)
  prove deals_of(rest) == rest_of(goes_first, used)
  prove deals_of(first + rest) == first_of(goes_first, used) + rest_of(goes_first, used)
  reordered_alike(menu, tray, bundles, first + rest)
}

proof fn reordered_alike(menu: Menu, tray: Tray, a: [Bundle], b: [Bundle]) {
  require is_permutation(a, b), is_trim(menu, a)
  require are_filled(menu, a), are_on_tray(tray, a), is_within_limits(menu, deals_of(a))

  claim are_filled(menu, b) and are_on_tray(tray, b) and is_within_limits(menu, deals_of(b))
  claim is_trim(menu, b) and saving_of(menu, b) == saving_of(menu, a)
  claim added_to_card(menu, tray, b) == added_to_card(menu, tray, a)

  prove every bundle in b {
    saving_by(menu, a, bundle.deal) == saving_by(menu, b, bundle.deal)
  }
}
