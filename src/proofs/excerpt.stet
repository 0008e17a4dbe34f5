// Lemmas for the proof that numbering deals and tokens afresh changes nothing.
part of excerpt

// The excerpt's tokens are `tokens`, and its deals name no others.
spec fn has_same_tokens(
  own: Excerpt,
  menu: Menu,
  tray: Tray,
  ids: [DealId],
  tokens: [Token],
) -> Bool {
  own.menu.tokens.size == tokens.size
    and every token in tokens { token < menu.tokens.size }
    and every at, token in tokens { own.tray.card.counts.get(at) == tray.card.counts.get(token) }
    and every deal, id in ids {
      every at, token in tokens {
        spends(own.menu, deal, at) == spends(menu, id, token)
          and earns(own.menu, deal, at) == earns(menu, id, token)
      }
        and every token in 0..menu.tokens.size {
          tokens.has(token) or (spends(menu, id, token) == 0 and earns(menu, id, token) == 0)
        }
    }
}

proof fn payable_alike(
  own: Excerpt,
  menu: Menu,
  tray: Tray,
  ids: [DealId],
  tokens: [Token],
  used: [DealId],
) {
  require has_same_tokens(own, menu, tray, ids, tokens), every deal in used { deal < ids.size }

  claim every at, token in tokens {
    held_after(own.menu, own.tray.card, used, at)
      == held_after(menu, tray.card, whole_ids(used, ids), token)
  }

  claim is_payable(own.menu, own.tray.card, used)
    == is_payable(menu, tray.card, whole_ids(used, ids))

  decreases used.size

  if used.last() is some(deal) {
    most = used[..used.size - 1]
    whole = whole_ids(most, ids)
    payable_alike(own, menu, tray, ids, tokens, most)
    if is_payable(menu, tray.card, whole) {
      prove is_payable_next(own.menu, own.tray.card, most, deal)
        == is_payable_next(menu, tray.card, whole, ids[deal])
    }
  }
}

proof fn gains_alike(
  own: Excerpt,
  menu: Menu,
  tray: Tray,
  ids: [DealId],
  tokens: [Token],
  deal: Int,
) {
  require has_same_tokens(own, menu, tray, ids, tokens), 0 <= deal < ids.size
  require every token in tokens { tokens.count_of(token) == 1 }

  spec id = ids.get(deal) else 0
  claim card_gain_of(own.menu, own.tray.card, deal) == card_gain_of(menu, tray.card, id)

  prove every at, token in tokens {
    kept_by(own.menu, own.tray.card, deal, at) == kept_by(menu, tray.card, id, token)
  }

  prove card_gain_of(own.menu, own.tray.card, deal)
    == tokens.sum(token => kept_by(menu, tray.card, id, token))
  sum_by_keys(
    tokens,
    menu.tokens.size,
    token => token,
    _ => 1,
    token => kept_by(menu, tray.card, id, token),
    token => if tokens.any(each => each == token) { 1 } else { 0 },
  )
}

proof fn limits_alike(own: Excerpt, menu: Menu, tray: Tray, ids: [DealId], used: [DealId]) {
  require is_excerpt(own, menu, tray, ids),
    are_ascending(ids),
    every deal in used { deal < ids.size }

  claim is_within_limits(own.menu, used) == is_within_limits(menu, whole_ids(used, ids))

  prove every deal, id in ids { used.count_of(deal) == whole_ids(used, ids).count_of(id) }
}

proof fn trim_alike(
  own: Excerpt,
  menu: Menu,
  ids: [DealId],
  tray: Tray,
  bundles: [Bundle],
  whole: [Bundle],
) {
  require is_excerpt(own, menu, tray, ids), are_ascending(ids), are_renumbered(bundles, whole, ids)
  require is_trim(own.menu, bundles)

  claim is_trim(menu, whole)

  prove every at, bundle in bundles {
    saving_by(own.menu, bundles, bundle.deal) == saving_by(menu, whole, whole[at].deal)
  }
}
