// Lemmas for the proof that numbering deals and tokens afresh changes nothing.
part of excerpt

// The excerpt's tokens are `tokens`, and its deals name no others.
spec fn has_same_tokens(own: Menu, menu: Menu, ids: [DealId], tokens: [Token]) -> Bool {
  own.tokens.size == tokens.size
    and every token in tokens { token < menu.tokens.size }
    and every deal, id in ids {
      every at, token in tokens {
        spends(own, deal, at) == spends(menu, id, token)
          and earns(own, deal, at) == earns(menu, id, token)
      } and every token in 0..menu.tokens.size { tokens.has(token) or spends(menu, id, token) == 0 }
    }
}

proof fn payable_alike(own: Menu, menu: Menu, ids: [DealId], tokens: [Token], used: [DealId]) {
  require has_same_tokens(own, menu, ids, tokens), every deal in used { deal < ids.size }

  claim every at, token in tokens {
    held_after(own, used, at) == held_after(menu, whole_ids(used, ids), token)
  }

  claim is_payable(own, used) == is_payable(menu, whole_ids(used, ids))

  decreases used.size

  if used.last() is some(deal) {
    most = used[..used.size - 1]
    whole = whole_ids(most, ids)
    prove used == most + [deal] and whole_ids(used, ids) == whole + [ids[deal]]
    payable_alike(own, menu, ids, tokens, most)
    payable_with_one_more(own, most, deal)
    payable_with_one_more(menu, whole, ids[deal])
    if is_payable(menu, whole) {
      never_in_debt(menu, whole)
      prove can_afford(own, most, deal) == can_afford(menu, whole, ids[deal])
    }
  }
}

proof fn limits_alike(own: Menu, menu: Menu, ids: [DealId], used: [DealId]) {
  require is_excerpt(own, menu, ids), are_ascending(ids), every deal in used { deal < ids.size }

  claim is_within_limits(own, used) == is_within_limits(menu, whole_ids(used, ids))

  prove every deal, id in ids { used.count_of(deal) == whole_ids(used, ids).count_of(id) } by {
    counts_alike(ids, used, deal)
  }

  prove every id in 0..menu.deals.size { ids.has(id) or whole_ids(used, ids).count_of(id) == 0 }
}

proof fn counts_alike(ids: [DealId], used: [DealId], deal: DealId) {
  require are_ascending(ids), deal < ids.size, every each in used { each < ids.size }

  claim used.count_of(deal) == whole_ids(used, ids).count_of(ids[deal])

  if not used.is_empty() { counts_alike(ids, used[..used.size - 1], deal) }
}

proof fn bundles_alike(own: Menu, menu: Menu, ids: [DealId], bundles: [Bundle], whole: [Bundle]) {
  require is_excerpt(own, menu, ids), are_renumbered(bundles, whole, ids)

  claim are_filled(own, bundles) == are_filled(menu, whole)
  claim saving_of(own, bundles) == saving_of(menu, whole)

  decreases bundles.size

  if bundles.last() is some(bundle) {
    last = bundles.size - 1
    prove bundles == bundles[..last] + [bundle] and whole == whole[..last] + [whole[last]]
    bundles_alike(own, menu, ids, bundles[..last], whole[..last])
    prove is_filled(own, bundle) == is_filled(menu, whole[last])
    prove every pick in bundle.picks {
      discount_on(own, own.deals[bundle.deal], pick)
        == discount_on(menu, menu.deals[ids[bundle.deal]], pick)
    }

    prove bundle_saving(own, bundle) == bundle_saving(menu, whole[last])
  }
}

proof fn same_pieces(bundles: [Bundle], whole: [Bundle], ids: [DealId], kind: Int) {
  require are_renumbered(bundles, whole, ids)

  claim pieces_taken(bundles, kind) == pieces_taken(whole, kind)

  decreases bundles.size

  if not bundles.is_empty() {
    same_pieces(bundles[..bundles.size - 1], whole[..bundles.size - 1], ids, kind)
  }
}
