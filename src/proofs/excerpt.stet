// Lemmas for the proof that numbering deals and tokens afresh changes nothing.
part of excerpt

// The excerpt's tokens are `tokens`, and its deals name no others.
spec fn has_same_tokens(own: Menu, menu: Menu, ids: [DealId], tokens: [Token]) -> Bool {
  own.tokens.size == tokens.size
    and every token in tokens { token < menu.tokens.size }
    and every deal, id in ids {
      every at, token in tokens {
        spends(own, deal, at) == spends(menu, id, token)
          and earns(own, deal, at) == earns(menu, id, token)
      } and every token in 0..menu.tokens.size { tokens.has(token) or spends(menu, id, token) == 0 }
    }
}

proof fn payable_alike(own: Menu, menu: Menu, ids: [DealId], tokens: [Token], used: [DealId]) {
  require has_same_tokens(own, menu, ids, tokens), every deal in used { deal < ids.size }

  claim every at, token in tokens {
    held_after(own, used, at) == held_after(menu, whole_ids(used, ids), token)
  }

  claim is_payable(own, used) == is_payable(menu, whole_ids(used, ids))

  decreases used.size

  if used.last() is some(deal) {
    most = used[..used.size - 1]
    whole = whole_ids(most, ids)
    payable_alike(own, menu, ids, tokens, most)
    if is_payable(menu, whole) {
      never_in_debt(menu, whole)
      prove can_afford(own, most, deal) == can_afford(menu, whole, ids[deal])
    }
  }
}

proof fn limits_alike(own: Menu, menu: Menu, ids: [DealId], used: [DealId]) {
  require is_excerpt(own, menu, ids), are_ascending(ids), every deal in used { deal < ids.size }

  claim is_within_limits(own, used) == is_within_limits(menu, whole_ids(used, ids))

  prove every deal, id in ids { used.count_of(deal) == whole_ids(used, ids).count_of(id) }
}
