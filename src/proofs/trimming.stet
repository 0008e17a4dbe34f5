// Terms and lemmas for the proof that a plan can do without its needless deals.
part of trimming

spec fn is_kept(uses: Uses, dropped: [DealId], deal: DealId) -> Bool {
  uses.times(deal) > 0 and not dropped.has(deal)
}

spec fn may_be_dropped(menu: Menu, uses: Uses, savings: [Int], dropped: [DealId]) -> Bool {
  savings.size == menu.deals.size and every deal in dropped {
    dropped.count_of(deal) == 1
      and deal < savings.size
      and savings[deal] < 0
      and every other in 0..savings.size {
        not (is_kept(uses, dropped, other) and feeds(menu, deal, other))
      }
  }
}

// None of the tokens that the rest spend came from a deal that was left off.
proof fn rest_is_payable(menu: Menu, tray: Tray, used: [DealId], dropped: [DealId]) {
  require is_payable(menu, tray.card, used)
  require every deal in used {
    dropped.has(deal) or every gone in dropped { not feeds(menu, gone, deal) }
  }

  spec rest = used.filter(deal => not dropped.has(deal))
  claim is_payable(menu, tray.card, rest)
  claim every token in 0..menu.tokens.size {
    dropped.any(gone => earns(menu, gone, token) > 0)
      or held_after(menu, tray.card, rest, token) >= held_after(menu, tray.card, used, token)
  }

  decreases used.size

  if used.last() is some(deal) {
    most = used[..used.size - 1]
    earlier = most.filter(each => not dropped.has(each))
    rest_is_payable(menu, tray, most, dropped)
    if not dropped.has(deal) {
      never_in_debt(menu, tray.card, earlier)
      prove is_payable_next(menu, tray.card, earlier, deal)
    }
  }
}

proof fn refund_adds_up(menu: Menu, bundles: [Bundle], dropped: [DealId]) {
  require every deal in dropped { dropped.count_of(deal) == 1 }

  claim saving_of(menu, without_deals(bundles, dropped))
    == saving_of(menu, bundles) - dropped.sum(deal => saving_by(menu, bundles, deal))

  decreases dropped.size

  if dropped.last() is some(deal) {
    most = dropped[..dropped.size - 1]
    prove not most.has(deal)
    refund_adds_up(menu, bundles, most)
  }
}

proof fn rest_is_trim(
  menu: Menu,
  bundles: [Bundle],
  uses: Uses,
  savings: [Int],
  dropped: [DealId],
) {
  require uses.are_those_of(deals_of(bundles)), are_needless(menu, uses, savings, dropped)
  require every bundle in bundles { bundle.deal < savings.size }
  require every deal, saving in savings { saving_by(menu, bundles, deal) == saving }

  spec rest = without_deals(bundles, dropped)
  claim is_trim(menu, rest)

  prove every bundle in rest {
    is_kept(uses, dropped, bundle.deal)
      and saving_by(menu, rest, bundle.deal) == savings[bundle.deal]
  }

  prove every deal in 0..savings.size {
    if is_kept(uses, dropped, deal) { rest.any(bundle => bundle.deal == deal) }
  }
}
