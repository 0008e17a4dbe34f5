// Lemmas for the till's claims.
part of till

// What these pieces cost at ordinary prices.
spec fn worth(menu: Menu, counts: [Size]) -> Int {
  range_list(0, counts.size).sum(kind => (counts.get(kind) else 0) * price_of(menu, kind))
}

proof fn taking_pieces(menu: Menu, before: [Size], after: [Size], picks: [Pick]) {
  require before.size == after.size, every pick in picks { pick.kind < before.size }
  require every kind, count in after {
    count + picks.count(pick => pick.kind == kind) == before[kind]
  }

  claim worth(menu, before) == worth(menu, after) + picks.sum(pick => price_of(menu, pick.kind))

  sum_by_keys(
    picks,
    before.size,
    pick => pick.kind,
    _ => 1,
    kind => price_of(menu, kind),
    kind => (before.get(kind) else 0) - (after.get(kind) else 0),
  )
}

// The rules for a receipt's lines are those for the bundles that they came from.
proof fn lines_and_bundles(menu: Menu, lines: [Line], bundles: [Bundle]) {
  require lines.map(line => line.bundle) == bundles

  claim every kind in 0..menu.pieces.size {
    pieces_in_deals(lines, kind) == pieces_taken(bundles, kind)
  }

  claim keeps_limits(menu, lines) == is_within_limits(menu, deals_of(bundles))
  claim deals_on(lines) == deals_of(bundles)
}

// What a card gains can be added up token by token, or deal by deal.
proof fn card_adds_up(menu: Menu, before: Card, after: Card, used: [DealId]) {
  require every token in 0..menu.tokens.size {
    after.count(token)
      == if before.keeps(token) { held_after(menu, before, used, token) } else { 0 }
  }

  claim after.size(menu) == before.size(menu) + card_gain(menu, before, used)

  sum_by_rows_or_columns(
    used,
    range_list(0, menu.tokens.size),
    (deal, token) => kept_by(menu, before, deal, token),
    deal => card_gain_of(menu, before, deal),
    token => after.count(token) - before.count(token),
  )
}

pub proof fn extra_is_lost_saving(menu: Menu, receipt: Receipt, deal: DealId) {
  require follows_menu(menu, receipt)

  claim extra_for(menu, receipt.lines, deal)
    == -saving_by(menu, receipt.lines.map(line => line.bundle), deal)

  prove every line in receipt.lines { extra_on(menu, line) == -bundle_saving(menu, line.bundle) }
}
