// Finds the deals that a plan is better off without. A deal that saved money when it was added can
// lose its dear pieces to a later one, and a search that's cut short may never try leaving it out.
part proofs/trimming

import ./menu { Deal, DealId, Menu }
import ./sequence { feeds }
import ./spending { earns, held_after, is_payable, is_payable_next, never_in_debt }
import ./till {
  Bundle, Receipt, deals_of, extra_for, extra_is_lost_saving, follows_menu, has_no_needless_charge,
  is_allowed, saving_by, saving_of,
}
import ./tray { Tray }
import ./uses { Uses }

// Each deal saves money or breaks even, or else earns a token that another one spends.
pub spec fn is_trim(menu: Menu, bundles: [Bundle]) -> Bool {
  opaque
  every bundle in bundles {
    saving_by(menu, bundles, bundle.deal) >= 0
      or any other in bundles { feeds(menu, bundle.deal, other.deal) }
  }
}

// These deals lose money, and feed none of the others. Of the others, none is like that.
pub spec fn are_needless(menu: Menu, uses: Uses, savings: [Int], dropped: [DealId]) -> Bool {
  opaque
  may_be_dropped(menu, uses, savings, dropped) and every deal, saving in savings {
    saving >= 0
      or not is_kept(uses, dropped, deal)
      or any other in 0..savings.size { is_kept(uses, dropped, other) and feeds(menu, deal, other) }
  }
}

// What leaving these deals off gives back to the customer.
pub spec fn refund_for(savings: [Int], dropped: [DealId]) -> Int {
  -dropped.sum(deal => savings.get(deal) else 0)
}

// `savings` has what each deal saves over all its uses. Leaving one deal off can make another
// needless, if that only paid for it.
pub fn needless_deals(
  menu: ProofOnly<Menu>,
  deals: [Deal],
  uses: Uses,
  savings: [Int],
) -> List<DealId> {
  proved require identical(deals, menu.deals[..]) and savings.size == deals.size

  claim are_needless(menu, uses, savings, result)
  claim every deal in result { deal < savings.size }
  claim result.is_empty() or refund_for(savings, result) > 0

  var kept = uses.deals(), dropped = List<DealId>()
  loop {
    invariant may_be_dropped(menu, uses, savings, dropped)
    invariant every deal: DealId { kept.has(deal) == is_kept(uses, dropped, deal) }

    needless = first_needless(menu, deals, kept, savings) else return dropped
    kept.retain(deal => deal != needless)
    dropped.push(needless)
  }
}

fn first_needless(menu: ProofOnly<Menu>, deals: [Deal], kept: [DealId], savings: [Int]) -> DealId? {
  proved require identical(deals, menu.deals[..]) and savings.size == deals.size

  claim if result is some(deal) {
    kept.has(deal)
      and deal < savings.size
      and savings[deal] < 0
      and not kept.any(other => feeds(menu, deal, other))
  } else {
    every deal in kept {
      deal < savings.size and (savings[deal] >= 0 or kept.any(other => feeds(menu, deal, other)))
    }
  }

  for deal in kept {
    if savings[deal] < 0 and not feeds_any(menu, deals, deal, kept) { return deal }
  }

  none
}

fn feeds_any(menu: ProofOnly<Menu>, deals: [Deal], deal: DealId, others: [DealId]) -> Bool {
  proved require identical(deals, menu.deals[..]) and deal < deals.size

  claim result == others.any(other => feeds(menu, deal, other))

  for other in others {
    spent = deals[other].spends
    if other != deal and spent.any((token, _) => deals[deal].earns.has(token)) { return true }
  }

  false
}

// What's left of a plan keeps the rules, and costs less by what was left off.
pub proof fn trimming_is_sound(
  menu: Menu,
  tray: Tray,
  bundles: [Bundle],
  uses: Uses,
  savings: [Int],
  dropped: [DealId],
) {
  require is_allowed(menu, tray, bundles), uses.are_those_of(deals_of(bundles))
  require savings.size == menu.deals.size, are_needless(menu, uses, savings, dropped)
  require every deal, saving in savings { saving_by(menu, bundles, deal) == saving }

  spec rest = without_deals(bundles, dropped)
  claim is_allowed(menu, tray, rest) and is_trim(menu, rest)
  claim saving_of(menu, rest) == saving_of(menu, bundles) + refund_for(savings, dropped)

  used = deals_of(bundles)
  prove every bundle in rest { is_kept(uses, dropped, bundle.deal) }
  prove deals_of(rest) == used.filter(deal => not dropped.has(deal))

  rest_is_payable(menu, tray, used, dropped)
  refund_adds_up(menu, bundles, dropped)
  rest_is_trim(menu, bundles, uses, savings, dropped)
}

pub proof fn trim_together(menu: Menu, a: [Bundle], b: [Bundle]) {
  require is_trim(menu, a), is_trim(menu, b)

  claim is_trim(menu, a + b)

  prove every bundle in a + b {
    saving_by(menu, a + b, bundle.deal) >= 0
      or any other in a + b { feeds(menu, bundle.deal, other.deal) }
  }
}

// The till's lines for a trim plan charge nothing needlessly.
pub proof fn trim_as_charged(menu: Menu, receipt: Receipt, bundles: [Bundle]) {
  require receipt.lines.map(line => line.bundle) == bundles, follows_menu(menu, receipt)
  require is_trim(menu, bundles)

  claim has_no_needless_charge(menu, receipt.lines)

  prove every line in receipt.lines {
    extra_for(menu, receipt.lines, line.bundle.deal) == -saving_by(menu, bundles, line.bundle.deal)
  } by {
    extra_is_lost_saving(menu, receipt, line.bundle.deal)
  }
}

pub spec fn without_deals(bundles: [Bundle], dropped: [DealId]) -> [Bundle] {
  bundles.filter(bundle => not dropped.has(bundle.deal))
}
