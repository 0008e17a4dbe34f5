// A menu of just some deals and the tokens that they name, each numbered afresh. A search keeps a
// count of every token at every node, so this keeps one part's memory from growing with the others.
part proofs/excerpt

import ./card { Card }
import ./menu { Deal, DealId, Menu, Token }
import ./sequence { Plan, card_gain_of, feeds, is_within_limits, kept_by }
import ./spending { earns, held_after, is_payable, is_payable_next, spends }
import ./sums { sum_by_keys }
import ./till { Bundle, added_to_card, deals_of, is_allowed, saving_by, saving_of }
import ./tray { Tray }
import ./trimming { is_trim }

// The tray has all the same pieces, and its card has just the menu's tokens.
pub data Excerpt { menu: Menu, tray: Tray }

// `own` has these deals of the menu, on the same terms.
pub spec fn is_excerpt(own: Excerpt, menu: Menu, tray: Tray, ids: [DealId]) -> Bool {
  opaque
  identical(own.menu.pieces, menu.pieces)
    and own.tray.counts == tray.counts
    and own.menu.deals.size == ids.size
    and every at, id in ids {
      id < menu.deals.size
        and own.menu.deals[at].slots == menu.deals[id].slots
        and own.menu.deals[at].price == menu.deals[id].price
        and own.menu.deals[at].limit == menu.deals[id].limit
        and card_gain_of(own.menu, own.tray.card, at) == card_gain_of(menu, tray.card, id)
        and every to, other in ids {
          if id != other and feeds(own.menu, at, to) { feeds(menu, id, other) }
        }
    }
    and every plan: Plan {
      if every deal in plan.deals { deal < ids.size } {
        is_payable(own.menu, own.tray.card, plan.deals)
          == is_payable(menu, tray.card, whole_ids(plan.deals, ids))
      }
    }
}

pub spec fn whole_ids(used: [DealId], ids: [DealId]) -> [DealId] {
  used.map(deal => ids.get(deal) else 0)
}

pub fn excerpt_of(menu: Menu, tray: Tray, ids: [DealId]) -> Excerpt {
  claim is_excerpt(result, menu, tray, ids)

  tokens = tokens_named(menu, ids)
  own_menu = Menu {
    pieces: menu.pieces,
    tokens: tokens.map(token => menu.tokens[token]),
    deals: ids.map(id => Deal {
      ..menu.deals[id],
      spends: renumbered(menu.deals[id].spends, tokens),
      earns: renumbered(menu.deals[id].earns, tokens),
    }),
  }

  card = Card { counts: renumbered(tray.card.counts, tokens) }
  own = Excerpt { menu: own_menu, tray: tray.with_card(card) }
  prove has_same_tokens(own, menu, tray, ids, tokens)
  prove every at, id in ids {
    card_gain_of(own.menu, own.tray.card, at) == card_gain_of(menu, tray.card, id)
  } by {
    gains_alike(own, menu, tray, ids, tokens, at)
  }

  prove every plan: Plan {
    if every deal in plan.deals { deal < ids.size } {
      is_payable(own.menu, own.tray.card, plan.deals)
        == is_payable(menu, tray.card, whole_ids(plan.deals, ids))
    }
  } by {
    payable_alike(own, menu, tray, ids, tokens, plan.deals)
  }

  own
}

fn tokens_named(menu: Menu, ids: [DealId]) -> List<Token> {
  claim every token in result { result.count_of(token) == 1 }
  claim every id in ids {
    id < menu.deals.size and every token in 0..menu.tokens.size {
      result.has(token) or (spends(menu, id, token) == 0 and earns(menu, id, token) == 0)
    }
  }

  var tokens = Set<Token>()
  for at, id in ids {
    invariant every done in ids[..at] {
      done < menu.deals.size and every token in 0..menu.tokens.size {
        tokens.has(token) or (spends(menu, done, token) == 0 and earns(menu, done, token) == 0)
      }
    }

    tokens.extend(menu.deals[id].spends.keys())
    tokens.extend(menu.deals[id].earns.keys())
  }

  tokens.keys()
}

fn renumbered<N: Plain + Equal>(counts: Map<Token, N>, tokens: [Token]) -> Map<Token, N> {
  claim every at, token in tokens { result.get(at) == counts.get(token) }

  var own = Map<Token, N>()
  for at, token in tokens {
    invariant every key, _ in own { key < at }

    if counts.get(token) is some(count) { own[at] = count }
  }

  own
}

// Gives an excerpt's bundles the numbers that their deals have in the whole menu.
pub fn in_whole_menu(take bundles: List<Bundle>, ids: [DealId]) -> List<Bundle> {
  claim are_renumbered(old bundles, result, ids)

  for edit bundle in bundles { bundle.deal = ids[bundle.deal] }
  bundles
}

pub spec fn are_renumbered(own: [Bundle], whole: [Bundle], ids: [DealId]) -> Bool {
  own.size == whole.size and every at, bundle in own {
    bundle.deal < ids.size
      and whole[at].deal == ids[bundle.deal]
      and whole[at].picks == bundle.picks
  }
}

pub spec fn are_ascending(ids: [DealId]) -> Bool {
  every at, id in ids {
    every earlier in 0..at { ids[earlier] < id }
  }
}

// The till would treat a plan alike under the excerpt and under the whole menu.
pub proof fn rung_up_alike(
  own: Excerpt,
  menu: Menu,
  ids: [DealId],
  tray: Tray,
  bundles: [Bundle],
  whole: [Bundle],
) {
  require is_excerpt(own, menu, tray, ids), are_ascending(ids), are_renumbered(bundles, whole, ids)

  claim is_allowed(own.menu, own.tray, bundles) == is_allowed(menu, tray, whole)
  claim saving_of(own.menu, bundles) == saving_of(menu, whole)
  claim if is_trim(own.menu, bundles) { is_trim(menu, whole) }
  claim added_to_card(own.menu, own.tray, bundles) == added_to_card(menu, tray, whole)

  plan = Plan { deals: deals_of(bundles) }
  prove deals_of(whole) == whole_ids(plan.deals, ids)
  limits_alike(own, menu, tray, ids, plan.deals)
  if is_trim(own.menu, bundles) { trim_alike(own, menu, ids, tray, bundles, whole) }
}
