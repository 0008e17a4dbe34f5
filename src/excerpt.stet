// A menu of just some deals and the tokens that they name, each numbered afresh. A search keeps a
// count of every token at every node, so this keeps one part's memory from growing with the others.
import ./menu { Count, Deal, DealId, Menu, Token }
import ./till { Bundle }

pub fn excerpt_of(menu: Menu, ids: [DealId]) -> Menu {
  tokens = tokens_named(menu, ids)
  Menu {
    pieces: menu.pieces,
    tokens: tokens.map(token => menu.tokens[token]),
    deals: ids.map(id => Deal {
      ..menu.deals[id],
      spends: renumbered(menu.deals[id].spends, tokens),
      earns: renumbered(menu.deals[id].earns, tokens),
    }),
  }
}

fn tokens_named(menu: Menu, ids: [DealId]) -> List<Token> {
  var tokens = Set<Token>()
  for id in ids {
    tokens.extend(menu.deals[id].spends.keys())
    tokens.extend(menu.deals[id].earns.keys())
  }

  tokens.keys()
}

fn renumbered(counts: Map<Token, Count>, tokens: [Token]) -> Map<Token, Count> {
  var own = Map<Token, Count>()
  for at, token in tokens {
    if counts.get(token) is some(count) { own[at] = count }
  }

  own
}

// Gives an excerpt's bundles the numbers that their deals have in the whole menu.
pub fn in_whole_menu(take bundles: List<Bundle>, ids: [DealId]) -> List<Bundle> {
  for edit bundle in bundles { bundle.deal = ids[bundle.deal] }
  bundles
}
