// The tokens that a customer brings in and carries away.
import unicode
import ./menu { Count, DealId, Menu, Token, max_count }
import ./sequence { card_gain_of }
import ./spending { tokens_of_deal }
import ./syntax { problem }

// A count for each kept token, which may be 0. A customer with no card has no counts at all, so
// every token then lasts for one tray.
pub data Card { counts: Map<Token, Size> = Map() }

pub const no_card = Card {}

pub spec fn Card.keeps(self, token: Int) -> Bool { @counts.get(token) is not none }

pub spec fn Card.count(self, token: Int) -> Int {
  claim result >= 0

  @counts.get(token) else 0
}

// The tokens on the card, counting all kinds alike.
pub spec fn Card.size(self, menu: Menu) -> Int {
  range_list(0, menu.tokens.size).sum(token => @count(token))
}

// The kept tokens that one use of a deal earns, less those that it spends, counting all kinds
// alike.
pub fn Card.gain_from(self, menu: Menu, id: DealId) -> Int {
  claim result == card_gain_of(menu, self, id)

  deal = menu.deals[id]
  token_count: ProofOnly<Size> = proof_only(menu.tokens.size)
  proof tokens_of_deal(menu, id, deal)
  @kept_among(deal.earns, token_count) - @kept_among(deal.spends, token_count)
}

fn Card.kept_among(self, tokens: Map<Token, Count>, token_count: ProofOnly<Size>) -> Int {
  proved require every token, _ in tokens { token < token_count }

  claim result == range_list(0, token_count).sum(token => @kept_in(tokens, token))

  var kept = 0
  for token, count in tokens {
    invariant kept == range_list(0, token_count)
      .sum(each => if _rest.has(each) { 0 } else { @kept_in(tokens, each) })

    proof sum_differs_at(
      range_list(0, token_count),
      token,
      each => if _rest.has(each) or each == token { 0 } else { @kept_in(tokens, each) },
      each => if _rest.has(each) and each != token { 0 } else { @kept_in(tokens, each) },
    )
    if @counts.has(token) { kept += count }
  }

  kept
}

spec fn Card.kept_in(self, tokens: Map<Token, Count>, token: Int) -> Int {
  if @keeps(token) { tokens.get(token) else 0 } else { 0 }
}

// How many of each of the menu's tokens a tray starts with.
pub fn Card.first_tokens(self, menu: Menu) -> List<Int> {
  claim result.size == menu.tokens.size and every token, held in result { held == @count(token) }

  List.filled_by(menu.tokens.size, token => Int(@counts.get(token) else 0))
}

// This card, once a tray has ended with these tokens.
pub fn Card.ending_with(self, held: [Int]) -> Card {
  claim every token, count in held {
    result.keeps(token) == @keeps(token) and (not @keeps(token) or result.count(token) == count)
  }

  var counts = Map<Token, Size>()
  for token, count in held {
    if @counts.has(token) { counts[token] = Size(count) }
  }

  Card { counts }
}

// Reads items between commas, as in "3 stamp, member", or "nothing" for an empty card.
pub fn read_card(menu: Menu, text: Str) -> Card {
  // The card has room for just the tokens that the menu calls kept.
  claim if succeeds {
    every token, each in menu.tokens { result.keeps(token) == each.is_kept }
  }

  var counts = Map<Token, Size>(), tokens_by_name = Map<Text, Token>()
  for token, each in menu.tokens {
    tokens_by_name[syntax.name_key(each.name)] = token
    if each.is_kept { counts[token] = 0 }
  }

  list = unicode.words(text).join(" ")
  if syntax.name_key(list) == "nothing" { return Card { counts } }

  for item in list.split(',') {
    if item.is_blank() { continue }
    (count, name) = syntax.read_counted(item.trim())
    token = tokens_by_name.get(syntax.name_key(name))
      else fail problem("'{name}' isn't a token on the menu")
    edit held = counts.get(token) else fail problem("'{name}' isn't a kept token")
    held += count
    if held > max_count {
      fail problem("at most {max_count.with_commas()} of '{name}' can be brought")
    }
  }

  Card { counts }
}
