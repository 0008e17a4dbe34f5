// A slow, plain account of the deal language, and small random bakeries to try it on. It uses none
// of the program's code, and reaches the program only through the text of a menu and a tray.
import random

pub data Take { count: Int, kinds: List<Int>, percent_off: Int }

// `spends` and `earns` have a number for each token.
pub data Rule {
  takes: List<Take>,
  set_price: Int?,
  limit: Int?,
  spends: List<Int>,
  earns: List<Int>,
}

// `tray` has the kind of each piece, in the order of entry. `card` has a count for each kept token.
pub data Bakery {
  prices: List<Int>,
  token_count: Int,
  rules: List<Rule>,
  tray: List<Int>,
  card: Map<Int, Int> = Map(),
}

// How things stand partway through ringing up a tray.
type Counter { left: List<Int>, uses: List<Int>, tokens: List<Int> }

pub fn Bakery.ordinary_total(self) -> Int { @tray.sum(kind => @prices[kind]) }

// What the customer pays, and how many tokens are on the card afterwards.
pub data Outcome { total: Int, on_card: Int }

pub fn Bakery.cheapest_total(self) -> Int { @best_outcome().total }

// Tries every deal, with every choice of pieces, in every order. Of the cheapest, it takes one that
// leaves the most on the card.
pub fn Bakery.best_outcome(self) -> Outcome {
  left = List.filled_by(@prices.size, kind => Int(@tray.count(piece => piece == kind)))
  uses = List.filled(@rules.size, 0)
  var known = Map<Counter, Outcome>()
  @best_from(Counter { left, uses, tokens: @first_tokens() }, edit known)
}

pub fn Bakery.first_tokens(self) -> List<Int> {
  List.filled_by(@token_count, token => @card.get(token) else 0)
}

fn Bakery.best_from(self, counter: Counter, edit known: Map<Counter, Outcome>) -> Outcome {
  if known.get(counter) is some(outcome) { return outcome }

  var best = Outcome { total: 0, on_card: @card.keys().sum(token => counter.tokens[token]) }
  for kind, count in counter.left { best.total += count * @prices[kind] }

  for number, rule in @rules {
    var uses = copy counter.uses
    if rule.limit is some(limit) {
      uses[number] += 1
      if uses[number] > limit { continue }
    }

    var tokens = copy counter.tokens
    for token in 0..@token_count { tokens[token] -= rule.spends[token] }
    if tokens.any(held => held < 0) { continue }
    for token in 0..@token_count { tokens[token] += rule.earns[token] }

    for (left, itemized) in @fillings(rule, counter.left) {
      rest = @best_from(Counter { left, uses, tokens }, edit known)
      total = (rule.set_price else itemized) + rest.total
      if (total, -rest.on_card) < (best.total, -best.on_card) { best = Outcome { ..rest, total } }
    }
  }

  known[counter] = best
  best
}

// Each way to take a rule's pieces: what it leaves, and what they cost with their discounts.
fn Bakery.fillings(self, rule: Rule, start: [Int]) -> Set<(List<Int>, Int)> {
  var ways = Set<(List<Int>, Int)>()
  ways.add((copy start, 0))
  for line in rule.takes {
    for _ in 0..line.count {
      var longer = Set<(List<Int>, Int)>()
      for (left, cost) in ways {
        for kind in line.kinds {
          if left[kind] == 0 { continue }
          var after = copy left
          after[kind] -= 1
          discount = (@prices[kind] * line.percent_off).ceil_div(100)
          longer.add((after, cost + @prices[kind] - discount))
        }
      }

      ways = longer
    }
  }

  ways
}

// Two bakeries under one roof, which share no piece and no token. So the cheapest total is the sum
// of theirs, even where the whole is too large for `cheapest_total`. One card has the tokens of
// both.
pub fn Bakery.beside(self, other: Bakery) -> Bakery {
  first_kind = @prices.size
  before = List.filled(@token_count, 0)
  after = List.filled(other.token_count, 0)
  ours = @rules.map(rule => Rule { ..rule, spends: rule.spends + after, earns: rule.earns + after })
  theirs = other.rules.map(rule => Rule {
    ..rule,
    takes: rule.takes.map(line => Take {
      ..line,
      kinds: line.kinds.map(kind => first_kind + kind),
    }),
    spends: before + rule.spends,
    earns: before + rule.earns,
  })

  var card = copy @card
  for token, count in other.card { card[@token_count + token] = count }

  Bakery {
    prices: @prices + other.prices,
    token_count: @token_count + other.token_count,
    rules: ours + theirs,
    tray: @tray + other.tray.map(kind => first_kind + kind),
    card,
  }
}

test "two bakeries under one roof keep both cards" {
  ours = Bakery { prices: [], token_count: 2, rules: [], tray: [], card: Map.of_pairs([(1, 3)]) }
  theirs = Bakery { ..ours, card: Map.of_pairs([(0, 5)]) }
  expect ours.beside(theirs).card_text() == "3 t1, 5 t2"
}

// The numbers of the rules in each part, with the parts in the receipt's order.
pub fn Bakery.parts(self) -> List<List<Int>> {
  var parts = List<List<Int>>()
  for number, rule in @rules {
    if rule.takes.any(line => line.count > @tray.count(kind => line.kinds.has(kind))) { continue }
    var joined: List<Int> = [number], others = List<List<Int>>()
    for part in parts {
      is_linked = part.any(other => @are_linked(rule, @rules[other]))
      if is_linked { joined.extend(part) } else { others.push(part) }
    }

    parts = others + [joined.sorted()]
  }

  parts.sorted_by(part => @with_only(part).tray.sorted())
}

fn Bakery.are_linked(self, a: Rule, b: Rule) -> Bool {
  for token in 0..@token_count {
    if a.names(token) and b.names(token) { return true }
  }

  @tray.any(kind => a.can_take(kind) and b.can_take(kind))
}

fn Rule.names(self, token: Int) -> Bool { @spends[token] > 0 or @earns[token] > 0 }

fn Rule.can_take(self, kind: Int) -> Bool { @takes.any(line => line.kinds.has(kind)) }

// Just these rules, and a tray of the pieces that they can take.
pub fn Bakery.with_only(self, numbers: [Int]) -> Bakery {
  rules = numbers.map(number => @rules[number])
  Bakery { ..self, rules, tray: @tray.filter(kind => rules.any(rule => rule.can_take(kind))) }
}

pub fn Bakery.tray_text(self) -> Text { @tray.map(kind => "p{kind}").join("\n") }

pub fn Bakery.card_text(self) -> Text {
  @card.filter_map((token, count) => if count > 0 { "{count} t{token}" } else { none }).join(", ")
}

pub fn Bakery.menu_text(self) -> Text {
  var text = ""
  for token in 0..@token_count {
    text.add(if @card.has(token) { "token t{token}: kept\n" } else { "token t{token}\n" })
  }

  for kind, price in @prices { text.add("piece p{kind}: {pesos(price)}\n") }
  for number, rule in @rules {
    for at, line in rule.takes {
      members = line.kinds.map(kind => "p{kind}").join(", ")
      text.add("group g{number}-{at}: {members}\n")
    }

    text.add("deal d{number}\n")
    for at, line in rule.takes {
      discount = if line.percent_off > 0 { ": {line.percent_off}% off" } else { "" }
      text.add("take {line.count} g{number}-{at}{discount}\n")
    }

    if rule.set_price is some(price) { text.add("price {pesos(price)}\n") }
    if rule.limit is some(limit) { text.add("limit {limit}\n") }
    for token in 0..@token_count {
      if rule.spends[token] > 0 { text.add("spend {rule.spends[token]} t{token}\n") }
      if rule.earns[token] > 0 { text.add("earn {rule.earns[token]} t{token}\n") }
    }
  }

  text
}

fn pesos(centavos: Int) -> Text { "{centavos / 100}.{(centavos % 100).zero_pad(2)}" }

// How large a random bakery may be. It has exactly this many tokens, and at most this many of the
// rest.
pub data Limits {
  kinds: Int = 5,
  pieces: Int = 12,
  rules: Int = 7,
  takes: Int = 2,  // in one deal
  group: Int = 3,  // kinds in one take
  tokens: Int = 3,
  token_lot: Int = 1,  // tokens that are earned or spent together
}

pub const long_menus = Limits {
  kinds: 10,
  pieces: 12,
  rules: 20,
  takes: 4,
  group: 7,
  tokens: 4,
  token_lot: 3,
}

pub fn random_bakery(edit rng: random.Rng, limits: Limits = Limits {}) -> Bakery {
  // Prices of a few centavos make ties, and savings of just one.
  top_price = if rng.below(2) == 0 { 6 } else { 3000 }
  kind_count = 1 + rng.below(limits.kinds)
  var bakery = Bakery { prices: [], token_count: limits.tokens, rules: [], tray: [] }
  for _ in 0..kind_count { bakery.prices.push(rng.below(top_price)) }
  for _ in 0..rng.below(limits.pieces + 1) { bakery.tray.push(rng.below(kind_count)) }

  // Some bakeries have no tokens, and some have so many that they go around in circles.
  token_odds = rng.below(5)
  for _ in 0..1 + rng.below(limits.rules) {
    bakery.rules.push(random_rule(edit rng, limits, bakery.prices, token_odds))
  }

  bakery
}

// Makes most tokens kept, and puts some on the card.
pub fn with_random_card(edit rng: random.Rng, take bakery: Bakery) -> Bakery {
  for token in 0..bakery.token_count {
    if rng.below(4) > 0 {
      bakery.card[token] = [0, 0, 1, 2, 5, 1_000_000][rng.below(6)]
    }
  }

  bakery
}

// Bags of any pieces at a set price, which is a saving on the dear kind and a loss on the others.
// Their tokens may unlock a reward, which then takes that kind from them.
pub fn random_bag_shop(edit rng: random.Rng) -> Bakery {
  limits = Limits {}
  prices: List<Int> = [1700, 1000 + rng.below(600), 1000 + rng.below(600)]
  tray = List.filled_by(4 + rng.below(12), _ => Int(rng.below(prices.size)))
  var rules = List<Rule>()
  for at in 0..3 + rng.below(4) {
    is_reward = at % 3 == 0
    count = 1 + rng.below(3)
    rules.push(Rule {
      takes: [Take { count, kinds: if is_reward { [0] } else { [0, 1, 2] }, percent_off: 0 }],
      set_price: count * if is_reward { rng.below(1000) } else { 1400 + rng.below(500) },
      limit: if rng.below(3) == 0 { 1 } else { none },
      spends: random_tokens(edit rng, limits, if is_reward { 6 } else { 1 }),
      earns: random_tokens(edit rng, limits, if is_reward { 1 } else { 5 }),
    })
  }

  Bakery { prices, token_count: limits.tokens, rules, tray }
}

// Puts one more token on the card, which most deals ask for and give back.
pub fn with_random_members(edit rng: random.Rng, take bakery: Bakery) -> Bakery {
  held = 1 + rng.below(3)
  for edit rule in bakery.rules {
    asked = rng.below(held + 1)
    rule.spends.push(asked)
    rule.earns.push(asked)
  }

  bakery.card[bakery.token_count] = held
  bakery.token_count += 1
  bakery
}

// Several bakeries on one menu, and a few deals that may link them or be out of reach.
pub fn random_market(edit rng: random.Rng) -> Bakery {
  var market = random_bakery(edit rng)
  for _ in 0..rng.below(5) { market = market.beside(random_bakery(edit rng)) }
  for _ in 0..rng.below(4) {
    limits = Limits { takes: 3, tokens: market.token_count }
    market.rules.push(random_rule(edit rng, limits, market.prices, rng.below(3)))
  }

  rng.shuffle(edit market.rules)
  market
}

fn random_tokens(edit rng: random.Rng, limits: Limits, odds: Int) -> List<Int> {
  var tokens = List.filled(limits.tokens, 0)
  for _ in 0..2 {
    lot = 1 + rng.below(limits.token_lot)
    if rng.below(8) < odds { tokens[rng.below(limits.tokens)] += lot }
  }

  tokens
}

fn random_rule(edit rng: random.Rng, limits: Limits, prices: [Int], token_odds: Int) -> Rule {
  spends = random_tokens(edit rng, limits, token_odds)
  earns = random_tokens(edit rng, limits, token_odds * 2)
  needs_discount = earns.sum() == 0
  has_set_price = rng.below(2) == 0
  var takes = List<Take>(), usual_cost = 0
  for at in 0..1 + rng.below(limits.takes) {
    var kinds = List<Int>()
    for _ in 0..1 + rng.below(limits.group) { kinds.push(rng.below(prices.size)) }
    count = [1, 1, 1, 2, 3][rng.below(5)]
    usual_cost += count * prices[kinds[0]]
    is_discounted = not has_set_price and ((at == 0 and needs_discount) or rng.below(2) == 0)
    percent_off = if is_discounted { [10, 33, 50, 100][rng.below(4)] } else { 0 }
    takes.push(Take { count, kinds, percent_off })
  }

  // Some set prices are above the ordinary ones.
  set_price: Int? = if has_set_price { usual_cost * (40 + rng.below(80)) / 100 } else { none }
  limit: Int? = if rng.below(4) == 0 { 1 + rng.below(2) } else { none }
  Rule { takes, set_price, limit, spends, earns }
}
