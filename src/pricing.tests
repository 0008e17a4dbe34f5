import random
import ./language
import ./model
import ./orders { order_with_card, order_without_card, read_order }
import ./syntax { Mistake }

fn on_card(receipt: Receipt) -> Int { receipt.card.counts.values().sum() }

fn cheapest(menu_text: Str, tray_text: Str) -> Int {
  found = read_order(menu_text, tray_text).quote()
  expect found.search.is_finished
  found.receipt.total
}

const bolillos = """
  piece bolillo: 4
  deal Five
    take 5 bolillo
    price 14
  deal Three
    take 3 bolillo
    price 9
  """

const rolls = "piece roll: 10\npiece cake: 100\ntoken red\ntoken blue\n"

const kept_rolls =
  "piece roll: 10\npiece cake: 100\ntoken red: kept\ntoken blue: kept\ntoken combo\n"

const example_menu: Str = embed "../examples/esperanza.menu"

// The cheapest total.

test "the best-looking deal isn't always in the cheapest receipt" {
  expect cheapest(bolillos, "5 bolillo") == 1400
  expect cheapest(bolillos, "6 bolillo") == 1800
  expect cheapest(bolillos, "9 bolillo") == 2700
  expect cheapest(bolillos, "2 bolillo") == 800
}

test "a deal that saves nothing isn't used" {
  price = each("8", "8.01")
  found =
    read_order("piece bolillo: 4\ndeal Two\ntake 2 bolillo\nprice {price}", "2 bolillo").quote()
  expect found.receipt.lines.is_empty() and found.receipt.total == 800
}

test "a finished search finds the model's cheapest total" (seed: u64) {
  var rng = random.new(seed)
  for _ in 0..10 {
    bakery = model.random_bakery(edit rng)
    expect cheapest(bakery.menu_text(), bakery.tray_text()) == bakery.cheapest_total()
  }
}

test "a finished search agrees with the model on fuller trays of fewer kinds" (seed: u64) {
  set_time_limit(120s)
  var rng = random.new(seed)
  bakery = model.random_bakery(edit rng, model.Limits { kinds: 3, pieces: 24 })
  found = order_without_card(bakery).quote(Int.max_value())
  expect found.search.is_finished and found.receipt.total == bakery.cheapest_total()
}

test "a finished search agrees with the model on long menus that trade tokens in lots" (seed: u64) {
  set_time_limit(120s)
  var rng = random.new(seed)
  for _ in 0..3 {
    bakery = model.random_bakery(edit rng, model.long_menus)
    expect cheapest(bakery.menu_text(), bakery.tray_text()) == bakery.cheapest_total()
  }
}

// Tokens within a tray.

test "a deal that loses money is used for its token, if that pays" {
  menu = rolls + """
    deal Reward
      spend red
      take cake: 50% off
    deal Ticket
      take roll
      price 15
      earn red
    """

  expect cheapest(menu, "2 roll, cake") == 1500 + 1000 + 5000
  expect cheapest(menu, "2 roll") == 2000
  expect cheapest(menu, "cake") == 10_000
}

test "deals that only break even together aren't used" {
  menu = rolls + """
    deal Ticket
      take roll
      price 60
      earn red
    deal Reward
      spend red
      take cake: 50% off
    deal Stamp
      take roll
      earn blue
    """

  found = read_order(menu, "3 roll, 2 cake").quote()
  expect found.search.is_finished and found.receipt.lines.is_empty()
}

test "deals can't unlock each other from nothing" {
  menu = rolls + """
    deal One
      spend red
      take roll: free
      earn blue
    deal Other
      spend blue
      take cake: free
      earn red
    """

  expect cheapest(menu, "roll, cake") == 11_000
  expect cheapest(menu + "\ndeal Start\ntake roll\nearn red", "3 roll, 2 cake") == 1000
}

test "the best deal waits, if it would use up the token that another one only borrows" {
  menu = rolls + """
    deal Join
      take roll
      earn red
      limit 1
    deal Cash in
      spend red
      take cake: free
    deal Member
      spend red
      take roll: 50% off
      earn red
    """

  found = read_order(menu, "cake, 3 roll").quote()
  expect found.receipt.lines.map(line => line.bundle.deal) == [0, 2, 2, 1]
  expect found.receipt.total == 2000
}

// The step limit.

test "with no steps, the tray is charged at ordinary prices" {
  found = read_order(bolillos, "9 bolillo").quote(step_limit: 0)
  expect found.receipt.total == 3600 and not found.search.is_finished
}

test "more steps never cost the customer more, and exactly enough of them finish" {
  order = read_order(bolillos, "19 bolillo")
  needed = order.quote().search.steps
  quotes = order.quotes_never_dearer(7600, end: needed + 1)
  for step_limit, found in quotes { expect found.search.is_finished == (step_limit == needed) }

  expect quotes[needed].receipt.total == 5500
}

test "without a card, a step more never costs more, and no deal is used for nothing" (seed: u64) {
  var rng = random.new(seed)
  bakery = model.random_bakery(edit rng, model.long_menus)
  for found in order_without_card(bakery).quotes_never_dearer(bakery.ordinary_total(), end: 40) {
    expect found.receipt.lines.is_empty() == (found.receipt.total == bakery.ordinary_total())
  }
}

test "a search that may be cut short is honest, in any order of entry" (seed: u64) {
  var rng = random.new(seed)
  var bakery = model.random_bakery(edit rng)
  step_limit = rng.below(30)
  found = order_without_card(bakery).quote(step_limit)
  expect found.receipt.ordinary_total == bakery.ordinary_total()
  expect bakery.cheapest_total() <= found.receipt.total <= bakery.ordinary_total()
  if found.search.is_finished { expect found.receipt.total == bakery.cheapest_total() }

  rng.shuffle(edit bakery.tray)
  expect order_without_card(bakery).quote(step_limit) == found
}

test "a party order finishes quickly, since hopeless branches are skipped" {
  found = read_order(bolillos, "3000 bolillo").quote(step_limit: 2000)
  expect found.search.is_finished and found.receipt.total == 600 * 1400
}

// Parts.

test "bakeries that share nothing cost the same on one menu, with their deals in any order" (
  seed: u64,
) {
  set_time_limit(120s)
  var rng = random.new(seed)
  var whole = model.Bakery { prices: [], token_count: 0, rules: [], tray: [] }, total = 0
  for _ in 0..5 {
    part = model.random_bakery(edit rng, model.Limits { kinds: 6, pieces: 7, rules: 10, takes: 3 })
    whole = whole.beside(part)
    total += part.cheapest_total()
  }

  rng.shuffle(edit whole.rules)
  expect cheapest(whole.menu_text(), whole.tray_text()) == total
}

test "parts add up their steps, and each is sure of an equal share" (seed: u64) {
  set_time_limit(120s)
  var rng = random.new(seed)
  check_shares(model.random_market(edit rng), edit rng)
}

test "with a card, parts add up their steps and their tokens" (seed: u64) {
  set_time_limit(120s)
  var rng = random.new(seed)
  market = model.random_market(edit rng)
  check_shares(model.with_random_card(edit rng, market), edit rng)
}

fn check_shares(bakery: model.Bakery, edit rng: random.Rng) {
  order = order_with_card(bakery)
  parts = bakery.parts()
  brought = bakery.card.values().sum()

  // A part that isn't finished by itself needs more than any limit that's tried below.
  most = 3000
  alone = parts.map(part => order_with_card(bakery.with_only(part)).quote(most + 1))

  needed = alone.sum(each => each.search.steps)
  shares = alone.map(each => each.search.steps * parts.size)
  for limit in shares + [needed - 1, needed, needed + 1, rng.below(100)] {
    if not (0 <= limit <= most) { continue }
    found = order.quote(limit)
    expect found.search.steps == min(needed, limit)
      and found.search.is_finished == (needed <= limit)
    if found.search.is_finished {
      expect on_card(found.receipt) - brought == alone.sum(each => on_card(each.receipt) - brought)
    }

    for at, part in parts {
      if shares[at] <= limit or found.search.is_finished {
        best = alone[at].receipt
        expect saved_by(bakery, found.receipt, part) == best.ordinary_total - best.total
      }
    }
  }
}

// What the lines for these deals save.
fn saved_by(bakery: model.Bakery, receipt: Receipt, deals: [Int]) -> Int {
  lines = receipt.lines.filter(line => deals.has(line.bundle.deal))
  lines.sum(line => line.bundle.picks.sum(pick => bakery.prices[pick.kind]) - line.charge)
}

test "a receipt lists each part's deals together, in the menu's order of pieces" (seed: u64) {
  var rng = random.new(seed)
  bakery = model.random_market(edit rng)
  parts = bakery.parts()
  found = order_without_card(bakery).quote(rng.below(500))
  places = found.receipt.lines.map(line => {
    parts.find_where(part => part.has(line.bundle.deal)) else panic("a used deal is in a part")
  })

  expect places.is_sorted()
}

// Cards.

test "with a card, a finished search finds the model's best receipt" (seed: u64) {
  set_time_limit(120s)
  var rng = random.new(seed)
  for limits in [model.Limits {}, model.Limits { kinds: 2, tokens: 2 }, model.long_menus] {
    bakery = model.with_random_card(edit rng, model.random_bakery(edit rng, limits))
    found = order_with_card(bakery).quote(step_limit: Int.max_value())
    expect found.search.is_finished
    expect model.Outcome { total: found.receipt.total, on_card: on_card(found.receipt) }
      == bakery.best_outcome()
  }
}

test "a card is emptied to save a centavo, and no centavo is paid for a token" {
  menu = kept_rolls + """
    deal Cash in
      spend 1000000 red
      take cake
      price 99.99
    deal Ticket
      take roll
      price 10.01
      earn 1000000 blue
    """

  found = read_order(menu, "roll, cake", "1000000 red").quote()
  expect found.search.is_finished and found.receipt.total == 10_999 and on_card(found.receipt) == 0
}

test "deals that only break even together are used if the card gains by it" {
  menu = kept_rolls + """
    deal Ticket
      take roll
      price 60
      earn combo
    deal Trade
      spend combo
      spend 2 red
      take cake: 50% off
    """

  expect read_order("{menu}\nearn 2 blue", "roll, cake", "2 red").quote().receipt.lines.is_empty()
  found = read_order("{menu}\nearn 3 blue", "roll, cake", "2 red").quote()
  expect found.receipt.total == 11_000 and on_card(found.receipt) == 3
}

test "a search isn't finished until it's sure of the tokens too" {
  menu = kept_rolls + "deal Stamp\ntake roll\nearn red"
  found = read_order(menu, "5 roll", "").quote(step_limit: 4)
  expect not found.search.is_finished and on_card(found.receipt) == 4
  expect read_order(menu, "5 roll", "").quote(step_limit: 5).search.is_finished
}

test "with a card, a step more never costs more, and no deal is used for nothing" (seed: u64) {
  var rng = random.new(seed)
  bakery = model.with_random_card(edit rng, model.random_market(edit rng))
  for found in order_with_card(bakery).quotes_never_dearer(bakery.ordinary_total(), end: 30) {
    receipt = found.receipt
    has_gained =
      receipt.total < bakery.ordinary_total() or on_card(receipt) > bakery.card.values().sum()
    expect receipt.lines.is_empty() != has_gained
  }
}

test "a card never raises the price, at any step limit" (seed: u64) {
  set_time_limit(120s)
  var rng = random.new(seed)
  bakery = model.with_random_card(edit rng, model.random_market(edit rng))
  regular = order_with_card(bakery)
  stranger = order_without_card(bakery)
  for step_limit in 0..120 by 7 {
    expect regular.quote(step_limit).receipt.total <= stranger.quote(step_limit).receipt.total
  }
}

test "a party order with a card finishes quickly, whichever deal earns the most" {
  single = "deal Single\ntake roll\nearn red\n"
  pair = "deal Pair\ntake 2 roll\nearn 3 red\n"
  menu = kept_rolls + each(single + pair, pair + single)
  found = read_order(menu, "1000 roll", "").quote(step_limit: 2000)
  expect found.search.is_finished and on_card(found.receipt) == 1500
}

test "without a card, it makes no difference which tokens are kept" (seed: u64) {
  var rng = random.new(seed)
  plain = model.random_market(edit rng)
  kept = model.with_random_card(edit rng, plain)
  step_limit = rng.below(500)
  expect order_without_card(kept).quote(step_limit) == order_without_card(plain).quote(step_limit)
}

// Tokens that are only asked for.

test "a member's price on every piece is found as quickly as a sale's" {
  var menu = "{example_menu}token member: kept\n"
  for piece in language.read_menu(example_menu).pieces {
    menu.add("deal Member\nspend member\ntake {piece.name}: 10% off\nearn member\n")
  }

  tray = """
    3 concha, 2 cuernito, 2 dona, 2 garibaldi, 2 polvorón, 4 mantecada, 2 pan de muerto
    2 bolillo, 3 telera, 2 atole
    """

  found = read_order(menu, tray, "member").quote(step_limit: 10_000)
  expect found.search.is_finished and found.receipt.total == 25_130
}

test "asking for a token that's on the card takes no more steps" (seed: u64) {
  set_time_limit(120s)
  var rng = random.new(seed)
  for drawn in [model.random_bakery(edit rng, model.long_menus), model.random_market(edit rng)] {
    for_all = model.with_random_card(edit rng, drawn)
    sale = order_with_card(for_all).quote(step_limit: 2000)
    members = order_with_card(model.with_random_members(edit rng, for_all)).quote(step_limit: 2000)
    expect members.search.steps == sale.search.steps
      and members.search.is_finished == sale.search.is_finished
    if sale.search.is_finished { expect members.receipt.total == sale.receipt.total }
  }
}

test "asking for a token on the card takes no more steps, even if other deals use it up" (
  seed: u64,
) {
  set_time_limit(120s)
  var rng = random.new(seed)
  for _ in 0..3 {
    for_all = model.with_random_card(edit rng, model.random_bakery(edit rng))
    var members = copy for_all
    for edit rule in members.rules {
      if rule.spends.sum() > 0 { continue }
      for token, held in for_all.card {
        rule.spends[token] = rng.below(min(held, 2) + 1)
        rule.earns[token] += rule.spends[token]
      }
    }

    found = order_with_card(members).quote()
    expect found.search.steps == order_with_card(for_all).quote().search.steps
    expect model.Outcome { total: found.receipt.total, on_card: on_card(found.receipt) }
      == members.best_outcome()
  }
}

// Extreme and damaged input.

// The proofs say nothing of a run that overflows.
test "the highest prices and counts don't overflow" {
  menu = """
    piece gold: 999999999.99
    piece dust: 0
    token red
    group all: gold, dust
    deal Mint
      take dust
      price 999999999.99
      earn 1000000 red
    deal Hoard
      spend 1000000 red
      take 999998 all: free
      earn 1000000 red
    deal Too many
      take 1000000 all
      take 1000000 gold: free
    """

  expect cheapest(menu, "999998 gold, 2 dust") == 99_999_999_999
}

test "a damaged menu is priced or refused, and never crashes" (seed: u64, byte: u8?) {
  var rng = random.new(seed)
  bakery = model.random_bakery(edit rng)
  var bytes = bakery.menu_text().into_bytes()
  at = rng.below(bytes.size)
  if byte is some(other) { bytes[at] = other } else { _ = bytes.remove(at) }
  found = read_order(bytes.utf8_lossy(), bakery.tray_text()).quote() catch Mistake { .. } { return }
  expect 0 <= found.receipt.total <= found.receipt.ordinary_total
}
