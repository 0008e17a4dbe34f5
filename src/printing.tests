import random
import ./audit { Used, audit, entries_in, together, whole_entries }
import ./model
import ./orders { Order, order_with_card, order_without_card }

fn printed(order: Order, quote: Quote, shows_card: Bool) -> Text {
  receipt_text(order.menu, quote, order.tray.card, shows_card)
}

test "a printed receipt passes the audit, however large the tray or the prices" (seed: u64) {
  var rng = random.new(seed)
  var bakery = model.random_bakery(edit rng, model.Limits { ..model.long_menus, pieces: 80 })
  if rng.below(4) == 0 { bakery.prices[0] = 99_999_999_999 - rng.below(1000) }
  order = order_without_card(bakery)
  _ = audit(bakery, printed(order, order.quote(rng.below(200)), shows_card: false))
}

test "entries keep the till's uses, total and card, in the order that they can be paid" (
  seed: u64,
) {
  set_time_limit(120s)
  var rng = random.new(seed)
  limits = model.Limits { pieces: 60, token_lot: 1 + rng.below(3) }
  for _ in 0..5 {
    shops = model.random_bakery(edit rng, limits).beside(model.random_bakery(edit rng, limits))
    bakery = model.with_random_card(edit rng, shops)
    order = order_with_card(bakery)
    quote = order.quote(rng.below(600))

    seen = audit(bakery, printed(order, quote, shows_card: true), has_card: true)
    uses = quote.receipt.lines.map(line => Used { number: line.bundle.deal, times: 1 })
    for part in bakery.parts() {
      printed_entries = entries_in(part, seen.entries)
      match whole_entries(bakery, entries_in(part, uses)) {
        some(whole) => expect printed_entries == whole
        none => expect together(printed_entries) == together(entries_in(part, uses))
      }
    }

    expect seen.total == quote.receipt.total
    expect seen.on_card == quote.receipt.card.counts.values().sum()
  }
}

test "wherever a search stops, no deal is a needless charge, and a step more never costs more" (
  seed: u64,
) {
  set_time_limit(120s)
  var rng = random.new(seed)
  var bakery = model.random_bag_shop(edit rng)
  if rng.below(2) == 0 { bakery = model.with_random_card(edit rng, bakery) }
  order = order_with_card(bakery)
  for quote in order.quotes_never_dearer(bakery.ordinary_total(), end: 80) {
    seen = audit(bakery, printed(order, quote, shows_card: true), has_card: true)
    expect seen.total == quote.receipt.total
    if quote.search.is_finished { break }
  }
}
