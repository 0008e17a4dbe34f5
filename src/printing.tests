import random
import ./audit { Used, audit, entries_in, together, whole_entries }
import ./card { no_card, read_card }
import ./language
import ./model { Bakery }
import ./pricing
import ./tray { read_tray }

fn printed(bakery: Bakery, step_limit: Int) -> Text {
  menu = language.read_menu(bakery.menu_text())
  receipt_text(
    menu,
    pricing.quote(menu, read_tray(menu, bakery.tray_text()), step_limit),
    no_card,
    shows_card: false,
  )
}

test "a printed receipt passes the audit, however large the tray or the prices" (seed: u64) {
  var rng = random.new(seed)
  var bakery = model.random_bakery(edit rng, model.Limits { ..model.long_menus, pieces: 80 })
  if rng.below(4) == 0 { bakery.prices[0] = 99_999_999_999 - rng.below(1000) }
  _ = audit(bakery, printed(bakery, step_limit: rng.below(200)))
}

test "entries keep the till's uses, total and card, in the order that they can be paid" (
  seed: u64,
) {
  set_time_limit(120s)
  var rng = random.new(seed)
  limits = model.Limits { pieces: 60, token_lot: 1 + rng.below(3) }
  for _ in 0..5 {
    shops = model.random_bakery(edit rng, limits).beside(model.random_bakery(edit rng, limits))
    bakery = model.with_random_card(edit rng, shops)
    menu = language.read_menu(bakery.menu_text())
    brought = read_card(menu, bakery.card_text())
    tray = read_tray(menu, bakery.tray_text()).with_card(brought)
    quote = pricing.quote(menu, tray, rng.below(600))

    seen = audit(bakery, receipt_text(menu, quote, brought, shows_card: true), has_card: true)
    uses = quote.receipt.lines.map(line => Used { number: line.bundle.deal, times: 1 })
    for part in bakery.parts() {
      printed_entries = entries_in(part, seen.entries)
      match whole_entries(bakery, entries_in(part, uses)) {
        some(whole) => expect printed_entries == whole
        none => expect together(printed_entries) == together(entries_in(part, uses))
      }
    }

    expect seen.total == quote.receipt.total
    expect seen.on_card == quote.receipt.card.counts.values().sum()
  }
}

test "wherever a search stops, no deal is a needless charge, and a step more never costs more" (
  seed: u64,
) {
  set_time_limit(120s)
  var rng = random.new(seed)
  var bakery = model.random_bag_shop(edit rng)
  if rng.below(2) == 0 { bakery = model.with_random_card(edit rng, bakery) }
  menu = language.read_menu(bakery.menu_text())
  brought = read_card(menu, bakery.card_text())
  tray = read_tray(menu, bakery.tray_text()).with_card(brought)
  var last_total = bakery.ordinary_total()
  for step_limit in 0..80 {
    quote = pricing.quote(menu, tray, step_limit)
    seen = audit(bakery, receipt_text(menu, quote, brought, shows_card: true), has_card: true)
    expect seen.total <= last_total
    last_total = seen.total
    if quote.search.is_finished { break }
  }
}
