// Lays out a receipt for the customer.
import unicode
import ./card { Card }
import ./entries { entries_of }
import ./entry { Entry, sum_of }
import ./menu { Deal, DealId, Kind, Menu, Slot, Token }
import ./money
import ./pricing { Quote }
import ./spending { is_payable }
import ./till { Alone, Pick, Receipt, deals_on, pieces_in_deals }

// What one printed line says. Amounts are in centavos.
type Row =
  | deal(id: DealId, times: Size, charge: Int)
  | in_deal(id: DealId, pick: Pick, count: Size)
  | spends(Token, Int)
  | earns(Token, Int)
  | alone(Kind, Alone)
  | blank
  | ordinary_total(Int)
  | saving(Int)
  | total(Int)

// `shows_card` says whether the customer has a card, which `brought` can't tell. If the menu keeps
// no token, a card equals `no_card`, and its two lines are still printed.
pub fn receipt_text(menu: Menu, quote: Quote, brought: Card, shows_card: Bool) -> Text {
  proved require is_payable(menu, brought, deals_on(quote.receipt.lines))

  // The customer is only promised the cheapest receipt if the search finished.
  claim if quote.search.is_finished {
    result.ends_with(": no receipt is cheaper.\n")
  } else {
    result.ends_with(": a cheaper receipt may exist.\n")
  }

  rows = rows_of(menu, brought, quote.search.parts, quote.receipt)
  cells = rows.map(row => cells_of(menu, row))
  cards = if shows_card { card_lines(menu, brought, quote.receipt.card) } else { "" }
  "{unicode.format_table(cells, [:left, :right])}\n{cards}{verdict(quote)}\n"
}

fn rows_of(menu: Menu, brought: Card, parts: [List<DealId>], receipt: Receipt) -> List<Row> {
  proved require is_payable(menu, brought, deals_on(receipt.lines))

  // The charges that are listed add up to the last row, which is the receipt's total.
  claim result.last() == :total(receipt.total) and charged(result) == receipt.total

  // Each piece that was charged for is listed once.
  claim every kind, alone in receipt.alone {
    listed(result, kind) == alone.count + pieces_in_deals(receipt.lines, kind)
  }

  claim result.filter(is_summary)
    == if receipt.total < receipt.ordinary_total {
      [
        :ordinary_total(receipt.ordinary_total),
        :saving(receipt.ordinary_total - receipt.total),
        :total(receipt.total),
      ]
    } else {
      [:total(receipt.total)]
    }

  var rows = List<Row>()
  deals = entries_of(menu, brought, parts, receipt.lines)
  prove sum_of(menu, deals, :charges) == receipt.lines.sum(line => line.charge)
  prove every kind: Kind {
    sum_of(menu, deals, :pieces(kind)) == pieces_in_deals(receipt.lines, kind)
  }

  for at, entry in deals {
    invariant charged(rows) == sum_of(menu, deals[..at], :charges) and not rows.any(is_summary)
    invariant every kind in 0..receipt.alone.size {
      listed(rows, kind) == sum_of(menu, deals[..at], :pieces(kind))
    }

    rows.append(deal_rows(menu, entry))
  }

  for kind, alone in receipt.alone {
    invariant charged(rows)
      == receipt.lines.sum(line => line.charge) + receipt.alone[..kind].sum(each => each.charge)
    invariant not rows.any(is_summary)
    invariant every other, each in receipt.alone {
      listed(rows, other)
        == pieces_in_deals(receipt.lines, other) + if other < kind { each.count } else { 0 }
    }

    if alone.count > 0 { rows.push(:alone(kind, alone)) }
  }

  if not rows.is_empty() { rows.push(:blank) }
  prove rows.filter(is_summary).is_empty()
  if receipt.total < receipt.ordinary_total {
    rows.push(:ordinary_total(receipt.ordinary_total))
    rows.push(:saving(receipt.ordinary_total - receipt.total))
  }

  rows.push(:total(receipt.total))
  rows
}

spec fn is_summary(row: Row) -> Bool { row is :ordinary_total(_) | :saving(_) | :total(_) }

spec fn charged(rows: [Row]) -> Int {
  rows.sum(row => match row {
    :deal(_, _, charge) => charge
    :alone(_, alone) => alone.charge
    else => 0
  })
}

spec fn listed(rows: [Row], kind: Int) -> Int {
  rows.sum(row => match row {
    :in_deal(_, pick, count) if pick.kind == kind => count
    :alone(each, alone) if each == kind => alone.count
    else => 0
  })
}

fn deal_rows(menu: Menu, entry: Entry) -> List<Row> {
  claim charged(result) == entry.charge and not result.any(is_summary)
  claim every kind: Kind {
    listed(result, kind) == entry.picks.count(pick => pick.kind == kind)
  }

  picks = entry.picks.sorted_by(pick => (pick.slot, pick.kind))
  title: List<Row> = [:deal(entry.deal, entry.times, entry.charge)]
  title + piece_rows(entry.deal, picks) + token_rows(menu.deals[entry.deal], entry.times)
}

// Like pieces share a row if they're next to each other.
fn piece_rows(id: DealId, picks: [Pick]) -> List<Row> {
  claim every row in result { row is :in_deal(_, _, _) }
  claim every kind: Kind {
    listed(result, kind) == picks.count(pick => pick.kind == kind)
  }

  var rows = List<Row>()
  runs = picks.chunks_by(pick => pick)
  for at, run in runs {
    invariant every row in rows { row is :in_deal(_, _, _) }
    invariant every kind: Kind {
      listed(rows, kind) == runs[..at].sum(each => each.count(pick => pick.kind == kind))
    }

    prove every pick in run { pick == run[0] }
    rows.push(:in_deal(id, run[0], run.size))
  }

  prove every kind: Kind { listed(rows, kind) == picks.count(pick => pick.kind == kind) } by {
    sum_by_pieces(picks, runs, pick => if pick.kind == kind { 1 } else { 0 })
  }

  rows
}

fn token_rows(deal: Deal, times: Size) -> List<Row> {
  claim every row in result { row is :spends(_, _) | :earns(_, _) }

  var rows = List<Row>()
  for token, count in deal.spends { rows.push(:spends(token, times * count)) }
  for token, count in deal.earns { rows.push(:earns(token, times * count)) }
  rows
}

fn cells_of(menu: Menu, row: Row) -> List<Text> {
  match row {
    :deal(id, 1, charge) => [menu.deals[id].name, money.show(charge)]
    :deal(id, times, charge) => ["{menu.deals[id].name} ({times} times)", money.show(charge)]
    :in_deal(id, pick, count) => {
      note = discount_note(menu.deals[id], menu.deals[id].slots[pick.slot])
      ["  {count} {menu.pieces[pick.kind].name}{note}"]
    }
    :spends(token, count) => ["  (spends {count} {menu.tokens[token].name})"]
    :earns(token, count) => ["  (earns {count} {menu.tokens[token].name})"]
    :alone(kind, alone) => ["{alone.count} {menu.pieces[kind].name}", money.show(alone.charge)]
    :blank => []
    :ordinary_total(centavos) => ["At ordinary prices", money.show(centavos)]
    :saving(centavos) => ["You save", money.show(centavos)]
    :total(centavos) => ["TOTAL", money.show(centavos)]
  }
}

// A deal with a set price has no discounts to explain.
fn discount_note(deal: Deal, slot: Slot) -> Text {
  if deal.price > 0 or slot.percent_off == 0 { return "" }
  if slot.percent_off == 100 { ", free" } else { ", {slot.percent_off}% off" }
}

fn card_lines(menu: Menu, before: Card, after: Card) -> Text {
  "Card before: {card_list(menu, before)}\nCard after: {card_list(menu, after)}\n\n"
}

// Counts have no commas, so that the list can be given to `--card` next time.
fn card_list(menu: Menu, card: Card) -> Text {
  var items = List<Text>()
  for token, each in menu.tokens {
    if card.counts.get(token) is some(count) and count > 0 { items.push("{count} {each.name}") }
  }

  if items.is_empty() { "nothing" } else { items.join(", ") }
}

fn verdict(quote: Quote) -> Text {
  claim result.starts_with("Search finished") == quote.search.is_finished

  if quote.search.is_finished { return "Search finished: no receipt is cheaper." }
  steps = quote.search.steps.with_noun("step", "steps")
  "Search not finished after {steps}: a cheaper receipt may exist."
}
