// Lays out a receipt for the customer.
import unicode
import ./menu { Deal, Menu, Slot }
import ./money
import ./pricing { Quote }
import ./till { Line }

type Row = List<Text>

pub fn receipt_text(menu: Menu, quote: Quote) -> Text {
  receipt = quote.receipt
  var rows = List<Row>()
  for line in receipt.lines { rows.append(deal_rows(menu, line)) }
  for kind, alone in receipt.alone {
    if alone.count == 0 { continue }
    rows.push(["{alone.count} {menu.pieces[kind].name}", money.show(alone.charge)])
  }

  if not rows.is_empty() { rows.push([]) }
  if receipt.total < receipt.ordinary_total {
    rows.push(["At ordinary prices", money.show(receipt.ordinary_total)])
    rows.push(["You save", money.show(receipt.ordinary_total - receipt.total)])
  }

  rows.push(["TOTAL", money.show(receipt.total)])
  "{unicode.format_table(rows, [:left, :right])}\n{verdict(quote)}\n"
}

fn deal_rows(menu: Menu, line: Line) -> List<Row> {
  deal = menu.deals[line.bundle.deal]
  var rows: List<Row> = [[deal.name, money.show(line.charge)]]
  for picks in line.bundle.picks.chunks_by(pick => pick) {
    pieces = "  {picks.size} {menu.pieces[picks[0].kind].name}"
    rows.push([pieces + discount_note(deal, deal.slots[picks[0].slot])])
  }

  for token, count in deal.spends { rows.push(["  (spends {count} {menu.tokens[token]})"]) }
  for token, count in deal.earns { rows.push(["  (earns {count} {menu.tokens[token]})"]) }
  rows
}

// A deal with a set price has no discounts to explain.
fn discount_note(deal: Deal, slot: Slot) -> Text {
  if deal.price > 0 or slot.percent_off == 0 { return "" }
  if slot.percent_off == 100 { ", free" } else { ", {slot.percent_off}% off" }
}

fn verdict(quote: Quote) -> Text {
  steps = quote.steps.with_noun("step", "steps")
  if quote.is_finished {
    "Search finished in {steps}: no receipt is cheaper."
  } else {
    "Search not finished after {steps}: a cheaper receipt may exist."
  }
}
