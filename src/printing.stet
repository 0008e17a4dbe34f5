// Lays out a receipt for the customer.
import unicode
import ./menu { Menu }
import ./money
import ./till { Receipt }

pub fn receipt_text(menu: Menu, receipt: Receipt) -> Text {
  var rows = List<List<Text>>()
  for kind, alone in receipt.alone {
    if alone.count == 0 { continue }
    rows.push(["{alone.count} {menu.pieces[kind].name}", money.show(alone.charge)])
  }

  if not rows.is_empty() { rows.push([]) }
  rows.push(["TOTAL", money.show(receipt.total)])
  unicode.format_table(rows, [:left, :right])
}
