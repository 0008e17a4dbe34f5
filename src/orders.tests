// Has the program read a menu, a tray and a card, for the tests that go on from there. The model
// and the audit mustn't import this, since it uses the program's code.
import ./card { read_card }
import ./language
import ./menu { Menu }
import ./model { Bakery }
import ./pricing { Quote }
import ./tray { Tray, read_tray }

// The tray holds the card, if there is one.
pub data Order { menu: Menu, tray: Tray }

pub fn read_order(menu_text: Str, tray_text: Str, card_text: Str? = none) -> Order {
  menu = language.read_menu(menu_text)
  tray = read_tray(menu, tray_text)
  text = card_text else return Order { menu, tray }
  Order { menu, tray: tray.with_card(read_card(menu, text)) }
}

pub fn order_with_card(bakery: Bakery) -> Order {
  read_order(bakery.menu_text(), bakery.tray_text(), bakery.card_text())
}

pub fn order_without_card(bakery: Bakery) -> Order {
  read_order(bakery.menu_text(), bakery.tray_text())
}

pub fn Order.quote(self, step_limit: Int = 100_000) -> Quote {
  pricing.quote(@menu, @tray, step_limit)
}

// The quotes for each step limit below `end`. It checks that a step more never costs more.
pub fn Order.quotes_never_dearer(self, ordinary_total: Int, end: Size) -> List<Quote> {
  quotes = List.filled_by(end, step_limit => @quote(step_limit))
  var last_total = ordinary_total
  for each in quotes {
    expect each.receipt.total <= last_total
    last_total = each.receipt.total
  }

  quotes
}
