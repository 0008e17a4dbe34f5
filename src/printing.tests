import random
import ./audit { audit }
import ./language
import ./model { Bakery }
import ./pricing
import ./tray { read_tray }

fn printed(bakery: Bakery, step_limit: Int) -> Text {
  menu = language.read_menu(bakery.menu_text())
  receipt_text(menu, pricing.quote(menu, read_tray(menu, bakery.tray_text()), step_limit))
}

test "a printed receipt passes the audit, however large the tray or the prices" (seed: u64) {
  var rng = random.new(seed)
  var bakery = model.random_bakery(edit rng, model.Limits { ..model.long_menus, pieces: 80 })
  if rng.below(4) == 0 { bakery.prices[0] = 99_999_999_999 - rng.below(1000) }
  _ = audit(bakery, printed(bakery, step_limit: rng.below(200)))
}
