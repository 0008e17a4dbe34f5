import random
import ./card { read_card }
import ./excerpt { excerpt_of }
import ./language
import ./model
import ./parts { parts_of }
import ./tray { read_tray }

test "the parts of a waived menu have nothing left to waive" (seed: u64) {
  var rng = random.new(seed)
  for drawn in [model.random_bakery(edit rng, model.long_menus), model.random_market(edit rng)] {
    bakery = model.with_random_members(edit rng, model.with_random_card(edit rng, drawn))
    menu = language.read_menu(bakery.menu_text())
    tray = read_tray(menu, bakery.tray_text()).with_card(read_card(menu, bakery.card_text()))
    for part in parts_of(menu, tray) {
      own = excerpt_of(menu, tray, part)
      waiver = waiver_for(own.menu, own.tray.card) else continue
      for smaller in parts_of(waiver.menu, own.tray) {
        inner = excerpt_of(waiver.menu, own.tray, smaller)
        expect waiver_for(inner.menu, inner.tray.card) is none
      }
    }
  }
}
