import random
import ./excerpt { excerpt_of }
import ./model
import ./orders { Order, order_with_card }
import ./parts { parts_of }

test "the parts of a waived menu have nothing left to waive" (seed: u64) {
  var rng = random.new(seed)
  for drawn in [model.random_bakery(edit rng, model.long_menus), model.random_market(edit rng)] {
    bakery = model.with_random_members(edit rng, model.with_random_card(edit rng, drawn))
    Order { menu, tray } = order_with_card(bakery)
    for part in parts_of(menu, tray) {
      own = excerpt_of(menu, tray, part)
      waiver = waiver_for(own.menu, own.tray.card) else continue
      for smaller in parts_of(waiver.menu, own.tray) {
        inner = excerpt_of(waiver.menu, own.tray, smaller)
        expect waiver_for(inner.menu, inner.tray.card) is none
      }
    }
  }
}
