// The till works out every charge. A Receipt can only come from here.
import ./menu { Menu }
import ./tray { Tray }

// The pieces of one kind that are charged at their ordinary price.
pub data Alone { count: Size, charge: Int }

// `alone` has an item for each piece on the menu. Amounts are in centavos.
pub type Receipt { pub readonly alone: List<Alone>, pub readonly total: Int }

pub fn ring_up(menu: Menu, tray: Tray) -> Receipt {
  require tray.counts.size == menu.pieces.size

  alone = List.filled_by(tray.counts.size, kind => {
    Alone { count: tray.counts[kind], charge: tray.counts[kind] * menu.pieces[kind].price }
  })

  Receipt { alone, total: alone.sum(each => each.charge) }
}
