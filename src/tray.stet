// The customer's tray. It only keeps a count of each kind of piece, so nothing that prices it can
// depend on the order in which the pieces were entered.
import ./card { Card, no_card }
import ./menu { Count, Kind, Menu, max_count }
import ./syntax { Mistake, problem }

// Some pieces of one kind, as in "3 bolillo".
pub data Item { kind: Kind, count: Count }

// `counts` has a count for each piece on the menu. The tray starts with the card's tokens.
pub type Tray { pub readonly counts: List<Size>, pub readonly card: Card = no_card }

pub fn Tray.with_card(self, take card: Card) -> Tray {
  claim result.counts == @counts and identical(result.card, old card)

  Tray { counts: @counts, card }
}

pub fn Tray.of(menu: Menu, items: [Item]) -> Tray {
  require items.all(item => item.kind < menu.pieces.size)

  // Every piece that was entered is on the tray, and nothing else is.
  claim result.counts.size == menu.pieces.size and result.card == no_card
  claim every kind, count in result.counts { count == entered(items, kind) }

  var counts: List<Size> = List.filled(menu.pieces.size, 0)
  for item in items { counts[item.kind] += item.count }

  Tray { counts }
}

spec fn entered(items: [Item], kind: Int) -> Int {
  items.sum(item => if item.kind == kind { item.count } else { 0 })
}

pub proof fn order_of_entry_is_ignored(menu: Menu, a: [Item], b: [Item]) {
  require a.all(item => item.kind < menu.pieces.size), is_permutation(a, b)
  require b.all(item => item.kind < menu.pieces.size)

  claim if Tray.of(menu, a) returns first {
    if Tray.of(menu, b) returns second { first == second }
  }
}

// One item as it was typed, such as "concha" or "3 bolillo".
type Typed { text: Text, line: Int }

// A tray's text is read as far as the first line whose comment is refused.
type Listing { typed_items: List<Typed>, refused_comment: Mistake? = none }

// Reads items between commas or line breaks.
pub fn read_tray(menu: Menu, text: Str) -> Tray {
  // Each item is read by itself, and the tray holds just the pieces that they name.
  claim if succeeds {
    result.counts.size == menu.pieces.size and every kind, count in result.counts {
      count == typed_in(text).sum(typed => pieces_of_kind(menu, typed, kind))
    }
  }

  claim if succeeds { result.card == no_card }
  claim succeeds
    == (is_acceptable(menu, typed_in(text)) and listing_in(text).refused_comment is none)

  kinds = kinds_by_name(menu)
  Listing { typed_items, refused_comment } = listing_in(text)
  var items = List<Item>(), size = 0
  for at, typed in typed_items {
    invariant size == typed_items[..at].sum(each => pieces_named(menu, each.text)) <= max_count
    invariant every before in typed_items[..at] { meaning(menu, before.text) is not none }
    invariant every kind in 0..menu.pieces.size {
      entered(items, kind) == typed_items[..at].sum(each => pieces_of_kind(menu, each.text, kind))
    }

    item = read_item(kinds, typed.text) catch e {
      fail Mistake { line: typed.line, message: e.message }
    }

    size += item.count
    if size > max_count {
      fail Mistake {
        line: typed.line,
        message: "a tray holds at most {max_count.with_commas()} pieces",
      }
    }

    items.push(item)
  }

  // This comes last, since any mistake above that line is reported first.
  if refused_comment is some(mistake) { fail mistake }
  Tray.of(menu, items)
}

fn listing_in(text: Str) -> Listing {
  var typed_items = List<Typed>()
  lines = syntax.lines_in(text)
  for line in take lines {
    line.check_comment("an entry") catch e {
      return Listing {
        typed_items,
        refused_comment: Mistake { line: line.number, message: e.message },
      }
    }

    for typed in line.content.split(',') {
      if not typed.is_blank() {
        typed_items.push(Typed { text: typed.trim(), line: line.number })
      }
    }
  }

  Listing { typed_items }
}

fn kinds_by_name(menu: Menu) -> Map<Text, Kind> {
  var kinds = Map<Text, Kind>()
  for kind, piece in menu.pieces { kinds[syntax.name_key(piece.name)] = kind }
  kinds
}

fn read_item(kinds: Map<Text, Kind>, text: Str) -> Item {
  (count, name) = syntax.read_counted(text)
  kind = kinds.get(syntax.name_key(name)) else fail problem("'{name}' isn't a piece on the menu")
  Item { kind, count }
}

fn item_or_none(menu: Menu, typed: Str) -> Item? {
  read_item(kinds_by_name(menu), typed) catch _ { return none }
}

// What an item means on its own, or none if it's a mistake. Only a proof's text can be too long.
spec fn meaning(menu: Menu, typed: Str) -> Item? {
  if typed.size <= Size.max_items() { item_or_none(menu, typed) } else { none }
}

spec fn typed_in(text: Str) -> [Text] { listing_in(text).typed_items.map(typed => typed.text) }

spec fn pieces_named(menu: Menu, typed: Str) -> Int { meaning(menu, typed)?.count else 0 }

spec fn pieces_of_kind(menu: Menu, typed: Str, kind: Int) -> Int {
  if meaning(menu, typed) is some(item) and item.kind == kind { item.count } else { 0 }
}

spec fn is_acceptable(menu: Menu, items: [Text]) -> Bool {
  every typed in items { meaning(menu, typed) is not none }
    and items.sum(typed => pieces_named(menu, typed)) <= max_count
}

// Comments aside, two texts with the same items are both refused, or else make the same tray.
pub proof fn order_of_typing_is_ignored(menu: Menu, a: Str, b: Str) {
  require is_permutation(typed_in(a), typed_in(b))

  claim is_acceptable(menu, typed_in(a)) == is_acceptable(menu, typed_in(b))
  claim if read_tray(menu, a) returns first {
    if read_tray(menu, b) returns second { first == second }
  }
}
