// The customer's tray. It only keeps a count of each kind of piece, so nothing that prices it can
// depend on the order in which the pieces were entered.
import ./card { Card, no_card }
import ./menu { Count, Kind, Menu, max_count }
import ./syntax { Mistake, problem }

pub data Entry { kind: Kind, count: Count }

// `counts` has an item for each piece on the menu. The tray starts with the card's tokens.
pub type Tray { pub readonly counts: List<Size>, pub readonly card: Card = no_card }

pub fn Tray.with_card(self, take card: Card) -> Tray {
  claim result.counts == @counts and identical(result.card, old card)

  Tray { counts: @counts, card }
}

pub fn Tray.of(menu: Menu, entries: [Entry]) -> Tray {
  require entries.all(entry => entry.kind < menu.pieces.size)

  // Every piece that was entered is on the tray, and nothing else is.
  claim result.counts.size == menu.pieces.size and result.card == no_card
  claim every kind, count in result.counts { count == entered(entries, kind) }

  var counts: List<Size> = List.filled(menu.pieces.size, 0)
  for entry in entries { counts[entry.kind] += entry.count }

  Tray { counts }
}

spec fn entered(entries: [Entry], kind: Int) -> Int {
  entries.sum(entry => if entry.kind == kind { entry.count } else { 0 })
}

pub proof fn order_of_entry_is_ignored(menu: Menu, a: [Entry], b: [Entry]) {
  require a.all(entry => entry.kind < menu.pieces.size), is_permutation(a, b)
  require b.all(entry => entry.kind < menu.pieces.size)

  claim if Tray.of(menu, a) returns first {
    if Tray.of(menu, b) returns second { first == second }
  }
}

// One entry as it was typed, such as "concha" or "3 bolillo".
type Item { text: Text, line: Int }

// A tray's text is read as far as the first line whose comment is refused.
type Listing { items: List<Item>, refused_comment: Mistake? = none }

// Reads entries between commas or line breaks.
pub fn read_tray(menu: Menu, text: Str) -> Tray {
  // Each entry is read by itself, and the tray holds just the pieces that they name.
  claim if succeeds {
    result.counts.size == menu.pieces.size and every kind, count in result.counts {
      count == typed_in(text).sum(typed => pieces_of_kind(menu, typed, kind))
    }
  }

  claim if succeeds { result.card == no_card }
  claim succeeds
    == (is_acceptable(menu, typed_in(text)) and listing_in(text).refused_comment is none)

  kinds = kinds_by_name(menu)
  Listing { items, refused_comment } = listing_in(text)
  var entries = List<Entry>(), size = 0
  for at, item in items {
    invariant size == items[..at].sum(item => pieces_named(menu, item.text)) <= max_count
    invariant every before in items[..at] { meaning(menu, before.text) is not none }
    invariant every kind in 0..menu.pieces.size {
      entered(entries, kind) == items[..at].sum(item => pieces_of_kind(menu, item.text, kind))
    }

    entry = read_entry(kinds, item.text) catch e {
      fail Mistake { line: item.line, message: e.message }
    }

    size += entry.count
    if size > max_count {
      fail Mistake {
        line: item.line,
        message: "a tray holds at most {max_count.with_commas()} pieces",
      }
    }

    entries.push(entry)
  }

  // This comes last, since any mistake above that line is reported first.
  if refused_comment is some(mistake) { fail mistake }
  Tray.of(menu, entries)
}

fn listing_in(text: Str) -> Listing {
  var items = List<Item>()
  for line in syntax.lines_in(text) {
    line.check_comment("an entry") catch e {
      return Listing { items, refused_comment: Mistake { line: line.number, message: e.message } }
    }

    for item in line.content.split(',') {
      if not item.is_blank() { items.push(Item { text: item.trim(), line: line.number }) }
    }
  }

  Listing { items }
}

fn kinds_by_name(menu: Menu) -> Map<Text, Kind> {
  var kinds = Map<Text, Kind>()
  for kind, piece in menu.pieces { kinds[syntax.name_key(piece.name)] = kind }
  kinds
}

fn read_entry(kinds: Map<Text, Kind>, text: Str) -> Entry {
  (count, name) = syntax.read_counted(text)
  kind = kinds.get(syntax.name_key(name)) else fail problem("'{name}' isn't a piece on the menu")
  Entry { kind, count }
}

fn entry_or_none(menu: Menu, typed: Str) -> Entry? {
  read_entry(kinds_by_name(menu), typed) catch _ { return none }
}

// What an entry means on its own, or none if it's a mistake. Only a proof's text can be too long.
spec fn meaning(menu: Menu, typed: Str) -> Entry? {
  if typed.size <= Size.max_items() { entry_or_none(menu, typed) } else { none }
}

spec fn typed_in(text: Str) -> [Text] { listing_in(text).items.map(item => item.text) }

spec fn pieces_named(menu: Menu, typed: Str) -> Int { meaning(menu, typed)?.count else 0 }

spec fn pieces_of_kind(menu: Menu, typed: Str, kind: Int) -> Int {
  if meaning(menu, typed) is some(entry) and entry.kind == kind { entry.count } else { 0 }
}

spec fn is_acceptable(menu: Menu, entries: [Text]) -> Bool {
  every typed in entries { meaning(menu, typed) is not none }
    and entries.sum(typed => pieces_named(menu, typed)) <= max_count
}

// Comments aside, two texts with the same entries are both refused, or else make the same tray.
pub proof fn order_of_typing_is_ignored(menu: Menu, a: Str, b: Str) {
  require is_permutation(typed_in(a), typed_in(b))

  claim is_acceptable(menu, typed_in(a)) == is_acceptable(menu, typed_in(b))
  claim if read_tray(menu, a) returns first {
    if read_tray(menu, b) returns second { first == second }
  }
}
