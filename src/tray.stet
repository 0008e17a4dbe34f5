// The customer's tray. It only keeps a count of each kind of piece, so nothing that prices it can
// depend on the order in which the pieces were entered.
import ./menu { Count, Kind, Menu, max_count }
import ./syntax { problem }

pub data Entry { kind: Kind, count: Count }

// `counts` has an item for each piece on the menu.
pub type Tray { pub readonly counts: List<Size> }

pub fn Tray.of(menu: Menu, entries: [Entry]) -> Tray {
  require entries.all(entry => entry.kind < menu.pieces.size)

  // Every piece that was entered is on the tray, and nothing else is.
  claim result.counts.size == menu.pieces.size
  claim every kind, count in result.counts { count == entered(entries, kind) }

  var counts: List<Size> = List.filled(menu.pieces.size, 0)
  for entry in entries { counts[entry.kind] += entry.count }

  Tray { counts }
}

spec fn entered(entries: [Entry], kind: Int) -> Int {
  entries.sum(entry => if entry.kind == kind { entry.count } else { 0 })
}

pub proof fn order_of_entry_is_ignored(menu: Menu, a: [Entry], b: [Entry]) {
  require a.all(entry => entry.kind < menu.pieces.size), is_permutation(a, b)
  require b.all(entry => entry.kind < menu.pieces.size)

  claim if Tray.of(menu, a) returns first {
    if Tray.of(menu, b) returns second { first == second }
  }
}

// Reads entries such as "concha" or "3 bolillo", between commas or line breaks.
pub fn read_tray(menu: Menu, text: Str) -> Tray {
  var kinds = Map<Text, Kind>(), entries = List<Entry>(), size = 0
  for kind, piece in menu.pieces { kinds[syntax.name_key(piece.name)] = kind }

  syntax.each_line(text, (line, _) => {
    for item in line.split(',') {
      if item.is_blank() { continue }
      (count, name) = syntax.read_counted(item.trim())
      kind =
        kinds.get(syntax.name_key(name)) else fail problem("'{name}' isn't a piece on the menu")

      size += count
      if size > max_count {
        fail problem("a tray holds at most {max_count.with_commas()} pieces")
      }

      entries.push(Entry { kind, count })
    }
  })

  Tray.of(menu, entries)
}
