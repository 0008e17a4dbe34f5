// Comments, blank lines and the kind of line break never change what a menu or a tray says.
import random
import ./language
import ./model
import ./tray { read_tray }

// Unicode's mandatory breaks, from UAX #14.
const endings: List<Text> = ["\n", "\r\n", "\r", "\u{b}", "\u{c}", "\u{85}", "\u{2028}", "\u{2029}"]

// Some of these would mean something if they were read.
const comments: List<Text> = ["#", "# note", "# p0, p0", "#\tlimit 1", "# a # b", "# é\u{a0}…"]

fn one_of(edit rng: random.Rng, choices: [Text]) -> Text { choices[rng.below(choices.size)] }

// The same lines, with drawn endings, and with comments and blank lines among them.
fn laid_out(edit rng: random.Rng, plain: Str) -> Text {
  var text = ""
  for line in plain.split('\n') {
    if rng.below(4) == 0 {
      text.add(one_of(edit rng, comments) + one_of(edit rng, endings))
    }

    if rng.below(4) == 0 { text.add(one_of(edit rng, endings)) }
    text.add(line)
    if rng.below(3) == 0 { text.add(" {one_of(edit rng, comments)}") }
    text.add(one_of(edit rng, endings))
  }

  text
}

test "a tray holds just the pieces that were entered, however it's laid out" (seed: u64) {
  var rng = random.new(seed)
  bakery = model.random_bakery(edit rng)
  tray = read_tray(language.read_menu(bakery.menu_text()), laid_out(edit rng, bakery.tray_text()))
  for kind, count in tray.counts { expect count == bakery.tray.count(piece => piece == kind) }
}

test "a menu has the same pieces and terms, however it's laid out" (seed: u64) {
  var rng = random.new(seed)
  plain = model.random_bakery(edit rng).menu_text()
  expect language.read_menu(laid_out(edit rng, plain)) == language.read_menu(plain)
}

test "a comment ends at a line break, and at no other space or control character" {
  menu = language.read_menu("piece concha: 14\npiece dona: 13")
  for code in 0..=0xffff {
    char = Char.of(u32(code)) else continue
    if not char.is_space() and not char.is_unsafe_to_print() { continue }
    donas = if endings.has("{char}") { 1 } else { 0 }
    expect read_tray(menu, "concha # note{char}dona").counts == [1, donas]
  }
}

test "each line break counts as one, in the line number of a mistake" {
  end = each(endings)
  menu = language.read_menu("piece concha: 14")
  expect read_tray(menu, "concha{end}{end}# note{end}dona") fails Mistake { line: 4, .. }
  expect language.read_menu("token a{end}{end}# note{end}dona") fails Mistake { line: 4, .. }
}
