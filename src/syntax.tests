// Comments, blank lines and the kind of line break never change what a menu or a tray says. Either
// is refused if a comment could be hiding an item or a member of a group.
import random
import ./language
import ./model
import ./tray { read_tray }

// Unicode's mandatory breaks, from UAX #14.
const endings: List<Text> = ["\n", "\r\n", "\r", "\u{b}", "\u{c}", "\u{85}", "\u{2028}", "\u{2029}"]

// Some of these would mean something if they were read.
const comments: List<Text> = ["#", "# note", "# p0, p0", "#\tlimit 1", "# a # b", "# é\u{a0}…"]

fn one_of(edit rng: random.Rng, choices: [Text]) -> Text { choices[rng.below(choices.size)] }

// The same lines, with drawn endings, and with comments and blank lines among them. A comment
// with a comma doesn't share a line with a list.
fn laid_out(edit rng: random.Rng, plain: Str, is_list: fn(Str) -> Bool) -> Text {
  var text = ""
  for line in plain.split('\n') {
    if rng.below(4) == 0 {
      text.add(one_of(edit rng, comments) + one_of(edit rng, endings))
    }

    if rng.below(4) == 0 { text.add(one_of(edit rng, endings)) }
    text.add(line)
    remarks = comments.filter(comment => not (is_list(line) and comment.has(',')))
    if rng.below(3) == 0 { text.add(" {one_of(edit rng, remarks)}") }
    text.add(one_of(edit rng, endings))
  }

  text
}

test "a tray holds just the pieces that were entered, however it's laid out" (seed: u64) {
  var rng = random.new(seed)
  bakery = model.random_bakery(edit rng)
  text = laid_out(edit rng, bakery.tray_text(), _ => true)
  tray = read_tray(language.read_menu(bakery.menu_text()), text)
  for kind, count in tray.counts { expect count == bakery.tray.count(piece => piece == kind) }
}

test "an item after a comma is charged or refused, unless its whole line is a comment" (seed: u64) {
  var rng = random.new(seed)
  menu = language.read_menu("piece pan: 5\npiece pan #2: 8\npiece dona: 13")
  fragments: List<Text> = ["pan", "pan", " #2", "#", " # ", " # ", ",", " ", "\t", "\u{a0}", "x"]
  for _ in 0..50 {
    var start = ""
    for _ in 0..rng.below(6) { start.add(one_of(edit rng, fragments)) }
    text = "pan{one_of(edit rng, endings)}{start}, dona"
    is_comment = start.chars.first_where(char => not char.is_space()) == '#'
    tray = read_tray(menu, text) catch mistake {
      expect mistake.line == 2 and not is_comment
      continue
    }

    expect tray.counts[2] == if is_comment { 0 } else { 1 }
  }
}

test "a comment with a comma is refused after anything but white space" {
  menu = language.read_menu("piece concha: 14")
  start = each("concha", "concha,", ",", "2", "dona")
  comment = each("# ,", "# a,b", "# a # b,", "#\tconcha, concha")
  expect read_tray(menu, "concha\n{start} {comment}\ndona") fails Mistake { line: 2, message }
    and message.contains("comment")
  expect read_tray(menu, "concha\n \t\u{a0}{comment}").counts == [1]
}

test "a menu has the same pieces and terms, however it's laid out" (seed: u64) {
  var rng = random.new(seed)
  plain = model.random_bakery(edit rng).menu_text()
  text = laid_out(edit rng, plain, line => line.starts_with("group "))
  expect language.read_menu(text) == language.read_menu(plain)
}

test "a comment before any comma of a menu is refused, at its line" (seed: u64) {
  var rng = random.new(seed)
  plain = model.random_bakery(edit rng, model.long_menus).menu_text()
  for at, byte in plain.bytes {
    if byte != ',' { continue }
    before = "{plain[..at]} {one_of(edit rng, comments)} "
    expect language.read_menu(before + plain[at..]) fails Mistake { line, .. }
      and line == before.lines().size
  }
}

test "a comment ends at a line break, and at no other space or control character" {
  menu = language.read_menu("piece concha: 14\npiece dona: 13")
  for code in 0..=0xffff {
    char = Char.of(u32(code)) else continue
    if not char.is_space() and not char.is_unsafe_to_print() { continue }
    donas = if endings.has("{char}") { 1 } else { 0 }
    expect read_tray(menu, "concha # note{char}dona").counts == [1, donas]
  }
}

test "each line break counts as one, in the line number of a mistake" {
  end = each(endings)
  menu = language.read_menu("piece concha: 14")
  expect read_tray(menu, "concha{end}{end}# note{end}dona") fails Mistake { line: 4, .. }
  expect language.read_menu("token a{end}{end}# note{end}dona") fails Mistake { line: 4, .. }
}
