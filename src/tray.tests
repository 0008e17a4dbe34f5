import ./language
import ./syntax { Mistake }

fn counts_in(text: Str) -> List<Size> {
  menu = language.read_menu("piece concha: 14\npiece café de olla: 30\npiece bolillo: 3.50")
  read_tray(menu, text).counts
}

fn mistake_in(text: Str) -> Text {
  _ = counts_in(text) catch Mistake { line, message } { return "{line}: {message}" }
  "no mistake"
}

test "items of one kind add up" {
  expect counts_in("concha\n2 bolillo, 3 concha,\n# to go\nbolillo") == [4, 0, 3]
}

test "a tray may be empty" { expect counts_in(each("", "\n", "# nothing")) == [0, 0, 0] }

test "case, spacing and the way that an accent is typed don't matter" {
  expect counts_in("\u{feff}CONCHA\r\n 2\tCafe\u{301}  de olla ") == [1, 2, 0]
}

test "an unknown piece is a mistake" {
  expect mistake_in("concha\n2 dona") == "2: 'dona' isn't a piece on the menu"
}

test "the first mistake is the one that's reported" {
  expect mistake_in("dona\nconcha # a, b") == "1: 'dona' isn't a piece on the menu"
}

test "a count is a whole number in range" {
  count = each("0", "-1", "+1", "1.5", "2x", "1000001", "99999999999999999999")
  expect mistake_in("{count} concha")
    == "1: expected a count from 1 to 1,000,000, but found '{count}'"
}

test "a count needs a name" { expect mistake_in("3") == "1: expected a name after '3'" }

test "the whole tray has a limit" {
  expect counts_in("999999 concha\nbolillo") == [999_999, 0, 1]
  expect mistake_in("999999 concha\n2 bolillo") == "2: a tray holds at most 1,000,000 pieces"
}

table Fragment    | text: Str {
  letter          | "a"
  accent          | "\u{301}"
  digit           | "2"
  space           | " "
  no_break_space  | "\u{a0}"
  hash            | "#"
  byte_order_mark | "\u{feff}"
  dollar          | "$"
}

test "any name that a menu accepts means that piece, wherever it's entered" {
  name = "a{each(Fragment.all).text}{each(Fragment.all).text}{each(Fragment.all).text}"
  menu = language.read_menu("piece {name}: 1\npiece z: 2") catch Mistake { .. } { return }
  between = each(", ", " ,", "\n")
  expect read_tray(menu, "{name}{between}z").counts == [1, 1]
  expect read_tray(menu, "z{between}{name}").counts == [1, 1]
}
