import ./language
import ./syntax { Problem }

const menu_text = """
  piece concha: 14
  group bread: concha
  token Café star: kept
  token combo
  token stamp: kept
  token stamp #2: kept
  """

// The count of each token, or none if the card can't hold it.
fn counts_in(text: Str) -> List<Size?> {
  card = read_card(language.read_menu(menu_text), text)
  List.filled_by(4, token => card.counts.get(token))
}

fn mistake_in(text: Str) -> Text {
  _ = counts_in(text) catch Problem { message } { return message }
  "no mistake"
}

test "blank text is an empty card, with room for each kept token" {
  expect counts_in(each("", " ", "\t\n\u{a0}", ",")) == [0, none, 0, 0]
}

test "the word nothing is an empty card, in any case" {
  expect counts_in(each("nothing", " Nothing ", "\tNOTHING\u{a0}\n")) == [0, none, 0, 0]
}

test "with a count or a comma, the word nothing names a token" {
  text = each("1 nothing", "nothing,", "nothing, 2 stamp", "nothing, nothing")
  expect mistake_in(text) == "'nothing' isn't a token on the menu"

  menu = language.read_menu("token nothing: kept")
  expect read_card(menu, "1 nothing").counts.get(0) == 1
  expect read_card(menu, "nothing").counts.get(0) == 0
}

test "repeats add up, in any order" {
  text = each("3 stamp, café star, stamp", "stamp,3 stamp,,1 café star,")
  expect counts_in(text) == [1, none, 4, 0]
}

test "case, spacing and the way that an accent is typed don't matter" {
  expect counts_in(" 2\tCAFE\u{301}  star ,\nStamp\n") == [2, none, 1, 0]
}

test "only commas separate items, and there are no comments" {
  expect counts_in("2 stamp #2") == [0, none, 0, 2]
  expect mistake_in("stamp # mine") == "'stamp # mine' isn't a token on the menu"
  expect mistake_in("# stamp") == "expected a count from 1 to 1,000,000, but found '#'"
  expect mistake_in("stamp\nstamp") == "'stamp stamp' isn't a token on the menu"
}

test "a card only names kept tokens" {
  name = each("concha", "bread", "stamps", "nothing")
  expect mistake_in("stamp, 2 {name}") == "'{name}' isn't a token on the menu"
  expect mistake_in("2 stamp, combo") == "'combo' isn't a kept token"
}

test "a card's counts have the same range as a tray's" {
  count = each("0", "-1", "+1", "1.5", "2x", "1000001", "99999999999999999999")
  expect mistake_in("{count} stamp") == "expected a count from 1 to 1,000,000, but found '{count}'"
  expect mistake_in("1,000 stamp") == "expected a name after '1'"
}

test "a card's limit is for each token, with its repeats" {
  expect counts_in("999999 stamp, 1000000 café star, stamp") == [1_000_000, none, 1_000_000, 0]
  expect mistake_in("999999 stamp, 2 stamp") == "at most 1,000,000 of 'stamp' can be brought"
}
