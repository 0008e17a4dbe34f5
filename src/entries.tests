import ./card { read_card }
import ./language
import ./till { Bundle }

// Each deal's title is one letter.
const menu_text = """
  piece roll: 10
  token stamp: kept
  token member: kept
  deal E
    take roll
    earn stamp
  deal F
    take roll
    earn stamp
  deal S
    spend stamp
    take roll: free
  deal T
    spend stamp
    take roll: free
  deal M
    spend member
    take roll: 10% off
    earn member
  deal B
    spend stamp
    take roll
    earn stamp
  deal X
    spend stamp
    spend member
    take roll: free
  """

// Gathers uses such as "ESES" into entries such as "E2 S2".
fn gathered(card_text: Str, uses: Str) -> Text {
  menu = language.read_menu(menu_text)
  lines = uses.char_list().map(letter => {
    deal = menu.deals.find_where(deal => deal.name == "{letter}") else panic("no such deal")
    Line { bundle: Bundle { deal, picks: [Pick { slot: 0, kind: 0 }] }, charge: 0 }
  })

  entries_of(menu, read_card(menu, card_text), lines)
    .map(entry => "{menu.deals[entry.deal].name}{entry.times}")
    .join(" ")
}

test "each deal has one entry, where its first use stands, if the tokens are held there" {
  expect gathered("", "") == ""
  expect gathered("", "ESES") == "E2 S2"
  expect gathered("3 stamp", "STSE") == "S2 T1 E1"
  expect gathered("", "ESFTES") == "E2 S2 F1 T1"
}

test "uses that wait for tokens are together, below the entry that earns those" {
  expect gathered("stamp", "SESES") == "S1 E2 S2"
  expect gathered("", "ESESFSFS") == "E2 S2 F2 S2"
  expect gathered("stamp", "SESETESET") == "S1 E4 S2 T2"
}

test "an entry doesn't spend what it earns itself" {
  expect gathered("member", "MM") == "M1 M1"
  expect gathered("2 member", "MM") == "M2"
  expect gathered("2 member", "MMMMM") == "M2 M2 M1"
}

test "an entry doesn't take a token that one below it needs first" {
  expect gathered("2 stamp", "SBS") == "S1 B1 S1"
}

test "a use waits for the last of the tokens that it spends" {
  expect gathered("stamp, 2 member", "XEX") == "X1 E1 X1"
  expect gathered("2 stamp, 2 member", "XMX") == "X1 M1 X1"
}

test "deals that have their tokens stay together, beside one that doesn't" {
  expect gathered("member", "MMESES") == "M1 M1 E2 S2"
  expect gathered("member", "MMESFSE") == "M1 M1 E2 S2 F1"
}
