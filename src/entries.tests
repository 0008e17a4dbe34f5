import ./card { read_card }
import ./language
import ./till { Bundle, Pick }

// Each deal's title is one letter.
const menu_text = """
  piece roll: 10
  token stamp: kept
  token member: kept
  token moon
  deal E
    take roll
    earn stamp
  deal F
    take roll
    earn stamp
  deal S
    spend stamp
    take roll: free
  deal T
    spend stamp
    take roll: free
  deal M
    spend member
    take roll: 10% off
    earn member
  deal B
    spend stamp
    take roll
    earn stamp
  deal X
    spend stamp
    spend member
    take roll: free
  deal U
    spend 2 stamp
    take roll: free
    earn stamp
  deal P
    spend member
    take roll: free
    earn moon
  deal Q
    spend moon
    take roll: free
    earn member
  """

// Gathers uses such as "ESES" into entries such as "E2 S2". A space begins another part.
fn gathered(card_text: Str, uses: Str) -> Text {
  menu = language.read_menu(menu_text)
  parts = uses.split(' ').map(part => part.char_list().map(letter => {
    Size(menu.deals.find_where(deal => deal.name == "{letter}") else panic("no such deal"))
  }))

  lines = parts.flat_map(part => part.map(deal => {
    Line { bundle: Bundle { deal, picks: [Pick { slot: 0, kind: 0 }] }, charge: 0 }
  }))

  entries_of(menu, read_card(menu, card_text), parts, lines)
    .map(entry => "{menu.deals[entry.deal].name}{entry.times}")
    .join(" ")
}

test "each deal has one entry, where its first use stands, if the tokens are held there" {
  expect gathered("", "") == ""
  expect gathered("", "ESES") == "E2 S2"
  expect gathered("3 stamp", "STSE") == "S2 T1 E1"
  expect gathered("", "ESFTES") == "E2 S2 F1 T1"
}

test "a deal that waits for tokens moves down, but only as far as it has to" {
  expect gathered("stamp", "SESES") == "E2 S3"
  expect gathered("", "ESESFSFS") == "E2 F2 S4"
  expect gathered("stamp", "SESETESET") == "E4 S3 T2"
  expect gathered("stamp", "SESF") == "E1 S2 F1"
  expect gathered("stamp", "SETFS") == "E1 S2 F1 T1"
}

test "a deal doesn't move down into the next part" {
  expect gathered("stamp, member", "SES MM") == "E1 S2 M2"
}

test "an entry may spend what its earlier uses earn, but not what its last one does" {
  expect gathered("member", "MM") == "M2"
  expect gathered("2 member", "MMMMM") == "M5"
  expect gathered("3 stamp", "UUE") == "U2 E1"
  expect gathered("2 stamp", "UEU") == "E1 U2"
}

test "an entry doesn't take a token that one below it needs first" {
  expect gathered("2 stamp", "SBS") == "S1 B1 S1"
  expect gathered("2 stamp, 2 member", "XMX") == "X1 M1 X1"
}

test "a deal waits for the last of the tokens that it spends" {
  expect gathered("stamp, 2 member", "XEX") == "E1 X2"
}

test "deals that take turns split no deal of another part" {
  expect gathered("stamp, member", "PQPQ SES") == "P1 Q1 P1 Q1 E1 S2"
  expect gathered("stamp, member", "SES PQPQ") == "E1 S2 P1 Q1 P1 Q1"
}

test "in a part that's stuck, neighbours are joined, and so are uses that have their tokens" {
  expect gathered("member", "MMPQMMMPQ") == "M2 P1 Q1 M3 P1 Q1"
  expect gathered("member", "PEQSPEQS") == "P1 E2 Q1 S2 P1 Q1"
}
