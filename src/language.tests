import ./syntax { Mistake }

// Returns the line and the message of the mistake in a menu.
fn mistake_in(text: Str) -> Text {
  _ = read_menu(text) catch Mistake { line, message } { return "{line}: {message}" }
  "no mistake"
}

test "pieces have names and prices" {
  menu = read_menu("# Today\r\n\r\npiece concha: 14 # vanilla\r\n\tpiece Pan  de muerto :$28.50")
  expect menu.pieces
    == [Piece { name: "concha", price: 1400 }, Piece { name: "Pan de muerto", price: 2850 }]
}

test "a name is defined once, however it's typed" {
  expect mistake_in("piece café: 1\npiece CAFE\u{301}: 2") == "2: 'CAFE\u{301}' is already defined"
}

// With this menu, "pan #, café" once cost $51, and "café, pan #" cost $11.
test "a name can't end in what a tray would take for a comment" {
  expect mistake_in("piece pan: 10\npiece pan #: 50\npiece café: 1")
    == "2: a name can't end with a # that stands alone"
  expect mistake_in("piece pan#: 10\npiece pan #2: 50") == "no mistake"
}

test "mistakes in pieces" {
  expect mistake_in("\npeice concha: 1") == "2: a line can't begin with 'peice'"
  expect mistake_in("piece concha 14") == "1: expected 'piece NAME: PRICE'"
  expect mistake_in("piece : 14") == "1: a name has to begin with a letter"
  expect mistake_in("piece 3 leches: 14") == "1: a name has to begin with a letter"
  expect mistake_in("piece a, b: 14") == "1: a name can't have a comma or a colon"
  expect mistake_in("piece a\u{1b}[0m: 14") == "1: a name can't have a control character"
  expect mistake_in("piece concha: 1.005")
    == "1: expected a price such as 14.50, from 0 to 999999999.99, but found '1.005'"
}

const bread = "piece concha: 14\npiece oreja: 16\npiece bolillo: 3.50\n"

fn deals_in(text: Str) -> List<Deal> { read_menu(bread + text).deals }

test "a set price covers all of a deal's pieces" {
  text = """
    group sweet: oreja, concha
    deal Combo #1: half a dozen  # and one more
      take 6 sweet
      price 70
      take Bolillo
    """

  slots: List<Slot> = [
    Slot { count: 6, kinds: [0, 1], percent_off: 100 },
    Slot { count: 1, kinds: [2], percent_off: 100 },
  ]

  expect deals_in(text) == [Deal { name: "Combo #1: half a dozen", slots, price: 7000 }]
}

test "without a set price, each take line has its own discount" {
  [deal] = deals_in("deal 3x2\ntake 2 concha\ntake 1 concha: free\ntake 4 oreja: 15% off")
    else panic("expected one deal")
  expect deal.price == 0
  expect deal.slots.map(slot => slot.percent_off) == [0, 100, 15]
}

test "a group may hold groups, and holds each piece once" {
  text = "group sweet: concha, oreja\ngroup all: bolillo, sweet, concha\ndeal d\ntake all: free"
  expect deals_in(text)[0].slots[0].kinds == [0, 1, 2]
}

test "mistakes in groups" {
  expect mistake_in(bread + "group sweet") == "4: expected 'group NAME: PIECE, PIECE'"
  expect mistake_in(bread + "group sweet:") == "4: expected the name of a piece or a group"
  expect mistake_in(bread + "group sweet: sweet") == "4: 'sweet' isn't a piece or a group above"
  expect mistake_in(bread + "group concha: oreja") == "4: 'concha' is already defined"
}

test "mistakes in deals" {
  deal = bread + "deal d\n"
  expect mistake_in(bread + "deal") == "4: expected 'deal NAME'"
  expect mistake_in(bread + "take concha") == "4: 'take' only belongs in a deal"
  expect mistake_in(deal + "piece dona: 9\nprice 1") == "6: 'price' only belongs in a deal"
  expect mistake_in(bread + "limit 1") == "4: 'limit' only belongs in a deal"
  expect mistake_in(bread + "token t\nspend t") == "5: 'spend' only belongs in a deal"
  expect mistake_in(bread + "token t\nearn t") == "5: 'earn' only belongs in a deal"
  expect mistake_in(deal + "take 2 dona") == "5: 'dona' isn't a piece or a group above"
  expect mistake_in(deal + "take") == "5: expected 'take COUNT NAME'"
  expect mistake_in(deal + "price 1\nprice 2") == "6: this deal already has a price"
  expect mistake_in(deal + "price 1") == "4: a deal has to take at least one piece"
  expect mistake_in(deal + "take concha") == "4: this deal offers nothing"
  expect mistake_in(deal + "take concha: free\nprice 1")
    == "4: a deal can't have both a set price and a discount"
}

test "a discount is free or a whole percentage" {
  discount = each("", "half", "0% off", "101% off", "12.5% off", "-5% off", "10%")
  expect mistake_in(bread + "deal d\ntake concha: {discount}")
    == "5: expected 'free', or from '1% off' to '100% off', but found '{discount}'"
}

test "a deal may have one limit" {
  deal = "deal d\ntake concha: free\n"
  expect deals_in(deal)[0].limit is none
  expect deals_in(deal + "limit 2")[0].limit == 2
  expect mistake_in(bread + deal + "limit 2\nlimit 2") == "7: this deal already has a limit"
  expect mistake_in(bread + deal + "limit 0")
    == "6: expected a count from 1 to 1,000,000, but found '0'"
}

test "a comment doesn't hide a limit that follows a line separator" {
  expect deals_in("deal d\ntake concha: free # per tray\u{2028}limit 1")[0].limit == 1
}

test "a deal may spend and earn tokens, and earning one is enough of an offer" {
  deal = deals_in("token stamp\ntoken star\ndeal d\ntake concha\nspend 3 stamp\nearn Star")[0]
  expect deal.spends.size == 1 and deal.spends.get(0) == 3
  expect deal.earns.size == 1 and deal.earns.get(1) == 1
}

test "a token may be kept" {
  menu = read_menu("token Gold star: kept\ntoken combo\ntoken stamp :kept # for regulars")
  expect menu.tokens.map(token => (token.name, token.is_kept))
    == [("Gold star", true), ("combo", false), ("stamp", true)]
}

test "any word but kept after a token's colon is a mistake" {
  word = each("", "keep", "Kept", "kept forever", "kept: kept", "kept, kept")
  expect mistake_in("token stamp: {word}")
    == "1: expected 'kept' after the colon, but found '{word}'"
}

test "mistakes in tokens" {
  deal = bread + "token stamp\ndeal d\n"
  expect mistake_in(bread + "token concha") == "4: 'concha' is already defined"
  expect mistake_in(deal + "take stamp") == "6: 'stamp' isn't a piece or a group above"
  expect mistake_in(deal + "spend concha") == "6: 'concha' isn't a token above"
  expect mistake_in(deal + "earn") == "6: expected the name of a token"
  expect mistake_in(deal + "earn stamp") == "5: a deal has to take at least one piece"
  expect mistake_in(deal + "earn stamp\nearn stamp") == "7: this deal already earns that token"
  expect mistake_in(deal + "spend stamp\nspend stamp") == "7: this deal already spends that token"
}
