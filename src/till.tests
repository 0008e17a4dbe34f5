import ./card { no_card, read_card }
import ./language
import ./tray { read_tray }

const menu_text = """
  piece concha: 14
  piece oreja: 16.55
  piece café: 30
  group sweet: concha, oreja
  token stamp: kept
  deal Coffee and two
    take café
    take 2 sweet
    price 50
    earn 3 stamp
  deal Second at half price
    take sweet
    take sweet: 50% off
    limit 2
  deal Overpriced
    take concha
    price 14.01
  deal Reward
    spend 2 stamp
    take concha: free
    earn stamp
  """

// `picks` are pairs of a slot and a kind.
fn bundle_of(deal: DealId, picks: [(Size, Kind)]) -> Bundle {
  Bundle { deal, picks: picks.map(((slot, kind)) => Pick { slot, kind }) }
}

fn ring(tray_text: Str, bundles: [Bundle], card_text: Str? = none) -> Receipt {
  menu = language.read_menu(menu_text)
  card = if card_text is some(text) { read_card(menu, text) } else { no_card }
  ring_up(menu, read_tray(menu, tray_text).with_card(card), bundles)
}

test "what's in no deal is charged alone" {
  receipt = ring("3 concha, oreja, café", [bundle_of(0, [(0, 2), (1, 0), (1, 1)])])
  expect receipt.lines.map(line => line.charge) == [5000]
  expect receipt.alone.map(alone => (alone.count, alone.charge)) == [(2, 2800), (0, 0), (0, 0)]
  expect receipt.total == 7800 and receipt.ordinary_total == 8855
}

test "half a centavo goes to the customer" {
  expect ring("concha, oreja", [bundle_of(1, [(0, 0), (1, 1)])]).total == 1400 + 827
}

test "a piece can't be in two deals, or come from nowhere" {
  pair = bundle_of(1, [(0, 0), (1, 0)])
  expect ring("3 concha", [pair, pair]) fails :not_on_tray
  expect ring("3 concha", [bundle_of(1, [(0, 0), (1, 9)])]) fails :not_on_tray
}

test "a deal needs exactly its pieces" {
  tray = "3 concha, 2 café"
  expect ring(tray, [bundle_of(0, [(0, 2), (1, 0)])]) fails :wrong_pieces
  expect ring(tray, [bundle_of(0, [(0, 2), (1, 0), (1, 0), (1, 0)])]) fails :wrong_pieces
  expect ring(tray, [bundle_of(0, [(0, 2), (1, 0), (1, 2)])]) fails :wrong_pieces
  expect ring(tray, [bundle_of(0, [(0, 2), (1, 0), (1, 0), (2, 0)])]) fails :wrong_pieces
  expect ring(tray, [bundle_of(9, [])]) fails :no_such_deal
}

test "a receipt can't be even a centavo above the ordinary prices" {
  expect ring("concha", [bundle_of(2, [(0, 0)])]) fails :dearer_than_ordinary
}

test "a deal can be used up to its limit" {
  pair = bundle_of(1, [(0, 0), (1, 0)])
  expect ring("6 concha", [pair, pair]).total == 7000
  expect ring("6 concha", [pair, pair, pair]) fails :over_limit
}

test "a token is spent once, and only after it's earned" {
  tray = "café, 9 concha"
  coffee = bundle_of(0, [(0, 2), (1, 0), (1, 0)])
  reward = bundle_of(3, [(0, 0)])
  expect ring(tray, [coffee, reward, reward]).total == 5000 + 5 * 1400
  expect ring(tray, [reward, coffee]) fails :token_not_earned
  expect ring(tray, [coffee, reward, reward, reward]) fails :token_not_earned
}

test "a card's tokens are spent like earned ones, and it carries away what's left" {
  tray = "café, 9 concha"
  coffee = bundle_of(0, [(0, 2), (1, 0), (1, 0)])
  reward = bundle_of(3, [(0, 0)])
  expect ring(tray, [reward, coffee], "2 stamp").card.counts.get(0) == 4
  expect ring(tray, [coffee, reward, reward, reward], "stamp").card.counts.get(0) == 1
  expect ring(tray, [reward, coffee], "stamp") fails :token_not_earned
  expect ring(tray, [reward, reward], "2 stamp") fails :token_not_earned
  expect ring(tray, [coffee]).card == no_card
}
