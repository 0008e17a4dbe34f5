import ./language

const menu_text = """
  piece roll: 10
  token red
  token blue
  deal 0
    take roll
    earn red
  deal 1
    spend red
    take roll
    earn blue
  deal 2
    spend blue
    take roll: free
  deal 3
    spend blue
    take roll
    earn 2 blue
  """

// Each of the deals is used once.
fn left_off(deals: [DealId], savings: [Int]) -> List<DealId> {
  menu = language.read_menu(menu_text)
  var uses = Uses()
  for deal in deals { uses.add(deal) }
  needless_deals(proof_only(menu), menu.deals, uses, savings).sorted()
}

test "a deal that loses money stays only while another one spends its tokens" {
  expect left_off([0, 1, 2], [-1, -1, 9, 0]).is_empty()
  expect left_off([0, 1], [-1, -1, 0, 0]) == [0, 1]
  expect left_off([0, 1], [-1, 0, 0, 0]).is_empty()
  expect left_off([0, 1, 2], [5, 5, -1, 0]) == [2]
}

test "spending its own tokens doesn't excuse a deal" {
  expect left_off([0, 1, 3], [5, 5, 0, -1]) == [3]
}
