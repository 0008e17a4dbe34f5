import ./language
import ./till
import ./tray { read_tray }

const menu_text = """
  piece a: 30
  piece b: 20
  piece c: 10
  piece d: 1
  group ab: a, b
  group bc: b, c
  group all: ab, c, d
  deal 0
    take a
    price 2
  deal 1
    take ab: free
  deal 2
    take bc: free
  deal 3
    take 2 all
    take all: 50% off
  """

// Returns what these uses save, or none if they don't fit. The till has to agree.
fn saving(tray_text: Str, deals_used: [DealId]) -> Int? {
  menu = language.read_menu(menu_text)
  tray = read_tray(menu, tray_text)
  board = Board.new(menu, tray)
  var assignment = Assignment.new(board)
  for deal in deals_used { assignment = try assignment.with_use(board, deal) }

  receipt = till.ring_up(menu, tray, assignment.bundles(board, deals_used))
  expect receipt.ordinary_total - receipt.total == assignment.saving
  assignment.saving
}

test "a discount goes on the dearest piece" {
  expect saving("d, b, c", [3]) == 1000
  expect saving("b, a", [1]) == 3000
}

test "earlier deals give up their pieces for a later one" {
  // Deal 0 gets a from deal 1, which gets b from deal 2, which takes c.
  expect saving("a, b, c", [1, 2, 0]) == 6000 - 200
}

test "a deal that doesn't fit is refused" {
  expect saving("a, d", [1, 0]) is none
  expect saving("2 a", [3]) is none
  expect saving("", [0]) is none
}

type TestDeal = Size where it < 4

test "the order in which uses are added doesn't matter" (deals_used: List<TestDeal>) {
  tray = "3 a, 2 b, 4 c, 3 d"
  forward: List<Size> = deals_used.map(deal => Size(deal))
  expect saving(tray, forward) == saving(tray, forward.reversed())
}
