import ./card { read_card }
import ./language
import ./tray { read_tray }

test "an excerpt is the menu that the owner would write for just those deals" {
  pieces = "piece roll: 10\npiece cake: 100\n"
  ticket = "deal Ticket\ntake roll\nprice 15\nearn 2 blue\nlimit 3\n"
  reward = "deal Reward\nspend blue\ntake cake: free\nearn gold\n"
  other = "deal Other\ntake roll\nearn red\n"
  kept = "token blue: kept\ntoken gold\n"
  whole = language.read_menu("{pieces}token red: kept\n{kept}{ticket}{other}{reward}")
  own = language.read_menu("{pieces}{kept}{ticket}{reward}")
  tray = read_tray(whole, "2 roll, cake")
  expect excerpt_of(whole, tray, [0, 2]) == Excerpt { menu: own, tray }
  expect excerpt_of(whole, tray.with_card(read_card(whole, "2 red, 3 blue")), [0, 2])
    == Excerpt { menu: own, tray: tray.with_card(read_card(own, "3 blue")) }
}
