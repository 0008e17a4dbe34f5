import ./language

test "an excerpt is the menu that the owner would write for just those deals" {
  pieces = "piece roll: 10\npiece cake: 100\n"
  ticket = "deal Ticket\ntake roll\nprice 15\nearn 2 blue\nlimit 3\n"
  reward = "deal Reward\nspend blue\ntake cake: free\nearn gold\n"
  other = "deal Other\ntake roll\nearn red\n"
  whole = language.read_menu("{pieces}token red\ntoken blue\ntoken gold\n{ticket}{other}{reward}")
  expect excerpt_of(whole, [0, 2])
    == language.read_menu("{pieces}token blue\ntoken gold\n{ticket}{reward}")
}
