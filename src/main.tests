// These tests run the real main on a simulated machine.
import random
import server/scenarios { CommandResult, run_command, write_file }
import ./audit { audit }
import ./model

const menu_text = """
  piece concha: 14.00
  piece bolillo: 3.50
  piece café: 30.00
  group bread: concha, bolillo
  token stamp
  deal Coffee with any two
    take café
    take 2 bread
    price 45.00
    earn stamp
  deal Five bolillos
    spend stamp
    take 3 bolillo
    take 1 bolillo: 25% off
    take 1 bolillo: free
  """

fn with_tool(scene: fn()) {
  scenarios.run(main, autostart: false, files: [("menu", menu_text)], scene)
}

fn refused(exit_code: u8, message: Str) -> CommandResult {
  CommandResult { exit_code, stderr: "charola: {message}\n" }
}

test "a tray is priced from standard input or a file" with scenarios {
  receipt = """
    Coffee with any two   $45.00
      1 café
      2 concha
      (earns 1 stamp)
    Five bolillos         $13.12
      3 bolillo
      1 bolillo, 25% off
      1 bolillo, free
      (spends 1 stamp)
    1 concha              $14.00
    2 bolillo              $7.00

    At ordinary prices    $96.50
    You save              $17.38
    TOTAL                 $79.12

    Search finished: no receipt is cheaper.

    """

  with_tool(() => {
    tray = "café, 7 bolillo, 3 concha"
    write_file("tray", tray)
    expect run_command("menu", input: tray) == CommandResult { stdout: receipt }
    expect run_command("menu -", input: tray) == CommandResult { stdout: receipt }
    expect run_command("menu tray") == CommandResult { stdout: receipt }
  })
}

test "an empty tray costs nothing" with scenarios {
  with_tool(() => {
    expect run_command("menu", input: "")
      == CommandResult { stdout: "TOTAL  $0.00\n\nSearch finished: no receipt is cheaper.\n" }
  })
}

test "a comment doesn't hide the rest of a tray whose lines end in CR" with scenarios {
  receipt = """
    2 concha   $28.00
    1 bolillo   $3.50

    TOTAL      $31.50

    Search finished: no receipt is cheaper.

    """

  with_tool(() => {
    expect run_command("menu", input: "# order 12\r2 concha\rbolillo\r")
      == CommandResult { stdout: receipt }
  })
}

const commented_menu = """
  piece concha: 14.00 # vanilla, or chocolate
  piece dona: 13.50
  piece pan: 5.00
  piece pan #2: 8.00
  piece café: 30.00
  """

test "a comment after an entry is refused if it has a comma" with scenarios {
  message = "a comment with a comma needs a line to itself, since it could hide an entry"
  with_tool(() => {
    write_file("menu", commented_menu)
    expect run_command("menu", input: "2 concha # vanilla, 3 dona\n")
      == refused(1, "standard input, line 1: {message}")
    expect run_command("menu", input: "dona\npan # 2, café\n")
      == refused(1, "standard input, line 2: {message}")
  })
}

test "a comment on a group's line is refused if it has a comma" with scenarios {
  menu = """
    # Rolls, by the ten
    piece bolillo: 3.50 # white, crusty
    piece telera: 4.00
    group plain roll: bolillo # white, telera

    deal Ten plain rolls
      take 10 plain roll # any mix, any day
      price 30.00
    """

  receipt = """
    Ten plain rolls     $30.00
      10 telera

    At ordinary prices  $40.00
    You save            $10.00
    TOTAL               $30.00

    Search finished: no receipt is cheaper.

    """

  message = "a comment with a comma needs a line to itself, since it could hide a member"
  with_tool(() => {
    write_file("menu", menu)
    expect run_command("menu", input: "10 telera\n") == refused(1, "menu, line 4: {message}")
    write_file("menu", menu.replace("bolillo # white, telera", "bolillo, telera # both white"))
    expect run_command("menu --steps 0 --steps 100", input: "10 telera\n")
      == CommandResult { stdout: receipt }
  })
}

test "other comments are ignored, with commas in a menu or on a line of their own" with scenarios {
  tray = "  # order 12, for Friday\n2 concha, 3 dona # no sugar\npan #2, café\n"
  receipt = """
    2 concha   $28.00
    3 dona     $40.50
    1 pan #2    $8.00
    1 café     $30.00

    TOTAL     $106.50

    Search finished: no receipt is cheaper.

    """

  with_tool(() => {
    write_file("menu", commented_menu)
    expect run_command("menu", input: tray) == CommandResult { stdout: receipt }
  })
}

test "a search that's cut short says so, and still prints a receipt" with scenarios {
  receipt = """
    5 bolillo  $17.50

    TOTAL      $17.50

    Search not finished after 0 steps: a cheaper receipt may exist.

    """

  with_tool(() => {
    expect run_command("menu --steps 0", input: "5 bolillo") == CommandResult { stdout: receipt }
  })
}

const breads: List<Text> = [
  "concha", "oreja", "dona", "cuernito", "garibaldi", "mantecada", "bolillo", "telera", "churro",
  "bisquet", "banderilla", "beso", "cocol", "chilindrina", "rebanada", "piedra", "bigote", "novia",
]

fn party_menu() -> Text {
  var menu = breads.map(bread => "piece {bread}: 10.00\n").join("")
  menu.add("piece cake: 300.00\npiece jug: 120.00\npiece café: 30.00\n")
  menu.add("group bread: {breads.join(", ")}\n")
  for bread in breads {
    menu.add("deal Three for 25\ntake 3 {bread}\nprice 25.00\n")
    menu.add("deal Four for 34\ntake 4 {bread}\nprice 34.00\n")
  }

  menu + """
    deal Cake of the week
      take cake: 10% off
    deal Party pack
      take cake
      take jug
      price 370.00
    deal Coffee with any two pieces
      take café
      take 2 bread
      price 45.00
    """
}

test "a party order gets the deals that its pieces would get on separate trays" with scenarios {
  tray = breads.map(bread => "4 {bread}, ").join("") + "cake, jug\n"
  receipt = breads.map(bread => "Four for 34            $34.00\n  4 {bread}\n").join("") + """
    Party pack            $370.00
      1 cake
      1 jug

    At ordinary prices  $1,140.00
    You save              $158.00
    TOTAL                 $982.00

    Search finished: no receipt is cheaper.

    """

  with_tool(() => {
    write_file("menu", party_menu())
    expect run_command("menu", input: tray) == CommandResult { stdout: receipt }
  })
}

const club_menu = """
  piece bolillo: 3.50
  piece cake: 100.00
  piece concha: 14.00
  piece café: 30.00
  token stamp
  deal Three conchas
    take 3 concha
    price 36.00
  deal Club cake
    spend stamp
    take cake: 90% off
  deal Coffee club
    take café
    price 35.00
    earn stamp
  deal Ten bolillos
    take 10 bolillo
    price 30.00
  """

test "parts are listed by their first kinds, and share one step limit" with scenarios {
  tray = "café, 4 concha, cake, 11 bolillo\n"
  finished = """
    Ten bolillos         $30.00
      10 bolillo
    Coffee club          $35.00
      1 café
      (earns 1 stamp)
    Club cake            $10.00
      1 cake, 90% off
      (spends 1 stamp)
    Three conchas        $36.00
      3 concha
    1 bolillo             $3.50
    1 concha             $14.00

    At ordinary prices  $224.50
    You save             $96.00
    TOTAL               $128.50

    Search finished: no receipt is cheaper.

    """

  not_begun = """
    11 bolillo   $38.50
    1 cake      $100.00
    4 concha     $56.00
    1 café       $30.00

    TOTAL       $224.50

    Search not finished after 0 steps: a cheaper receipt may exist.

    """

  with_tool(() => {
    write_file("menu", club_menu)
    expect run_command("menu", input: tray) == CommandResult { stdout: finished }
    expect run_command("menu --steps 0", input: tray) == CommandResult { stdout: not_begun }
  })
}

test "nothing extra is charged for a token that no deal spends, even in a short search"
    with scenarios {
  menu = """
    piece concha: 17.00
    piece dona: 12.50
    group bread: concha, dona
    token raffle
    token club
    deal Club conchas
      spend club
      take 3 concha
      price 21.00
    deal Raffle bag
      take 3 bread
      price 44.00
      earn raffle
    deal Join the club
      take bread
      price 19.00
      earn club
      limit 1
    """

  receipt = """
    Join the club        $19.00
      1 dona
      (earns 1 club)
    Club conchas         $21.00
      3 concha
      (spends 1 club)
    7 dona               $87.50

    At ordinary prices  $151.00
    You save             $23.50
    TOTAL               $127.50


    """

  with_tool(() => {
    write_file("menu", menu)
    expect run_command("menu", input: "3 concha, 8 dona\n").stdout
      == "{receipt}Search finished: no receipt is cheaper.\n"
    expect run_command("menu --steps 14", input: "3 concha, 8 dona\n").stdout
      == "{receipt}Search not finished after 14 steps: a cheaper receipt may exist.\n"
  })
}

test "a deal that's in reach links the deals whose pieces it could take" with scenarios {
  menu = """
    piece concha: 14.00
    piece dona: 13.00
    piece café: 30.00
    group bread: concha, dona
    deal Two conchas
      take 2 concha
      price 25.00
    deal Two donas
      take 2 dona
      price 22.00
    deal Coffee with any three pieces
      take café
      take 3 bread
      price 60.00
    """

  receipt = """
    Coffee with any three pieces  $60.00
      1 café
      2 concha
      1 dona
    1 dona                        $13.00

    At ordinary prices            $84.00
    You save                      $11.00
    TOTAL                         $73.00

    Search finished: no receipt is cheaper.

    """

  with_tool(() => {
    write_file("menu", menu)
    expect run_command("menu", input: "2 dona, café, 2 concha\n")
      == CommandResult { stdout: receipt }
  })
}

test "a drawn bakery's receipt is right as printed, in any order of entry" (seed: u64)
    with scenarios {
  var rng = random.new(seed)
  bakery = model.random_bakery(edit rng, model.long_menus)
  step_limit = rng.below(60)
  var shuffled = copy bakery
  rng.shuffle(edit shuffled.tray)

  with_tool(() => {
    write_file("drawn", bakery.menu_text())
    run = run_command("drawn --steps {step_limit}", input: bakery.tray_text())
    expect run.exit_code == 0 and run.stderr == ""
    expect run_command("drawn --steps {step_limit}", input: shuffled.tray_text()) == run

    receipt = audit(bakery, run.stdout)
    if receipt.verdict.starts_with("Search finished") {
      expect receipt.verdict == "Search finished: no receipt is cheaper.\n"
      expect receipt.total == bakery.cheapest_total()
    } else {
      steps = if step_limit == 1 { "1 step" } else { "{step_limit} steps" }
      expect receipt.verdict == "Search not finished after {steps}: a cheaper receipt may exist.\n"
    }
  })
}

const shop_menu = """
  piece concha: 14.00
  piece café: 30.00
  piece bolillo: 3.50
  piece flan: 38.00
  token member: kept
  token stamp: kept
  token combo
  deal Coffee stamp
    take café
    earn stamp
  deal Sixth coffee free
    spend 5 stamp
    take café: free
  deal Member's flan
    spend member
    take flan: 10% off
    earn member
  deal Ten rolls
    take 10 bolillo
    price 30.00
    earn combo
  deal Concha with rolls
    spend combo
    take concha: 50% off
  """

test "a new card collects stamps, and no token that isn't kept" with scenarios {
  receipt = """
    Coffee stamp (2 times)  $60.00
      2 café
      (earns 2 stamp)
    Ten rolls               $30.00
      10 bolillo
      (earns 1 combo)

    At ordinary prices      $95.00
    You save                 $5.00
    TOTAL                   $90.00

    Card before: nothing
    Card after: 2 stamp

    Search finished: no receipt is cheaper.

    """

  with_tool(() => {
    write_file("menu", shop_menu)
    expect run_command("menu --card ''", input: "10 bolillo, 2 café\n")
      == CommandResult { stdout: receipt }
  })
}

test "one use spends tokens from the card and from the tray" with scenarios {
  receipt = """
    Coffee stamp        $30.00
      1 café
      (earns 1 stamp)
    Sixth coffee free    $0.00
      1 café, free
      (spends 5 stamp)

    At ordinary prices  $60.00
    You save            $30.00
    TOTAL               $30.00

    Card before: 4 stamp
    Card after: nothing

    Search finished: no receipt is cheaper.

    """

  with_tool(() => {
    write_file("menu", shop_menu)
    expect run_command("menu --card '4 stamp'", input: "2 café\n")
      == CommandResult { stdout: receipt }
  })
}

test "a card is listed in the menu's order and spelling, and doesn't widen the columns"
    with scenarios {
  receipt = """
    Member's flan        $34.20
      1 flan, 10% off
      (spends 1 member)
      (earns 1 member)
    1 concha             $14.00

    At ordinary prices   $52.00
    You save              $3.80
    TOTAL                $48.20

    Card before: 1 member, 1201 stamp
    Card after: 1 member, 1201 stamp

    Search finished: no receipt is cheaper.

    """

  with_tool(() => {
    write_file("menu", shop_menu)
    expect run_command("menu --card '1200 STAMP, member, stamp'", input: "1 concha, 1 flan\n")
      == CommandResult { stdout: receipt }
  })
}

test "of the cheapest receipts, the one that leaves the most tokens is given" with scenarios {
  menu = """
    piece concha: 14.00
    token stamp: kept
    deal Three for stamps
      spend 2 stamp
      take 3 concha
      price 35.00
    deal Three with a stamp
      take 3 concha
      price 35.00
      earn stamp
    deal Three
      take 3 concha
      price 35.00
    deal Three with nine stamps
      take 3 concha
      price 35.01
      earn 9 stamp
    """

  receipt = """
    Three with a stamp  $35.00
      3 concha
      (earns 1 stamp)

    At ordinary prices  $42.00
    You save             $7.00
    TOTAL               $35.00

    Card before: 2 stamp
    Card after: 3 stamp

    Search finished: no receipt is cheaper.

    """

  with_tool(() => {
    write_file("menu", menu)
    expect run_command("menu --card '2 stamp'", input: "3 concha\n")
      == CommandResult { stdout: receipt }
  })
}

test "a deal that only earns a stamp is used, at the ordinary price" with scenarios {
  receipt = """
    Coffee stamp       $30.00
      1 café
      (earns 1 stamp)

    TOTAL              $30.00

    Card before: 1 stamp
    Card after: 2 stamp

    Search finished: no receipt is cheaper.

    """

  with_tool(() => {
    write_file("menu", shop_menu)
    expect run_command("menu --card '1 stamp'", input: "1 café\n")
      == CommandResult { stdout: receipt }
  })
}

test "the card that a receipt calls nothing can be brought back" with scenarios {
  receipt = """
    Coffee stamp       $30.00
      1 café
      (earns 1 stamp)

    TOTAL              $30.00

    Card before: nothing
    Card after: 1 stamp

    Search finished: no receipt is cheaper.

    """

  with_tool(() => {
    write_file("menu", shop_menu)
    expect run_command("menu --card ' Nothing '", input: "café\n")
      == CommandResult { stdout: receipt }
    expect run_command("menu --card 'nothing, 2 stamp'", input: "café\n")
      == refused(1, "the card: 'nothing' isn't a token on the menu")
  })
}

test "without a card, a kept token acts like any other" with scenarios {
  receipt = """
    2 café  $60.00
    1 flan  $38.00

    TOTAL   $98.00

    Search finished: no receipt is cheaper.

    """

  with_tool(() => {
    write_file("menu", shop_menu)
    expect run_command("menu", input: "2 café, 1 flan\n") == CommandResult { stdout: receipt }
  })
}

test "a search that's cut short has a card to match" with scenarios {
  receipt = """
    1 café  $30.00

    TOTAL   $30.00

    Card before: 5 stamp
    Card after: 5 stamp

    Search not finished after 0 steps: a cheaper receipt may exist.

    """

  with_tool(() => {
    write_file("menu", shop_menu)
    expect run_command("menu --card '5 stamp' --steps 0", input: "1 café\n")
      == CommandResult { stdout: receipt }
  })
}

test "a card is printed in full, even if it's too full to bring back" with scenarios {
  with_tool(() => {
    write_file(
      "menu",
      "piece café: 30\ntoken Gold Star: kept\ndeal d\ntake café\nearn 1000000 gold star",
    )
    run = run_command("menu --card '1000000 gold star'", input: "2 café")
    expect run.stdout.contains("\nCard before: 1000000 Gold Star\nCard after: 3000000 Gold Star\n")
    expect run_command("menu --card '3000000 Gold Star'", input: "café")
      == refused(1, "the card: expected a count from 1 to 1,000,000, but found '3000000'")
  })
}

test "a card is listed even if the menu keeps no token" with scenarios {
  cards = "Card before: nothing\nCard after: nothing"
  receipt = "TOTAL  $0.00\n\n{cards}\n\nSearch finished: no receipt is cheaper.\n"
  with_tool(() => {
    expect run_command("menu --card ''", input: "") == CommandResult { stdout: receipt }
  })
}

test "a mistake in the card exits with 1, and prints no receipt" with scenarios {
  with_tool(() => {
    write_file("menu", shop_menu)
    expect run_command("menu --card '2 stamp, combo'", input: "concha\n")
      == refused(1, "the card: 'combo' isn't a kept token")
    expect run_command("menu --card '-1 stamp'", input: "concha\n")
      == refused(1, "the card: expected a count from 1 to 1,000,000, but found '-1'")
  })
}

test "a second card is refused" with scenarios {
  with_tool(() => {
    write_file("menu", shop_menu)
    run = run_command("menu --card '5 stamp' --card member", input: "café\n")
    expect run.exit_code == 2 and run.stdout == "" and run.stderr.contains("--card")
  })
}

test "a drawn command line has at most one card, and its last step limit counts" (seed: u64)
    with scenarios {
  var rng = random.new(seed)
  cards = List.filled_by(rng.below(4), _ => ["", "nothing", "2 stamp", "1 member"][rng.below(4)])
  var words = cards.map(card => "--card{[" ", "="][rng.below(2)]}'{card}'")
  words.extend(["menu", "--steps 0", "--steps 100"])
  rng.shuffle(edit words)
  has_steps = words.last_where(word => word.starts_with("--steps")) == "--steps 100"

  with_tool(() => {
    write_file("menu", shop_menu)
    run = run_command(words.join(" "), input: "café\n")
    if cards.size > 1 {
      expect run.exit_code == 2 and run.stdout == "" and run.stderr.contains("--card")
    } else {
      expect run.stdout.lines().filter_map(line => line.strip_prefix("Card before: "))
        == cards.map(card => if card.is_empty() { "nothing" } else { card })
      expect run.stdout.contains("Search finished") == has_steps
    }
  })
}

test "a drawn card is right as printed, and can be brought back" (seed: u64) with scenarios {
  var rng = random.new(seed)
  var bakery = model.with_random_card(edit rng, model.random_bakery(edit rng))
  step_limit = rng.below(100)

  with_tool(() => {
    write_file("drawn", bakery.menu_text())
    command = "drawn --steps {step_limit} --card"
    run = run_command("{command} '{bakery.card_text()}'", input: bakery.tray_text())
    expect run.exit_code == 0 and run.stderr == ""
    backward = bakery.card_text().split(',').list().reversed().join(",")
    expect run_command("{command} '{backward}'", input: bakery.tray_text()) == run

    receipt = audit(bakery, run.stdout, has_card: true)
    if receipt.verdict.starts_with("Search finished") {
      expect model.Outcome { total: receipt.total, on_card: receipt.on_card }
        == bakery.best_outcome()
    }

    after = run.stdout.lines().filter_map(line => line.strip_prefix("Card after: "))[0]
    if receipt.on_card <= 1_000_000 {
      expect run_command("drawn --card '{after}'", input: "").stdout
        .contains("Card before: {after}\n")
    }
  })
}

test "a deal's uses are one entry, whose counts have no commas" with scenarios {
  menu = """
    piece bolillo: 3.50
    deal Ten rolls
      take 10 bolillo
      price 30.00
    """

  receipt = """
    Ten rolls (1200 times)  $36,000.00
      12000 bolillo
    3 bolillo                   $10.50

    At ordinary prices      $42,010.50
    You save                 $6,000.00
    TOTAL                   $36,010.50

    Search finished: no receipt is cheaper.

    """

  with_tool(() => {
    write_file("menu", menu)
    expect run_command("menu", input: "12003 bolillo\n") == CommandResult { stdout: receipt }
  })
}

test "an entry lists pieces by take line, and then in the menu's order" with scenarios {
  menu = """
    piece concha: 14.00
    piece oreja: 16.00
    piece dona: 13.50
    piece café: 30.00
    piece flan: 38.00
    group sweet: dona, oreja, concha
    deal Coffee with two pieces
      take café
      take 2 sweet
      price 50.00
    deal Flan of the day
      take flan: 50% off
      limit 1
    """

  receipt = """
    Coffee with two pieces (3 times)  $150.00
      3 café
      2 concha
      3 oreja
      1 dona
    Flan of the day                    $19.00
      1 flan, 50% off
    1 flan                             $38.00

    At ordinary prices                $255.50
    You save                           $48.50
    TOTAL                             $207.00

    Search finished: no receipt is cheaper.

    """

  with_tool(() => {
    write_file("menu", menu)
    expect run_command("menu", input: "dona, 2 flan, 3 café, 3 oreja, 2 concha\n")
      == CommandResult { stdout: receipt }
  })
}

test "each use is rounded as it would be alone, and each take line keeps its note" with scenarios {
  menu = """
    piece dona: 13.55
    deal Donas 3x2
      take 2 dona: 10% off
      take dona: free
    """

  receipt = """
    Donas 3x2 (3 times)   $73.14
      6 dona, 10% off
      3 dona, free
    1 dona                $13.55

    At ordinary prices   $135.50
    You save              $48.81
    TOTAL                 $86.69

    Search finished: no receipt is cheaper.

    """

  with_tool(() => {
    write_file("menu", menu)
    expect run_command("menu", input: "10 dona\n") == CommandResult { stdout: receipt }
  })
}

test "an entry adds up the tokens that are spent, and those that are earned" with scenarios {
  receipt = """
    Coffee stamp (11 times)      $330.00
      11 café
      (earns 11 stamp)
    Sixth coffee free (2 times)    $0.00
      2 café, free
      (spends 10 stamp)

    At ordinary prices           $390.00
    You save                      $60.00
    TOTAL                        $330.00

    Card before: nothing
    Card after: 1 stamp

    Search finished: no receipt is cheaper.

    """

  with_tool(() => {
    write_file("menu", shop_menu)
    expect run_command("menu --card ''", input: "13 café\n") == CommandResult { stdout: receipt }
  })
}

test "two deals that share a title are two entries" with scenarios {
  menu = """
    piece concha: 14.00
    piece oreja: 16.00
    deal A pair
      take 2 concha
      price 25.00
    deal A pair
      take 2 oreja
      price 29.00
    """

  receipt = """
    A pair (2 times)    $50.00
      4 concha
    A pair              $29.00
      2 oreja

    At ordinary prices  $88.00
    You save             $9.00
    TOTAL               $79.00

    Search finished: no receipt is cheaper.

    """

  with_tool(() => {
    write_file("menu", menu)
    expect run_command("menu", input: "2 oreja, 4 concha\n") == CommandResult { stdout: receipt }
  })
}

test "no entry spends tokens that are only earned below it" with scenarios {
  receipt = """
    Coffee stamp (10 times)      $300.00
      10 café
      (earns 10 stamp)
    Sixth coffee free (3 times)    $0.00
      3 café, free
      (spends 15 stamp)

    At ordinary prices           $390.00
    You save                      $90.00
    TOTAL                        $300.00

    Card before: 5 stamp
    Card after: nothing

    Search finished: no receipt is cheaper.

    """

  with_tool(() => {
    write_file("menu", shop_menu)
    expect run_command("menu --card '5 stamp'", input: "13 café\n")
      == CommandResult { stdout: receipt }
  })
}

const example_menu: Str = embed "../examples/esperanza.menu"

test "a deal moves down, below the entry that pays for it" with scenarios {
  receipt = """
    Half a dozen sweet rolls        $72.00
      6 oreja
      (earns 1 stamp)
    Drink at half price (2 times)   $30.00
      2 café, 50% off
      (spends 2 stamp)

    At ordinary prices             $156.00
    You save                        $54.00
    TOTAL                          $102.00

    Card before: 1 stamp
    Card after: nothing

    Search finished: no receipt is cheaper.

    """

  with_tool(() => {
    write_file("menu", example_menu)
    expect run_command("menu --card '1 stamp'", input: "6 oreja, 2 café\n")
      == CommandResult { stdout: receipt }
  })
}

test "an entry may spend what its own earlier uses earn" with scenarios {
  menu = """
    piece flan: 38.00
    token member: kept
    deal Member's flan
      spend member
      take flan: 10% off
      earn member
    """

  receipt = """
    Member's flan (500 times)  $17,100.00
      500 flan, 10% off
      (spends 500 member)
      (earns 500 member)

    At ordinary prices         $19,000.00
    You save                    $1,900.00
    TOTAL                      $17,100.00

    Card before: 1 member
    Card after: 1 member

    Search finished: no receipt is cheaper.

    """

  with_tool(() => {
    write_file("menu", menu)
    expect run_command("menu --card '1 member'", input: "500 flan\n")
      == CommandResult { stdout: receipt }
  })
}

test "deals that pay for each other are listed in an order that can be paid" with scenarios {
  menu = """
    piece café: 10
    piece dona: 10
    token stamp: kept
    token star: kept
    deal Free coffee
      spend stamp
      take café: free
      earn star
    deal Star dona
      spend 2 star
      take dona: 20% off
      earn stamp
      earn star
    deal Dona stamp
      take dona: 10% off
      earn stamp
    """

  receipt = """
    Dona stamp (3 times)    $27.00
      3 dona, 10% off
      (earns 3 stamp)
    Free coffee (4 times)    $0.00
      4 café, free
      (spends 4 stamp)
      (earns 4 star)
    Star dona (3 times)     $24.00
      3 dona, 20% off
      (spends 6 star)
      (earns 3 stamp)
      (earns 3 star)

    At ordinary prices     $100.00
    You save                $49.00
    TOTAL                   $51.00

    Card before: 1 stamp
    Card after: 3 stamp, 1 star

    Search finished: no receipt is cheaper.

    """

  with_tool(() => {
    write_file("menu", menu)
    expect run_command("menu --card '1 stamp'", input: "4 café, 6 dona\n")
      == CommandResult { stdout: receipt }
  })
}

test "only a part whose deals must take turns has several entries for them" with scenarios {
  menu = """
    piece café: 30.00
    piece concha: 14.00
    piece atole: 26.00
    token stamp: kept
    token sun: kept
    token moon
    deal Coffee stamp
      take café
      earn stamp
    deal Sixth coffee free
      spend 5 stamp
      take café: free
    deal Morning concha
      spend sun
      take concha: 50% off
      earn moon
    deal Evening atole
      spend moon
      take atole: 50% off
      earn sun
    """

  receipt = """
    Coffee stamp (5 times)       $150.00
      5 café
      (earns 5 stamp)
    Sixth coffee free (2 times)    $0.00
      2 café, free
      (spends 10 stamp)
    Morning concha                 $7.00
      1 concha, 50% off
      (spends 1 sun)
      (earns 1 moon)
    Evening atole                 $13.00
      1 atole, 50% off
      (spends 1 moon)
      (earns 1 sun)
    Morning concha                 $7.00
      1 concha, 50% off
      (spends 1 sun)
      (earns 1 moon)
    Evening atole                 $13.00
      1 atole, 50% off
      (spends 1 moon)
      (earns 1 sun)

    At ordinary prices           $290.00
    You save                     $100.00
    TOTAL                        $190.00

    Card before: 5 stamp, 1 sun
    Card after: 1 sun

    Search finished: no receipt is cheaper.

    """

  with_tool(() => {
    write_file("menu", menu)
    expect run_command("menu --card '5 stamp, 1 sun'", input: "7 café, 2 concha, 2 atole\n")
      == CommandResult { stdout: receipt }
  })
}

test "a mistake exits with 1, says where it is, and prints no receipt" with scenarios {
  with_tool(() => {
    write_file("bad", "piece concha: 14\nconcha")
    write_file("latin", [u8(0xe9)])
    expect run_command("bad") == refused(1, "bad, line 2: a line can't begin with 'concha'")
    expect run_command("menu", input: "dona")
      == refused(1, "standard input, line 1: 'dona' isn't a piece on the menu")
    expect run_command("menu latin") == refused(1, "latin isn't UTF-8 text")
  })
}

test "a missing file or a wrong command line exits with 2" with scenarios {
  with_tool(() => {
    expect run_command("gone") == refused(2, "\"gone\": no such file or folder")
    expect run_command("menu gone") == refused(2, "\"gone\": no such file or folder")
    expect run_command("").exit_code == 2
    expect run_command("menu --steps -1").exit_code == 2
  })
}
