// Whole runs for a customer with a card.
import random
import server/scenarios { CommandResult, run_command, write_file }
import ../audit { audit }
import ../main { refused, with_tool }
import ../model

pub const shop_menu = """
  piece concha: 14.00
  piece café: 30.00
  piece bolillo: 3.50
  piece flan: 38.00
  token member: kept
  token stamp: kept
  token combo
  deal Coffee stamp
    take café
    earn stamp
  deal Sixth coffee free
    spend 5 stamp
    take café: free
  deal Member's flan
    spend member
    take flan: 10% off
    earn member
  deal Ten rolls
    take 10 bolillo
    price 30.00
    earn combo
  deal Concha with rolls
    spend combo
    take concha: 50% off
  """

test "without a card, a kept token acts like any other" with scenarios {
  receipt = """
    2 café  $60.00
    1 flan  $38.00

    TOTAL   $98.00

    Search finished: no receipt is cheaper.

    """

  with_tool(() => {
    write_file("menu", shop_menu)
    expect run_command("menu", input: "2 café, 1 flan\n") == CommandResult { stdout: receipt }
  })
}

test "a new card collects stamps, and no token that isn't kept" with scenarios {
  receipt = """
    Coffee stamp (2 times)  $60.00
      2 café
      (earns 2 stamp)
    Ten rolls               $30.00
      10 bolillo
      (earns 1 combo)

    At ordinary prices      $95.00
    You save                 $5.00
    TOTAL                   $90.00

    Card before: nothing
    Card after: 2 stamp

    Search finished: no receipt is cheaper.

    """

  with_tool(() => {
    write_file("menu", shop_menu)
    expect run_command("menu --card ''", input: "10 bolillo, 2 café\n")
      == CommandResult { stdout: receipt }
  })
}

test "a deal that only earns a stamp is used, at the ordinary price" with scenarios {
  receipt = """
    Coffee stamp       $30.00
      1 café
      (earns 1 stamp)

    TOTAL              $30.00

    Card before: 1 stamp
    Card after: 2 stamp

    Search finished: no receipt is cheaper.

    """

  with_tool(() => {
    write_file("menu", shop_menu)
    expect run_command("menu --card '1 stamp'", input: "1 café\n")
      == CommandResult { stdout: receipt }
  })
}

test "one use spends tokens from the card and from the tray" with scenarios {
  receipt = """
    Coffee stamp        $30.00
      1 café
      (earns 1 stamp)
    Sixth coffee free    $0.00
      1 café, free
      (spends 5 stamp)

    At ordinary prices  $60.00
    You save            $30.00
    TOTAL               $30.00

    Card before: 4 stamp
    Card after: nothing

    Search finished: no receipt is cheaper.

    """

  with_tool(() => {
    write_file("menu", shop_menu)
    expect run_command("menu --card '4 stamp'", input: "2 café\n")
      == CommandResult { stdout: receipt }
  })
}

test "of the cheapest receipts, the one that leaves the most tokens is given" with scenarios {
  menu = """
    piece concha: 14.00
    token stamp: kept
    deal Three for stamps
      spend 2 stamp
      take 3 concha
      price 35.00
    deal Three with a stamp
      take 3 concha
      price 35.00
      earn stamp
    deal Three
      take 3 concha
      price 35.00
    deal Three with nine stamps
      take 3 concha
      price 35.01
      earn 9 stamp
    """

  receipt = """
    Three with a stamp  $35.00
      3 concha
      (earns 1 stamp)

    At ordinary prices  $42.00
    You save             $7.00
    TOTAL               $35.00

    Card before: 2 stamp
    Card after: 3 stamp

    Search finished: no receipt is cheaper.

    """

  with_tool(() => {
    write_file("menu", menu)
    expect run_command("menu --card '2 stamp'", input: "3 concha\n")
      == CommandResult { stdout: receipt }
  })
}

test "a search that's cut short has a card to match" with scenarios {
  receipt = """
    1 café  $30.00

    TOTAL   $30.00

    Card before: 5 stamp
    Card after: 5 stamp

    Search not finished after 0 steps: a cheaper receipt may exist.

    """

  with_tool(() => {
    write_file("menu", shop_menu)
    expect run_command("menu --card '5 stamp' --steps 0", input: "1 café\n")
      == CommandResult { stdout: receipt }
  })
}

test "a search of one step gives one use, and the card gets its stamp" with scenarios {
  menu = """
    piece dona: 13.55
    token stamp: kept
    deal Dona of the day
      take dona: 10% off
      earn stamp
    """

  receipt = """
    Dona of the day     $12.19
      1 dona, 10% off
      (earns 1 stamp)
    2 dona              $27.10

    At ordinary prices  $40.65
    You save             $1.36
    TOTAL               $39.29

    Card before: nothing
    Card after: 1 stamp

    Search not finished after 1 step: a cheaper receipt may exist.

    """

  with_tool(() => {
    write_file("menu", menu)
    expect run_command("menu --card nothing --steps 1", input: "3 dona\n")
      == CommandResult { stdout: receipt }
  })
}

// How a card is printed.

test "a card is listed in the menu's order and spelling, and doesn't widen the columns"
    with scenarios {
  receipt = """
    Member's flan        $34.20
      1 flan, 10% off
      (spends 1 member)
      (earns 1 member)
    1 concha             $14.00

    At ordinary prices   $52.00
    You save              $3.80
    TOTAL                $48.20

    Card before: 1 member, 1201 stamp
    Card after: 1 member, 1201 stamp

    Search finished: no receipt is cheaper.

    """

  with_tool(() => {
    write_file("menu", shop_menu)
    expect run_command("menu --card '1200 STAMP, member, stamp'", input: "1 concha, 1 flan\n")
      == CommandResult { stdout: receipt }
  })
}

test "a card is listed even if the menu keeps no token" with scenarios {
  cards = "Card before: nothing\nCard after: nothing"
  receipt = "TOTAL  $0.00\n\n{cards}\n\nSearch finished: no receipt is cheaper.\n"
  with_tool(() => {
    expect run_command("menu --card ''", input: "") == CommandResult { stdout: receipt }
  })
}

test "a card that can keep no token is listed, and no deal is used to earn one" with scenarios {
  menu = """
    piece concha: 14.00
    token combo
    deal Combo concha
      take concha
      earn combo
    """

  receipt = """
    2 concha  $28.00

    TOTAL     $28.00

    Card before: nothing
    Card after: nothing

    Search finished: no receipt is cheaper.

    """

  with_tool(() => {
    write_file("menu", menu)
    expect run_command("menu --card ''", input: "2 concha\n") == CommandResult { stdout: receipt }
  })
}

test "a card is printed in full, even if it's too full to bring back" with scenarios {
  with_tool(() => {
    write_file(
      "menu",
      "piece café: 30\ntoken Gold Star: kept\ndeal d\ntake café\nearn 1000000 gold star",
    )
    run = run_command("menu --card '1000000 gold star'", input: "2 café")
    expect run.stdout.contains("\nCard before: 1000000 Gold Star\nCard after: 3000000 Gold Star\n")
    expect run_command("menu --card '3000000 Gold Star'", input: "café")
      == refused(1, "the card: expected a count from 1 to 1,000,000, but found '3000000'")
  })
}

test "the card that a receipt calls nothing can be brought back" with scenarios {
  receipt = """
    Coffee stamp       $30.00
      1 café
      (earns 1 stamp)

    TOTAL              $30.00

    Card before: nothing
    Card after: 1 stamp

    Search finished: no receipt is cheaper.

    """

  with_tool(() => {
    write_file("menu", shop_menu)
    expect run_command("menu --card ' Nothing '", input: "café\n")
      == CommandResult { stdout: receipt }
    expect run_command("menu --card 'nothing, 2 stamp'", input: "café\n")
      == refused(1, "the card: 'nothing' isn't a token on the menu")
  })
}

test "a drawn card is right as printed, and can be brought back" (seed: u64) with scenarios {
  var rng = random.new(seed)
  var bakery = model.with_random_card(edit rng, model.random_bakery(edit rng))
  step_limit = rng.below(100)

  with_tool(() => {
    write_file("drawn", bakery.menu_text())
    command = "drawn --steps {step_limit} --card"
    run = run_command("{command} '{bakery.card_text()}'", input: bakery.tray_text())
    expect run.exit_code == 0 and run.stderr == ""
    backward = bakery.card_text().split(',').list().reversed().join(",")
    expect run_command("{command} '{backward}'", input: bakery.tray_text()) == run

    receipt = audit(bakery, run.stdout, has_card: true)
    if receipt.verdict.starts_with("Search finished") {
      expect model.Outcome { total: receipt.total, on_card: receipt.on_card }
        == bakery.best_outcome()
    }

    after = run.stdout.lines().filter_map(line => line.strip_prefix("Card after: "))[0]
    if receipt.on_card <= 1_000_000 {
      expect run_command("drawn --card '{after}'", input: "").stdout
        .contains("Card before: {after}\n")
    }
  })
}

// Cards that are refused.

test "a mistake in the card exits with 1, and prints no receipt" with scenarios {
  with_tool(() => {
    write_file("menu", shop_menu)
    expect run_command("menu --card '2 stamp, combo'", input: "concha\n")
      == refused(1, "the card: 'combo' isn't a kept token")
    expect run_command("menu --card '-1 stamp'", input: "concha\n")
      == refused(1, "the card: expected a count from 1 to 1,000,000, but found '-1'")
  })
}

test "a second card is refused" with scenarios {
  with_tool(() => {
    write_file("menu", shop_menu)
    run = run_command("menu --card '5 stamp' --card member", input: "café\n")
    expect run.exit_code == 2 and run.stdout == "" and run.stderr.contains("--card")
  })
}

test "a drawn command line has at most one card, and its last step limit counts" (seed: u64)
    with scenarios {
  var rng = random.new(seed)
  cards = List.filled_by(rng.below(4), _ => ["", "nothing", "2 stamp", "1 member"][rng.below(4)])
  var words = cards.map(card => "--card{[" ", "="][rng.below(2)]}'{card}'")
  words.extend(["menu", "--steps 0", "--steps 100"])
  rng.shuffle(edit words)
  has_steps = words.last_where(word => word.starts_with("--steps")) == "--steps 100"

  with_tool(() => {
    write_file("menu", shop_menu)
    run = run_command(words.join(" "), input: "café\n")
    if cards.size > 1 {
      expect run.exit_code == 2 and run.stdout == "" and run.stderr.contains("--card")
    } else {
      expect run.stdout.lines().filter_map(line => line.strip_prefix("Card before: "))
        == cards.map(card => if card.is_empty() { "nothing" } else { card })
      expect run.stdout.contains("Search finished") == has_steps
    }
  })
}
