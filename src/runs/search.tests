// Whole runs that show how a tray is searched: in parts, and within a step limit.
import server/scenarios { CommandResult, run_command, write_file }
import ../main { with_tool }

test "a search that's cut short says so, and still prints a receipt" with scenarios {
  receipt = """
    5 bolillo  $17.50

    TOTAL      $17.50

    Search not finished after 0 steps: a cheaper receipt may exist.

    """

  with_tool(() => {
    expect run_command("menu --steps 0", input: "5 bolillo") == CommandResult { stdout: receipt }
  })
}

test "nothing extra is charged for a token that no deal spends, even in a short search"
    with scenarios {
  menu = """
    piece concha: 17.00
    piece dona: 12.50
    group bread: concha, dona
    token raffle
    token club
    deal Club conchas
      spend club
      take 3 concha
      price 21.00
    deal Raffle bag
      take 3 bread
      price 44.00
      earn raffle
    deal Join the club
      take bread
      price 19.00
      earn club
      limit 1
    """

  receipt = """
    Join the club        $19.00
      1 dona
      (earns 1 club)
    Club conchas         $21.00
      3 concha
      (spends 1 club)
    7 dona               $87.50

    At ordinary prices  $151.00
    You save             $23.50
    TOTAL               $127.50


    """

  with_tool(() => {
    write_file("menu", menu)
    expect run_command("menu", input: "3 concha, 8 dona\n").stdout
      == "{receipt}Search finished: no receipt is cheaper.\n"
    expect run_command("menu --steps 14", input: "3 concha, 8 dona\n") == CommandResult {
      stdout: "{receipt}Search not finished after 14 steps: a cheaper receipt may exist.\n",
    }
  })
}

const breads: List<Text> = [
  "concha", "oreja", "dona", "cuernito", "garibaldi", "mantecada", "bolillo", "telera", "churro",
  "bisquet", "banderilla", "beso", "cocol", "chilindrina", "rebanada", "piedra", "bigote", "novia",
]

fn party_menu() -> Text {
  var menu = breads.map(bread => "piece {bread}: 10.00\n").join("")
  menu.add("piece cake: 300.00\npiece jug: 120.00\npiece café: 30.00\n")
  menu.add("group bread: {breads.join(", ")}\n")
  for bread in breads {
    menu.add("deal Three for 25\ntake 3 {bread}\nprice 25.00\n")
    menu.add("deal Four for 34\ntake 4 {bread}\nprice 34.00\n")
  }

  menu + """
    deal Cake of the week
      take cake: 10% off
    deal Party pack
      take cake
      take jug
      price 370.00
    deal Coffee with any two pieces
      take café
      take 2 bread
      price 45.00
    """
}

test "a party order gets the deals that its pieces would get on separate trays" with scenarios {
  tray = breads.map(bread => "4 {bread}, ").join("") + "cake, jug\n"
  receipt = breads.map(bread => "Four for 34            $34.00\n  4 {bread}\n").join("") + """
    Party pack            $370.00
      1 cake
      1 jug

    At ordinary prices  $1,140.00
    You save              $158.00
    TOTAL                 $982.00

    Search finished: no receipt is cheaper.

    """

  with_tool(() => {
    write_file("menu", party_menu())
    expect run_command("menu", input: tray) == CommandResult { stdout: receipt }
  })
}

const club_menu = """
  piece bolillo: 3.50
  piece cake: 100.00
  piece concha: 14.00
  piece café: 30.00
  token stamp
  deal Three conchas
    take 3 concha
    price 36.00
  deal Club cake
    spend stamp
    take cake: 90% off
  deal Coffee club
    take café
    price 35.00
    earn stamp
  deal Ten bolillos
    take 10 bolillo
    price 30.00
  """

test "parts are listed by their first kinds, and share one step limit" with scenarios {
  tray = "café, 4 concha, cake, 11 bolillo\n"
  finished = """
    Ten bolillos         $30.00
      10 bolillo
    Coffee club          $35.00
      1 café
      (earns 1 stamp)
    Club cake            $10.00
      1 cake, 90% off
      (spends 1 stamp)
    Three conchas        $36.00
      3 concha
    1 bolillo             $3.50
    1 concha             $14.00

    At ordinary prices  $224.50
    You save             $96.00
    TOTAL               $128.50

    Search finished: no receipt is cheaper.

    """

  not_begun = """
    11 bolillo   $38.50
    1 cake      $100.00
    4 concha     $56.00
    1 café       $30.00

    TOTAL       $224.50

    Search not finished after 0 steps: a cheaper receipt may exist.

    """

  with_tool(() => {
    write_file("menu", club_menu)
    expect run_command("menu", input: tray) == CommandResult { stdout: finished }
    expect run_command("menu --steps 0", input: tray) == CommandResult { stdout: not_begun }
  })
}

test "a deal that's in reach links the deals whose pieces it could take" with scenarios {
  menu = """
    piece concha: 14.00
    piece dona: 13.00
    piece café: 30.00
    group bread: concha, dona
    deal Two conchas
      take 2 concha
      price 25.00
    deal Two donas
      take 2 dona
      price 22.00
    deal Coffee with any three pieces
      take café
      take 3 bread
      price 60.00
    """

  receipt = """
    Coffee with any three pieces  $60.00
      1 café
      2 concha
      1 dona
    1 dona                        $13.00

    At ordinary prices            $84.00
    You save                      $11.00
    TOTAL                         $73.00

    Search finished: no receipt is cheaper.

    """

  with_tool(() => {
    write_file("menu", menu)
    expect run_command("menu", input: "2 dona, café, 2 concha\n")
      == CommandResult { stdout: receipt }
  })
}
