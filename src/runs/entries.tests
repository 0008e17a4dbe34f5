// Whole runs that show how a deal's uses are put together as entries.
import server/scenarios { CommandResult, run_command, write_file }
import ../main { with_tool }
import ./cards { shop_menu }

const example_menu: Str = embed "../../examples/esperanza.menu"

// What an entry shows.

test "a deal's uses are one entry, whose counts have no commas" with scenarios {
  menu = """
    piece bolillo: 3.50
    deal Ten rolls
      take 10 bolillo
      price 30.00
    """

  receipt = """
    Ten rolls (1200 times)  $36,000.00
      12000 bolillo
    3 bolillo                   $10.50

    At ordinary prices      $42,010.50
    You save                 $6,000.00
    TOTAL                   $36,010.50

    Search finished: no receipt is cheaper.

    """

  with_tool(() => {
    write_file("menu", menu)
    expect run_command("menu", input: "12003 bolillo\n") == CommandResult { stdout: receipt }
  })
}

test "an entry lists pieces by take line, and then in the menu's order" with scenarios {
  menu = """
    piece concha: 14.00
    piece oreja: 16.00
    piece dona: 13.50
    piece café: 30.00
    piece flan: 38.00
    group sweet: dona, oreja, concha
    deal Coffee with two pieces
      take café
      take 2 sweet
      price 50.00
    deal Flan of the day
      take flan: 50% off
      limit 1
    """

  receipt = """
    Coffee with two pieces (3 times)  $150.00
      3 café
      2 concha
      3 oreja
      1 dona
    Flan of the day                    $19.00
      1 flan, 50% off
    1 flan                             $38.00

    At ordinary prices                $255.50
    You save                           $48.50
    TOTAL                             $207.00

    Search finished: no receipt is cheaper.

    """

  with_tool(() => {
    write_file("menu", menu)
    expect run_command("menu", input: "dona, 2 flan, 3 café, 3 oreja, 2 concha\n")
      == CommandResult { stdout: receipt }
  })
}

test "each use is rounded as it would be alone, and each take line keeps its note" with scenarios {
  menu = """
    piece dona: 13.55
    deal Donas 3x2
      take 2 dona: 10% off
      take dona: free
    """

  receipt = """
    Donas 3x2 (3 times)   $73.14
      6 dona, 10% off
      3 dona, free
    1 dona                $13.55

    At ordinary prices   $135.50
    You save              $48.81
    TOTAL                 $86.69

    Search finished: no receipt is cheaper.

    """

  with_tool(() => {
    write_file("menu", menu)
    expect run_command("menu", input: "10 dona\n") == CommandResult { stdout: receipt }
  })
}

test "an entry adds up the tokens that are spent, and those that are earned" with scenarios {
  receipt = """
    Coffee stamp (11 times)      $330.00
      11 café
      (earns 11 stamp)
    Sixth coffee free (2 times)    $0.00
      2 café, free
      (spends 10 stamp)

    At ordinary prices           $390.00
    You save                      $60.00
    TOTAL                        $330.00

    Card before: nothing
    Card after: 1 stamp

    Search finished: no receipt is cheaper.

    """

  with_tool(() => {
    write_file("menu", shop_menu)
    expect run_command("menu --card ''", input: "13 café\n") == CommandResult { stdout: receipt }
  })
}

test "two deals that share a title are two entries" with scenarios {
  menu = """
    piece concha: 14.00
    piece oreja: 16.00
    deal A pair
      take 2 concha
      price 25.00
    deal A pair
      take 2 oreja
      price 29.00
    """

  receipt = """
    A pair (2 times)    $50.00
      4 concha
    A pair              $29.00
      2 oreja

    At ordinary prices  $88.00
    You save             $9.00
    TOTAL               $79.00

    Search finished: no receipt is cheaper.

    """

  with_tool(() => {
    write_file("menu", menu)
    expect run_command("menu", input: "2 oreja, 4 concha\n") == CommandResult { stdout: receipt }
  })
}

// The order of entries.

test "no entry spends tokens that are only earned below it" with scenarios {
  receipt = """
    Coffee stamp (10 times)      $300.00
      10 café
      (earns 10 stamp)
    Sixth coffee free (3 times)    $0.00
      3 café, free
      (spends 15 stamp)

    At ordinary prices           $390.00
    You save                      $90.00
    TOTAL                        $300.00

    Card before: 5 stamp
    Card after: nothing

    Search finished: no receipt is cheaper.

    """

  with_tool(() => {
    write_file("menu", shop_menu)
    expect run_command("menu --card '5 stamp'", input: "13 café\n")
      == CommandResult { stdout: receipt }
  })
}

test "a deal moves down, below the entry that pays for it" with scenarios {
  receipt = """
    Half a dozen sweet rolls        $72.00
      6 oreja
      (earns 1 stamp)
    Drink at half price (2 times)   $30.00
      2 café, 50% off
      (spends 2 stamp)

    At ordinary prices             $156.00
    You save                        $54.00
    TOTAL                          $102.00

    Card before: 1 stamp
    Card after: nothing

    Search finished: no receipt is cheaper.

    """

  with_tool(() => {
    write_file("menu", example_menu)
    expect run_command("menu --card '1 stamp'", input: "6 oreja, 2 café\n")
      == CommandResult { stdout: receipt }
  })
}

test "an entry may spend what its own earlier uses earn" with scenarios {
  menu = """
    piece flan: 38.00
    token member: kept
    deal Member's flan
      spend member
      take flan: 10% off
      earn member
    """

  receipt = """
    Member's flan (500 times)  $17,100.00
      500 flan, 10% off
      (spends 500 member)
      (earns 500 member)

    At ordinary prices         $19,000.00
    You save                    $1,900.00
    TOTAL                      $17,100.00

    Card before: 1 member
    Card after: 1 member

    Search finished: no receipt is cheaper.

    """

  with_tool(() => {
    write_file("menu", menu)
    expect run_command("menu --card '1 member'", input: "500 flan\n")
      == CommandResult { stdout: receipt }
  })
}

test "a deal that only asks for a token is listed above the one that uses it up" with scenarios {
  menu = """
    piece flan: 38.00
    piece concha: 14.00
    token stamp: kept
    deal Free flan
      spend stamp
      take flan: free
    deal Show your stamp
      spend stamp
      take concha: 10% off
      earn stamp
    """

  receipt = """
    Show your stamp (3 times)   $37.80
      3 concha, 10% off
      (spends 3 stamp)
      (earns 3 stamp)
    Free flan                    $0.00
      1 flan, free
      (spends 1 stamp)
    1 flan                      $38.00

    At ordinary prices         $118.00
    You save                    $42.20
    TOTAL                       $75.80

    Card before: 1 stamp
    Card after: nothing

    Search finished: no receipt is cheaper.

    """

  with_tool(() => {
    write_file("menu", menu)
    expect run_command("menu --card stamp", input: "2 flan, 3 concha\n")
      == CommandResult { stdout: receipt }
  })
}

test "deals that pay for each other are listed in an order that can be paid" with scenarios {
  menu = """
    piece café: 10
    piece dona: 10
    token stamp: kept
    token star: kept
    deal Free coffee
      spend stamp
      take café: free
      earn star
    deal Star dona
      spend 2 star
      take dona: 20% off
      earn stamp
      earn star
    deal Dona stamp
      take dona: 10% off
      earn stamp
    """

  receipt = """
    Dona stamp (3 times)    $27.00
      3 dona, 10% off
      (earns 3 stamp)
    Free coffee (4 times)    $0.00
      4 café, free
      (spends 4 stamp)
      (earns 4 star)
    Star dona (3 times)     $24.00
      3 dona, 20% off
      (spends 6 star)
      (earns 3 stamp)
      (earns 3 star)

    At ordinary prices     $100.00
    You save                $49.00
    TOTAL                   $51.00

    Card before: 1 stamp
    Card after: 3 stamp, 1 star

    Search finished: no receipt is cheaper.

    """

  with_tool(() => {
    write_file("menu", menu)
    expect run_command("menu --card '1 stamp'", input: "4 café, 6 dona\n")
      == CommandResult { stdout: receipt }
  })
}

test "only a part whose deals must take turns has several entries for them" with scenarios {
  menu = """
    piece café: 30.00
    piece concha: 14.00
    piece atole: 26.00
    token stamp: kept
    token sun: kept
    token moon
    deal Coffee stamp
      take café
      earn stamp
    deal Sixth coffee free
      spend 5 stamp
      take café: free
    deal Morning concha
      spend sun
      take concha: 50% off
      earn moon
    deal Evening atole
      spend moon
      take atole: 50% off
      earn sun
    """

  receipt = """
    Coffee stamp (5 times)       $150.00
      5 café
      (earns 5 stamp)
    Sixth coffee free (2 times)    $0.00
      2 café, free
      (spends 10 stamp)
    Morning concha                 $7.00
      1 concha, 50% off
      (spends 1 sun)
      (earns 1 moon)
    Evening atole                 $13.00
      1 atole, 50% off
      (spends 1 moon)
      (earns 1 sun)
    Morning concha                 $7.00
      1 concha, 50% off
      (spends 1 sun)
      (earns 1 moon)
    Evening atole                 $13.00
      1 atole, 50% off
      (spends 1 moon)
      (earns 1 sun)

    At ordinary prices           $290.00
    You save                     $100.00
    TOTAL                        $190.00

    Card before: 5 stamp, 1 sun
    Card after: 1 sun

    Search finished: no receipt is cheaper.

    """

  with_tool(() => {
    write_file("menu", menu)
    expect run_command("menu --card '5 stamp, 1 sun'", input: "7 café, 2 concha, 2 atole\n")
      == CommandResult { stdout: receipt }
  })
}

test "deals that must take turns still join the uses that they can" with scenarios {
  menu = """
    piece concha: 14.00
    piece atole: 26.00
    token sun: kept
    token moon
    deal Morning concha
      spend sun
      take concha: 50% off
      earn moon
    deal Evening atole
      spend 2 moon
      take atole: 50% off
      earn 2 sun
    """

  receipt = """
    Morning concha (2 times)   $14.00
      2 concha, 50% off
      (spends 2 sun)
      (earns 2 moon)
    Evening atole              $13.00
      1 atole, 50% off
      (spends 2 moon)
      (earns 2 sun)
    Morning concha (2 times)   $14.00
      2 concha, 50% off
      (spends 2 sun)
      (earns 2 moon)
    Evening atole              $13.00
      1 atole, 50% off
      (spends 2 moon)
      (earns 2 sun)

    At ordinary prices        $108.00
    You save                   $54.00
    TOTAL                      $54.00

    Card before: 2 sun
    Card after: 2 sun

    Search finished: no receipt is cheaper.

    """

  with_tool(() => {
    write_file("menu", menu)
    expect run_command("menu --card '2 sun'", input: "4 concha, 2 atole\n")
      == CommandResult { stdout: receipt }
  })
}
