// Whole runs with comments in the menu or on the tray.
import server/scenarios { CommandResult, run_command, write_file }
import ../main { refused, with_tool }

const commented_menu = """
  piece concha: 14.00 # vanilla, or chocolate
  piece dona: 13.50
  piece pan: 5.00
  piece pan #2: 8.00
  piece café: 30.00
  """

test "a comment may have commas on a piece's line, or on a line of its own" with scenarios {
  tray = "  # order 12, for Friday\n2 concha, 3 dona # no sugar\npan #2, café\n"
  receipt = """
    2 concha   $28.00
    3 dona     $40.50
    1 pan #2    $8.00
    1 café     $30.00

    TOTAL     $106.50

    Search finished: no receipt is cheaper.

    """

  with_tool(() => {
    write_file("menu", commented_menu)
    expect run_command("menu", input: tray) == CommandResult { stdout: receipt }
  })
}

test "a comment doesn't hide the rest of a tray whose lines end in CR" with scenarios {
  receipt = """
    2 concha   $28.00
    1 bolillo   $3.50

    TOTAL      $31.50

    Search finished: no receipt is cheaper.

    """

  with_tool(() => {
    expect run_command("menu", input: "# order 12\r2 concha\rbolillo\r")
      == CommandResult { stdout: receipt }
  })
}

test "a comment after an item is refused if it has a comma" with scenarios {
  message = "a comment with a comma needs a line to itself, since it could hide an entry"
  with_tool(() => {
    write_file("menu", commented_menu)
    expect run_command("menu", input: "2 concha # vanilla, 3 dona\n")
      == refused(1, "standard input, line 1: {message}")
    expect run_command("menu", input: "dona\npan # 2, café\n")
      == refused(1, "standard input, line 2: {message}")
  })
}

test "a comment on a group's line is refused if it has a comma" with scenarios {
  menu = """
    # Rolls, by the ten
    piece bolillo: 3.50 # white, crusty
    piece telera: 4.00
    group plain roll: bolillo # white, telera

    deal Ten plain rolls
      take 10 plain roll # any mix, any day
      price 30.00
    """

  receipt = """
    Ten plain rolls     $30.00
      10 telera

    At ordinary prices  $40.00
    You save            $10.00
    TOTAL               $30.00

    Search finished: no receipt is cheaper.

    """

  message = "a comment with a comma needs a line to itself, since it could hide a member"
  with_tool(() => {
    write_file("menu", menu)
    expect run_command("menu", input: "10 telera\n") == refused(1, "menu, line 4: {message}")
    write_file("menu", menu.replace("bolillo # white, telera", "bolillo, telera # both white"))
    expect run_command("menu --steps 0 --steps 100", input: "10 telera\n")
      == CommandResult { stdout: receipt }
  })
}

test "a mistake above a comment with a comma is the one that's reported" with scenarios {
  with_tool(() => {
    write_file("menu", "piece concha: 14.00\n")
    expect run_command("menu", input: "concha\n2 flan\nconcha # vanilla, 3 concha\n")
      == refused(1, "standard input, line 2: 'flan' isn't a piece on the menu")
  })
}
