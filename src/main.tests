// These tests run the real main on a simulated machine. So do those in runs/, which has a file for
// each topic.
import random
import server/scenarios { CommandResult, run_command, write_file }
import ./audit { audit }
import ./model

const menu_text = """
  piece concha: 14.00
  piece bolillo: 3.50
  piece café: 30.00
  group bread: concha, bolillo
  token stamp
  deal Coffee with any two
    take café
    take 2 bread
    price 45.00
    earn stamp
  deal Five bolillos
    spend stamp
    take 3 bolillo
    take 1 bolillo: 25% off
    take 1 bolillo: free
  """

pub fn with_tool(scene: fn()) {
  scenarios.run(main, autostart: false, files: [("menu", menu_text)], scene)
}

pub fn refused(exit_code: u8, message: Str) -> CommandResult {
  CommandResult { exit_code, stderr: "charola: {message}\n" }
}

test "a tray is priced from standard input or a file" with scenarios {
  receipt = """
    Coffee with any two   $45.00
      1 café
      2 concha
      (earns 1 stamp)
    Five bolillos         $13.12
      3 bolillo
      1 bolillo, 25% off
      1 bolillo, free
      (spends 1 stamp)
    1 concha              $14.00
    2 bolillo              $7.00

    At ordinary prices    $96.50
    You save              $17.38
    TOTAL                 $79.12

    Search finished: no receipt is cheaper.

    """

  with_tool(() => {
    tray = "café, 7 bolillo, 3 concha"
    write_file("tray", tray)
    expect run_command("menu", input: tray) == CommandResult { stdout: receipt }
    expect run_command("menu -", input: tray) == CommandResult { stdout: receipt }
    expect run_command("menu tray") == CommandResult { stdout: receipt }
  })
}

test "in three for two on a group, the dearest piece is free" with scenarios {
  menu = """
    piece concha: $14
    piece oreja: 16.5
    piece bolillo: $3.50
    group sweet: concha, oreja
    group bread: sweet, bolillo
    deal Three for two
      take 2 bread
      take bread: free
    """

  receipt = """
    Three for two       $17.50
      1 concha
      1 bolillo
      1 oreja, free

    At ordinary prices  $34.00
    You save            $16.50
    TOTAL               $17.50

    Search finished: no receipt is cheaper.

    """

  with_tool(() => {
    write_file("menu", menu)
    write_file("tray", "# order 12\r\nOREJA\r\nConcha, bolillo,\r\n")
    expect run_command("menu tray") == CommandResult { stdout: receipt }
  })
}

test "an empty tray costs nothing" with scenarios {
  with_tool(() => {
    expect run_command("menu", input: "")
      == CommandResult { stdout: "TOTAL  $0.00\n\nSearch finished: no receipt is cheaper.\n" }
  })
}

test "a drawn bakery's receipt is right as printed, in any order of entry" (seed: u64)
    with scenarios {
  var rng = random.new(seed)
  bakery = model.random_bakery(edit rng, model.long_menus)
  step_limit = rng.below(60)
  var shuffled = copy bakery
  rng.shuffle(edit shuffled.tray)

  with_tool(() => {
    write_file("drawn", bakery.menu_text())
    run = run_command("drawn --steps {step_limit}", input: bakery.tray_text())
    expect run.exit_code == 0 and run.stderr == ""
    expect run_command("drawn --steps {step_limit}", input: shuffled.tray_text()) == run

    receipt = audit(bakery, run.stdout)
    if receipt.verdict.starts_with("Search finished") {
      expect receipt.verdict == "Search finished: no receipt is cheaper.\n"
      expect receipt.total == bakery.cheapest_total()
    } else {
      steps = if step_limit == 1 { "1 step" } else { "{step_limit} steps" }
      expect receipt.verdict == "Search not finished after {steps}: a cheaper receipt may exist.\n"
    }
  })
}

test "a mistake exits with 1, says where it is, and prints no receipt" with scenarios {
  with_tool(() => {
    write_file("bad", "piece concha: 14\nconcha")
    write_file("latin", [u8(0xe9)])
    expect run_command("bad") == refused(1, "bad, line 2: a line can't begin with 'concha'")
    expect run_command("menu", input: "dona")
      == refused(1, "standard input, line 1: 'dona' isn't a piece on the menu")
    expect run_command("menu latin") == refused(1, "latin isn't UTF-8 text")
  })
}

test "a missing file or a wrong command line exits with 2" with scenarios {
  with_tool(() => {
    expect run_command("gone") == refused(2, "\"gone\": no such file or folder")
    expect run_command("menu gone") == refused(2, "\"gone\": no such file or folder")
    expect run_command("").exit_code == 2
    expect run_command("menu --steps -1").exit_code == 2
  })
}

test "a step limit that isn't a number is refused, even if another follows it" with scenarios {
  with_tool(() => {
    run = run_command("menu --steps many --steps 100", input: "concha\n")
    expect run.exit_code == 2 and run.stdout == "" and run.stderr.contains("steps")
  })
}
