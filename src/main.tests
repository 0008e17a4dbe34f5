// These tests run the real main on a simulated machine.
import server/scenarios { CommandResult, run_command, write_file }

const menu_text = """
  piece concha: 14.00
  piece bolillo: 3.50
  piece café: 30.00
  """

fn with_tool(scene: fn()) {
  scenarios.run(main, autostart: false, files: [("menu", menu_text)], scene)
}

fn refused(exit_code: u8, message: Str) -> CommandResult {
  CommandResult { exit_code, stderr: "charola: {message}\n" }
}

test "a tray is priced from standard input or a file" with scenarios {
  receipt = """
    1 concha   $14.00
    3 bolillo  $10.50
    1 café     $30.00

    TOTAL      $54.50

    """

  with_tool(() => {
    tray = "café, 3 bolillo, concha"
    write_file("tray", tray)
    expect run_command("menu", input: tray) == CommandResult { stdout: receipt }
    expect run_command("menu -", input: tray) == CommandResult { stdout: receipt }
    expect run_command("menu tray") == CommandResult { stdout: receipt }
  })
}

test "an empty tray costs nothing" with scenarios {
  with_tool(() => {
    expect run_command("menu", input: "") == CommandResult { stdout: "TOTAL  $0.00\n" }
  })
}

test "a mistake exits with 1, says where it is, and prints no receipt" with scenarios {
  with_tool(() => {
    write_file("bad", "piece concha: 14\nconcha")
    write_file("latin", [u8(0xe9)])
    expect run_command("bad") == refused(1, "bad, line 2: a line can't begin with 'concha'")
    expect run_command("menu", input: "dona")
      == refused(1, "standard input, line 1: 'dona' isn't a piece on the menu")
    expect run_command("menu latin") == refused(1, "latin isn't UTF-8 text")
  })
}

test "a missing file or a wrong command line exits with 2" with scenarios {
  with_tool(() => {
    expect run_command("gone") == refused(2, "\"gone\": no such file or folder")
    expect run_command("menu gone") == refused(2, "\"gone\": no such file or folder")
    expect run_command("").exit_code == 2
  })
}
