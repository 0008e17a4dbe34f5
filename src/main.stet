// charola MENU [TRAY] [--card TOKENS] [--steps N]
//
// This is the only module that reads or prints anything.
import cli
import io
import system
import ./card { Card, no_card, read_card }
import ./language
import ./menu { Menu }
import ./pricing
import ./printing
import ./syntax { Mistake }
import ./tray { read_tray }

// Prices a tray of bread by a bakery's deals, and prints the cheapest receipt that it finds.
data Options {
  menu: cli.File,          // the bakery's pieces and deals
  tray: cli.FileOrDash?,   // pieces, as in "3 concha, bolillo" (standard input if it's left out)
  card: Text?,             // what the customer brought, as in "3 stamp, member" ("" for a new card)
  steps: List<StepLimit>,  // stop searching after N steps (1000000 by default)
}

type StepLimit = Int where it >= 0, "can't be negative"

Options is cli.Cli {
  menu as "MENU", tray as "TRAY", card as "--card TOKENS", steps as "--steps N"
}

fn Options.step_limit(self) -> StepLimit { @steps.last() else 1_000_000 }

// The ways that a run can fail. Each one holds the message for the user.
type Failure = mistake(Text) | read_failed(Text) | write_failed(Text)

fn mistake_in(source: Str, mistake: Mistake) -> Failure {
  :mistake("{source}, line {mistake.line}: {mistake.message}")
}

fn read_text(path: Path?, source: Str) -> Text {
  bytes = io.reader_or_stdin(path).read_all() catch e { fail Failure.read_failed("{e}") }
  bytes.into_text() else fail Failure.mistake("{source} isn't UTF-8 text")
}

fn card_in(options: Options, menu: Menu) -> Card {
  claim if succeeds {
    if options.card is some(given) {
      read_card(menu, given) returns card and identical(result, card)
    } else {
      identical(result, no_card)
    }
  }

  text = options.card else return no_card
  read_card(menu, text) catch e { fail Failure.mistake("the card: {e.message}") }
}

fn run(options: Options) {
  // What's printed is the quote for the menu, the card and the tray that were read, and nothing
  // else.
  claim if succeeds {
    last language.read_menu returned menu
      and last read_tray(used_menu, _) returned tray
      and identical(used_menu, menu)
      and card_in(options, menu) returns card
      and io.printed()
        == printing.receipt_text(
          menu,
          pricing.quote(menu, tray.with_card(card), options.step_limit()),
          card,
          shows_card: options.card is not none,
        ).bytes
  }

  menu_source = options.menu.text()
  menu_text = read_text(options.menu.path(), menu_source)
  menu = language.read_menu(menu_text) catch e { fail mistake_in(menu_source, e) }
  card = card_in(options, menu)

  tray_file = options.tray?.file()
  tray_source = tray_file?.text() else "standard input"
  tray_text = read_text(tray_file?.path(), tray_source)
  tray = read_tray(menu, tray_text) catch e { fail mistake_in(tray_source, e) }

  quote = pricing.quote(menu, tray.with_card(card), options.step_limit())
  text = printing.receipt_text(menu, quote, card, shows_card: options.card is not none)
  io.with_stdout(add => add(text)) catch e {
    fail Failure.write_failed("the receipt is incomplete: {e.text()}")
  }
}

fn report_error(exit_code: u8, message: Str) -> u8 {
  io.report(exit_code, "charola: {system.unquoted_line(message)}")
}

fn main() -> u8 {
  // Otherwise a second card would replace the first. Only an option that's a List may be repeated.
  options = cli.read<Options>("charola", reject_repeats: true) catch e { return cli.report(e) }
  run(options) catch failure {
    return match failure {
      :mistake(message) => report_error(1, message)
      :read_failed(message) => report_error(2, message)
      :write_failed(message) => report_error(3, message)
    }
  }

  0
}
