import ./syntax { Mistake }

// Returns the line and the message of the mistake in a menu.
fn mistake_in(text: Str) -> Text {
  _ = read_menu(text) catch Mistake { line, message } { return "{line}: {message}" }
  "no mistake"
}

test "pieces have names and prices" {
  menu = read_menu("# Today\r\n\r\npiece concha: 14 # vanilla\r\n\tpiece Pan  de muerto :$28.50")
  expect menu.pieces
    == [Piece { name: "concha", price: 1400 }, Piece { name: "Pan de muerto", price: 2850 }]
}

test "a name is defined once, however it's typed" {
  expect mistake_in("piece café: 1\npiece CAFE\u{301}: 2") == "2: 'CAFE\u{301}' is already defined"
}

test "mistakes in pieces" {
  expect mistake_in("\npeice concha: 1") == "2: a line can't begin with 'peice'"
  expect mistake_in("piece concha 14") == "1: expected 'piece NAME: PRICE'"
  expect mistake_in("piece : 14") == "1: a name has to begin with a letter"
  expect mistake_in("piece 3 leches: 14") == "1: a name has to begin with a letter"
  expect mistake_in("piece a, b: 14") == "1: a name can't have a comma or a colon"
  expect mistake_in("piece a\u{1b}[0m: 14") == "1: a name can't have a control character"
  expect mistake_in("piece concha: 1.005")
    == "1: expected a price such as 14.50, from 0 to 999999999.99, but found '1.005'"
}
