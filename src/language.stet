// Reads the owner's menu file. README.md describes the language.
import ./menu { Kind, Menu, Piece }
import ./money { Price }
import ./syntax { problem }

type Reader { menu: Menu = Menu {}, names: Map<Text, Kind> = Map() }

pub fn read_menu(text: Str) -> Menu {
  var reader = Reader {}
  syntax.each_line(text, (line, _) => reader.read_line(line))
  reader.menu
}

fn Reader.read_line(edit self, line: Str) {
  (keyword, after) = line.cut(' ')
  rest = after else ""
  match keyword {
    "piece" => @add_piece(rest)
    else => fail problem("a line can't begin with '{keyword}'")
  }
}

fn Reader.add_piece(edit self, text: Str) {
  (before, some(after)) = text.cut(':') else fail problem("expected 'piece NAME: PRICE'")
  name = before.trim()
  @define(name, @menu.pieces.size)
  @menu.pieces.push(Piece { name, price: read_price(after.trim()) })
}

fn Reader.define(edit self, name: Str, kind: Kind) {
  syntax.check_name(name)
  key = syntax.name_key(name)
  if @names.has(key) { fail problem("'{name}' is already defined") }
  @names[key] = kind
}

fn read_price(text: Str) -> Price {
  money.read_price(text)
    else fail problem("expected a price such as 14.50, from 0 to 999999999.99, but found '{text}'")
}
