// Reads the owner's menu file. README.md describes the language.
import ./menu { Count, Deal, Kind, Menu, Percent, Piece, Slot, Token, TokenType }
import ./money { Price }
import ./syntax { Mistake, Problem, problem }

// A deal whose lines are still being read.
type Draft { line: Int, deal: Deal, has_set_price: Bool = false }

// A piece's name stands for a group of one.
type Meaning = kinds(List<Kind>) | token(Token)

type Reader {
  pieces: List<Piece> = [],
  tokens: List<TokenType> = [],
  names: Map<Text, Meaning> = Map(),
  drafts: List<Draft> = [],
  is_in_deal: Bool = false,
}

pub fn read_menu(text: Str) -> Menu {
  var reader = Reader {}
  for line in syntax.lines_in(text) {
    reader.read_line(line) catch e { fail Mistake { line: line.number, message: e.message } }
  }

  var deals = List<Deal>()
  for draft in reader.drafts {
    deals.push(draft.finish() catch e { fail Mistake { line: draft.line, message: e.message } })
  }

  Menu { pieces: reader.pieces, tokens: reader.tokens, deals }
}

fn Reader.read_line(edit self, line: syntax.SourceLine) {
  (keyword, after) = line.content.cut(' ')
  rest = after else ""
  match keyword {
    "piece" => @add_piece(rest)
    "group" => {
      line.check_comment("a member")
      @add_group(rest)
    }
    "token" => @add_token(rest)
    "deal" => @begin_deal(rest, line.number)
    "take" => @add_slot(rest)
    "price" => @set_price(rest)
    "limit" => @set_limit(rest)
    "spend" => @add_spending(rest)
    "earn" => @add_earning(rest)
    else => fail problem("a line can't begin with '{keyword}'")
  }
}

fn Reader.add_piece(edit self, text: Str) {
  (before, some(after)) = text.cut(':') else fail problem("expected 'piece NAME: PRICE'")
  name = before.trim()
  @define(name, :kinds([@pieces.size]))
  @pieces.push(Piece { name, price: read_price(after.trim()) })
}

fn Reader.add_group(edit self, text: Str) {
  (name, some(members)) = text.cut(':') else fail problem("expected 'group NAME: PIECE, PIECE'")
  var kinds = List<Kind>()
  for member in members.split(',') { kinds.append(@kinds_named(member.trim())) }
  kinds.sort()
  kinds.dedup()
  @define(name.trim(), :kinds(kinds))
}

fn Reader.add_token(edit self, text: Str) {
  (before, after) = text.cut(':')
  name = before.trim()
  @define(name, :token(@tokens.size))
  if after is some(word) and word.trim() != "kept" {
    fail problem("expected 'kept' after the colon, but found '{word.trim()}'")
  }

  @tokens.push(TokenType { name, is_kept: after is not none })
}

// A definition also ends the deal above it.
fn Reader.define(edit self, name: Str, take meaning: Meaning) {
  syntax.check_name(name)
  key = syntax.name_key(name)
  if @names.has(key) { fail problem("'{name}' is already defined") }
  @names[key] = meaning
  @is_in_deal = false
}

fn Reader.kinds_named(self, name: Str) -> List<Kind> {
  if name.is_empty() { fail problem("expected the name of a piece or a group") }
  if @names.get(syntax.name_key(name)) is some(:kinds(kinds)) { return kinds }
  fail problem("'{name}' isn't a piece or a group above")
}

fn Reader.begin_deal(edit self, name: Str, line: Int) {
  if name.is_empty() { fail problem("expected 'deal NAME'") }
  syntax.check_printable(name)
  @drafts.push(Draft { line, deal: Deal { name, slots: [], price: 0 } })
  @is_in_deal = true
}

fn Reader.draft_for(self, keyword: Str) -> edit Draft fails Problem {
  if not @is_in_deal { fail problem("'{keyword}' only belongs in a deal") }
  @drafts[@drafts.size - 1]
}

fn Reader.add_slot(edit self, text: Str) {
  (pieces, discount) = text.cut(':')
  if pieces.is_empty() { fail problem("expected 'take COUNT NAME'") }
  (count, name) = syntax.read_counted(pieces.trim())
  kinds = @kinds_named(name)
  percent_off = if discount is some(words) { read_discount(words.trim()) } else { 0 }
  @draft_for("take").deal.slots.push(Slot { count, kinds, percent_off })
}

fn Reader.set_price(edit self, text: Str) {
  edit draft = @draft_for("price")
  if draft.has_set_price { fail problem("this deal already has a price") }
  draft.deal.price = read_price(text)
  draft.has_set_price = true
}

fn Reader.set_limit(edit self, text: Str) {
  edit draft = @draft_for("limit")
  if draft.deal.limit is not none { fail problem("this deal already has a limit") }
  draft.deal.limit = syntax.read_count(text)
}

fn Reader.add_spending(edit self, text: Str) {
  (token, count) = @read_tokens(text)
  edit spends = @draft_for("spend").deal.spends
  if spends.has(token) { fail problem("this deal already spends that token") }
  spends[token] = count
}

fn Reader.add_earning(edit self, text: Str) {
  (token, count) = @read_tokens(text)
  edit earns = @draft_for("earn").deal.earns
  if earns.has(token) { fail problem("this deal already earns that token") }
  earns[token] = count
}

fn Reader.read_tokens(self, text: Str) -> (Token, Count) {
  if text.is_empty() { fail problem("expected the name of a token") }
  (count, name) = syntax.read_counted(text)
  if @names.get(syntax.name_key(name)) is some(:token(token)) { return (token, count) }
  fail problem("'{name}' isn't a token above")
}

fn Draft.finish(self) -> Deal {
  // This is why a deal can't be used forever.
  if @deal.slots.is_empty() { fail problem("a deal has to take at least one piece") }

  has_discount = @deal.slots.any(slot => slot.percent_off > 0)
  if @has_set_price {
    if has_discount {
      fail problem("a deal can't have both a set price and a discount")
    }

    return Deal { ..@deal, slots: @deal.slots.map(slot => Slot { ..slot, percent_off: 100 }) }
  }

  if not has_discount and @deal.earns.is_empty() { fail problem("this deal offers nothing") }
  @deal
}

fn read_price(text: Str) -> Price {
  money.read_price(text)
    else fail problem("expected a price such as 14.50, from 0 to 999999999.99, but found '{text}'")
}

fn read_discount(text: Str) -> Percent {
  if text == "free" { return 100 }
  if text.strip_suffix("% off")?.parse_digits(10) is some(percent) and 1 <= percent <= 100 {
    return Percent(percent)
  }

  fail problem("expected 'free', or from '1% off' to '100% off', but found '{text}'")
}
