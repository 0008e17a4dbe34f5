// Checks a printed receipt as a careful customer would, against the model's account of the bakery.
// Like the model, it uses none of the program's code.
import ./model { Bakery, Rule }

// What a receipt that passed the audit says.
pub data Audit { total: Int, on_card: Int, deals_used: Int, verdict: Text }

// A line of the receipt that has an amount, and the indented lines below it.
type Block { label: Text, centavos: Int, details: List<Text> = [] }

pub fn audit(bakery: Bakery, printed: Str, has_card: Bool = false) -> Audit {
  var paragraphs = printed.split_text("\n\n").list()
  verdict = paragraphs.pop() else panic("a receipt has a last line")
  cards = if has_card { paragraphs.pop() } else { none }
  summary = paragraphs.pop() else panic("a receipt has a total")
  blocks = blocks_in(paragraphs.join("\n\n"))

  var pieces = List<Int>(), uses = List.filled(bakery.rules.size, 0)
  var held = bakery.first_tokens()
  for block in blocks {
    if block.label.strip_prefix("d")?.to_int() is some(number) {
      rule = bakery.rules[number]
      pieces.append(audit_deal(bakery, rule, block))
      uses[number] += 1
      if rule.limit is some(limit) { expect uses[number] <= limit }
      for token in 0..bakery.token_count {
        expect held[token] >= rule.spends[token]
        held[token] += rule.earns[token] - rule.spends[token]
      }
    } else {
      (count, kind) = read_pieces(block.label)
      expect block.centavos == count * bakery.prices[kind] and block.details.is_empty()
      pieces.grow_by(count, kind)
    }
  }

  expect pieces.sorted() == bakery.tray.sorted()

  total = blocks.sum(block => block.centavos)
  ordinary = bakery.ordinary_total()
  expect total <= ordinary
  var expected = List<Block>()
  if total < ordinary {
    expected.push(Block { label: "At ordinary prices", centavos: ordinary })
    expected.push(Block { label: "You save", centavos: ordinary - total })
  }

  expected.push(Block { label: "TOTAL", centavos: total })
  expect blocks_in(summary) == expected

  if has_card {
    before = card_list(bakery, bakery.first_tokens())
    expect cards == "Card before: {before}\nCard after: {card_list(bakery, held)}"
  }

  on_card = bakery.card.keys().sum(token => held[token])
  Audit { total, on_card, deals_used: uses.sum(), verdict }
}

fn card_list(bakery: Bakery, held: [Int]) -> Text {
  listed = bakery.card.keys().sorted().filter(token => held[token] > 0)
  if listed.is_empty() { return "nothing" }
  listed.map(token => "{held[token]} t{token}").join(", ")
}

// Checks that a deal is given on its terms, and returns the pieces that it lists.
fn audit_deal(bakery: Bakery, rule: Rule, block: Block) -> List<Int> {
  var pieces = List<Int>(), notes = List<Text>(), token_lines = List<Text>()
  for detail in block.details {
    if detail.starts_with("(") {
      token_lines.push(detail)
    } else {
      (counted, note) = detail.cut_text(", ")
      (count, kind) = read_pieces(counted)
      pieces.grow_by(count, kind)
      notes.grow_by(count, note else "")
    }
  }

  expect pieces.size == rule.takes.sum(line => line.count)
  var at = 0, itemized = 0
  for line in rule.takes {
    percent_off = if rule.set_price == 0 { 100 } else { line.percent_off }
    for _ in 0..line.count {
      expect line.kinds.has(pieces[at]) and notes[at] == note_for(percent_off)
      price = bakery.prices[pieces[at]]
      itemized += price - (price * percent_off).ceil_div(100)
      at += 1
    }
  }

  expect block.centavos == (rule.set_price else itemized)
  expect token_lines == lines_for("spends", rule.spends) + lines_for("earns", rule.earns)
  pieces
}

table note_for(percent_off: Int) -> Text {
  0    => ""
  100  => "free"
  else => "{percent_off}% off"
}

fn lines_for(verb: Str, counts: [Int]) -> List<Text> {
  var lines = List<Text>()
  for token, count in counts {
    if count > 0 { lines.push("({verb} {count} t{token})") }
  }

  lines
}

fn blocks_in(text: Str) -> List<Block> {
  var blocks = List<Block>()
  for line in text.lines() {
    if line.strip_prefix("  ") is some(detail) {
      blocks[blocks.size - 1].details.push(detail)
    } else {
      (label, some(amount)) = line.cut('$') else panic("a line that isn't indented has an amount")
      (pesos, some(centavos)) = amount.cut('.') else panic("an amount has centavos")
      expect centavos.size == 2
      digits = pesos.replace(",", "") + centavos
      blocks.push(Block { label: label.trim(), centavos: number_in(digits) })
    }
  }

  blocks
}

// Reads "3 p0" as a count and a kind.
fn read_pieces(text: Str) -> (Int, Int) {
  (count, some(kind)) = text.cut_text(" p") else panic("expected a count and a piece")
  expect number_in(count) > 0
  (number_in(count), number_in(kind))
}

fn number_in(digits: Str) -> Int { digits.parse_digits(10) else panic("expected a number") }
