// Checks a printed receipt as a careful customer would, against the model's account of the bakery.
// Like the model, it uses none of the program's code.
import ./model { Bakery, Rule }

// What a receipt that passed the audit says.
pub data Audit { total: Int, on_card: Int, entries: List<Used>, verdict: Text }

// An entry for the rule with this number.
pub data Used { number: Int, times: Int }

// A line of the receipt that has an amount, and the indented lines below it.
type Block { label: Text, centavos: Int, details: List<Text> = [] }

pub fn audit(bakery: Bakery, printed: Str, has_card: Bool = false) -> Audit {
  var paragraphs = printed.split_text("\n\n").list()
  verdict = paragraphs.pop() else panic("a receipt has a last line")
  cards = if has_card { paragraphs.pop() } else { none }
  summary = paragraphs.pop() else panic("a receipt has a total")
  blocks = blocks_in(paragraphs.join("\n\n"))

  var pieces = List<Int>(), uses = List.filled(bakery.rules.size, 0)
  var held = bakery.first_tokens(), entries = List<Used>()
  var extra = List.filled(bakery.rules.size, 0)
  for block in blocks {
    if read_title(block.label) is some(Used { number, times }) {
      rule = bakery.rules[number]
      taken = audit_deal(bakery, rule, times, block)
      extra[number] += block.centavos - taken.sum(kind => bakery.prices[kind])
      pieces.append(taken)
      entries.push(Used { number, times })
      uses[number] += times
      if rule.limit is some(limit) { expect uses[number] <= limit }
      held = after_paying(rule, times, held) else panic("a token is spent before it's held")
    } else {
      (count, kind) = read_pieces(block.label)
      expect block.centavos == count * bakery.prices[kind] and block.details.is_empty()
      pieces.grow_by(count, kind)
    }
  }

  expect pieces.sorted() == bakery.tray.sorted()

  // A deal only costs more than its pieces if another one spends a token that it earns.
  for number, rule in bakery.rules {
    others = entries.filter(entry => entry.number != number)
    expect extra[number] <= 0 or others.any(other => feeds(rule, bakery.rules[other.number]))
  }

  // A deal only has several entries if its part can't be listed with one for each deal.
  parts = bakery.parts()
  expect entries == parts.flat_map(part => entries_in(part, entries))
  for part in parts {
    own = entries_in(part, entries)
    if whole_entries(bakery, own) is some(whole) { expect own == whole }
  }

  for at in 1..entries.size { expect entries[at - 1].number != entries[at].number }
  for number, rule in bakery.rules {
    if rule.spends.sum() == 0 { expect entries.count(entry => entry.number == number) <= 1 }
  }

  total = blocks.sum(block => block.centavos)
  ordinary = bakery.ordinary_total()
  expect total <= ordinary
  var expected = List<Block>()
  if total < ordinary {
    expected.push(Block { label: "At ordinary prices", centavos: ordinary })
    expected.push(Block { label: "You save", centavos: ordinary - total })
  }

  expected.push(Block { label: "TOTAL", centavos: total })
  expect blocks_in(summary) == expected

  if has_card {
    before = card_list(bakery, bakery.first_tokens())
    expect cards == "Card before: {before}\nCard after: {card_list(bakery, held)}"
  }

  on_card = bakery.card.keys().sum(token => held[token])
  Audit { total, on_card, entries, verdict }
}

// One entry for each rule, in the order of their first uses.
pub fn together(entries: [Used]) -> List<Used> {
  var numbers = List<Int>()
  for entry in entries { numbers.push_unique(entry.number) }
  numbers.map(number => Used {
    number,
    times: entries.filter(entry => entry.number == number).sum(entry => entry.times),
  })
}

fn feeds(rule: Rule, other: Rule) -> Bool {
  for token, count in rule.earns {
    if count > 0 and other.spends[token] > 0 { return true }
  }

  false
}

pub fn entries_in(part: [Int], entries: [Used]) -> List<Used> {
  entries.filter(entry => part.has(entry.number))
}

// One entry for each of a part's rules. The next is the one with the earliest first use, among
// those that can be paid. This is none if some are left, and none of them can be.
pub fn whole_entries(bakery: Bakery, uses: [Used]) -> List<Used>? {
  var left = together(uses), listed = List<Used>(), held = bakery.first_tokens()
  while not left.is_empty() {
    at = try left.find_where(entry => {
      after_paying(bakery.rules[entry.number], entry.times, held) is not none
    })

    next = left.remove(at)
    held = try after_paying(bakery.rules[next.number], next.times, held)
    listed.push(next)
  }

  listed
}

// Pays for one use at a time, and gives none if a token is missing.
fn after_paying(rule: Rule, times: Int, before: [Int]) -> List<Int>? {
  var held = copy before
  for _ in 0..times {
    for token in 0..held.size {
      if held[token] < rule.spends[token] { return none }
      held[token] += rule.earns[token] - rule.spends[token]
    }
  }

  held
}

fn card_list(bakery: Bakery, held: [Int]) -> Text {
  listed = bakery.card.keys().sorted().filter(token => held[token] > 0)
  if listed.is_empty() { return "nothing" }
  listed.map(token => "{held[token]} t{token}").join(", ")
}

// Checks that a deal is given on its terms, and returns the pieces that it lists.
fn audit_deal(bakery: Bakery, rule: Rule, times: Int, block: Block) -> List<Int> {
  var pieces = List<Int>(), notes = List<Text>(), token_lines = List<Text>()
  var rows = List<(Int, Int)>()
  for detail in block.details {
    if detail.starts_with("(") {
      token_lines.push(detail)
    } else {
      (counted, note) = detail.cut_text(", ")
      (count, kind) = read_pieces(counted)
      rows.push((count, kind))
      pieces.grow_by(count, kind)
      notes.grow_by(count, note else "")
    }
  }

  expect pieces.size == times * rule.takes.sum(line => line.count)
  var at = 0, itemized = 0, expected_rows = List<(Int, Int)>()
  for line in rule.takes {
    percent_off = if rule.set_price == 0 { 100 } else { line.percent_off }

    // Each `take` line has one row for each of its kinds, in the menu's order.
    taken = pieces[at..at + times * line.count]
    for kind in 0..bakery.prices.size {
      if taken.has(kind) {
        expected_rows.push((taken.count(piece => piece == kind), kind))
      }
    }

    for _ in taken {
      expect line.kinds.has(pieces[at]) and notes[at] == note_for(percent_off)
      price = bakery.prices[pieces[at]]
      itemized += price - (price * percent_off).ceil_div(100)
      at += 1
    }
  }

  expect rows == expected_rows
  expect block.centavos == (rule.set_price.map(price => times * price) else itemized)
  expect token_lines
    == lines_for("spends", times, rule.spends) + lines_for("earns", times, rule.earns)
  pieces
}

table note_for(percent_off: Int) -> Text {
  0    => ""
  100  => "free"
  else => "{percent_off}% off"
}

fn lines_for(verb: Str, times: Int, counts: [Int]) -> List<Text> {
  var lines = List<Text>()
  for token, count in counts {
    if count > 0 { lines.push("({verb} {times * count} t{token})") }
  }

  lines
}

fn blocks_in(text: Str) -> List<Block> {
  var blocks = List<Block>()
  for line in text.lines() {
    if line.strip_prefix("  ") is some(detail) {
      blocks[blocks.size - 1].details.push(detail)
    } else {
      (label, some(amount)) = line.cut('$') else panic("a line that isn't indented has an amount")
      (pesos, some(centavos)) = amount.cut('.') else panic("an amount has centavos")
      expect centavos.size == 2
      digits = pesos.replace(",", "") + centavos
      blocks.push(Block { label: label.trim(), centavos: number_in(digits) })
    }
  }

  blocks
}

// Reads "d4" or "d4 (3 times)", and gives none for pieces that are charged alone.
fn read_title(label: Str) -> Used? {
  (number, rest) = (try label.strip_prefix("d")).cut_text(" (")
  note = rest else return Used { number: number_in(number), times: 1 }
  times = number_in(note.strip_suffix(" times)") else panic("expected a count of uses"))
  expect times > 1
  Used { number: number_in(number), times }
}

// Reads "3 p0" as a count and a kind.
fn read_pieces(text: Str) -> (Int, Int) {
  (count, some(kind)) = text.cut_text(" p") else panic("expected a count and a piece")
  expect number_in(count) > 0
  (number_in(count), number_in(kind))
}

fn number_in(digits: Str) -> Int { digits.parse_digits(10) else panic("expected a number") }
