// What a menu file and a tray have in common: lines, comments, names, counts and mistakes.
import unicode
import ./menu { Count, max_count }

// What's wrong with one line.
pub data Problem { message: Text }

pub data Mistake { line: Int, message: Text }

pub fn problem(take message: Text) -> Problem { Problem { message } }

// A line that says something, and the comment after that, if any. The first line is number 1.
pub data SourceLine { number: Int, content: Text, comment: Text }

// What ends a line besides LF. CR LF comes before CR, so that it counts as one break.
const other_line_breaks: List<Text> = [
  "\r\n",
  "\r",
  "\u{b}",
  "\u{c}",
  "\u{85}",
  "\u{2028}",
  "\u{2029}",
]

// `Str.lines` only knows LF and CR LF, so by itself it would let a comment run past the others.
pub fn lines_in(text: Str) -> List<SourceLine> {
  var plain: Text = text
  for line_break in other_line_breaks { plain = plain.replace(line_break, "\n") }

  var lines = List<SourceLine>()
  for index, line in plain.lines() {
    (content, comment) = cut_at_comment(line)
    if not content.is_empty() {
      lines.push(SourceLine { number: index + 1, content, comment })
    }
  }

  lines
}

// A line's content and its comment, with single spaces. After its first word, # only begins a
// comment if it stands alone, so "Combo #1" is a name.
fn cut_at_comment(line: Str) -> (Text, Text) {
  words = unicode.words(line)
  is_all_comment = words.first() is some(first) and first.starts_with("#")
  at = if is_all_comment { 0 } else { words.find("#") else words.size }
  (words[..at].join(" "), words[at..].join(" "))
}

// On a line that has a list, what follows a comma may or may not have been meant as comment.
pub fn SourceLine.check_comment(self, listed: Str) {
  if @comment.has(',') {
    fail problem("a comment with a comma needs a line to itself, since it could hide {listed}")
  }
}

// Reads "3 concha", or "concha" for just one.
pub fn read_counted(text: Str) -> (Count, Str) {
  if begins_with_letter(text) { return (1, text) }
  (first, rest) = text.cut(' ')
  count = read_count(first)
  name = rest else fail problem("expected a name after '{first}'")
  (count, name)
}

pub fn read_count(text: Str) -> Count {
  if text.parse_digits(10) is some(number) and Count.of(number) is some(count) { return count }
  fail problem("expected a count from 1 to {max_count.with_commas()}, but found '{text}'")
}

// Names are the same if they differ only in case, or in how an accent was typed.
pub fn name_key(name: Str) -> Text { unicode.name_key(name) }

// A name begins with a letter, so that it can't be mistaken for a count.
pub fn check_name(name: Str) {
  if not begins_with_letter(name) { fail problem("a name has to begin with a letter") }
  if name.has(',') or name.has(':') { fail problem("a name can't have a comma or a colon") }

  // The # would be part of the name before a comma, but begin a comment at the end of a line.
  if name.ends_with(" #") { fail problem("a name can't end with a # that stands alone") }
  check_printable(name)
}

pub fn check_printable(name: Str) {
  if name.chars.any(char => char.is_unsafe_to_print()) {
    fail problem("a name can't have a control character")
  }
}

fn begins_with_letter(text: Str) -> Bool {
  text.chars.first() is some(char) and unicode.is_letter(char)
}
