// What parts the columns of a line. There are three cuts, which differ on purpose:
// - `fields` cuts a line where a guess at a path has to stop.
// - A gap is a weaker sign, since a name may have one, as in "Smith,John.doc". Guesses stop at
//   gaps too, but a name that's alone on its line can cross one.
// - `words` cuts what's left around a name, to find its size. No name is at stake there, so even
//   one space will do.
import unicode
import ./numbers
import ./references

const field_marks = ascii_set("\"<>|*?\t:=")
const word_marks = ascii_set(" \t|;=\"")

fn parts_thousands(before: Str, after: Str) -> Bool {
  before.bytes is [.., '0'..='9']
    and (after.bytes.find_where(byte => not byte.is_digit()) else after.size) == 3
}

// Curly quotes are quotes, the lines that TREE draws part columns, and a hard space is a space
// unless it's inside a number.
pub fn with_plain_marks(line: Str) -> Text {
  if line.is_ascii() { return line }
  var plain = ""
  for (at, c) in unicode.char_indices(line) {
    plain.push_char(match c {
      '“' | '”' => '"'
      '\u{a0}' if not parts_thousands(plain, line[at + c.utf8_size()..]) => ' '
      '\u{2500}'..='\u{259f}' | '•' => '|'
      else => c
    })
  }

  plain
}

// Whether a gap begins at `at`. That's two spaces, or a comma or a semicolon with no space after it
// and no number around it.
pub fn is_gap(text: Str, at: Size) -> Bool {
  match text[at] {
    ' ' => text.get(at + 1) == ' '
    ',' | ';' => text.get(at + 1) != ' ' and not numbers.is_between_digits(text, at)
    else => false
  }
}

pub fn split_at_gaps(text: Str) -> List<Str> {
  var found = List<Str>(), start = 0
  for at in 0..text.size {
    if is_gap(text, at) {
      found.push(text[start..at].trim())
      start = at + 1
    }
  }

  found.push(text[start..].trim())
  found
}

// Whether a path has a wider gap than a name would, or two gaps in one name.
pub fn has_too_many_gaps(path: Str) -> Bool {
  path.contains("   ")
    or path.split_in(references.slashes).any(name => split_at_gaps(name).size > 2)
}

pub fn has_field_mark(text: Str) -> Bool { text.find_in(field_marks) is not none }

// A stretch of the line with nothing in it that ends a path.
pub data Field { start: Size, end: Size, is_quoted: Bool }

// A colon may be a drive's, a URL's or a time's, and quotes keep a path's spaces and = in it.
fn ends_field(line: Str, at: Size, is_quoted: Bool) -> Bool {
  match line[at] {
    ':' => line.get(at + 1) is not some('\\' | '/') and not numbers.is_between_digits(line, at)
    '=' => not is_quoted
    ' ' => not is_quoted and is_gap(line, at)
    else => field_marks.has(line[at])
  }
}

pub fn fields(line: Str) -> List<Field> {
  last_quote = line.find_last('"') else 0
  var found = List<Field>(), start = 0, is_quoted = false
  for at in 0..=line.size {
    if at < line.size and not ends_field(line, at, is_quoted) { continue }
    text = line[start..at].trim_start()
    if not text.is_empty() {
      found.push(Field {
        start: at - text.size,
        end: at - text.size + text.trim_end().size,
        is_quoted,
      })
    }

    if line.get(at) == '"' { is_quoted = not is_quoted and at < last_quote }
    start = at + 1
  }

  found
}

// A comma parts words too, unless it's inside a size.
pub fn words(text: Str) -> List<Str> {
  var found = List<Str>()
  for word in text.split_in(word_marks) {
    if numbers.parse_size(word.trim_prefix("(")) is not none {
      found.push(word.trim_prefix("("))
    } else {
      for part in word.split(',') {
        if not part.is_empty() { found.push(part) }
      }
    }
  }

  found
}
