// The references in a line of no known format, with a size if the line seems to give one.
import html
import unicode
import ./file_types
import ./listings
import ./references { Escaping, Lead, Reference, SizeClue }
import ./short_names
import ./spans { Span }

const column_marks = ascii_set(" \t|;=\"")

// Splits text into words and columns. A comma parts columns unless it's inside a number.
fn tokens(text: Str) -> List<Str> {
  var found = List<Str>()
  for word in text.split_in(column_marks) {
    if listings.parse_size(word.trim_prefix("(")) is not none {
      found.push(word.trim_prefix("("))
    } else {
      for part in word.split(',') {
        if not part.is_empty() { found.push(part) }
      }
    }
  }

  found
}

// What the rest of a line says about the size of the one file that it names.
fn size_clue(before: Str, after: Str) -> SizeClue {
  following = tokens(after)
  all = tokens(before) + following
  for at in 1..all.size {
    if all[at].lower_ascii().starts_with("byte")
        and listings.parse_size(all[at - 1]) is some(size) {
      return :stated(size)
    }
  }

  // Setup files put disk numbers and flags after a name.
  is_setting = before.has('=') or after.has('=') or after.contains(",,")
  columns = following.filter(token => not listings.is_date(token) and not listings.is_time(token))
  if not is_setting and columns is [only] and listings.parse_size(only) is some(size) {
    return :stated(size)
  }

  if all.filter_map(listings.parse_size).max() is some(size) and size > 0 {
    :possible(size)
  } else {
    :unknown
  }
}

// Whatever byte follows a string in a binary file can look like one more letter of its extension.
fn may_have_stray_letters(name: Str) -> Bool {
  name.cut_last('.') is (_, some(extension))
    and extension.size > 3
    and file_types.of_extension(extension) is none
}

// Decodes &eacute; and &#233;. Unlike a browser it wants the semicolon, since the text may not be a
// web page at all.
fn without_entities(line: Str) -> Text {
  pieces = line.split('&').list()
  var plain = Text(pieces[0])
  for piece in pieces[1..] {
    if piece.cut(';') is (name, some(rest))
        and (name.starts_with("#") or html.entity(name) is not none) {
      plain.add("{html.unescape("&{name};")}{rest}")
    } else {
      plain.add("&{piece}")
    }
  }

  plain
}

const attribute_marks = ascii_set(" =\"'")

// A path is a URL if it's the target of a link or a picture.
fn escaping_after(before: Str) -> Escaping {
  end = before.bytes.find_last_where(byte => not attribute_marks.has(byte)) else return :unknown
  attribute = before.bytes[..end + 1]
  is_link = ["href", "src"].any(name => attribute.last_items(name.size).equals_no_case_ascii(name))
  if is_link and before.bytes[end + 1..].has('=') { :url } else { :unknown }
}

fn parts_thousands(before: Str, after: Str) -> Bool {
  before.bytes is [.., '0'..='9']
    and (after.bytes.find_where(byte => not byte.is_digit()) else after.size) == 3
}

// Curly quotes are quotes, the lines that TREE draws part columns, and a hard space is a space
// unless it's inside a number.
fn with_plain_marks(line: Str) -> Text {
  if line.is_ascii() { return line }
  var plain = ""
  for (at, c) in unicode.char_indices(line) {
    plain.push_char(match c {
      '“' | '”' => '"'
      '\u{a0}' if not parts_thousands(plain, line[at + c.utf8_size()..]) => ' '
      '\u{2500}'..='\u{259f}' | '•' => '|'
      else => c
    })
  }

  plain
}

// The spans that a size on the line would be about. With two files on a line, there's no telling
// whose size a number is. But a clipped name in front of a name isn't another file, unless there
// are words between them.
fn sized_paths(line: Str, paths: [Span]) -> List<Span> {
  if paths.is_empty() { return [] }
  guesses = paths.filter(path => path.end == paths[paths.size - 1].end)
  if guesses.size == paths.size { return guesses }
  first = paths[paths.count(path => path.end == paths[0].end) - 1]
  if not short_names.starts_with_clipped(line[first.start..]) { return [] }
  rest = short_names.skip_clipped(line[first.start..])
  first_letter = rest.bytes.find_where(byte => byte.is_letter()) else rest.size
  guesses.filter(path => path.start <= line.size - rest.size + first_letter)
}

// The text without letters that earlier guesses at the same path's start have in front of it.
fn lead_of(line: Str, path: Span, earlier: [Span]) -> Str? {
  var start = path.start
  for guess in reverse earlier {
    if guess.end != path.end or not spans.has_no_letters(line[guess.start..start]) { break }
    start = guess.start
  }

  if start < path.start { line[start..path.start] } else { none }
}

const path_marks = ascii_set("./\\")

pub fn references_in(original: Str, is_binary: Bool) -> List<Reference> {
  if original.find_in(path_marks) is none { return [] }
  line = with_plain_marks(without_entities(original))
  paths = spans.find(line)
  sized = sized_paths(line, paths)
  size: SizeClue = if not is_binary and not sized.is_empty() and paths.last() is some(last) {
    size_clue(line[..last.start], line[last.end..])
  } else {
    :unknown
  }

  var found = List<Reference>()
  for at, path in paths {
    escaping = escaping_after(line[..path.start])
    var reference = Reference.of_path(line[path.start..path.end], escaping: escaping) else continue
    if is_binary and may_have_stray_letters(reference.name) { continue }
    if reference.name.has('.') and sized.has(path) { reference.size = size }
    if lead_of(line, path, earlier: paths[..at]) is some(text) {
      reference.lead = Lead { text, first_name: reference.folders.first() else reference.name }
    }

    found.push(reference)
  }

  found
}
