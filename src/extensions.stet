// What counts as an extension. Nothing in a line marks one, so each test here is a guess. They
// differ on purpose, by what a wrong yes would cost. From the most generous to the strictest:
// - `possible_end` and `has_possible` offer a name. That costs little, since the shortening rule
//   throws out a name that fits no entry.
// - `has_likely` sees a second file on a line, and then the line's size doesn't count.
// - `has_one_inside` and `has_sure` cut what may be one name into several, and then it's lost.
// Only `may_have_stray_letters` asks the opposite, whether an extension is too long to trust.
import ./file_types
import ./numbers
import ./references

fn is_word_byte(byte: u8) -> Bool { byte.is_letter() or byte.is_digit() or byte == '_' }

// Returns the word that follows the dot at `dot`, and the text after that word.
fn word_after(text: Str, dot: Size) -> (Str, Str) {
  rest = text[dot + 1..]
  size = rest.bytes.find_where(byte => not is_word_byte(byte)) else rest.size
  (rest[..size], rest[size..])
}

// Returns where a name would end, if the dot at `dot` could begin its extension.
pub fn possible_end(text: Str, dot: Size) -> Size? {
  if (text.get(dot - 1) else ' ') is ' ' | '.' | '/' | '\\' { return none }
  (extension, after) = word_after(text, dot)
  if extension.is_empty() or after.bytes is ['/' | '\\', ..] { return none }
  if after.bytes is ['.', next, ..] and is_word_byte(next) { return none }

  // "Version 1.2 notes.txt" and "R.E.M live.mp3" go on.
  is_doubtful = extension.parse_digits(10) is not none or extension.bytes is ['A'..='Z']
  if is_doubtful and after.bytes is not [] | [',', ..] { none } else { text.size - after.size }
}

// Whether a whole line could end in an extension. Its end is known, so signs can pass, as in .c++.
// But clipping checks only three characters, so "doc  3 bytes" mustn't.
pub fn has_possible(line: Str) -> Bool {
  line.cut_last('.') is (_, some(extension))
    and not extension.is_empty()
    and (extension.bytes.all(is_word_byte)
      or (extension.char_count() <= 3 and extension.find_in(references.slashes) is none))
}

// Whether a name that was offered ends in an extension, and not in a date or a version.
pub fn has_likely(name: Str) -> Bool {
  name.has('.') and not numbers.ends_with_date_or_version(name)
}

// Whether the dot at `dot` begins the extension of a file, which more text follows.
fn ends_inner_file(text: Str, dot: Size) -> Bool {
  (extension, after) = word_after(text, dot)
  if extension.is_empty() or after.bytes is [] | ['.' | '/' | '\\', ..] { return false }
  is_site = extension is "com" | "net" | "org"
  is_initial = extension.size == 1 and text.get(dot - 2) == '.'
  if is_site or is_initial or not has_likely(text[..text.size - after.size]) { return false }
  (extension.size <= 4 and extension == extension.lower_ascii())
    or (extension.size <= 3 and after.bytes is [',' | ';', ..] | [' ', ' ', ..])
    or is_sure(extension)
    or file_types.of_extension(extension) is not none
}

// Whether a file's name ends before the line does. That's so of Notes.txt and disk.001, but not of
// Mr.Smith, Amazon.com, R.E.M or v1.2.
pub fn has_one_inside(line: Str) -> Bool {
  inner = if has_possible(line) { line.cut_last('.').0 } else { line }
  for at, byte in inner.bytes {
    if byte == '.' and ends_inner_file(inner, at) { return true }
  }

  false
}

fn is_sure(extension: Str) -> Bool {
  3 <= extension.size <= 4
    and extension[0].is_letter()
    and extension.bytes.all(is_word_byte)
    and (extension == extension.lower_ascii() or extension == extension.upper_ascii())
}

// Whether text ends in something that's surely an extension, unlike St.Ives, v1.2 or R.E.M.
pub fn has_sure(text: Str) -> Bool {
  text.cut_last('.') is (_, some(extension)) and is_sure(extension)
}

// Whatever byte follows a string in a binary file can look like one more letter of its extension.
pub fn may_have_stray_letters(name: Str) -> Bool {
  name.cut_last('.') is (_, some(extension))
    and extension.size > 3
    and file_types.of_extension(extension) is none
}
