// The rule by which Windows 95 clips a long name to eight letters and three.
import unicode

const max_name_bytes = 255  // Linux can't store a longer name.
const never_in_names = ascii_set("\\/:*?\"<>|")
const only_in_long_names = ascii_set("+,;=[]")

// How many digits follow the tilde. At least one of the eight letters is left for the stem.
type DigitCount = Int where 1 <= it <= 6

// A clipped name, in capitals. It doesn't hold the number after the tilde, so no code that works
// with one can tell REPORT~1.DOC from REPORT~2.DOC.
pub data Clipped { stem: Text, digit_count: DigitCount, extension: Text }

// Two names with the same key can't share a folder on the disks that these files came from.
pub fn key(name: Str) -> Text {
  if name.is_ascii() { return name.upper_ascii() }
  var capitals = ""
  for c in unicode.nfc(name).chars { capitals.push_char(unicode.upper_char(c)) }
  capitals
}

fn is_short_char(c: Char) -> Bool {
  byte = u8.of(Int(c)) else return true
  byte > ' ' and byte != '.' and not never_in_names.has(byte) and not only_in_long_names.has(byte)
}

// Returns the stem and the extension of a name that fits eight and three as it stands.
fn short_parts(name: Str) -> (Str, Str)? {
  (stem, after_dot) = name.cut('.')
  extension = after_dot else ""
  if not (1 <= stem.char_count() <= 8 and extension.char_count() <= 3) { return none }
  for c in stem.chars {
    if not is_short_char(c) { return none }
  }

  for c in extension.chars {
    if not is_short_char(c) { return none }
  }

  (stem, extension)
}

// The first `count` characters of `text` as a short name spells them.
fn squeeze(text: Str, count: Int) -> Text {
  var squeezed = "", size = 0
  for c in text.chars {
    if size == count { break }
    if c is ' ' | '.' { continue }
    squeezed.push_char(if is_short_char(c) { unicode.upper_char(c) } else { '_' })
    size += 1
  }

  squeezed
}

// Reads a name such as REPORT~1.DOC, in either case. Returns none if it isn't clipped.
pub fn Clipped.read(name: Str) -> Clipped? {
  if not name.has('~') { return none }
  composed = unicode.nfc(name)
  (base, extension) = try short_parts(composed)
  (stem, some(number)) = base.cut_last('~') else return none
  if stem.is_empty() or number.starts_with("0") or number.parse_digits(10) is none { return none }
  Clipped {
    stem: squeeze(stem, 6),
    digit_count: try DigitCount.of(number.size),
    extension: squeeze(extension, 3),
  }
}

// What the same long name would be clipped to with each longer number: CONCE~10 for CONCER~1, and
// so on.
pub fn Clipped.with_longer_numbers(self) -> List<Clipped> {
  var forms = List<Clipped>()
  for digit_count in @digit_count + 1..=6 {
    forms.push(Clipped { ..self, stem: squeeze(@stem, 7 - digit_count), digit_count })
  }

  forms
}

// What may part a clipped name from the name after it.
fn is_separator(c: Char) -> Bool { c is ' ' | '\u{a0}' | ',' | ';' }

// Returns the first word, if it's a clipped name and a separator follows it.
pub fn leading_clipped(text: Str) -> Str? {
  var end = 0
  for c in text.chars {
    if is_separator(c) { break }
    end += c.utf8_size()
  }

  if end < text.size and Clipped.read(text[..end]) is not none { text[..end] } else { none }
}

pub fn starts_with_clipped(text: Str) -> Bool { leading_clipped(text) is not none }

// Returns what follows any such words at the start of `text`, and the separators after them.
pub fn skip_clipped(text: Str) -> Str {
  var rest = text
  while leading_clipped(rest) is some(word) {
    rest = rest[word.size..]
    while rest.decode_char(0) is some((c, size)) and is_separator(c) { rest = rest[size..] }
  }

  rest
}

// A name that an entry may be given. "ANNUAL~1 Annual Report.doc" shortens to ANNUAL~1.DOC, as any
// text would that starts that way, so its fit shows nothing.
pub type UsableName = Text where not starts_with_clipped(it)

// Whether both Windows and Linux could have a file of this name, and Windows would clip it.
pub fn is_long_name(name: Str) -> Bool {
  // A name from a catalog can't lead out of its folder.
  claim if result {
    name != "" and name != "." and name != ".." and not name.has('/')
  }

  if name.is_empty() or name.size > max_name_bytes { return false }
  if name.starts_with(" ") or name.ends_with(" ") or name.ends_with(".") { return false }
  if name.bytes.any(byte => byte == '/' or never_in_names.has(byte)) { return false }
  for c in name.chars {
    if c.is_unsafe_to_print() or c == '\u{fffd}' { return false }
  }

  short_parts(name) is none
}

// Returns the clipped forms of a name: one for each number of digits, or none at all if it isn't
// a long name.
pub fn shorten(name: Str) -> List<Clipped> {
  claim if not result.is_empty() { is_long_name(name) }

  if is_long_name(name) { forms_of_key(key(name)) } else { [] }
}

// Clipping starts from the key, so spellings that share one are sure to clip alike.
pub fn forms_of_key(capitals: Str) -> List<Clipped> {
  start = capitals.bytes.find_where(byte => byte != '.' and byte != ' ') else return []
  (stem, extension) = capitals[start..].cut_last('.')
  var forms = List<Clipped>()
  for digit_count in 1..=6 {
    forms.push(Clipped {
      stem: squeeze(stem, 7 - digit_count),
      digit_count,
      extension: squeeze(extension else "", 3),
    })
  }

  forms
}

pub fn shortens_to(long_name: Str, found_name: Str) -> Bool {
  Clipped.read(found_name) is some(clipped) and shorten(long_name).has(clipped)
}
