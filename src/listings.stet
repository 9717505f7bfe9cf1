// The folder listings that people saved as catalogs: those of DIR, ls -l and unzip -l.
import ./short_names { Clipped }
import ./tree { Kind }

pub data Row { name: Text, kind: Kind, size: Int? = none }

// Reads 19456, or the same with commas, dots or hard spaces between the thousands.
pub fn parse_size(word: Str) -> Int? {
  plain = word.replace("\u{a0}", ",").replace(".", ",")
  groups = plain.split(',').list()
  if groups.size > 1
      and not (1 <= groups[0].size <= 3 and groups[1..].all(group => group.size == 3)) {
    return none
  }

  Int.of(try groups.join("").parse_digits(10))
}

const date_marks = ascii_set("-/.")

pub fn is_date(word: Str) -> Bool {
  parts = word.split_in(date_marks).list()
  parts.size == 3 and parts.all(part => part.parse_digits(10) is not none)
}

pub fn is_time(word: Str) -> Bool {
  (hours, some(rest)) = word.cut(':') else return false
  hours.parse_digits(10) is not none and rest.get(0) is some(digit) and digit.is_digit()
}

// Returns the first word of `text`, and what follows the spaces after it.
fn first_word(text: Str) -> (Str, Str) {
  end = text.bytes.find_where(byte => byte.is_space()) else text.size
  (text[..end], text[end..].trim_start())
}

// Returns what follows a date and a time at the start of `text`.
fn skip_timestamp(text: Str) -> Str? {
  (date, after_date) = first_word(text)
  (time, after_time) = first_word(after_date)
  if not is_time(time) or not is_date(date) { return none }
  (word, rest) = first_word(after_time)
  if word is "AM" | "PM" and time[time.size - 1].is_digit() { rest } else { after_time }
}

fn row(size_column: Str, name: Str) -> Row? {
  if name.is_empty() { return none }
  if size_column == "<DIR>" { return Row { name, kind: :folder } }
  Row { name, kind: :file, size: try parse_size(size_column) }
}

// ANNUAL~1 DOC   19,456  03-14-97  2:15p Annual Report.doc
// The short name is ignored, since all that it adds is the digit. unzip -l doesn't print one.
fn windows_95_row(line: Str) -> Row? {
  var rest = line
  for column in 0..3 {
    (word, after) = first_word(rest)
    if skip_timestamp(after) is some(name) { return row(word, name) }

    // A dot here is that of a long name, in some catalog that puts the name first.
    if word.has('.') and (column > 0 or short_names.is_long_name(word)) { return none }
    rest = after
  }

  none
}

// 03/14/1997  02:15 PM   19,456 ANNUAL~1.DOC Annual Report.doc
// Only DIR /X prints the short name. It's ignored, whether the long one shortens to it or not.
fn windows_nt_row(line: Str) -> Row? {
  (size_column, names) = first_word(try skip_timestamp(line))
  (short_name, long_name) = first_word(names)
  has_both = Clipped.read(short_name) is not none and not long_name.is_empty()
  row(size_column, if has_both { long_name } else { names })
}

// -rw-r--r-- 1 ann users 19456 Mar 14  1997 Annual Report.doc
fn unix_row(line: Str) -> Row? {
  (mode, after_mode) = first_word(line)
  if mode.size < 10 or mode[0] is not 'd' | '-' or mode[1] is not 'r' | '-' { return none }
  var rest = after_mode
  for _ in 0..3 { rest = first_word(rest).1 }
  (size_column, dated) = first_word(rest)
  name = skip_timestamp(dated) else first_word(first_word(first_word(dated).1).1).1
  row(if mode[0] == 'd' { "<DIR>" } else { size_column }, name)
}

pub fn parse_row(line: Str) -> Row? {
  windows_95_row(line) else windows_nt_row(line) else unix_row(line)
}

const headings: List<Text> = [
  "Directory of ", "Verzeichnis von ", "Répertoire de ", "Directorio de ",
]

// Returns the folder whose listing this line begins.
pub fn parse_heading(line: Str) -> Str? {
  for heading in headings {
    if line.strip_prefix(heading) is some(path) and path.has('\\') { return path }
  }

  path = try line.strip_suffix(":")
  if path == "." or path.starts_with("./") or path.starts_with("/") { path } else { none }
}
