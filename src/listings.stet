// The folder listings that people saved as catalogs: those of DIR, ls -l and unzip -l.
import ./numbers { is_date, is_time, parse_size }
import ./short_names { Clipped }
import ./tree { Kind }

pub data Row { name: Text, kind: Kind, size: Int? = none }

// Returns the first word of `text`, and what follows the spaces after it.
fn first_word(text: Str) -> (Str, Str) {
  end = text.bytes.find_where(byte => byte.is_space()) else text.size
  (text[..end], text[end..].trim_start())
}

// Returns what follows a date and a time at the start of `text`.
fn skip_timestamp(text: Str) -> Str? {
  (date, after_date) = first_word(text)
  (time, after_time) = first_word(after_date)
  if not is_time(time) or not is_date(date) { return none }
  (word, rest) = first_word(after_time)

  // After a wider gap, as unzip -l leaves, AM is the first word of a name.
  is_next_to_time = after_date.size == time.size + 1 + after_time.size
  if word is "AM" | "PM" and time[time.size - 1].is_digit() and is_next_to_time {
    rest
  } else {
    after_time
  }
}

fn row(size_column: Str, name: Str) -> Row? {
  if name.is_empty() { return none }
  if size_column == "<DIR>" { return Row { name, kind: :folder } }
  Row { name, kind: :file, size: try parse_size(size_column) }
}

// ANNUAL~1 DOC   19,456  03-14-97  2:15p Annual Report.doc
// The short name is ignored, since all that it adds is the digit. unzip -l doesn't print one.
fn windows_95_row(line: Str) -> Row? {
  var rest = line
  for column in 0..3 {
    (word, after) = first_word(rest)
    if skip_timestamp(after) is some(name) { return row(word, name) }

    // A dot here is that of a long name, in some catalog that puts the name first.
    if word.has('.') and (column > 0 or short_names.is_long_name(word)) { return none }
    rest = after
  }

  none
}

// Whether what follows a date, a time and a number is the rest of a plain list's line, as
// "bytes  Annual Report.doc" and "Budget.xls  512 bytes" are.
fn has_bytes_column(text: Str) -> Bool {
  is_first = text.bytes is ['b' | 'B', 'y', 't', 'e', 's', ..]
    and text.bytes[5..] is ['\t' | ',' | ':' | ';', ..] | [' ', ' ' | '|', ..]
  is_first
    or (text.cut_last(' ') is (before, some(last))
      and before.has('.')
      and before.bytes is [.., '0'..='9']
      and last.trim_suffix(")").trim_suffix("]").equals_no_case_ascii("bytes"))
}

// 03/14/1997  02:15 PM   19,456 ANNUAL~1.DOC Annual Report.doc
// Only DIR /X prints the short name. It's ignored, whether the long one shortens to it or not.
fn windows_nt_row(line: Str) -> Row? {
  (size_column, names) = first_word(try skip_timestamp(line))
  if has_bytes_column(names) { return none }
  (short_name, long_name) = first_word(names)
  has_both = Clipped.read(short_name) is not none and not long_name.is_empty()
  row(size_column, if has_both { long_name } else { names })
}

fn is_number(word: Str) -> Bool { word.trim_suffix(".").parse_digits(10) is not none }

// Returns what follows a date of ls at the start of `text`. That's "Mar 14 1997", with the day
// first or a time for the year, or "1997-03-14 14:15", which may have nanoseconds and a zone.
fn skip_unix_date(text: Str) -> Str? {
  (first, after_first) = first_word(text)
  (second, after_second) = first_word(after_first)
  (third, after_third) = first_word(after_second)
  if is_date(first) and is_time(second) {
    return if second.has('.') { after_third } else { after_second }
  }

  has_day = is_number(first) != is_number(second) and not is_date(second)
  if has_day and (is_time(third) or (third.size == 4 and is_number(third))) {
    after_third
  } else {
    none
  }
}

// -rw-r--r-- 1 ann users 19456 Mar 14  1997 Annual Report.doc
// The owner and the group may be missing or have spaces, so the size is known by the date after it.
fn unix_row(line: Str) -> Row? {
  (mode, after_mode) = first_word(line)
  if mode.size < 10 or mode[0] is not 'd' | '-' or mode[1] is not 'r' | '-' { return none }
  var rest = first_word(after_mode).1
  while not rest.is_empty() {
    (word, after) = first_word(rest)
    if word[0].is_digit() and skip_unix_date(after) is some(name) {
      return row(if mode[0] == 'd' { "<DIR>" } else { word }, name)
    }

    rest = after
  }

  none
}

pub fn parse_row(line: Str) -> Row? {
  unix_row(line) else windows_95_row(line) else windows_nt_row(line)
}

// A row of unzip -l is like one of DIR, but has only its size before the date.
fn is_dir_row(line: Str) -> Bool {
  windows_nt_row(line) is not none
    or (windows_95_row(line) is not none and skip_timestamp(first_word(line).1) is none)
}

// How DIR begins a folder's listing, and what it calls the files that it counts at the end.
table Language | heading: Str       | files: Str {
  english      | "Directory of "    | "file(s)"
  german       | "Verzeichnis von " | "datei(en)"
  french       | "Répertoire de "   | "fichier(s)"
  spanish      | "Directorio de "   | "archivo(s) archivos"
}

// Returns the folder whose listing by DIR this line begins.
fn parse_dir_heading(line: Str) -> Str? {
  for language in Language.all {
    if line.strip_prefix(language.heading) is some(path) and path.has('\\') { return path }
  }

  none
}

// Whether this is the line that ends such a listing, as in "3 file(s)  58,368 bytes".
fn is_file_count(line: Str) -> Bool {
  if line.bytes is not ['0'..='9', ..] { return false }
  start = line.bytes.find_where(byte => byte.is_letter()) else return false
  (word, rest) = first_word(line[start..])
  files = word.trim_suffix(",")
  rest.bytes is [] | ['0'..='9', ..]
    and Language.all.any(
      language => language.files.words().any(known => known.equals_no_case_ascii(files))
    )
}

// The line that begins a folder's listing by DIR, or the one that ends it.
pub type DirEdge = heading(folder: Text) | count

pub fn parse_dir_edge(line: Str) -> DirEdge? {
  if parse_dir_heading(line) is some(folder) { return :heading(folder) }
  if is_file_count(line) { :count } else { none }
}

// Whether a line shows by itself that DIR wrote it.
pub fn is_dir_line(line: Str) -> Bool { parse_dir_heading(line) is not none or is_dir_row(line) }

// Returns the folder whose listing by ls this line begins.
pub fn parse_ls_heading(line: Str) -> Str? {
  path = try line.strip_suffix(":")
  if path == "." or path.starts_with("./") or path.starts_with("/") { path } else { none }
}

// Whether this is the line that ls -l prints under each heading, such as "total 12".
pub fn is_total(line: Str) -> Bool {
  line.cut(' ') is ("total" | "insgesamt", some(blocks))
    and not blocks.has(' ')
    and blocks.bytes is ['0'..='9', ..]
}
