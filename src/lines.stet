// Finds the text in a file of any type, a chunk at a time. A text file gives its lines, and a
// binary file gives the strings that are embedded in it, whether in single bytes or in UTF-16.
import ./code_pages { CodePage, Writer }
import ./listings

// Lines count from 1 and bytes from 0. Lines are used until the file's first zero byte.
pub type Position = line(Int) | byte(Int)

pub data Line { text: Text, position: Position }

// A shorter string in a binary file is more likely to be chance than text.
const min_string_size = 4

// Most strings in a binary file have none of these, and so can't be part of a path or a list.
const telltales = ascii_set("./\\<[#")

// Only a file with a byte-order mark is read as UTF-16 throughout.
type Encoding = bytes | utf16_le | utf16_be

pub type Splitter {
  encoding: Encoding = :bytes,
  code_page: CodePage = :windows_1252,  // for a line that reads as well in either
  offset: Int = 0,
  previous: u8 = 0,
  line_number: Int = 1,
  is_after_return: Bool = false,
  is_binary: Bool = false,
  is_in_dir: Bool = false,  // between a heading of DIR and its count of files
  narrow: List<u8> = [],    // the unfinished string of single bytes
  wide: List<u16> = [],     // the unfinished string of UTF-16
  wide_end: Int = 0,        // the offset just after `wide`
}

pub fn Splitter.new() -> Splitter { Splitter {} }

fn is_printable(unit: Int) -> Bool { unit == '\t' or (unit >= ' ' and unit != 0x7f) }

// Returns the lines that this chunk completes.
pub fn Splitter.add(edit self, chunk: [u8]) -> List<Line> {
  var lines = List<Line>()
  for byte in chunk {
    if @offset == 1 and (@previous, byte) is (0xff, 0xfe) | (0xfe, 0xff) {
      @encoding = if byte == 0xfe { :utf16_le } else { :utf16_be }
      @narrow.clear()
    } else if @encoding == :bytes {
      @add_byte(byte, edit lines)
    } else if @offset % 2 == 1 {
      (low, high) = if @encoding == :utf16_le { (@previous, byte) } else { (byte, @previous) }
      @add_unit(u16(high) * 256 + u16(low), edit lines)
    }

    @previous = byte
    @offset += 1
  }

  lines
}

// Returns the lines that the end of the file completes.
pub fn Splitter.finish(edit self) -> List<Line> {
  var lines = List<Line>()
  @end_wide(edit lines)
  @end_narrow(edit lines)
  lines
}

fn Splitter.add_byte(edit self, byte: u8, edit lines: List<Line>) {
  // In a binary file, 0xff is padding far more often than it's a letter.
  if is_printable(byte) and not (byte == 0xff and @is_binary) {
    @narrow.push(byte)
    @is_after_return = false
    return
  }

  if byte == 0 {
    @is_binary = true

    // A character and a zero are Latin-1 in UTF-16, unless they end a string of single bytes.
    if 0 < @narrow.size < min_string_size {
      if @wide_end != @offset - 1 { @end_wide(edit lines) }
      @wide.push(@previous)
      @wide_end = @offset + 1
    }
  }

  @end_narrow(edit lines)
  @count_line(byte)
}

fn Splitter.add_unit(edit self, unit: u16, edit lines: List<Line>) {
  if is_printable(unit) { @wide.push(unit) } else { @end_wide(edit lines) }
  @count_line(unit)
}

// A line ends with LF, CR LF or CR.
fn Splitter.count_line(edit self, unit: Int) {
  if unit == '\r' or (unit == '\n' and not @is_after_return) { @line_number += 1 }
  @is_after_return = unit == '\r'
}

fn Splitter.end_narrow(edit self, edit lines: List<Line>) {
  if @narrow.is_empty() { return }

  // The count that ends the output of DIR may have no telltale.
  if not @is_binary
      or (@narrow.size >= min_string_size
        and (@is_in_dir or @narrow.find_in(telltales) is not none)) {
    text = @decode_narrow()
    if listings.parse_dir_heading(text.trim()) is not none { @is_in_dir = true }
    if @is_in_dir and listings.is_file_count(text.trim()) { @is_in_dir = false }
    lines.push(@line(text, start: @offset - @narrow.size, unit_size: 1))
  }

  @narrow.clear()
}

fn Splitter.end_wide(edit self, edit lines: List<Line>) {
  if @wide.size >= (if @is_binary { min_string_size } else { 1 }) {
    lines.push(@line(Text.from_utf16(@wide), start: @wide_end - 2 * @wide.size, unit_size: 2))
  }

  @wide.clear()
}

fn looks_like_dir(bytes: [u8]) -> Bool {
  // A row has a time, and a heading has a drive or a server.
  if not bytes.has(':') and not bytes.contains(`\\`) { return false }
  line = CodePage.dos_850.decode(bytes.trim())
  listings.parse_dir_heading(line) is not none or listings.is_dir_row(line)
}

fn Splitter.decode_narrow(edit self) -> Text {
  // Whatever follows the output of DIR is likely to be from DOS too.
  if @narrow.contains("<DIR>") or @narrow.contains("Directory of ") { @code_page = :dos_850 }
  if @narrow.utf8() is some(text) { return text.trim_prefix("\u{feff}") }
  writer: Writer = if @is_in_dir or looks_like_dir(@narrow) { :dir } else { :unknown }
  code_page = code_pages.guess(@narrow, writer) else @code_page
  if not @is_binary { @code_page = code_page }
  code_page.decode(@narrow)
}

fn Splitter.line(self, text: Str, start: Int, unit_size: Int) -> Line {
  if not @is_binary { return Line { text, position: :line(@line_number) } }

  // A string often comes after its length, which can look like a character.
  if text.get(0) is some(first) and first < 'A' and first == text.char_count() - 1 {
    return Line { text: text[1..], position: :byte(start + unit_size) }
  }

  Line { text, position: :byte(start) }
}
