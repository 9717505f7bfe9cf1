// Finds the text in a file of any type, a chunk at a time. A text file gives its lines, and a
// binary file gives the strings that are embedded in it, whether in single bytes or in UTF-16.

// Lines count from 1 and bytes from 0. Lines are used until the file's first zero byte.
pub type Position = line(Int) | byte(Int)

// Single bytes, in an encoding that isn't known yet, or UTF-16.
pub type Units = narrow([u8]) | wide([u16])

pub data RawLine { units: Units, position: Position }

// What the lines are given to. Each is only lent, since most of a binary file's are dropped.
pub trait Sink { add(edit self, line: RawLine) }

// A shorter string in a binary file is more likely to be chance than text.
const min_string_size = 4

// Only a file with a byte-order mark is read as UTF-16 throughout.
type Encoding = bytes | utf16_le | utf16_be

pub type Splitter {
  encoding: Encoding = :bytes,
  offset: Int = 0,
  previous: u8 = 0,
  line_number: Int = 1,
  is_after_return: Bool = false,
  is_binary: Bool = false,
  narrow: List<u8> = [],  // the unfinished string of single bytes
  wide: List<u16> = [],   // the unfinished string of UTF-16
  wide_end: Int = 0,      // the offset just after `wide`
}

pub fn Splitter.new() -> Splitter { Splitter {} }

fn is_printable(unit: Int) -> Bool { unit == '\t' or (unit >= ' ' and unit != 0x7f) }

// Gives `sink` each line that this chunk completes.
pub fn Splitter.add(edit self, chunk: [u8], edit sink: any Sink) {
  // Only a file's first two bytes can be a mark, so the loops for the rest needn't look for one.
  head = chunk.first_items(max(2 - @offset, 0))
  for byte in head {
    if (@previous, byte) is (0xff, 0xfe) | (0xfe, 0xff) {
      @encoding = if byte == 0xfe { :utf16_le } else { :utf16_be }
      @narrow.clear()
    } else {
      @add_byte(byte, edit sink)
    }

    @pass(byte)
  }

  if @encoding == :bytes {
    for byte in chunk[head.size..] {
      @add_byte(byte, edit sink)
      @pass(byte)
    }
  } else {
    for byte in chunk[head.size..] {
      if @offset % 2 == 1 { @add_unit(@unit_ending_in(byte), edit sink) }
      @pass(byte)
    }
  }
}

// Gives `sink` each line that the end of the file completes.
pub fn Splitter.finish(edit self, edit sink: any Sink) {
  @end_wide(edit sink)
  @end_narrow(edit sink)
}

fn Splitter.pass(edit self, byte: u8) {
  @previous = byte
  @offset += 1
}

fn Splitter.unit_ending_in(self, byte: u8) -> u16 {
  (low, high) = if @encoding == :utf16_le { (@previous, byte) } else { (byte, @previous) }
  u16(high) * 256 + u16(low)
}

inline fn Splitter.add_byte(edit self, byte: u8, edit sink: any Sink) {
  // In a binary file, 0xff is padding far more often than it's a letter.
  if is_printable(byte) and not (byte == 0xff and @is_binary) {
    @narrow.push(byte)
    @is_after_return = false
    return
  }

  if byte == 0 {
    @is_binary = true

    // A character and a zero are Latin-1 in UTF-16, unless they end a string of single bytes.
    if 0 < @narrow.size < min_string_size {
      if @wide_end != @offset - 1 { @end_wide(edit sink) }
      @wide.push(@previous)
      @wide_end = @offset + 1
    }
  }

  @end_narrow(edit sink)
  @count_line(byte)
}

fn Splitter.add_unit(edit self, unit: u16, edit sink: any Sink) {
  if is_printable(unit) {
    @wide.push(unit)
    @is_after_return = false
    return
  }

  @end_wide(edit sink)
  @count_line(unit)
}

// A line ends with LF, CR LF or CR.
fn Splitter.count_line(edit self, unit: Int) {
  if unit == '\r' or (unit == '\n' and not @is_after_return) { @line_number += 1 }
  @is_after_return = unit == '\r'
}

fn Splitter.end_narrow(edit self, edit sink: any Sink) {
  if @narrow.is_empty() { return }
  if @narrow.size >= @min_size() {
    sink.add(RawLine {
      units: :narrow(@narrow),
      position: @position(start: @offset - @narrow.size),
    })
  }

  @narrow.clear()
}

fn Splitter.end_wide(edit self, edit sink: any Sink) {
  if @wide.size >= @min_size() {
    sink.add(RawLine {
      units: :wide(@wide),
      position: @position(start: @wide_end - 2 * @wide.size),
    })
  }

  @wide.clear()
}

fn Splitter.min_size(self) -> Size {
  if @is_binary { min_string_size } else { 1 }
}

fn Splitter.position(self, start: Int) -> Position {
  if @is_binary { :byte(start) } else { :line(@line_number) }
}
