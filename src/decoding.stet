// Turns a file's raw lines into text. A line's code page depends on whether DIR wrote it, so this
// is also where the start and the end of a DIR are noticed.
import ./code_pages { CodePage, Writer }
import ./lines { Position, RawLine, Sink }
import ./listings { DirEdge }

// Most strings in a binary file have none of these, and so can't be part of a path or a list.
const telltales = ascii_set("./\\<[#")

pub data Line { text: Text, position: Position, dir_edge: DirEdge? }

pub fn Line.new(take text: Text, position: Position) -> Line {
  dir_edge = listings.parse_dir_edge(text.trim())
  Line { text, position, dir_edge }
}

// A string in a binary file often comes after its length, which can look like a character.
fn Line.without_length(take self, unit_size: Int) -> Line {
  if @position is :byte(start)
      and @text.get(0) is some(first)
      and first < 'A'
      and first == @text.char_count() - 1 {
    return Line(@text[1..], :byte(start + unit_size))
  }

  self
}

pub type Decoder {
  code_page: CodePage = :windows_1252,  // for a line that reads as well in either

  // Between a heading of DIR and its count of files, both in single bytes. This goes by how the
  // lines are written, so it holds in a playlist too, and under a heading of ls.
  is_in_dir: Bool = false,
  decoded: List<Line> = [],
}

pub fn Decoder.new() -> Decoder { Decoder {} }

pub Decoder is Sink {
  fn add(edit self, raw: RawLine) {
    if @decode(raw) is some(line) { @decoded.push(line) }
  }
}

// Returns the lines that were added since the last call.
pub fn Decoder.take_lines(edit self) -> List<Line> { replace(edit @decoded, []) }

// Returns none for a string that isn't worth reading.
fn Decoder.decode(edit self, raw: RawLine) -> Line? {
  match raw.units {
    :wide(units) => Line(Text.from_utf16(units), raw.position).without_length(unit_size: 2)
    :narrow(bytes) => {
      // The count that ends a DIR may have no telltale.
      is_binary = raw.position is :byte(_)
      if is_binary and not @is_in_dir and bytes.find_in(telltales) is none { return none }
      line = Line(@text_of(bytes, is_binary), raw.position)
      if line.dir_edge is some(edge) { @is_in_dir = edge is :heading(_) }
      line.without_length(unit_size: 1)
    }
  }
}

fn Decoder.text_of(edit self, bytes: [u8], is_binary: Bool) -> Text {
  if suggests_dos(bytes) { @code_page = :dos_850 }
  if bytes.utf8() is some(text) { return text.trim_prefix("\u{feff}") }
  code_page = code_pages.guess(bytes, @writer_of(bytes)) else @code_page
  if not is_binary { @code_page = code_page }
  code_page.decode(bytes)
}

// Whether the lines after this one are likely to be from DOS. That only settles ties, so a loose
// sign will do, and it outlasts any listing.
fn suggests_dos(bytes: [u8]) -> Bool { bytes.contains("<DIR>") or bytes.contains("Directory of ") }

// DIR wrote the lines between a heading and its count, that heading, and any row that's copied out.
fn Decoder.writer_of(self, bytes: [u8]) -> Writer {
  if @is_in_dir { return :dir }

  // A row has a time, and a heading has a drive or a server.
  if not bytes.has(':') and not bytes.contains(`\\`) { return :unknown }
  if listings.is_dir_line(CodePage.dos_850.decode(bytes.trim())) { :dir } else { :unknown }
}
