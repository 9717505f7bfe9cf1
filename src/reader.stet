// Reads the references in one file, a line at a time, in whichever format the file turns out to be.
import ./free_text
import ./lines { Position }
import ./listings { Row }
import ./references { Heading, Reference }

type Format = m3u | pls | unknown

pub type Reader {
  format: Format,
  is_first_line: Bool = true,
  folder: Text = ".",  // the one that the latest heading of a listing named
  heading_position: Position = :line(1),
  likely_heading: (Text, Position)? = none,  // the previous line, if it ended with a colon
}

pub fn Reader.new(file_name: Str) -> Reader {
  lower = file_name.lower_ascii()
  Reader {
    format: if lower.ends_with(".m3u") or lower.ends_with(".m3u8") { :m3u } else { :unknown },
  }
}

pub fn Reader.read(edit self, untrimmed: Str, position: Position) -> List<Reference> {
  line = untrimmed.trim()
  if line.is_empty() { return [] }

  // Other files quote playlists. Nothing shows where an M3U one ends, so it has to come first. A
  // PLS one ends with its settings.
  if line == "#EXTM3U" and @is_first_line { @format = :m3u }
  if @format == :pls and not line.has('=') and not line.starts_with(";") { @format = :unknown }
  if line.equals_no_case_ascii("[playlist]") { @format = :pls }
  @is_first_line = false
  match @format {
    :m3u => if line.starts_with("#") { [] } else { track(line) }
    :pls => if line.cut('=') is (key, some(path)) and key.lower_ascii().starts_with("file") {
      track(path.trim())
    } else {
      []
    }
    :unknown => @read_catalog(line, position)
  }
}

fn Reader.read_catalog(edit self, line: Str, position: Position) -> List<Reference> {
  // Only the line under it shows that "My Documents:" is a heading of ls.
  if @likely_heading.take() is some((folder, above)) and listings.is_total(line) {
    @folder = folder
    @heading_position = above
  }

  if line.strip_suffix(":") is some(path) and not path.is_empty() {
    @likely_heading = (path, position)
  }

  if listings.parse_heading(line) is some(folder) {
    @folder = folder
    @heading_position = position
    return listed(Reference.of_path(folder, kind: :folder, escaping: :literal))
  }

  found = if listings.parse_row(line) is some(row) {
    listed(row_reference(row))
  } else {
    free_text.references_in(line, is_binary: position is :byte(_))
  }

  found.filter_map(reference => @under_heading(reference))
}

fn Reader.under_heading(self, reference: Reference) -> Reference? {
  if reference.is_rooted or @folder == "." { return reference }
  placed =
    try Reference.of_path("{@folder}/{reference.path()}", kind: reference.kind, escaping: :literal)
  folder_count = placed.folders.size - reference.folders.count(name => name != "..")
  heading = Heading { position: @heading_position, folder_count }
  Reference { ..placed, size: reference.size, heading, lead: reference.lead }
}

fn row_reference(row: Row) -> Reference? {
  var reference = try Reference.of_path(row.name, kind: row.kind, escaping: :literal)
  if row.size is some(size) { reference.size = :stated(size) }
  reference
}

fn track(path: Str) -> List<Reference> { listed(Reference.of_path(path, kind: :file)) }

fn listed(take reference: Reference?) -> List<Reference> {
  if reference is some(found) { [found] } else { [] }
}
