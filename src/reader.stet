// Reads the references in one file, a line at a time, in whichever format the file turns out to be.
import ./free_text
import ./lines { Position }
import ./listings { Row }
import ./references { Heading, Reference }
import ./tree { Tree }

type Format = m3u | pls | unknown

// The folder that a listing's heading names, and where that heading is.
data Section { folder: Text = ".", position: Position = :line(1) }

pub type Reader {
  format: Format,
  is_first_line: Bool = true,
  section: Section = Section {},
  before_dir: Section? = none,  // within the output of DIR, the section to go back to at its end
  likely_heading: Section? = none,  // the previous line, if it ended with a colon
}

pub fn Reader.new(file_name: Str) -> Reader {
  lower = file_name.lower_ascii()
  Reader {
    format: if lower.ends_with(".m3u") or lower.ends_with(".m3u8") { :m3u } else { :unknown },
  }
}

// `tree` settles what a line leaves in doubt, such as whether "Report 1.0" is a file.
pub fn Reader.read(edit self, untrimmed: Str, position: Position, tree: Tree) -> List<Reference> {
  line = untrimmed.trim()
  if line.is_empty() { return [] }

  // Other files quote playlists. Nothing shows where an M3U one ends, so it has to come first. A
  // PLS one ends with its settings.
  if line == "#EXTM3U" and @is_first_line { @format = :m3u }
  if @format == :pls and not line.has('=') and not line.starts_with(";") { @format = :unknown }
  if line.equals_no_case_ascii("[playlist]") { @format = :pls }
  @is_first_line = false
  match @format {
    :m3u => if line.starts_with("#") { [] } else { track(line) }
    :pls => if line.cut('=') is (key, some(path)) and key.lower_ascii().starts_with("file") {
      track(path.trim())
    } else {
      []
    }
    :unknown => @read_catalog(line, position, tree)
  }
}

fn Reader.read_catalog(edit self, line: Str, position: Position, tree: Tree) -> List<Reference> {
  // Only the line under it shows that "My Documents:" is a heading of ls.
  if @likely_heading.take() is some(section) and listings.is_total(line) { @begin_ls(section) }
  if line.strip_suffix(":") is some(folder) and not folder.is_empty() {
    @likely_heading = Section { folder, position }
  }

  if listings.parse_dir_heading(line) is some(folder) {
    if @before_dir is none { @before_dir = @section }
    @section = Section { folder, position }
    return heading_references(folder)
  }

  if listings.parse_ls_heading(line) is some(folder) {
    @begin_ls(Section { folder, position })
    return heading_references(folder)
  }

  if listings.is_file_count(line) and @before_dir.take() is some(section) { @section = section }
  found = if listings.parse_row(line) is some(row) {
    listed(row_reference(row))
  } else {
    free_text.references_in(line, is_binary: position is :byte(_), tree)
  }

  found.filter_map(reference => @under_heading(reference))
}

fn Reader.begin_ls(edit self, take section: Section) {
  @section = section
  @before_dir = none
}

fn Reader.under_heading(self, reference: Reference) -> Reference? {
  if reference.is_rooted or @section.folder == "." { return reference }
  path = "{@section.folder}/{reference.path()}"
  placed = try Reference.of_path(path, kind: reference.kind, escaping: :literal)
  folder_count = placed.folders.size - reference.folders.count(name => name != "..")
  heading = Heading { position: @section.position, folder_count }
  Reference { ..placed, size: reference.size, heading, lead: reference.lead }
}

fn heading_references(folder: Str) -> List<Reference> {
  listed(Reference.of_path(folder, kind: :folder, escaping: :literal))
}

fn row_reference(row: Row) -> Reference? {
  var reference = try Reference.of_path(row.name, kind: row.kind, escaping: :literal)
  if row.size is some(size) { reference.size = :stated(size) }
  reference
}

fn track(path: Str) -> List<Reference> { listed(Reference.of_path(path, kind: :file)) }

fn listed(take reference: Reference?) -> List<Reference> {
  if reference is some(found) { [found] } else { [] }
}
