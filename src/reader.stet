// Reads the references in one file, a line at a time, in whichever format the file turns out to be.
import ./decoding { Line }
import ./free_text
import ./lines { Position }
import ./listings { Row }
import ./references { Heading, Reference }
import ./tree { Tree }

type Format = m3u | pls | unknown

// The folder that a listing's heading names, and where that heading is.
data Section { folder: Text = ".", position: Position = :line(1) }

pub type Reader {
  format: Format,
  is_first_line: Bool = true,
  ls_section: Section = Section {},
  dir_section: Section? = none,     // While there is one, it hides that of ls.
  likely_heading: Section? = none,  // the previous line, if it ended with a colon
}

pub fn Reader.new(file_name: Str) -> Reader {
  lower = file_name.lower_ascii()
  Reader {
    format: if lower.ends_with(".m3u") or lower.ends_with(".m3u8") { :m3u } else { :unknown },
  }
}

// `tree` settles what a line leaves in doubt, such as whether "Report 1.0" is a file.
pub fn Reader.read(edit self, line: Line, tree: Tree) -> List<Reference> {
  text = line.text.trim()
  if text.is_empty() { return [] }

  // Other files quote playlists. Nothing shows where an M3U one ends, so it has to come first. A
  // PLS one ends with its settings.
  if text == "#EXTM3U" and @is_first_line { @format = :m3u }
  if @format == :pls and not text.has('=') and not text.starts_with(";") { @format = :unknown }
  if text.equals_no_case_ascii("[playlist]") { @format = :pls }
  @is_first_line = false
  match @format {
    :m3u => if text.starts_with("#") { [] } else { track(text) }
    :pls => if text.cut('=') is (key, some(path)) and key.lower_ascii().starts_with("file") {
      track(path.trim())
    } else {
      []
    }
    :unknown => @read_catalog(line, tree)
  }
}

fn Reader.read_catalog(edit self, line: Line, tree: Tree) -> List<Reference> {
  (text, position) = (line.text.trim(), line.position)

  // Only the line under it shows that "My Documents:" is a heading of ls.
  if @likely_heading.take() is some(section) and listings.is_total(text) { @begin_ls(section) }
  if text.strip_suffix(":") is some(folder) and not folder.is_empty() {
    @likely_heading = Section { folder, position }
  }

  match line.dir_edge {
    some(:heading(folder)) => {
      @dir_section = Section { folder, position }
      return heading_references(folder)
    }
    some(:count) => @dir_section = none
    none => {}
  }

  if listings.parse_ls_heading(text) is some(folder) {
    @begin_ls(Section { folder, position })
    return heading_references(folder)
  }

  found = if listings.parse_row(text) is some(row) {
    listed(row_reference(row))
  } else {
    free_text.references_in(text, is_binary: position is :byte(_), tree)
  }

  section = @dir_section else @ls_section
  if section.folder == "." {
    found
  } else {
    found.filter_map(reference => section.place(reference))
  }
}

fn Reader.begin_ls(edit self, take section: Section) {
  @ls_section = section
  @dir_section = none
}

fn Section.place(self, reference: Reference) -> Reference? {
  if reference.is_rooted { return reference }
  path = "{@folder}/{reference.path()}"
  placed = try Reference.of_path(path, kind: reference.kind, escaping: :literal)
  folder_count = placed.folders.size - reference.folders.count(name => name != "..")
  heading = Heading { position: @position, folder_count }
  Reference { ..placed, size: reference.size, heading, lead: reference.lead }
}

fn heading_references(folder: Str) -> List<Reference> {
  listed(Reference.of_path(folder, kind: :folder, escaping: :literal))
}

fn row_reference(row: Row) -> Reference? {
  var reference = try Reference.of_path(row.name, kind: row.kind, escaping: :literal)
  if row.size is some(size) { reference.size = :stated(size) }
  reference
}

fn track(path: Str) -> List<Reference> { listed(Reference.of_path(path, kind: :file)) }

fn listed(take reference: Reference?) -> List<Reference> {
  if reference is some(found) { [found] } else { [] }
}
