// Reads the references in one file, a line at a time, in whichever format the file turns out to be.
import ./listings { Row }
import ./references { Reference }

type Format = m3u | pls | unknown

pub type Reader {
  format: Format,
  folder: Text = ".",  // the one that the latest heading of a listing named
}

pub fn Reader.new(file_name: Str) -> Reader {
  lower = file_name.lower_ascii()
  Reader {
    format: if lower.ends_with(".m3u") or lower.ends_with(".m3u8") { :m3u } else { :unknown },
  }
}

pub fn Reader.read(edit self, untrimmed: Str) -> List<Reference> {
  line = untrimmed.trim()
  if line == "#EXTM3U" { @format = :m3u }
  if line.equals_no_case_ascii("[playlist]") { @format = :pls }
  match @format {
    :m3u => if line.starts_with("#") { [] } else { track(line) }
    :pls => if line.cut('=') is (key, some(path)) and key.lower_ascii().starts_with("file") {
      track(path.trim())
    } else {
      []
    }
    :unknown => @read_catalog(line)
  }
}

fn Reader.read_catalog(edit self, line: Str) -> List<Reference> {
  if listings.parse_heading(line) is some(folder) {
    @folder = folder
    return listed(Reference.of_path(folder, kind: :folder))
  }

  if listings.parse_row(line) is some(row) { return listed(@row_reference(row)) }
  []
}

fn Reader.row_reference(self, row: Row) -> Reference? {
  if row.name is "." | ".." { return none }
  var reference = try Reference.of_path("{@folder}/{row.name}", kind: row.kind)
  if reference.kind == :file and row.size is some(size) { reference.size = :stated(size) }
  reference
}

fn track(path: Str) -> List<Reference> { listed(Reference.of_path(path, kind: :file)) }

fn listed(take reference: Reference?) -> List<Reference> {
  if reference is some(found) { [found] } else { [] }
}
