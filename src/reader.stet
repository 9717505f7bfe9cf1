// Reads the references in one file, a line at a time, in whichever format the file turns out to be.
import ./references { Reference }

type Format = m3u | pls | unknown

pub type Reader { format: Format }

pub fn Reader.new(file_name: Str) -> Reader {
  lower = file_name.lower_ascii()
  Reader {
    format: if lower.ends_with(".m3u") or lower.ends_with(".m3u8") { :m3u } else { :unknown },
  }
}

pub fn Reader.read(edit self, untrimmed: Str) -> List<Reference> {
  line = untrimmed.trim()
  if line == "#EXTM3U" { @format = :m3u }
  if line.equals_no_case_ascii("[playlist]") { @format = :pls }
  match @format {
    :m3u => if line.starts_with("#") { [] } else { track(line) }
    :pls => if line.cut('=') is (key, some(path)) and key.lower_ascii().starts_with("file") {
      track(path.trim())
    } else {
      []
    }
    :unknown => []
  }
}

fn track(path: Str) -> List<Reference> {
  if Reference.of_path(path, kind: :file) is some(reference) { [reference] } else { [] }
}
