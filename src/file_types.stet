// Tells a file's type from its first bytes, and compares that with a long name's extension.

// How much of a file `sniff` looks at.
pub const head_size = 512

pub table FileType | extensions: Str {
  aiff             | "aif aiff aifc"
  avi              | "avi"
  class            | "class"
  flac             | "flac"
  gif              | "gif"
  html             | "htm html shtml"
  jpeg             | "jpg jpe jpeg jfif"
  midi             | "mid midi"
  mp3              | "mp3"
  mpeg             | "mpg mpe mpeg"
  office           | "doc dot xls ppt"
  pdf              | "pdf"
  png              | "png"
  program          | "exe dll"
  rtf              | "rtf"
  tiff             | "tif tiff"
  wave             | "wav wave"
  zip              | "zip jar docx docm dotx xlsx xlsm pptx"
}

pub fn sniff(head: [u8]) -> FileType? {
  match head {
    ['F', 'O', 'R', 'M', _, _, _, _, 'A', 'I', 'F', ..] => :aiff
    ['R', 'I', 'F', 'F', _, _, _, _, 'A', 'V', 'I', ..] => :avi
    ['R', 'I', 'F', 'F', _, _, _, _, 'W', 'A', 'V', ..] => :wave
    [0xca, 0xfe, 0xba, 0xbe, ..] => :class
    ['f', 'L', 'a', 'C', ..] => :flac
    ['G', 'I', 'F', '8', ..] => :gif
    [0xff, 0xd8, 0xff, ..] => :jpeg
    ['M', 'T', 'h', 'd', ..] => :midi
    ['I', 'D', '3', ..] | [0xff, 0xf2 | 0xf3 | 0xfa | 0xfb, ..] => :mp3
    [0, 0, 1, 0xb3 | 0xba, ..] => :mpeg
    [0xd0, 0xcf, 0x11, 0xe0, ..] => :office
    ['%', 'P', 'D', 'F', ..] => :pdf
    [0x89, 'P', 'N', 'G', ..] => :png
    ['M', 'Z', ..] => :program
    ['{', '\\', 'r', 't', 'f', ..] => :rtf
    ['I', 'I', 42, 0, ..] | ['M', 'M', 0, 42, ..] => :tiff
    ['P', 'K', 3, 4, ..] => :zip
    _ if head.trim_start().starts_with("<") and head.lower_ascii().contains("<html") => :html
    else => none
  }
}

// Returns the type that an extension stands for, in either case.
pub fn of_extension(extension: Str) -> FileType? {
  for file_type in FileType.all {
    if file_type.extensions.words().any(known => known.equals_no_case_ascii(extension)) {
      return file_type
    }
  }

  none
}

pub type TypeFit = agrees | says_nothing | differs

// Files were often saved under another type's extension, such as RTF in a .doc, and then the
// clipped name has that extension too. So a type only counts against the letters that were lost.
pub fn compare(long_name: Str, found: FileType?) -> TypeFit {
  actual = found else return :says_nothing
  (_, some(extension)) = long_name.cut_last('.') else return :says_nothing
  if actual.extensions.words().any(known => known.equals_no_case_ascii(extension)) {
    return :agrees
  }

  if of_extension(extension) is none { return :says_nothing }
  lower = extension.lower_ascii()
  had_more_letters = actual.extensions.words().any(known => known.starts_with(lower))
  if extension.size > 3 or had_more_letters { :differs } else { :says_nothing }
}

test compare {
  "Annual Report.DOC", :office  => :agrees
  "Annual Report.docx", :zip    => :agrees
  "Annual Report.docx", :office => :differs
  "Annual Report.doc", :zip     => :differs
  "Annual Report.doc", :rtf     => :says_nothing
  "Annual Report.docs", :office => :says_nothing
  "Annual Report.docx", none    => :says_nothing
  "Annual Report", :office      => :says_nothing
}

expect sniff("RIFF1234WAVEfmt ") == :wave
expect sniff("\r\n<!DOCTYPE x>\r\n<HTML>") == :html
expect sniff("About <html> tags") is none
expect sniff("") is none
