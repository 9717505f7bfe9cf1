fn found(line: Str) -> Text {
  find(line).map(span => Text(line[span.start..span.end])).join(" | ")
}

// Lists and setup files
test found {
  "Letter to Grandmother.doc"               => "Letter to Grandmother.doc"
  "Smith, John (old).doc"                   => "Smith, John (old).doc"
  "Notes from home.txt"                     => "Notes from home.txt"
  "Figures (Annual Report.doc)"             => "Annual Report.doc"
  "Version 1.2 notes.tar.gz"                => "Version 1.2 notes.tar.gz"
  "Backup disk.001"                         => "Backup disk.001"
  "Annual Report.doc, Budget Plan.xls"      => "Annual Report.doc | Budget Plan.xls"
  "Annual,Annual Report.doc,19456"          => "Annual Report.doc"
  "Yearly figures  Annual Report.doc"       => "Annual Report.doc"
  "3/14/97 2:15p Annual Report.doc"         => "Annual Report.doc"
  "1. Annual Report.doc"                    => "1. Annual Report.doc | Annual Report.doc"
  "Annual=Annual Report.doc"                => "Annual Report.doc"
  "File1=@Long Name.exe,$(AppPath),,,"      => "@Long Name.exe | Long Name.exe"
  `"Back in Black, E=MC2.mp3",BACKIN~1.MP3` => "Back in Black, E=MC2.mp3 | BACKIN~1.MP3"
  `<a href="pics/Long%20Name.gif">`         => "pics/Long%20Name.gif"
}

// Sentences
test found {
  "See Annual Report.doc for details."          => "Annual Report.doc"
  "Annual figures are in Annual Report.doc."    => "Annual Report.doc"
  "Please read the instructions in readme.txt." => "readme.txt"
  "Instructions in README.TXT"                  => ""
  "Programs are input/output bound"             => ""
  "Program Files"                               => ""
}

// Paths
test found {
  `copy A:\Back in Black\Long Name.doc C:\Work\`  => `A:\Back in Black\Long Name.doc | C:\Work\`
  `Dir=C:\Program Files\My App`                   => `C:\Program Files\My App`
  `It goes in C:\Program Files\My App by default` => `C:\Program Files\`
  `30,"Program Files\My App"`                     => `Program Files\My App`
  "./My Documents"                                => "./My Documents"
  "My Documents/"                                 => "My Documents/"
}

// Clipped names
test found {
  "ANNUAL~1 - Annual Report.doc"      => "- Annual Report.doc | Annual Report.doc"
  "Annual,ANNUAL~1 Annual Report.doc" => "Annual Report.doc"
  "ANNUAL~1.DOC Annual Report.doc"    => "ANNUAL~1.DOC | Annual Report.doc"
  "Copy of LETTER~1 final.doc"        => "Copy of LETTER~1 final.doc"
  `MYDOCU~1 C:\My Documents`          => `C:\My Documents`
}

table Piece | text: Str {
  word      | "Name"
  verb      | "is"
  accent    | "é"
  space     | " "
  dot       | "."
  extension | ".doc"
  digit     | "1"
  comma     | ","
  colon     | ":"
  slash     | "\\"
  drive     | "C:\\"
  quote     | "\""
  bracket   | "("
  closing   | ")"
  clipped   | "A~1"
}

test "every span is some whole characters of its line" (pieces: List<Piece>) {
  line = pieces.map(piece => piece.text).join("")
  for span in find(line) { expect not line[span.start..span.end].is_empty() }
}
