// Every name comes with the place where it was found. These tests write catalogs in each format
// and encoding, note what they put where, and look up each place that the real main cites.
import server/scenarios { run_command }
import ./helpers { with_files }

table Folder | long: Str      | short: Str {
  documents  | "My Documents" | "MYDOCU~1"
  shouted    | "MY DOCUMENTS" | "MYDOCU~1"
  letters    | "Old Letters"  | "OLDLET~1"
}

table Document | long: Str           | short: Str {
  report       | "Annual Report.doc" | "ANNUAL~1.DOC"
  shouted      | "ANNUAL REPORT.DOC" | "ANNUAL~1.DOC"
  review       | "Annual Review.doc" | "ANNUAL~2.DOC"
  menu         | "Café menu.txt"     | "CAFÉME~1.TXT"
  answers      | "Q&A list.htm"      | "Q&ALIS~1.HTM"
  unclipped    | "notes.txt"         | "NOTES.TXT"
}

type FewBytes = Int where it == 6 or it == 8  // Nothing else on a line has these digits.
data File { is_on_second_disk: Bool, folder: Folder, document: Document, size: FewBytes }

type Style =
  | blank
  | bare
  | path
  | sized
  | sentence
  | link
  | heading
  | nested_heading
  | row
  | row_above
  | form_feed

// A line of text, or a string in a binary file.
data Piece { style: Style, file: File }

fn escaped(name: Str) -> Text { name.replace("&", "&amp;").replace(" ", "%20") }

fn Piece.text(self) -> Text {
  (folder, name, size) = (@file.folder.long, @file.document.long, @file.size)
  match @style {
    :blank => ""
    :bare => name
    :path => "A:\\{folder}\\{name}"
    :sized => "{folder}/{name}\t{size}"
    :sentence => "See {name} ({size} bytes)."
    :link => "<a href=\"{escaped(folder)}/{escaped(name)}\">"
    :heading => " Directory of A:\\{folder}"
    :nested_heading => "./{folder}/Old Letters:"
    :row => "03/14/1997  02:15 PM  {size} {name}"
    :row_above => "..\\{folder}\\{name}"
    :form_feed => "Page 2\u{c}{name}"
  }
}

type Encoding = utf8 | marked_utf8 | windows | dos | utf16_le | utf16_be

fn encode(text: Str, encoding: Encoding) -> List<u8> {
  if encoding is :utf8 | :marked_utf8 { return copy text.bytes }
  var bytes = List<u8>()
  for c in text.chars {
    match encoding {
      :utf16_le => bytes.put_le16(u16(Int(c)))
      :utf16_be => bytes.put_be16(u16(Int(c)))
      else => bytes.push(if c == 'é' and encoding == :dos { 0x82 } else { u8(Int(c)) })
    }
  }

  bytes
}

table LineEnd | text: Str {
  unix        | "\n"
  dos         | "\r\n"
  mac         | "\r"
}

table Home    | file: Str {
  outside     | "outside.txt"
  top         | "LIST.TXT"
  first_disk  | "D1/LIST.TXT"
  second_disk | "D2/LIST.TXT"
}

// How a string lies in a binary file.
type Framing = plain | padded | counted | wide

// Lines of text, which may be followed by binary data.
data Catalog {
  encoding: Encoding,
  line_end: LineEnd,
  lines: List<Piece>,
  strings: List<(Framing, Piece)>,
}

// Returns a catalog's bytes, and adds what it holds to `written`, by the words that would cite it.
fn write_catalog(catalog: Catalog, file: Str, edit written: Map<Text, Text>) -> List<u8> {
  is_wide = catalog.encoding is :utf16_le | :utf16_be
  mark = if is_wide or catalog.encoding == :marked_utf8 { "\u{feff}" } else { "" }
  var bytes = encode(mark, catalog.encoding)
  for at, piece in catalog.lines {
    written["{file}, line {at + 1}"] = piece.text()
    bytes.append(encode("{piece.text()}{catalog.line_end.text}", catalog.encoding))
  }

  if is_wide { return bytes }
  for (framing, piece) in catalog.strings {
    text = piece.text().cut('\u{c}').1 else piece.text()[..]
    bytes.extend([1, 0, 0])
    if framing == :padded { bytes.extend([0xff, 0xff]) }
    if framing == :counted and text.char_count() < 'A' { bytes.push(u8(text.char_count())) }
    written["{file}, byte {bytes.size}"] = text
    bytes.append(encode(text, if framing == :wide { :utf16_le } else { catalog.encoding }))
  }

  bytes
}

// What a reader finds at a place that the report cites.
fn look_up(written: Map<Text, Text>, place: Str) -> Text {
  text = written.get(place) else panic("nothing was written at {place}")
  text.replace("%20", " ").replace("&amp;", "&")
}

// Checks one of the lines under "restored PATH -> NAME", given the text that it cites.
fn expect_agreements(
  agreements: Str,
  cited: Str,
  path: Str,
  name: Str,
  files: Map<Text, List<u8>>,
) {
  for agreement in agreements.split_text(", ") {
    match agreement {
      "name" => expect cited.contains(name)
      "contents" => expect Document.all.any(held => {
        cited.contains(held.long)
          and files.any((file, _) => file.starts_with("in/{path}/{held.short.cut('~').0}"))
      })
      "size" => expect cited.contains("{files["in/{path}"].size}")
      else => {}
    }

    if agreement != "contents" { expect cited.lower_ascii().contains(name.lower_ascii()) }
  }
}

fn expect_true_citations(report: Str, written: Map<Text, Text>, files: Map<Text, List<u8>>) {
  lines = report.lines()
  var restored: (Str, Str)? = none
  for at, line in lines {
    if line.trim_prefix("restored ").cut_text(" -> ") is (path, some(name)) {
      restored = (path, name)
      expect lines[at + 1].contains(": name")
    } else if not line.starts_with("    ") {
      restored = none
    } else if restored is some((path, name)) {
      (place, agreements) = line.trim().cut_text(": ")
      expect_agreements(agreements else "", look_up(written, place), path, name, files)
    } else if line.trim().cut_text(" (") is (candidate, some(rest)) {
      expect look_up(written, rest.cut(')').0).contains(candidate)
    }
  }
}

test "each place that's cited holds the name" (catalogs: List<(Home, Catalog)>) with scenarios {
  var files = Map<Text, List<u8>>(), written = Map<Text, Text>()
  files["outside.txt"] = []
  files["in/EMPTY"] = []
  for home, catalog in Map.of_pairs(catalogs) {
    path: Text = if home == :outside { home.file } else { "in/{home.file}" }
    files[path] = write_catalog(catalog, home.file, edit written)
    for piece in catalog.lines + catalog.strings.map(((_, piece)) => piece) {
      file = piece.file
      disk = if file.is_on_second_disk { "D2" } else { "D1" }
      files["in/{disk}/{file.folder.short}/{file.document.short}"] = List.filled(file.size, u8('x'))
    }
  }

  borrowed = files.map((path, bytes) => (path[..], bytes[..]))
  with_files(borrowed, () => {
    result = run_command("in -c outside.txt")
    expect result.exit_code == 0
    expect_true_citations(result.stdout, written, files)
  })
}
