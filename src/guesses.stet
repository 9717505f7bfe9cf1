// Cuts a line of no known format into guesses at the paths that it holds.
import ./columns
import ./extensions
import ./references { Lead, Reference }
import ./spans { Span }
import ./web_pages

// One guess at a path on the line. The guesses at the same path have the same end.
pub data Guess { span: Span, reference: Reference }

pub data CutLine {
  written: Text,  // with a web page's entities decoded
  plain: Text,    // and with plain quotes, spaces and column marks. The spans are in this one.
  is_binary: Bool,
  guesses: List<Guess>,
}

// The text without letters that earlier guesses at the same path's start have in front of it.
fn lead_of(line: Str, path: Span, earlier: [Span]) -> Str? {
  var start = path.start
  for guess in reverse earlier {
    if guess.end != path.end or not spans.has_no_letters(line[guess.start..start]) { break }
    start = guess.start
  }

  if start < path.start { line[start..path.start] } else { none }
}

fn guesses_in(line: Str, is_binary: Bool) -> List<Guess> {
  paths = spans.find(line)
  var found = List<Guess>()
  for at, path in paths {
    escaping = web_pages.escaping_after(line[..path.start])
    var reference = Reference.of_path(line[path.start..path.end], escaping: escaping) else continue
    if is_binary and extensions.may_have_stray_letters(reference.name) { continue }
    if lead_of(line, path, earlier: paths[..at]) is some(text) {
      reference.lead = Lead { text, first_name: reference.folders.first() else reference.name }
    }

    found.push(Guess { span: path, reference })
  }

  found
}

pub fn CutLine.new(original: Str, is_binary: Bool) -> CutLine {
  written = web_pages.without_entities(original)
  plain = columns.with_plain_marks(written)
  guesses = guesses_in(plain, is_binary)
  CutLine { written, plain, is_binary, guesses }
}

pub fn CutLine.into_references(take self) -> List<Reference> {
  var found = List<Reference>()
  for guess in take @guesses { found.push(take guess.reference) }
  found
}
