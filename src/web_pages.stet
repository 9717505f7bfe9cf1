// Undoes the markup and the escapes that a web page puts in and around a name.
import html
import ./references { Escaping }

// Puts a space in place of each whole tag of a web page.
pub fn without_tags(text: Str) -> Text {
  pieces = text.split('<').list()
  var plain = Text(pieces[0])
  for piece in pieces[1..] {
    if piece.bytes is ['/' | 'a'..='z' | 'A'..='Z', ..] and piece.cut('>') is (_, some(rest)) {
      plain.add(" {rest}")
    } else {
      plain.add("<{piece}")
    }
  }

  plain
}

// Decodes &eacute; and &#233;. Unlike a browser it wants the semicolon, since the text may not be a
// web page at all.
pub fn without_entities(line: Str) -> Text {
  pieces = line.split('&').list()
  var plain = Text(pieces[0])
  for piece in pieces[1..] {
    if piece.cut(';') is (name, some(rest))
        and (name.starts_with("#") or html.entity(name) is not none) {
      plain.add("{html.unescape("&{name};")}{rest}")
    } else {
      plain.add("&{piece}")
    }
  }

  plain
}

const attribute_marks = ascii_set(" =\"'")

// A path is a URL if it's the target of a link or a picture.
pub fn escaping_after(before: Str) -> Escaping {
  end = before.bytes.find_last_where(byte => not attribute_marks.has(byte)) else return :unknown
  attribute = before.bytes[..end + 1]
  is_link = ["href", "src"].any(name => attribute.last_items(name.size).equals_no_case_ascii(name))
  if is_link and before.bytes[end + 1..].has('=') { :url } else { :unknown }
}
