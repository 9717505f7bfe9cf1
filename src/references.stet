// What a line of text says about one file or folder.
import ./code_pages { CodePage }
import ./lines { Position }
import ./short_names
import ./tree { Kind }

pub const max_path_bytes = 4096  // No system of the time had longer paths, and nor does Linux.

pub const slashes = ascii_set("/\\")

// A `possible` size is a number beside the name. It counts if it's right, but not if it's wrong.
pub type SizeClue = unknown | possible(Int) | stated(Int)

// The heading that a row is listed under. The first folders of the row's path are written there.
pub data Heading { position: Position, folder_count: Int }

// A number or a bullet in front of a path, which may really be part of the path's first name.
pub data Lead { text: Text, first_name: Text }

// What that name would be with each of the lead's words as its start.
pub fn Lead.longer_names(self) -> List<Text> {
  var names = List<Text>()
  for at in 0..@text.size {
    if at == 0 or @text[at - 1] == ' ' { names.push("{@text[at..]}{@first_name}") }
  }

  names
}

pub data Reference {
  is_rooted: Bool,      // The path starts at the top of some disk, and not beside the text.
  folders: List<Text>,  // ".." can only come first.
  name: Text,
  kind: Kind? = none,  // none if the text doesn't say
  size: SizeClue = :unknown,
  heading: Heading? = none,
  lead: Lead? = none,
}

pub fn starts_with_drive(path: Str) -> Bool {
  path.size >= 2 and path[0].is_letter() and path[1] == ':'
}

// Returns a path without its drive or its URL's scheme, and whether it's rooted.
pub fn strip_root(path: Str) -> (Str, Bool) {
  if path.cut_text("://") is (_, some(rest)) {
    local = rest.trim_prefix("localhost").trim_prefix("/")
    has_drive = starts_with_drive(local) or local.get(1) == '|'
    return (if has_drive { local[2..] } else { local }, true)
  }

  if starts_with_drive(path) { (path[2..], true) } else { (path, path.find_in(slashes) == 0) }
}

// Further along a path, a clipped name may be the end of it, as in "C:\GAMES\SPACEG~1 installed".
// So what follows one is a name only if it has an extension, or shortens to it.
fn name_in_step(step: Str) -> Str {
  clipped = short_names.leading_clipped(step) else return step
  rest = short_names.skip_clipped(step)
  if rest.has('.') or short_names.shortens_to(rest, clipped) { rest } else { step }
}

// Whether a path has a URL's escapes, such as %20.
pub type Escaping = literal | url | unknown

// Browsers of the time escaped the bytes of Windows, and later ones those of UTF-8.
fn unescaped(path: Str, escaping: Escaping) -> Text {
  looks_escaped = path.contains("://") or (path.contains("%20") and not path.has(' '))
  if escaping == :literal or (escaping == :unknown and not looks_escaped) { return path }
  bytes = path.bytes.percent_decode_lenient()
  if bytes.utf8() is some(text) { text } else { CodePage.windows_1252.decode(bytes) }
}

// Reads a whole path, as DOS, Windows, Unix or a URL spells it, without any clipped names that
// stand in front of it. Returns none if it names nothing.
pub fn Reference.of_path(
  text: Str,
  kind: Kind? = none,
  escaping: Escaping = :unknown,
) -> Reference? {
  path = short_names.skip_clipped(text)
  if path.size > max_path_bytes { return none }
  plain = unescaped(path, escaping)
  (below_root, is_rooted) = strip_root(plain)
  var folders = List<Text>()
  for written in below_root.split_in(slashes) {
    step = name_in_step(written)
    if step == ".." and folders.last() is some(last) and last != ".." {
      _ = folders.pop()
    } else if step != "" and step != "." {
      folders.push(step)
    }
  }

  name = try folders.pop()
  if name == ".." { return none }
  ends_in_slash = plain.ends_with("/") or plain.ends_with("\\")
  Reference { is_rooted, folders, name, kind: if ends_in_slash { :folder } else { kind } }
}

// Each folder on the path, and then the name at its end.
pub fn Reference.names(self) -> List<Text> { @folders + [@name] }

// The path with forward slashes and no drive.
pub fn Reference.path(self) -> Text {
  root = if @is_rooted { "/" } else { "" }
  "{root}{@names().join("/")}"
}
