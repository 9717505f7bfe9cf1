// Finds the paths in a line of no known format. A path's end shows by its extension. Its start is
// harder, since names have spaces, so each likely start gives a span, and the shortening rule
// later throws out those that fit no entry.
import ./columns
import ./extensions
import ./numbers
import ./references
import ./short_names { Clipped }

pub data Span { start: Size, end: Size }

const openers = ascii_set(" ,;(['@")

// Words that show that a line is a sentence. Few names have them.
const sentence_words: Set<Text> = Set.of(
  "is are was were be can has have will see please open read run edit load print file called named".words()
    .map(word => Text(word))
)

// In "Instructions in readme.txt", the name is just the word after one of these.
const pointing_words: Set<Text> =
  Set.of("in into from at under or and the".words().map(word => Text(word)))

pub fn has_no_letters(text: Str) -> Bool {
  text.is_ascii() and not text.bytes.any(byte => byte.is_letter())
}

pub fn starts_with_root(text: Str) -> Bool {
  (references.starts_with_drive(text) and text.get(2) is some('\\' | '/'))
    or ["./", "file://", "http://", "https://", "ftp://"].any(root => text.starts_with(root))
}

// Whether the text after a name reads like the rest of a sentence.
fn sentence_goes_on(after: Str) -> Bool {
  after.bytes is ['.' | '!', ..] | [' ', 'a'..='z', ..] | [',', ' ', 'a'..='z', ..]
}

// Outside a sentence it takes capitals, or "Notes from home.txt" would be lost.
fn ends_with_pointer(name: Str, is_sentence: Bool) -> Bool {
  (before, some(last)) = name.cut_last(' ') else return false
  previous = before.cut_last(' ').1 else return false
  stands_alone = last == last.upper_ascii() or (is_sentence and last == last.lower_ascii())
  stands_alone and (pointing_words.has(previous) or sentence_words.has(previous))
}

// `needs_sentence` is for a start that would only cut a name in two if the line were a list's.
data Start { at: Size, needs_sentence: Bool = false }

// What's known about the name that the scan of a field is in.
type Scan {
  starts: List<Start>,
  first_slash: Size? = none,
  last_sentence_word: Size? = none,
  open_brackets: List<Size> = [],  // how many starts came before each
}

fn Scan.from(at: Size) -> Scan { Scan { starts: [Start { at }] } }

// Within a path, a name can only start after a slash.
fn Scan.may_start(edit self, start: Start) {
  if @first_slash is none { @starts.push(start) }
}

fn Scan.open_bracket(edit self, at: Size) {
  @open_brackets.push(@starts.size)
  @may_start(Start { at: at + 1 })
}

// A name doesn't start inside brackets that close before it ends.
fn Scan.close_bracket(edit self) {
  if @open_brackets.pop() is some(start_count) { @starts.truncate(start_count) }
}

fn Scan.pass_word(edit self, word: Str, word_start: Size) {
  next = word_start + word.size + 1

  // A name that would start with a clipped name starts after it instead.
  if edit @starts.last() is some(start)
      and start.at >= word_start
      and Clipped.read(word[start.at - word_start..]) is not none {
    start.at = next
    return
  }

  if numbers.is_digit_at(word, 0) and (word.has(':') or (word.has('/') and has_no_letters(word))) {
    self = Scan.from(next)  // It's a time or a date.
  } else if @starts.is_empty() or (has_no_letters(word) and @starts.last()?.at == word_start) {
    @may_start(Start { at: next })  // It's the end of another name, a bullet or a number.
  } else if word.size <= 6 and sentence_words.has(word.lower_ascii()) {
    @last_sentence_word = word_start
    @may_start(Start { at: next, needs_sentence: true })
  } else if word.bytes is ['a'..='z', ..] | [.., '.' | ',' | ';' | '!'] {
    @may_start(Start { at: next, needs_sentence: true })
  }
}

// The starts that could be right for a name that ends at `end`.
fn Scan.likely_starts(self, text: Str, end: Size) -> List<Size> {
  goes_on = sentence_goes_on(text[end..])
  is_sentence = goes_on or @last_sentence_word is not none
  first_name_end = min(@first_slash else end, end)
  @starts.filter_map(start => {
    if start.at >= end or first_name_end - start.at > 255 { return none }
    if goes_on and @last_sentence_word is some(word) and word >= start.at and @first_slash is none {
      return none
    }

    if @first_slash is none and ends_with_pointer(text[start.at..end], is_sentence) { return none }
    is_lower_phrase = text[start.at] is 'a'..='z' and text[start.at..first_name_end].has(' ')
    if start.needs_sentence and (is_lower_phrase or not is_sentence) { return none }
    some(start.at)
  })
}

// A path with no extension could be anything, so it needs a drive before it or a slash after it.
fn Scan.folder_path(self, text: Str) -> Span? {
  start = (try @starts.first()).at
  last_slash = try text.bytes.find_last_where(byte => references.slashes.has(byte))
  if last_slash < start { return none }
  if last_slash == text.size - 1 { return Span { start, end: text.size } }
  if not starts_with_root(text[start..]) { return none }

  // In a sentence there's no telling where the last name ends.
  is_whole = start == text.size - short_names.skip_clipped(text).size
    and (@last_sentence_word else 0) <= last_slash
  Span { start, end: if is_whole { text.size } else { last_slash + 1 } }
}

fn scan_field(text: Str) -> List<Span> {
  var spans = List<Span>(), scan = Scan.from(0), word_start = 0
  for at, byte in text.bytes {
    if at > 0 and byte.is_letter() and openers.has(text[at - 1]) and starts_with_root(text[at..]) {
      scan = Scan.from(at)
    }

    match byte {
      '.' => if extensions.possible_end(text, at) is some(end) {
        for start in scan.likely_starts(text, end) { spans.push(Span { start, end }) }
        scan = Scan { starts: [] }
      }
      ' ' => {
        scan.pass_word(text[word_start..at], word_start)
        word_start = at + 1
      }
      ',' | ';' if columns.is_gap(text, at) => scan = Scan.from(at + 1)
      ',' | ';' if numbers.is_between_digits(text, at) => scan.may_start(Start { at: at + 1 })
      '(' | '[' => scan.open_bracket(at)
      '\'' | '@' if at == 0 or openers.has(text[at - 1]) => scan.may_start(Start { at: at + 1 })
      ')' | ']' => scan.close_bracket()
      '/' | '\\' => scan.first_slash = scan.first_slash else at
      else => {}
    }
  }

  if scan.folder_path(text) is some(span) { spans.push(span) }
  spans
}

const list_marks = ascii_set(",;")

// Quotes show just where a path starts, so nothing has to be guessed, unless they hold a list.
fn is_one_path(quoted: Str) -> Bool {
  if quoted.split_in(list_marks).list().count(extensions.has_sure) > 1 { return false }
  if quoted.find_last('.') is some(dot) {
    extensions.possible_end(quoted, dot) == quoted.size
  } else {
    quoted.has('\\')
  }
}

// Where the other half of each pair of brackets is.
fn bracket_partners(line: Str) -> Map<Size, Size> {
  var partners = Map<Size, Size>(), unclosed = List<Size>()
  for at, byte in line.bytes {
    if byte is '(' | '[' {
      unclosed.push(at)
    } else if byte is ')' | ']' and unclosed.pop() is some(opening) {
      partners[opening] = at
      partners[at] = opening
    }
  }

  partners
}

// No name holds half of a pair of brackets. A path ends where the brackets around it do, and any
// other such span was a wrong guess.
fn Span.within_brackets(self, line: Str, partners: Map<Size, Size>) -> Span? {
  if partners.is_empty() { return self }
  for at in @start..@end {
    partner = partners.get(at) else continue
    if partner < @start and starts_with_root(line[@start..]) { return Span { ..self, end: at } }
    if partner < @start or partner >= @end { return none }
  }

  self
}

pub fn find(line: Str) -> List<Span> {
  partners = bracket_partners(line)
  var spans = List<Span>()
  for field in columns.fields(line) {
    text = line[field.start..field.end]
    if field.is_quoted and is_one_path(text) {
      spans.push(Span { start: field.start, end: field.end })
      continue
    }

    for span in scan_field(text) {
      guess = Span { start: field.start + span.start, end: field.start + span.end }
      if guess.within_brackets(line, partners) is some(whole) { spans.push(whole) }
    }
  }

  spans
}
