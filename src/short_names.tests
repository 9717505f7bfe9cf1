test shortens_to {
  "Annual Report.doc", "ANNUAL~1.DOC"    => true
  "Annual Report.doc", "annual~7.doc"    => true
  "Annual Report.doc", "ANNUA~10.DOC"    => true
  "Annual Report.doc", "ANNUA~1.DOC"     => false
  "Annual Report.doc", "ANNUAL~1.TXT"    => false
  "Annual Report.doc", "ANNUAL~1"        => false
  "Program Files", "PROGRA~1"            => true
  "index.html", "INDEX~1.HTM"            => true
  "a b.txt", "AB~1.TXT"                  => true
  "v1.2.notes.txt", "V12NOT~1.TXT"       => true
  ".profile", "PROFIL~1"                 => true
  "C++ [old].cpp", "C___OL~1.CPP"        => true
  "Bob's tune.mid", "BOB'ST~1.MID"       => true
  "Café menu.txt", "CAFÉME~1.TXT"        => true
  "Cafe\u{301} menu.txt", "CAFÉME~1.TXT" => true
  "Café menu.txt", "CAFEME~1.TXT"        => false
  "~backup copy.tmp", "~BACKU~1.TMP"     => true
  "Report.doc", "REPORT~1.DOC"           => false  // It fits as it is, so it gets no tilde.
  "REPORT~2.DOC", "REPORT~1.DOC"         => false
}

test "only a short name with a tilde and a number is clipped" {
  name = each(
    "README.TXT",
    "~1.TXT",
    "A~.TXT",
    "A~0.TXT",
    "A~1B.TXT",
    "TOOLONG~1.TXT",
    "A B~1",
    "A~1.HTML",
  )
  expect Clipped.read(name) is none
}

test "the digit is forgotten" {
  expect Clipped.read("REPORT~{each(1..=9)}.DOC")
    == Clipped { stem: "REPORT", digit_count: 1, extension: "DOC" }
}

test "a name that no disk could hold has no clipped form" {
  name = each(
    "",
    "..",
    "...",
    "../outside here",
    "a\\long name",
    "what now?.txt",
    "bell\u{7} rings.txt",
    "ends in a dot.",
  )
  expect shorten(name).is_empty()
}

test "a name can be as long as Linux allows" {
  expect shortens_to("a".repeat(255), "AAAAAA~1")
  expect not shortens_to("a".repeat(256), "AAAAAA~1")
}

test "every clipped form reads back" (name: Text) {
  for form in shorten("{name} x") {
    dot = if form.extension.is_empty() { "" } else { "." }
    expect Clipped.read("{form.stem}~{"1".repeat(form.digit_count)}{dot}{form.extension}") == form
  }
}

// The four steps in README.md, done the plain way, for a name of ASCII and é.
fn clipped_by_hand(name: Str, number: Int) -> Text? {
  (before, after) = name.cut('.')
  odd_marks = name.bytes.count(byte => " +,;=[]".has(byte)) + max(name.count(".") - 1, 0)
  if odd_marks == 0 and 1 <= before.char_count() <= 8 and (after else "").char_count() <= 3 {
    return none
  }

  var text = name.replace(" ", "").replace("é", "É").upper_ascii()
  while text.starts_with(".") { text = Text(text[1..]) }
  for mark in "+ , ; = [ ]".words() { text = text.replace(mark, "_") }
  (stem, extension) = text.cut_last('.')
  tail = "~{number}"
  dot = if extension is none { "" } else { "." }
  "{first_chars(stem.replace(".", ""), 8 - tail.size)}{tail}{dot}{first_chars(extension else "", 3)}"
}

fn first_chars(text: Str, count: Size) -> Text {
  text.char_list().first_items(count).map(c => "{c}").join("")
}

table Part | text: Str {
  letter   | "a"
  word     | "Report"
  accent   | "é"
  digit    | "1"
  tilde    | "~"
  space    | " "
  dot      | "."
  marks    | "+,;"
  brackets | "[=]"
}

// Windows drops a space or a dot from the end of a name, and a space from its start.
fn name_of(parts: [Part]) -> Text {
  "{parts.first_items(8).map(part => part.text).join("").trim_start()}x"
}

test "a name shortens to what the README's steps give, and to nothing else" (
  parts: List<Part>,
  other_parts: List<Part>,
) {
  name = name_of(parts)
  for number in [1, 9, 10, 99, 100, 999_999] {
    own = clipped_by_hand(name, number)
    for source in [name, name_of(other_parts), "{name} {name}"] {
      found = clipped_by_hand(source, number) else continue
      expect shortens_to(name, found) == (own == found)
    }
  }
}

test "names that differ only in capitals, or in how an accent is stored, have one key" {
  expect key(each("CAFÉ MENU", "Café menu", "Cafe\u{301} menu")) == key("café menu")
  expect key(each("Cafe menu", "Cafè menu", "Cafémenu")) != key("café menu")
  expect key("Annual Report") == key("aNNUAL rEPORT") and key("Annual") != key("Annua1")
}
