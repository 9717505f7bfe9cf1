// The numbers that stand beside names: sizes, dates, times and versions.

const digits = ascii_set("0123456789")
const date_marks = ascii_set("-/.")

pub fn is_digit_at(text: Str, at: Int) -> Bool { text.get(at) is some(byte) and byte.is_digit() }

// Whether the mark at `at` is inside a number, as in 19,456 or 2:15.
pub fn is_between_digits(text: Str, at: Size) -> Bool {
  is_digit_at(text, at - 1) and is_digit_at(text, at + 1)
}

// Reads 19456, or the same with commas, dots or hard spaces between the thousands.
pub fn parse_size(word: Str) -> Int? {
  plain = word.replace("\u{a0}", ",").replace(".", ",")
  groups = plain.split(',').list()
  if groups.size > 1
      and not (1 <= groups[0].size <= 3 and groups[1..].all(group => group.size == 3)) {
    return none
  }

  Int.of(try groups.join("").parse_digits(10))
}

pub fn is_date(word: Str) -> Bool {
  parts = word.split_in(date_marks).list()
  parts.size == 3 and parts.all(part => part.parse_digits(10) is not none)
}

pub fn is_time(word: Str) -> Bool {
  (hours, some(rest)) = word.cut(':') else return false
  hours.parse_digits(10) is not none and rest.get(0) is some(digit) and digit.is_digit()
}

// What may follow a number and a dot in a date or a version. Any may be cut to three letters.
const date_and_version_words = "january february march april may june july august september "
  + "october november december januar februar mai juni juli oktober dezember alpha beta final"

// Whether what seems to be text's extension is the end of 14.03.1997, 14.Feb, 2:15 p.m, 6.0c, 3.x,
// 1.0.RC1 or Rev.2. After most words, three digits are an extension, as in disk.001.
pub fn ends_with_date_or_version(text: Str) -> Bool {
  (stem, some(written)) = text.cut_last('.') else return false
  is_after_digit = is_digit_at(stem, stem.size - 1)
  if is_after_digit and is_digit_at(written, 0) { return true }
  extension = written.lower_ascii()
  if is_after_digit {
    word = extension.trim_chars(digits)
    return word is "x" | "rc"
      or (word.size >= 3 and date_and_version_words.words().any(known => known.starts_with(word)))
  }

  if extension != "m" and extension.parse_digits(10) is none { return false }
  last_word = (stem.cut_last(' ').1 else stem).trim_chars(digits).lower_ascii()
  if extension == "m" {
    last_word is "a" | "p"
  } else {
    extension.size != 3 or last_word is "v" | "ver" | "rev"
  }
}
