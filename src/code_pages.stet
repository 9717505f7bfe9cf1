// The two single-byte character sets of a Western PC in the 1990s. DOS wrote one and Windows the
// other, and a file doesn't say which it's in.
import unicode

pub type CodePage = dos_850 | windows_1252

// The characters for the bytes from 0x80 up.
const dos_chars: List<Char> = (
  "ÇüéâäàåçêëèïîìÄÅÉæÆôöòûùÿÖÜø£Ø×ƒáíóúñÑªº¿®¬½¼¡«»░▒▓│┤ÁÂÀ©╣║╗╝¢¥┐"
    + "└┴┬├─┼ãÃ╚╔╩╦╠═╬¤ðÐÊËÈıÍÎÏ┘┌█▄¦Ì▀ÓßÔÒõÕµþÞÚÛÙýÝ¯´\u{ad}±‗¾¶§÷¸°¨·¹³²■\u{a0}"
).char_list()

const windows_chars: List<Char> = (
  "€\u{fffd}‚ƒ„…†‡ˆ‰Š‹Œ\u{fffd}Ž\u{fffd}\u{fffd}‘’“”•–—˜™š›œ\u{fffd}žŸ\u{a0}¡¢£¤¥¦§¨©ª«¬\u{ad}®¯°±²³´µ¶·¸¹º»¼½¾¿"
    + "ÀÁÂÃÄÅÆÇÈÉÊËÌÍÎÏÐÑÒÓÔÕÖ×ØÙÚÛÜÝÞßàáâãäåæçèéêëìíîïðñòóôõö÷øùúûüýþÿ"
).char_list()

fn CodePage.char_for(self, byte: u8) -> Char {
  if byte < 0x80 { return Char(byte) }
  match self {
    :dos_850 => dos_chars[byte - 0x80]
    :windows_1252 => windows_chars[byte - 0x80]
  }
}

pub fn CodePage.decode(self, bytes: [u8]) -> Text {
  var text = ""
  for byte in bytes { text.push_char(@char_for(byte)) }
  text
}

// Whether a character would look at home between the bytes on either side of it.
fn is_plausible(c: Char, before: [u8], after: [u8]) -> Bool {
  (previous, next) = (before.last() else ' ', after.first() else ' ')
  match c {
    'ƒ' | 'š' | 'Ž' => false  // These are far rarer than â, Ü and Ä, which have their bytes in DOS.
    '’' => previous.is_letter()
    '‘' => not previous.is_letter() and after.first_where(byte => byte is 0x91 | 0x92) == 0x92
    '–' => previous is 'a'..='z' and next is 'A'..='Z'
    else => (previous.is_letter() or next.is_letter())
      and (unicode.is_lower(c) or (unicode.is_upper(c) and previous is not 'a'..='z'))
  }
}

const consonants = ascii_set("bcdfghjklmnpqrstvwxzBCDFGHJKLMNPQRSTVWXZ")

// Whether a name would hardly have this character between these bytes. Unlike `is_plausible`, it
// gives signs the benefit of the doubt. The comments show Windows text that's read as DOS.
fn is_out_of_place(c: Char, previous: u8, next: u8) -> Bool {
  begins_word = next is 'a'..='z' and not previous.is_digit()
  ends_word = previous is 'a'..='z' and not next.is_digit() and next is not 'A'..='Z'
  match c {
    '´' | '’' | '²' | '\u{a0}' => false
    'ƒ' | 'š' | 'ž' => true
    'ß' => consonants.has(previous)                          // Mßlaga
    'õ' => next != 'e'                                       // Mõrz
    'þ' => previous.is_letter() and next is 'a' | 'o' | 'u'  // franþais
    'µ' => previous.is_letter()                              // blÕbµr
    '°' | '£' => begins_word                                 // S°ren
    '³' if previous == 'm' => begins_word
    '\u{2500}'..='\u{259f}' => [previous, next].any(byte => byte.is_letter() or byte.is_digit())
    _ if unicode.is_upper(c) => previous is 'a'..='z' or (previous.is_letter() and begins_word)
    _ if unicode.is_letter(c) => previous.is_digit() and next.is_digit()
    else => begins_word or ends_word  // se±or, Men³
  }
}

// What wrote a line. DIR wrote in the code page of DOS, so its lines are read in that unless they
// show that they were saved again in Windows.
pub type Writer = unknown | dir

// Higher is better. Any text gains by what's plausible, but a DIR only loses by what's out of
// place.
fn CodePage.score(self, bytes: [u8], writer: Writer) -> Int {
  var score = 0
  for at, byte in bytes {
    if byte < 0x80 { continue }
    (c, before, after) = (@char_for(byte), bytes[..at], bytes[at + 1..])
    match writer {
      :unknown => if is_plausible(c, before, after) { score += 1 }
      :dir => if is_out_of_place(c, before.last() else ' ', after.first() else ' ') { score -= 1 }
    }
  }

  score
}

// The curly quotes of Windows are ô and ö in DOS. In a DIR they're taken for those letters, unless
// the first begins a word, as it may in a note under the listing.
fn has_curly_quotes(bytes: [u8], writer: Writer) -> Bool {
  bytes.has(0x94) and if writer == :dir { bytes.contains([' ', 0x93]) } else { bytes.has(0x93) }
}

// Returns the code page in which a line reads better, or none if there's nothing to choose.
pub fn guess(bytes: [u8], writer: Writer = :unknown) -> CodePage? {
  if has_curly_quotes(bytes, writer) { return :windows_1252 }
  dos = CodePage.dos_850.score(bytes, writer)
  windows = CodePage.windows_1252.score(bytes, writer)
  if windows > dos {
    :windows_1252
  } else if dos > windows or writer == :dir {
    :dos_850
  } else {
    none
  }
}

expect guess(concat(["See ", [0x93], "My notes.txt", [0x94]]), :dir) == :windows_1252
expect guess(concat([[0xe9], "ltimo"]), :dir) == :dos_850
expect guess(concat(["Caf", [0x82], " menu"])) == :dos_850
expect guess(concat(["Caf", [0xe9], " menu"])) == :windows_1252
expect guess(concat(["Bob", [0x92], "s tune"])) == :windows_1252
expect guess(concat(["Stra", [0xe1], "e"])) is none
expect guess(concat([[0x93], "Hello", [0x94]])) == :windows_1252
expect CodePage.dos_850.decode([0x4b, 0x94, 0xe1, 0xfe]) == "Köß■"
expect CodePage.windows_1252.decode([0x80, 0x92, 0xff]) == "€’ÿ"
