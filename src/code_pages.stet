// The two single-byte character sets of a Western PC in the 1990s. DOS wrote one and Windows the
// other, and a file doesn't say which it's in.
import unicode

pub type CodePage = dos_850 | windows_1252

// The characters for the bytes from 0x80 up.
const dos_chars: List<Char> = (
  "ÇüéâäàåçêëèïîìÄÅÉæÆôöòûùÿÖÜø£Ø×ƒáíóúñÑªº¿®¬½¼¡«»░▒▓│┤ÁÂÀ©╣║╗╝¢¥┐"
    + "└┴┬├─┼ãÃ╚╔╩╦╠═╬¤ðÐÊËÈıÍÎÏ┘┌█▄¦Ì▀ÓßÔÒõÕµþÞÚÛÙýÝ¯´\u{ad}±‗¾¶§÷¸°¨·¹³²■\u{a0}"
).char_list()

const windows_chars: List<Char> = (
  "€\u{fffd}‚ƒ„…†‡ˆ‰Š‹Œ\u{fffd}Ž\u{fffd}\u{fffd}‘’“”•–—˜™š›œ\u{fffd}žŸ\u{a0}¡¢£¤¥¦§¨©ª«¬\u{ad}®¯°±²³´µ¶·¸¹º»¼½¾¿"
    + "ÀÁÂÃÄÅÆÇÈÉÊËÌÍÎÏÐÑÒÓÔÕÖ×ØÙÚÛÜÝÞßàáâãäåæçèéêëìíîïðñòóôõö÷øùúûüýþÿ"
).char_list()

fn CodePage.char_for(self, byte: u8) -> Char {
  if byte < 0x80 { return Char(byte) }
  match self {
    :dos_850 => dos_chars[byte - 0x80]
    :windows_1252 => windows_chars[byte - 0x80]
  }
}

pub fn CodePage.decode(self, bytes: [u8]) -> Text {
  var text = ""
  for byte in bytes { text.push_char(@char_for(byte)) }
  text
}

// Whether a character would look at home between the bytes on either side of it.
fn is_plausible(c: Char, before: [u8], after: [u8]) -> Bool {
  (previous, next) = (before.last() else ' ', after.first() else ' ')
  match c {
    'ƒ' | 'š' | 'Ž' => false  // These are far rarer than â, Ü and Ä, which have their bytes in DOS.
    '’' => previous.is_letter()
    '‘' => not previous.is_letter() and after.first_where(byte => byte is 0x91 | 0x92) == 0x92
    '–' => previous is 'a'..='z' and next is 'A'..='Z'
    else => (previous.is_letter() or next.is_letter())
      and (unicode.is_lower(c) or (unicode.is_upper(c) and previous is not 'a'..='z'))
  }
}

fn CodePage.count_plausible(self, bytes: [u8]) -> Int {
  var count = 0
  for at, byte in bytes {
    if byte >= 0x80 and is_plausible(@char_for(byte), bytes[..at], bytes[at + 1..]) { count += 1 }
  }

  count
}

// Returns the code page in which a line reads better, or none if there's nothing to choose.
pub fn guess(bytes: [u8]) -> CodePage? {
  if bytes.has(0x93) and bytes.has(0x94) { return :windows_1252 }  // a pair of curly quotes
  dos = CodePage.dos_850.count_plausible(bytes)
  windows = CodePage.windows_1252.count_plausible(bytes)
  if dos > windows { :dos_850 } else if windows > dos { :windows_1252 } else { none }
}

expect guess(concat(["Caf", [0x82], " menu"])) == :dos_850
expect guess(concat(["Caf", [0xe9], " menu"])) == :windows_1252
expect guess(concat(["Bob", [0x92], "s tune"])) == :windows_1252
expect guess(concat(["Stra", [0xe1], "e"])) is none
expect guess(concat([[0x93], "Hello", [0x94]])) == :windows_1252
expect CodePage.dos_850.decode([0x4b, 0x94, 0xe1, 0xfe]) == "Köß■"
expect CodePage.windows_1252.decode([0x80, 0x92, 0xff]) == "€’ÿ"
