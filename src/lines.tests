// These tests split a file into lines, and decode them.
import ./decoding { Decoder }

fn split_in_two(bytes: [u8], at: Int) -> List<(Text, Position)> {
  var splitter = Splitter(), decoder = Decoder()
  splitter.add(bytes[..at], edit decoder)
  splitter.add(bytes[at..], edit decoder)
  splitter.finish(edit decoder)
  decoder.take_lines().map(line => (line.text, line.position))
}

fn split(bytes: [u8]) -> List<(Text, Position)> { split_in_two(bytes, 0) }

fn texts(bytes: [u8]) -> List<Text> { split(bytes).map(((text, _)) => text) }

fn widened(text: Str) -> List<u8> {
  var bytes = List<u8>()
  for c in text.chars { bytes.put_le16(u16(Int(c))) }
  bytes
}

test "lines end in any of three ways, and empty ones are counted" {
  expect split("a\r\n\r\nb\nc\rd")
    == [("a", :line(1)), ("b", :line(3)), ("c", :line(4)), ("d", :line(5))]
}

test "text is read as UTF-8, DOS or Windows" {
  letter: List<u8> = each([0xc3, 0xa9], [0x82], [0xe9])
  expect texts(concat(["Caf", letter, ".txt"])) == ["Café.txt"]
  expect texts("\u{feff}marked") == ["marked"]
}

test "a doubtful letter is read as DOS in the output of DIR" {
  expect texts(concat(["Directory of A:\nStra", [0xe1], "e"]))[1] == "Straße"
  expect texts(concat(["M", [0xe1], "laga"])) == ["Málaga"]
}

test "a line is read as DIR's from a heading in single bytes until its count" {
  heading = `Verzeichnis von A:\`
  (above, letter) = each(
    (concat([heading]), "°"),
    (concat([heading, "\n./WORK:"]), "°"),
    (concat([heading, "\n1 Datei(en)"]), "ø"),
    (concat([[0], widened(heading)]), "ø"),
  )

  expect texts(concat([above, "\nN", [0xf8], "12.doc"])).last() == "N{letter}12.doc"
}

test "a byte-order mark makes the whole file UTF-16" {
  expect split(widened("\u{feff}Письмо\r\nb")) == [("Письмо", :line(1)), ("b", :line(2))]
  expect texts([0xfe, 0xff, 0, 'h', 0, 'i']) == ["hi"]
}

test "a binary file gives its strings, with their offsets" {
  file = concat([[0, 1], "one.txt", [0], widened("twö.txt"), [0, 0], "noise", [0xff], "a.b"])
  expect split(file) == [("one.txt", :byte(2)), ("twö.txt", :byte(10))]
}

test "a string's length isn't part of it" {
  name = "A name of thirty-five letters 1.doc"
  expect split(concat([[0, 35], name, [0]])) == [(name, :byte(2))]
}

test "where the chunks end doesn't matter" (bytes: List<u8>, at: u8) {
  file = concat([bytes, widened("wide.txt"), bytes, "narrow.txt\r\n"])
  expect split_in_two(file, Int(at) % file.size) == split(file)
}
