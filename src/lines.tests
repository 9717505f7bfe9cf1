fn split_in_two(bytes: [u8], at: Int) -> List<(Text, Position)> {
  var splitter = Splitter.new()
  var found = splitter.add(bytes[..at])
  found.append(splitter.add(bytes[at..]))
  found.append(splitter.finish())
  found.map(line => (line.text, line.position))
}

fn split(bytes: [u8]) -> List<(Text, Position)> { split_in_two(bytes, 0) }

fn texts(bytes: [u8]) -> List<Text> { split(bytes).map(((text, _)) => text) }

fn widened(text: Str) -> List<u8> {
  var bytes = List<u8>()
  for c in text.chars { bytes.put_le16(u16(Int(c))) }
  bytes
}

test "lines end in any of three ways, and empty ones are counted" {
  expect split("a\r\n\r\nb\nc\rd")
    == [("a", :line(1)), ("b", :line(3)), ("c", :line(4)), ("d", :line(5))]
}

test "text is read as UTF-8, DOS or Windows" {
  letter: List<u8> = each([0xc3, 0xa9], [0x82], [0xe9])
  expect texts(concat(["Caf", letter, ".txt"])) == ["Café.txt"]
  expect texts("\u{feff}marked") == ["marked"]
}

test "a doubtful letter is read as DOS in the output of DIR" {
  expect texts(concat(["Directory of A:\nStra", [0xe1], "e"]))[1] == "Straße"
  expect texts(concat(["M", [0xe1], "laga"])) == ["Málaga"]
}

test "a byte-order mark makes the whole file UTF-16" {
  expect split(widened("\u{feff}Письмо\r\nb")) == [("Письмо", :line(1)), ("b", :line(2))]
  expect texts([0xfe, 0xff, 0, 'h', 0, 'i']) == ["hi"]
}

test "a binary file gives its strings, with their offsets" {
  file = concat([[0, 1], "one.txt", [0], widened("twö.txt"), [0, 0], "noise", [0xff], "a.b"])
  expect split(file) == [("one.txt", :byte(2)), ("twö.txt", :byte(10))]
}

test "a string's length isn't part of it" {
  name = "A name of thirty-five letters 1.doc"
  expect split(concat([[0, 35], name, [0]])) == [(name, :byte(2))]
}

test "where the chunks end doesn't matter" (bytes: List<u8>, at: u8) {
  file = concat([bytes, widened("wide.txt"), bytes, "narrow.txt\r\n"])
  expect split_in_two(file, Int(at) % file.size) == split(file)
}
