fn read_all(file_name: Str, text: Str) -> List<Reference> {
  var reader = Reader.new(file_name), found = List<Reference>()
  for at, line in text.lines() { found.append(reader.read(Line(line, :line(at + 1)), Tree())) }
  found
}

fn paths(file_name: Str, text: Str) -> List<Text> {
  read_all(file_name, text).map(reference => reference.path())
}

test "an M3U playlist is known by its name or its first line" {
  expect paths("PARTY.M3U", "Back in Black, live.mp3\n") == ["Back in Black, live.mp3"]
  expect paths("LIST", "#EXTM3U\n#EXTINF:1,Not a file.mp3\nC:\\Music\\A song.mp3")
    == ["/Music/A song.mp3"]
}

test "a PLS playlist gives its files and not its titles" {
  expect paths("X", "[playlist]\nFile1=E=MC2 remix.mp3\nTitle1=Not a file.mp3")
    == ["E=MC2 remix.mp3"]
}

test "the rows of a listing are in the folder of its heading" {
  listing = """
     Directory of A:\\Work
    ..             <DIR>        03-14-97  2:15p ..
    ANNUAL~1 DOC        19,456  03-14-97  2:15p Annual Report.doc
    """

  expect paths("FILES.TXT", listing) == ["/Work", "/Work/Annual Report.doc"]
  expect read_all("FILES.TXT", listing)[1].size == :stated(19456)
}

test "bare names are in the folder of their heading too" {
  expect paths("FILES.TXT", "./Work:\nAnnual Report.doc") == ["Work", "Work/Annual Report.doc"]
}
