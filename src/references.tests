fn tidied(path: Str) -> Text { Reference.of_path(path)?.path() else "nothing" }

test tidied {
  "Long Name.doc"                         => "Long Name.doc"
  `C:\My Documents\Long Name.doc`         => "/My Documents/Long Name.doc"
  `C:\\Doubled\\Long Name.doc`            => "/Doubled/Long Name.doc"
  `\Top\Long Name.doc`                    => "/Top/Long Name.doc"
  `..\..\Up\.\Down\..\Long Name.doc`      => "../../Up/Long Name.doc"
  "file:///C|/My%20Music/Long%20Song.wav" => "/My Music/Long Song.wav"
  "pictures/Long%20Name.gif"              => "pictures/Long Name.gif"
  "100%20 percent.txt"                    => "100%20 percent.txt"
  `A:\`                                   => "nothing"
  ".."                                    => "nothing"
}

test "a slash at the end makes it a folder" {
  expect Reference.of_path(`My Documents\`)?.kind == :folder
}
