fn tidied(path: Str) -> Text { Reference.of_path(path)?.path() else "nothing" }

test tidied {
  "Long Name.doc"                         => "Long Name.doc"
  `C:\My Documents\Long Name.doc`         => "/My Documents/Long Name.doc"
  `C:\\Doubled\\Long Name.doc`            => "/Doubled/Long Name.doc"
  `\Top\Long Name.doc`                    => "/Top/Long Name.doc"
  `..\..\Up\.\Down\..\Long Name.doc`      => "../../Up/Long Name.doc"
  "file:///C|/My%20Music/Long%20Song.wav" => "/My Music/Long Song.wav"
  "pictures/Long%20Name.gif"              => "pictures/Long Name.gif"
  "100%20 percent.txt"                    => "100%20 percent.txt"
  `A:\`                                   => "nothing"
  ".."                                    => "nothing"
}

// Clipped names in front of a name
test tidied {
  "ANNUAL~1 annual~2.doc  Annual Report.doc" => "Annual Report.doc"
  `MYDOCU~1 C:\My Documents`                 => "/My Documents"
  `C:\Work\AN3F2C~1 Annual Report.doc`       => "/Work/Annual Report.doc"
  `C:\SPACEG~1 Space Game\GAME.DAT`          => "/Space Game/GAME.DAT"
  `C:\GAMES\SPACEG~1 installed`              => "/GAMES/SPACEG~1 installed"
  "ANNUAL~1%20Annual%20Report.doc"           => "Annual Report.doc"
  "ANNUAL~1.DOC"                             => "ANNUAL~1.DOC"
  "TOOLONG~1 Report.doc"                     => "TOOLONG~1 Report.doc"
}

test "a path that ends in a slash is a folder's" {
  expect Reference.of_path(`My Documents\`)?.kind == :folder
}
