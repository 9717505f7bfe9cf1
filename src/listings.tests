test "a file's row gives its name and size" {
  line = each(
    "ANNUAL~1 DOC        19,456  03-14-97  2:15p Annual  Report.doc",
    "ANNUAL~1 DOC        19.456  14.03.97  14:15 Annual  Report.doc",
    "ANNUAL~1.DOC 19456 03-14-97 2:15p Annual  Report.doc",
    "03/14/97  02:15p                19,456 Annual  Report.doc",
    "03/14/1997  02:15 PM            19,456 ANNUAL~2.DOC Annual  Report.doc",
    "03/14/1997  02:15 PM            19,456 AN3F2C~1.DOC Annual  Report.doc",
    "19456  1997-03-14 14:15   Annual  Report.doc",
    "-rw-r--r-- 1 ann users 19456 Mar 14  1997 Annual  Report.doc",
    "-rw-r--r-- 1 ann users 19456 1997-03-14 14:15 Annual  Report.doc",
  )

  expect parse_row(line) == Row { name: "Annual  Report.doc", kind: :file, size: 19456 }
}

test "a folder's row has no size" {
  line = each(
    "MYDOCU~1       <DIR>        03-14-97  2:15p My Documents",
    "03/14/1997  02:15 PM    <DIR>          MYDOCU~1     My Documents",
    "drwxr-xr-x 2 ann users 4096 Mar 14 14:15 My Documents",
  )

  expect parse_row(line) == Row { name: "My Documents", kind: :folder }
}

expect parse_row("5  1997-03-14 02:15   AM Radio.mp3")?.name == "AM Radio.mp3"

test "a line that lacks a row's columns isn't a row" {
  line = each(
    "",
    "ANNUAL~1 DOC        19,456  03-14-97  2:15p",
    "3 file(s)         58,368 bytes",
    "Annual Report.doc  19,456  03-14-97  2:15p Yearly figures",
    "03/14/97 02:15p 99999999999999999999 Annual Report.doc",
    "---------- ---------- ---- ---- ----",
  )

  expect parse_row(line) is none
}

test parse_dir_heading {
  `Directory of A:\My Documents` => `A:\My Documents`
  "Directory of members"         => none
}

test parse_ls_heading {
  "./My Documents:" => "./My Documents"
  "Contents:"       => none
}

test is_file_count {
  "3 file(s)         58,368 bytes" => true
  "3 File(s)"                      => true
  "1 file(s) copied"               => false
  "0 dir(s)     1,024 bytes free"  => false
}
