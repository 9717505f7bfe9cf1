fn names_in(line: Str, is_binary: Bool) -> Text {
  references_in(line, is_binary, Tree()).map(reference => reference.name).join(" | ")
}

test names_in {
  "Annual Report.docQ", true              => ""
  "Home page.html", true                  => "Home page.html"
  "Shopping.list", false                  => "Shopping.list"
  "├───Annual Report.doc", false          => "Annual Report.doc"
  "It's in “my annual report.doc”", false => "my annual report.doc"
  `<a href="Q&amp;A list.htm">`, false    => "Q&A list.htm"
}
