import ./free_text { references_in }

fn size_in(line: Str) -> SizeClue { references_in(line, is_binary: false, Tree())[0].size }

test size_in {
  "Annual Report.doc   19,456   03-14-97  2:15p"    => :stated(19456)
  "Annual Report.doc\u{a0}19\u{a0}456"              => :stated(19456)
  "Annual Report.doc\t19456"                        => :stated(19456)
  "Annual Report.doc,19456"                         => :stated(19456)
  `"Annual Report.doc","19,456"`                    => :stated(19456)
  "See Annual Report.doc (19,456 bytes) on disk 2." => :stated(19456)
  "Annual Report.doc=1,,19456"                      => :possible(19456)
  "19456 Annual Report.doc"                         => :possible(19456)
  "Annual Report.doc,,,4"                           => :possible(4)
  "Annual Report.doc  19 KB"                        => :possible(19)
  "Annual Report.doc (1997)"                        => :unknown
  "Annual Report.doc, Budget Plan.xls  19456"       => :unknown
}

fn sizes_in(line: Str) -> List<SizeClue> {
  references_in(line, is_binary: false, Tree()).map(reference => reference.size)
}

test "a clipped name is another file unless it's just in front of the name" {
  expect sizes_in("ANNUAL~1.DOC  Annual Report.doc  19456") == [:unknown, :stated(19456)]
  expect sizes_in("ANNUAL~1.DOC  19456 bytes  Budget Plan.xls") == [:unknown, :unknown]
  expect sizes_in("ANNUAL~1.DOC (19456 bytes) and Budget Plan.xls.").last() == :unknown
  expect sizes_in("Copy of LETTER~1.DOC Budget Plan.xls  19456") == [:unknown, :unknown]
}
