test parse_size {
  "19456"       => 19456
  "19,456"      => 19456
  "19.456"      => 19456
  "19\u{a0}456" => 19456
  "19,45"       => none
  "1997,456"    => none
}

test ends_with_date_or_version {
  "14.03.1997"      => true
  "14.Feb"          => true
  "2:15 p.m"        => true
  "Word 6.0c"       => true
  "V.100"           => true
  "Backup disk.001" => false
  "Budget 1997.xls" => false
}
