// The tests that say yes to a name, which is put before a comma where a test needs more text.
fn passed_by(name: Str) -> Text {
  dot = name.find_last('.') else panic("each name has a dot")
  answers = [
    ("end", possible_end(name, dot) == name.size),
    ("possible", has_possible(name)),
    ("likely", has_likely(name)),
    ("inside", has_one_inside("{name}, more")),
    ("sure", has_sure(name)),
  ]

  answers.filter(answer => answer.1).map(answer => answer.0).join(" ")
}

test passed_by {
  "Notes.txt"  => "end possible likely inside sure"
  "Amazon.com" => "end possible likely sure"
  "disk.001"   => "end possible likely inside"
  "Source.c++" => "possible likely inside"
  "Mr.Smith"   => "end possible likely"
  "R.E.M"      => "end possible likely"
  "v1.2"       => "end possible"
}
