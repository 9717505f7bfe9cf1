test "fields, gaps and words cut a line more and more finely" {
  line = "Smith,John 2.doc  19,456"
  expect fields(line).map(field => line[field.start..field.end]) == ["Smith,John 2.doc", "19,456"]
  expect split_at_gaps(line) == ["Smith", "John 2.doc", "19,456"]
  expect words(line) == ["Smith", "John", "2.doc", "19,456"]
}

test has_too_many_gaps {
  "Letter to  Ann.doc"         => false
  "Old,New/Letter  to Ann.doc" => false
  "Tom, Dick, Harry.doc"       => false
  "Tom,Dick,Harry.doc"         => true
  "Letter to   Ann.doc"        => true
}
