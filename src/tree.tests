fn sample() -> Tree {
  var tree = Tree.new()
  tree.add("A", :folder, 0)
  tree.add("A/ANNUAL~1.DOC", :file, 5)
  tree.add("A/ANNUA~12.DOC", :file, 6)
  tree.add("ANNUAL.DOC", :file, 7)
  tree.add("annual~3.doc", :file, 8)
  tree
}

test "entries know their folders" {
  tree = sample()
  expect tree.entries[top].children == [1, 4, 5]
  expect tree.entries[2].parent == 1 and tree.entries[2].depth == 2
  expect tree.entries[2].name == "ANNUAL~1.DOC"
}

test "a long name finds every entry that it could have been clipped to" {
  expect sample().entries_for("Annual Report.doc") == [2, 5, 3]
  expect sample().entries_for("Annual Report.txt").is_empty()
}

test "a name that needed no clipping finds itself, in any case" {
  expect sample().entries_for("Annual.doc") == [4]
  expect not sample().has_clipped("Annual.doc")
}

test "a clipped name finds its look-alikes, whatever the length of their numbers" {
  name = each("ANNUAL~1.DOC", "ANNUA~10.DOC", "ANNU~100.DOC")
  expect sample().entries_for(name).sorted() == [2, 3, 5]
  expect sample().entries_for("ANNUAT~1.DOC") == [3]
  expect sample().entries_for("ANNU~1.DOC").is_empty()
}

test "two entries share their deepest folder" {
  expect sample().common_folder(2, 3) == 1 and sample().common_folder(2, 5) == top
}

test "a name in the bytes of DOS matches, and keeps those bytes" {
  disk_name = system.decode_file_name(concat(["CAF", [0x90], "ME~1.TXT"]))
  var tree = Tree.new()
  tree.add(disk_name, :file, 0)
  expect tree.entries_for("Café menu.txt") == [1]
  expect tree.entries[1].path == "CAFÉME~1.TXT" and tree.entries[1].disk_path == disk_name
}
