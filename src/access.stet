// Who may open the copy. Its top folder and its report are no more open than FOLDER is.
//
// The library that saves a tree takes just one mode for what has none of its own, and that's a
// file's, to read and write. It makes a folder's from it by letting whoever may read enter too. So
// 0o600 gives a folder of 0o700, and no mode gives one that can be listed but not entered.

// The three rights, as a mode has them for each class of user.
const may_read = 0o4
const may_write = 0o2
const may_enter = 0o1

// Those other than the owner, and where their rights are in a mode.
table Class | shift: Int {
  group     | 3
  others    | 0
}

const owner_only = 0o600

fn Class.has(self, right: Int, mode: Int) -> Bool { (mode >> @shift) & right != 0 }

// The mode to save the tree with, given FOLDER's. Whoever may read will be able to enter COPY, so
// that right is passed on only to those who can enter FOLDER.
pub fn tree_mode(folder_mode: Int) -> Int {
  var mode = owner_only
  for class in Class.all {
    if class.has(may_read, folder_mode) and class.has(may_enter, folder_mode) {
      mode |= may_read << class.shift
    }

    if class.has(may_write, folder_mode) { mode |= may_write << class.shift }
  }

  mode
}

// The saved report's mode, or none if the tree's will do. The report quotes FOLDER's files, which
// are hidden from whoever can't enter FOLDER. So this asks a second question: if a class may read
// or write FOLDER but not enter it, the report is its owner's alone, even where COPY is shared.
pub fn report_mode(folder_mode: Int) -> Int? {
  is_half_open = Class.all.any(class => {
    class.has(may_read | may_write, folder_mode) and not class.has(may_enter, folder_mode)
  })

  if is_half_open { owner_only } else { none }
}

test tree_mode {
  0o755 => 0o644
  0o775 => 0o664
  0o754 => 0o640
  0o744 => 0o600
  0o711 => 0o600
  0o752 => 0o642
  0o500 => 0o600
}

test report_mode {
  0o755 => none
  0o750 => none
  0o711 => none
  0o754 => 0o600
  0o752 => 0o600
}
