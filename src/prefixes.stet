// Builds the paths by which a run knows entries. They start below the top, so they're the same in
// the source, in every snapshot and in the records.

// What the paths in one folder begin with, such as "a/b/". The top's is empty.
pub type Prefix { pub readonly text: Text }

pub fn Prefix.top() -> Prefix {
  claim result.text == ""

  Prefix { text: "" }
}

// Returns the prefix of the subfolder that has this name.
pub fn Prefix.below(self, name: Str) -> Prefix {
  claim result.text == "{@text}{name}/"

  Prefix { text: "{@text}{name}/" }
}

// Returns the path of the entry that has this name.
pub fn Prefix.path_of(self, name: Str) -> Text {
  claim result == "{@text}{name}"

  "{@text}{name}"
}

// Returns the folder's own path.
pub fn Prefix.path(self) -> Text { @text.trim_suffix("/") }

// Returns the path from this folder to another, or none unless that's this one or is below it.
pub fn Prefix.path_to(self, inner: Prefix) -> Text? {
  Text((try inner.text.strip_prefix(@text)).trim_suffix("/"))
}

test "a path has the names of the folders on the way, and no slash at either end" {
  top = Prefix.top()
  inner = top.below("a").below("b")
  expect top.path() == "" and top.path_of("c") == "c"
  expect inner.path() == "a/b" and inner.path_of("c") == "a/b/c"
}

test "a folder is only below those on its way, and not below one whose name begins alike" {
  top = Prefix.top()
  inner = top.below("ab").below("c")
  expect top.path_to(inner) == "ab/c" and top.below("ab").path_to(inner) == "c"
  expect inner.path_to(inner) == ""
  expect top.below("a").path_to(inner) is none and inner.path_to(top) is none
}
