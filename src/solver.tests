// These tests call the real C library, in its sandbox.

test "a file's names and edges are loaded" {
  catalog = EndMembers.load(grants.readable("testdata/shelf.txt")).catalog()
  expect catalog.names.map(name => name.utf8_lossy()) == ["mud", "silt", "sand"]
  expect catalog.edges == [0.5, 4.0, 16.0, 63.0, 125.0, 250.0, 500.0]
}

test "a file may have falling edges, tabs, CR LF, a byte-order mark and no last newline" {
  catalog = EndMembers.load(grants.readable("testdata/windows_phi.txt")).catalog()
  expect catalog.names.map(name => name.utf8_lossy()) == ["löss", "gravel"]
  expect catalog.edges == [4.0, 0.0, -1.5]
}

table BadFile    | message: Str {
  empty          | "the file has to begin with a line of edges"
  no_edges       | "line 1: the file has to begin with a line of edges"
  no_members     | "the file has no end members"
  one_edge       | "line 1: expected two or more edges, all rising or all falling"
  equal_edges    | "line 1: expected two or more edges, all rising or all falling"
  unsorted_edges | "line 1: expected two or more edges, all rising or all falling"
  short_curve    | "line 2: expected a name and one amount for each bin"
  long_curve     | "line 2: expected a name and one amount for each bin"
  negative       | "line 2: amounts can't be negative, or all zero"
  zeros          | "line 2: amounts can't be negative, or all zero"
  comma          | "line 2: expected a finite decimal number"
  hex            | "line 2: expected a finite decimal number"
  infinite       | "line 1: expected a finite decimal number"
  repeated       | "line 4: the name is already in use"
  zero_byte      | "line 2: the file isn't plain text"
}

test "a bad file is refused, with its line and the reason" {
  file = each(BadFile.all)
  _ = EndMembers.load(grants.readable("testdata/bad/{file.name}.txt")) catch e {
    expect e.message == file.message
    return
  }

  panic("the file was loaded")
}

test "a folder is refused" {
  expect EndMembers.load(grants.readable("testdata/bad")) fails glue.LibraryError {
    message: "Is a directory",
  }
}
