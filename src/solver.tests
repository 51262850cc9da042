// These tests call the real C library, in its sandbox.

test "a file's names and edges are loaded" {
  catalog = Solver.read_catalog(grants.readable("testdata/shelf.txt"))
  expect catalog.names.map(name => name.utf8_lossy()) == ["mud", "silt", "sand"]
  expect catalog.edges == [0.5, 4.0, 16.0, 63.0, 125.0, 250.0, 500.0]
}

test "a file may have falling edges, tabs, CR LF, a byte-order mark and no last newline" {
  catalog = Solver.read_catalog(grants.readable("testdata/windows_phi.txt"))
  expect catalog.names.map(name => name.utf8_lossy()) == ["löss", "gravel"]
  expect catalog.edges == [4.0, 0.0, -1.5]
}

table BadFile    | message: Str {
  empty          | "the file has to begin with a line of edges"
  no_edges       | "line 1: the file has to begin with a line of edges"
  no_members     | "the file has no end members"
  one_edge       | "line 1: expected two or more edges, all rising or all falling"
  equal_edges    | "line 1: expected two or more edges, all rising or all falling"
  unsorted_edges | "line 1: expected two or more edges, all rising or all falling"
  short_curve    | "line 2: expected a name and one amount for each bin"
  long_curve     | "line 2: expected a name and one amount for each bin"
  negative       | "line 2: amounts can't be negative, or all zero"
  zeros          | "line 2: amounts can't be negative, or all zero"
  comma          | "line 2: expected a finite decimal number"
  hex            | "line 2: expected a finite decimal number"
  infinite       | "line 1: expected a finite decimal number"
  repeated       | "line 4: the name is already in use"
  zero_byte      | "line 2: the file isn't plain text"
}

test "a bad file is refused, with its line and the reason" {
  file = each(BadFile.all)
  _ = Solver.read_catalog(grants.readable("testdata/bad/{file.name}.txt")) catch e {
    expect e.message == file.message
    return
  }

  panic("the file was loaded")
}

test "a folder is refused" {
  expect Solver.read_catalog(grants.readable("testdata/bad")) fails glue.LibraryError {
    message: "Is a directory",
  }
}

fn load(path: Path) -> EndMembers {
  EndMembers.load(Solver.read_catalog(grants.readable(path)).source)
}

fn shelf() -> EndMembers { load("testdata/shelf.txt") }

fn fit_to_shelf(amounts: [F64]) -> Fit {
  :ok(some(fit)) = shelf().fit(amounts) else panic("there's no fit")
  fit
}

fn is_near(xs: [F64], ys: [F64]) -> Bool {
  xs.size == ys.size and List.filled_by(xs.size, i => (xs[i] - ys[i]).abs()).all(gap => gap < 1e-12)
}

test "an exact mix is recovered, in any unit" {
  unit = each(1.0, 1e-300, 5e306)
  fit = fit_to_shelf([11.5, 14.5, 20.5, 16.0, 25.0, 12.5].map(amount => amount * unit))
  expect is_near(fit.proportions, [0.2, 0.3, 0.5]) and fit.residual < 1e-12
}

test "an end member that an unconstrained fit would subtract is left out" {
  fit = fit_to_shelf([1.0, 0.0, 0.0, 0.0, 0.0, 0.0])
  expect fit.proportions == [1.0, 0.0, 0.0]

  // The mud curve's square is 0.395, and its overlap with the grab is 0.5.
  expect is_near([fit.residual], [(1.0 - 0.25 / 0.395).sqrt()])
}

test "a grab that shares no bin with any end member has no fit" {
  members = load("testdata/gap.txt")
  expect members.fit([0.0, 1.0, 0.0]) is :ok(none)
}

test "the library checks the amounts itself" {
  members = shelf()
  expect members.fit([1.0]) is :failed(_)
  expect members.fit([each(0.0, -1.0, F64.infinity()), 0.0, 0.0, 0.0, 0.0, 0.0]) is :failed(_)
}

const shelf_curves = [
  [0.5, 0.35, 0.15, 0.0, 0.0, 0.0],
  [0.05, 0.25, 0.5, 0.2, 0.0, 0.0],
  [0.0, 0.0, 0.05, 0.2, 0.5, 0.25],
]

fn dot(xs: [F64], ys: [F64]) -> F64 { List.filled_by(xs.size, i => xs[i] * ys[i]).sum() }

// These are the Karush-Kuhn-Tucker conditions, which only the best fit meets.
test "no change to a weight would improve the fit" (counts: [u8; 6]) {
  total = counts.sum(count => F64(count))
  if total == 0.0 { return }
  grab = counts.map(count => F64(count) / total)
  fit = fit_to_shelf(counts.map(count => F64(count)))

  mix = List.filled_by(6, bin => dot(fit.proportions, shelf_curves.map(curve => curve[bin])))
  scale = dot(mix, grab) / dot(mix, mix)
  misses = List.filled_by(6, bin => grab[bin] - scale * mix[bin])
  expect is_near([fit.residual], [dot(misses, misses).sqrt()])
  for i, curve in shelf_curves {
    slope = dot(curve, misses)
    expect if fit.proportions[i] > 0.0 { slope.abs() < 1e-12 } else { slope < 1e-12 }
  }
}
