import glue
import sim
import system { FakeDisk }
import ./helpers { gap }
import ./solver { Fit, Solver }

// The library reads the real testdata/, so this disk can be empty.
with Fs, Disk, FileInfo, FileControl = FakeDisk.new()

fn grab_of(amounts: [F64]) -> Grab { Grab { name: "G1", edges: [1.0, 2.0, 3.0, 4.0], amounts } }

fn all_fine() -> Fit {
  Fit { proportions: [1.0, 0.0], residual: 0.0, unexplained: 0.0 }
}

test "a grab is unmixed, and what no end member explains is measured" {
  :unmixed(mix) = gap().unmix(grab_of([1.0, 1.0, 2.0])) else panic("it wasn't unmixed")
  expect mix.shares == [333_333, 666_667] and mix.residual == 0.25 and mix.unexplained == 250_000
}

test "a grab with other bins never reaches the solver" {
  grab = Grab { ..grab_of([1.0, 1.0, 2.0]), edges: [1.0, 2.0, 3.0, 5.0] }
  expect gap().unmix(grab) == :refused("its bins don't match: edge 4 is 5, and the file's is 4")
  expect Solver.fit.calls.is_empty()
}

test "a grab that no end member overlaps is refused" {
  expect gap().unmix(grab_of([0.0, 1.0, 0.0])) == :refused("no end member has grains of its sizes")
}

test "a grab that barely overlaps the end members is still unmixed" {
  faint = each(1e-8, 1e-15, 1e-21, 1e-300)
  expect gap().unmix(grab_of([10.0 * faint, 1.0, faint])) is :unmixed(mix)
    and mix.shares == [909_091, 90_909]
}

fn expect_unmixed_or_no_overlap(path: Path, amounts: [F64]) {
  unmixer = Unmixer.open(path)
  outcome = unmixer.unmix(Grab { name: "G1", edges: unmixer.edges, amounts })
  if outcome is :unmixed(mix) {
    expect mix.unexplained == 1_000_000
  } else {
    expect outcome == :refused("no end member has grains of its sizes")
  }
}

test "a grab isn't failed if its overlap is so small that every weight vanishes" {
  expect_unmixed_or_no_overlap("testdata/vanishing_tail.txt", [0.0, 0.0, 0.0, 0.0, 100.0])
}

test "a grab isn't failed if its overlap is so small that the fit never settles" {
  expect_unmixed_or_no_overlap("testdata/circling.txt", [5e-324, 0.0, 5e-324, 5e-324, 1.0])
}

test "a solver that gives up, is late or misses an end member fails only that grab" {
  unmixer = gap()
  Solver.fit.answer_next(
    each(:failed(glue.LibraryError { message: "out of memory" }), :timed_out, :ok(Fit {
      ..all_fine(),
      proportions: [1.0],
    }))
  )
  expect unmixer.unmix(grab_of([1.0, 0.0, 0.0])) is :failed(_)
  expect unmixer.unmix(grab_of([1.0, 0.0, 0.0])) is :unmixed(_)
}

test "a name that isn't UTF-8 is refused" {
  expect Unmixer.open("testdata/bad/latin1.txt") fails BadFile {
    reason: "an end member's name isn't UTF-8",
  }
}

test "a file's other faults are reported before end members that can't be told apart" {
  expect Unmixer.open("testdata/bad/copy_then_negative.txt") fails BadFile {
    reason: "line 4: amounts can't be negative, or all zero",
  }

  expect Unmixer.open("testdata/bad/copy_then_latin1.txt") fails BadFile {
    reason: "an end member's name isn't UTF-8",
  }
}

// Each of these breaks a guarded claim. That panics in the call, just as a crash does.
// test/crashes.py kills the real library.
fn each_invalid_fit() -> Fit {
  each(
    Fit { ..all_fine(), proportions: [1.0, -1e-12] },
    Fit { ..all_fine(), proportions: [0.0, 0.0] },
    Fit { ..all_fine(), proportions: [1.0, 1.0] },
    Fit { ..all_fine(), proportions: [1.0, F64.nan()] },
    Fit { ..all_fine(), residual: -1e-12 },
    Fit { ..all_fine(), residual: F64.nan() },
    Fit { ..all_fine(), residual: F64.infinity() },
    Fit { ..all_fine(), unexplained: -1e-12 },
    Fit { ..all_fine(), unexplained: 1.0 + 1e-12 },
    Fit { ..all_fine(), unexplained: F64.nan() },
  )
}

test "an invalid answer is thrown away, and the grab is tried again" {
  sim.allow_panics(1)
  Solver.fit.answer_next(:ok(each_invalid_fit()))
  expect gap().unmix(grab_of([0.0, 0.0, 1.0])) is :unmixed(mix) and mix.shares == [0, 1_000_000]
}

test "a grab that stops the solver twice fails, and the next one is unmixed" {
  sim.allow_panics(2)
  unmixer = gap()
  invalid = each_invalid_fit()
  for _ in 0..2 { Solver.fit.answer_next(:ok(invalid)) }
  expect unmixer.unmix(grab_of([0.0, 0.0, 1.0])) is :failed(_)
  expect unmixer.unmix(grab_of([0.0, 0.0, 1.0])) is :unmixed(_)
}

// Answers each fit late. slow/hangs.py stops the real library.
type SlowSolver { delay: Duration }

SlowSolver is Solver {
  forward read_catalog, load

  fn fit(self, _members: EndMembers, _amounts: [F64]) -> Solver.fit {
    Sim.delay(@delay.ms())
    :ok(all_fine())
  }
}

test "a fit may take just under a minute" {
  unmixer = gap()
  with Solver = SlowSolver { delay: 59s } {
    expect unmixer.unmix(grab_of([1.0, 0.0, 0.0])) is :unmixed(_)
  }
}

test "a fit that takes longer fails after one minute, and isn't tried again" {
  unmixer = gap()
  started = Clock.monotonic()
  with Solver = SlowSolver { delay: each(61s, 2400h) } {
    expect unmixer.unmix(grab_of([1.0, 0.0, 0.0])) == :failed("the solver took too long")
  }

  expect 60s <= Clock.monotonic() - started < 61s
  expect unmixer.unmix(grab_of([0.0, 0.0, 1.0])) is :unmixed(mix) and mix.shares == [0, 1_000_000]
}
