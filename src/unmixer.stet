// Unmixes grabs into the end members of one file, and outlives crashes of the C library.

import glue
import grants
import io
import reopen
import tasks
import ./grabs { Grab }
import ./mixes { Mix }
import ./solver { EndMembers, Solver }

// Shares are reported by name, so a repeated name would hide one. The library refuses such a file.
pub type Names = List<Text>
  where every i in 0..it.size {
    every j in 0..i { it[i] != it[j] }
  }

pub type Unmixer { members: EndMembers, pub readonly names: Names, pub readonly edges: List<F64> }

pub data BadFile { reason: Text }

// A refusal is the grab's fault. A failure is the solver's, so the grab can be sent again.
pub type Outcome = unmixed(Mix) | refused(Text) | failed(Text)

pub type Status = unmixed | refused | failed

pub fn Outcome.status(self) -> Status {
  match self {
    :unmixed(_) => :unmixed
    :refused(_) => :refused
    :failed(_) => :failed
  }
}

// Whether any mix has a share for each of these end members.
pub fn Outcome.covers(self, names: [Text]) -> Bool {
  if self is :unmixed(mix) { mix.shares.size == names.size } else { true }
}

// It's what `unmix` returned if that was called, and otherwise a refusal.
pub spec fn Outcome.is_from_unmix(self) -> Bool {
  (self is :refused(_) or Unmixer.unmix returned _)
    and every Unmixer.unmix(_, _) returned outcome { identical(self, outcome) }
}

// Whether it can only be read once, like a pipe. The library reports a missing file or a folder.
fn is_stream(path: Path) -> Bool {
  stat = io.stat(path) catch e { fail BadFile { reason: "{e.reason}" } }
  stat is some(found) and found.kind is not :file | :folder
}

// Only main's own task may call this.
pub fn Unmixer.open(path: Path) -> Unmixer {
  claim if succeeds {
    any Solver.read_catalog(_) returned catalog {
      identical(result.edges, catalog.edges)
        and result.names.size == catalog.names.size
        and every i, name in result.names { name.bytes == catalog.names[i] }
    }
  }

  // The curves that are loaded are those of the one reading that gave the names and the edges.
  claim Solver.read_catalog.calls.size <= 1
  claim before EndMembers.load(source) {
    any Solver.read_catalog(_) returned catalog { identical(source, catalog.source) }
  }

  // End members that can't be told apart are never loaded, and the service doesn't start.
  claim before EndMembers.load(_) {
    every Solver.read_catalog(_) returned catalog { catalog.too_alike is none }
  }

  claim every Solver.read_catalog(_) returned catalog {
    if catalog.too_alike is not none { fails }
  }

  if is_stream(path) {
    fail BadFile { reason: "it has to be an ordinary file, to be read again after a crash" }
  }

  file = grants.readable(path)
  catalog = tasks.isolated(() => Solver.read_catalog(file)) catch failure {
    match failure {
      glue.LibraryError(e) => fail BadFile { reason: e.message }
      tasks.StopReport(_) => fail BadFile { reason: "the solver crashed while reading it" }
    }
  }

  names = catalog.names.map(name => {
    copy (name.utf8() else fail BadFile { reason: "an end member's name isn't UTF-8" })
  })

  // This comes last, since a file's other faults are reported first.
  if catalog.too_alike is some(at) {
    fail BadFile { reason: "{names[at]} can't be told apart from the others" }
  }

  // After a crash, this load is repeated with the same fingerprint. So a rebuilt library has the
  // same curves as the first one, or isn't used.
  members = reopen.after_crash(() => EndMembers.load(catalog.source))
  Unmixer { members, names, edges: catalog.edges }
}

fn Unmixer.solve(self, amounts: [F64]) -> Outcome {
  claim if result is :unmixed(mix) { mix.shares.size == @names.size }
  claim if result is :unmixed(mix) {
    any EndMembers.fit(_, _) returned :ok(some(fit)) { identical(mix, Mix.of(fit)) }
  }

  // A valid fit is never thrown away, and only the solver's own "no fit" is blamed on the grab.
  claim EndMembers.fit.calls.size == 1
  claim every EndMembers.fit(_, _) returned reply {
    (result is :unmixed(_)) == (reply is :ok(some(fit)) and fit.proportions.size == @names.size)
      and (result is :refused(_)) == (reply is :ok(none))
  }

  match @members.fit(amounts) {
    :ok(some(fit)) if fit.proportions.size == @names.size => :unmixed(Mix.of(fit))
    :ok(some(_)) | :malformed => :failed("the solver's answer isn't valid")
    :ok(none) => :refused("no end member has grains of its sizes")
    :failed(e) => :failed("the solver gave up: {e.message}")
    :timed_out => :failed("the solver took too long")
    :canceled => :failed("the fit was canceled")
  }
}

// Returns none if `solve` panics, as it does if the library crashes, can't be rebuilt or breaks one
// of its guarded claims. The runtime logs which it was.
fn Unmixer.try_solve(self, amounts: [F64]) -> Outcome? {
  claim if result is some(outcome) {
    any Unmixer.solve(_, _) returned solved { identical(outcome, solved) }
  }

  tasks.isolated(() => @solve(amounts)) catch tasks.StopReport(_) { none }
}

pub fn Unmixer.unmix(self, grab: Grab) -> Outcome {
  claim if grab.has_bins(@edges) and grab.is_distribution() {
    Unmixer.try_solve called
  } else {
    result is :refused(_) and EndMembers.fit never called
  }

  // Nothing is resampled: the solver only sees the amounts as they were sent.
  claim before EndMembers.fit(_, amounts) { identical(amounts, grab.amounts) }
  claim if result is :unmixed(mix) { mix.shares.size == @names.size }
  claim if result is :unmixed(mix) {
    any Unmixer.solve(_, _) returned :unmixed(solved) { identical(mix, solved) }
  }

  // The first try that isn't stopped decides, and a grab only fails for a stop after two of them.
  claim every Unmixer.try_solve(_, _) returned tried {
    if tried is some(outcome) { identical(result, outcome) }
  }

  claim Unmixer.try_solve.calls.size <= 2
  claim if Unmixer.try_solve called and not Unmixer.try_solve returned some(_) {
    result is :failed(_) and Unmixer.try_solve.calls.size == 2
  }

  if grab.refusal(@edges) is some(refusal) { return :refused(refusal.message()) }

  // A crash may have had nothing to do with this grab, so it gets one more try.
  if @try_solve(grab.amounts) is some(outcome) { return outcome }
  @try_solve(grab.amounts)
    else :failed("the solver crashed, gave an invalid answer or couldn't be rebuilt")
}
