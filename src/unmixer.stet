// Unmixes grabs into the end members of one file.

import grants
import ./grabs { Grab }
import ./mixes { Mix }
import ./solver { EndMembers }

pub type Unmixer { members: EndMembers, pub readonly names: List<Text>, edges: List<F64> }

pub data BadFile { reason: Text }

// A refusal is the grab's fault. A failure is the solver's, so the grab can be sent again.
pub type Outcome = unmixed(Mix) | refused(Text) | failed(Text)

pub fn Unmixer.open(file: Path) -> Unmixer {
  members = EndMembers.load(grants.readable(file)) catch e { fail BadFile { reason: e.message } }
  catalog = members.catalog()
  names = catalog.names.map(name => {
    copy (name.utf8() else fail BadFile { reason: "an end member's name isn't UTF-8" })
  })

  Unmixer { members, names, edges: catalog.edges }
}

pub fn Unmixer.unmix(self, grab: Grab) -> Outcome {
  claim if not grab.has_bins(@edges) { result is :refused(_) and EndMembers.fit never called }
  claim if grab.has_bins(@edges) and grab.is_distribution() { EndMembers.fit called }

  // Nothing is resampled: the solver only sees the amounts as they were sent.
  claim before EndMembers.fit(_, amounts) { identical(amounts, grab.amounts) }
  claim if result is :unmixed(mix) { mix.shares.size == @names.size }
  claim if result is :unmixed(mix) {
    any EndMembers.fit(_, _) returned :ok(some(fit)) { identical(mix, Mix.of(fit)) }
  }

  if grab.refusal(@edges) is some(refusal) { return :refused(refusal.message()) }

  match @members.fit(grab.amounts) {
    :ok(some(fit)) if fit.proportions.size == @names.size => :unmixed(Mix.of(fit))
    :ok(some(_)) | :malformed => :failed("the solver's answer isn't valid")
    :ok(none) => :refused("no end member has grains of its sizes")
    :failed(e) => :failed("the solver gave up: {e.message}")
    :timed_out => :failed("the solver took too long")
    :canceled => :failed("the fit was canceled")
  }
}
