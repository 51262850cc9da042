// Reads a grab from a line of JSON, and decides whether it may be fitted.

import json { Json }

type Name = Text where not it.is_blank(), "can't be blank"

// There's an amount for each bin, which lies between one edge and the next.
pub data Grab { name: Name, edges: List<F64>, amounts: List<F64> }

Grab is Json { name as "grab" }

// A line that isn't a grab. It has the name if that much could be read.
pub data Unreadable { name: Text?, reason: Text }

// A lab's other fields may repeat, or nest to any depth. `decode` refuses a repeat of a Grab's own.
const parse_options = json.Options { allow_duplicates: true, keep_deeper_raw: true }

// Finds the name even in a line that's not quite JSON, such as one with a NaN or a Latin-1 µ.
fn name_in(line: [u8]) -> Text? {
  mended = json.make_strict(line.utf8_lossy(), :null)
  document = json.parse_with(mended, parse_options) catch _ { return none }
  document.at("grab").as_text()
}

// std gives advice that the sender can't act on: how to declare a list that's null, and what to
// send in place of a NaN.
fn without_advice(take e: json.Error) -> Text {
  if e.reason.unquoted().starts_with("is null") { e.reason = "is null" }
  "{e}".replace(" (send null or a string)", "")
}

pub fn Grab.read(line: [u8]) -> Grab {
  json.parse_with(line, parse_options).root().decode<Grab>(accepts_non_finite: false) catch e {
    fail Unreadable { name: name_in(line), reason: without_advice(e) }
  }
}

// A position counts from 0 here, and from 1 in the message.
pub type Refusal =
  | edge_count(found: Size, expected: Size)
  | different_edge(position: Size, found: F64, expected: F64)
  | amount_count(found: Size, expected: Int)
  | negative_amount(position: Size)
  | no_sediment

pub fn Refusal.message(self) -> Text {
  match self {
    :edge_count(found, expected) =>
      "its bins don't match: it has {found.with_noun("edge", "edges")}, and the file has {expected}"
    :different_edge(position, found, expected) =>
      "its bins don't match: edge {position + 1} is {found}, and the file's is {expected}"
    :amount_count(found, expected) =>
      "its bins don't match: it has {found.with_noun("amount", "amounts")}, and needs {expected}"
    :negative_amount(position) => "amount {position + 1} is negative"
    :no_sediment => "all of its amounts are zero"
  }
}

pub spec fn Grab.has_bins(self, edges: [F64]) -> Bool {
  @edges.size == edges.size
    and @amounts.size == edges.size - 1
    and every i in 0..edges.size { @edges[i] == edges[i] }
}

pub spec fn Grab.is_distribution(self) -> Bool {
  (every amount in @amounts { amount >= 0.0 }) and any amount in @amounts { amount > 0.0 }
}

// Returns why this grab can't be fitted to end members that have these edges, if it can't.
pub fn Grab.refusal(self, edges: [F64]) -> Refusal? {
  claim (result is none) == (@has_bins(edges) and @is_distribution())

  if @edges.size != edges.size { return :edge_count(@edges.size, edges.size) }
  for at, edge in @edges {
    if edge != edges[at] { return :different_edge(at, edge, edges[at]) }
  }

  if @amounts.size != edges.size - 1 { return :amount_count(@amounts.size, edges.size - 1) }
  if @amounts.find_where(amount => not (amount >= 0.0)) is some(at) { return :negative_amount(at) }
  if not @amounts.any(amount => amount > 0.0) { return :no_sediment }
  none
}
