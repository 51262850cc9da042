import ./helpers { Damage }

test "a grab is read, and a lab's other fields are skipped" {
  expect Grab.read(`{"grab":"G1","depth":40,"edges":[1,2.0,4e0],"amounts":[0.5,3]}`)
    == Grab { name: "G1", edges: [1.0, 2.0, 4.0], amounts: [0.5, 3.0] }
}

test "a line that isn't a grab is still named if it can be" {
  amounts = each(`["a"]`, `[null]`, `[1e999]`, `["NaN"]`, `["Infinity"]`, `7`)
  expect Grab.read(`{"grab":"G1","edges":[1,2],"amounts":` + amounts + "}") fails Unreadable {
    name: some("G1"),
    ..,
  }
}

test "a grab whose last bin is open-ended, as Python writes it, is named" {
  expect Grab.read(`{"grab":"G1","edges":[1,Infinity],"amounts":[1]}`) fails Unreadable {
    name: some("G1"),
    ..,
  }
}

test "a lab's other fields may repeat" {
  expect Grab.read(`{"grab":"G1","note":"shelly","note":"wet","edges":[1,2],"amounts":[1]}`)
    == Grab { name: "G1", edges: [1.0, 2.0], amounts: [1.0] }
}

// What a lab's software might write as a field's value.
table Value   | json: [u8]               | is_strict: Bool {
  number      | `1e999`                  | true
  null        | `null`                   | true
  other_grab  | `{"grab":"G2"}`          | true
  repeats     | `[{"at":1,"at":2}]`      | true
  nan         | `[1,NaN]`                | false
  infinities  | `[-Infinity,0,Infinity]` | false
  extra_comma | `[1,2,]`                 | false
  latin1      | ['"', 0xb5, 'm', '"']    | false
}

type Field = edges | amounts | note | depth

// Each of these fields is added to a good grab's, either before them or after.
test "whatever else a line has, its grab is named, and other fields that are JSON are ignored" (
  added: List<(Field, Value, Bool)>,
) {
  var fields = copy `"grab":"G1","edges":[1,2],"amounts":[1]`.bytes
  for (field, value, is_first) in added {
    text = concat(["\"{field.name}\":", value.json])
    fields = if is_first { concat([text, ",", fields]) } else { concat([fields, ",", text]) }
  }

  line = concat(["\{", fields, "}"])
  if added.all(((field, value, _)) => field is :note | :depth and value.is_strict) {
    expect Grab.read(line) == Grab { name: "G1", edges: [1.0, 2.0], amounts: [1.0] }
  } else {
    expect Grab.read(line) fails Unreadable { name: some("G1"), .. }
  }
}

type Kind = null | flag | number | text | list | object

table example_of(kind: Kind) -> Str {
  :null   => `null`
  :flag   => `true`
  :number => `7`
  :text   => `"G1"`
  :list   => `[7]`
  :object => `{"at":7}`
}

// Each place that a grab has a value, in a line that's good apart from what replaces the `_`.
table Place | path: Str    | kind: Kind | noun: Str  | line: Str {
  name      | "grab"       | :text      | "a string" | `{"grab":_,"edges":[1],"amounts":[1]}`
  edges     | "edges"      | :list      | "a list"   | `{"grab":"G1","edges":_,"amounts":[1]}`
  amounts   | "amounts"    | :list      | "a list"   | `{"amounts": _,"grab":"G1","edges":[1]}`
  edge      | "edges[1]"   | :number    | "a number" | `{"grab":"G1","edges":[1,_],"amounts":[1]}`
  amount    | "amounts[0]" | :number    | "a number" | `{"grab":"G1","edges":[1],"amounts":[_]}`
}

// These words come from std, so this also notices if a new version of it changes them.
test "a value of the wrong kind is refused with where it is and what's wrong, and no more" {
  place = each(Place.all)
  kind = each(Kind.all.filter(other => other != place.kind))
  fault = if kind is :null { "is null" } else { "must be {place.noun}" }
  _ = Grab.read(place.line.replace("_", example_of(kind))) catch e {
    expect e.reason == "\"{place.path}\": {fault}"
    return
  }

  panic("the grab was read")
}

// Every reason that a sender may be given for a line, without its place or its numbers.
const plain_faults = [
  "appears twice",
  "can't be blank",
  "is needed",
  "is null",
  "is out of range",
  "must be a finite number",
  "must be a list",
  "must be a number",
  "must be a string",
  "must be an object",
  "must be JSON in UTF-",
  "must be JSON, but ends too soon",
  "must be JSON, but has a syntax error at byte ",
  "must be JSON, but is empty",
  "must be JSON, which doesn't allow comments, but has a '/' at byte ",
  "must be JSON, which doesn't allow NaN or Infinity, but has one at byte ",
]

// std writes its reasons for programmers, so any that hasn't been read and listed above is suspect.
test "whatever is wrong with a line, its reason says that and gives no advice" (
  place: Place?,
  value: Value,
  damage: Damage?,
) {
  whole = (place?.line else "_").bytes.replace("_", value.json)
  line = damage?.done_to(whole) else whole
  _ = Grab.read(line) catch e {
    fault = e.reason.cut_text(`": `).1 else e.reason
    words = fault.bytes.filter(byte => not byte.is_digit()).utf8_lossy()

    // If the damage is an LF, std gives a line and a column in place of a byte.
    expect plain_faults.has(words.replace("line , column ", "byte "))
  }
}

test "a grab needs a name" {
  name = each("", `"grab":" ",`, `"grab":7,`)
  expect Grab.read("\{" + name + `"edges":[1,2],"amounts":[1]}`) fails Unreadable { .. }
}

test "a line that isn't one JSON object is refused" {
  expect Grab.read(each(`G1,1,2`, `[]`, `{"grab":"G1"`)) fails Unreadable { name: none, .. }
}

test "a grab's own fields can't repeat" {
  repeated = each(`"edges":[]`, `"amounts":[1]`, `"grab":"G0"`, `"\u0065dges":[1,2]`)
  line = "\{" + repeated + `,"grab":"G1","edges":[1,2],"amounts":[1]}`
  expect Grab.read(line) fails Unreadable { name: some("G1"), .. }
}

fn verdict(edges: [F64], amounts: [F64]) -> Text {
  Grab { name: "G1", edges, amounts }.refusal([0.0, 2.0, 4.0])?.message() else "accepted"
}

test "the bins have to be exactly the file's" {
  expect verdict([0.0, 2.0, 4.0], [0.0, 1.0]) == "accepted"
  expect verdict([-0.0, 2.0, 4.0], [-0.0, 1.0]) == "accepted"
  expect verdict([], []) == "its bins don't match: it has 0 edges, and the file has 3"
  expect verdict([0.0, 1.0, 2.0, 4.0], [1.0, 1.0, 1.0])
    == "its bins don't match: it has 4 edges, and the file has 3"
  expect verdict([4.0, 2.0, 0.0], [1.0, 1.0])
    == "its bins don't match: edge 1 is 4, and the file's is 0"
  expect verdict([0.0, 2.0, 4.000000000000001], [1.0, 1.0])
    == "its bins don't match: edge 3 is 4.000000000000001, and the file's is 4"
  expect verdict([0.0, 2.0, 4.0], [1.0]) == "its bins don't match: it has 1 amount, and needs 2"
}

test "the amounts have to be a distribution" {
  expect verdict([0.0, 2.0, 4.0], [1.0, -1e-300]) == "amount 2 is negative"
  expect verdict([0.0, 2.0, 4.0], [0.0, 0.0]) == "all of its amounts are zero"
}
