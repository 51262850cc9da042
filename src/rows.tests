fn row_of(cells: [Text], is_broken: Bool = false) -> Row {
  Row { cells: cells.map(cell => copy cell.bytes), is_broken }
}

test "a line of only commas and white space is blank" {
  expect is_blank(each("", ",,", " ,\t,\u{c}\r"))
  expect not is_blank(each(",0,", `"",""`, "\u{a0}", "\u{feff}"))
}

test "commas split cells, which keep their spaces" {
  expect split("a, b ,,c\r,") == row_of(["a", " b ", "", "c\r", ""])
  expect split("") == row_of([""])
}

test "a quoted cell may hold commas, and doubles its quotes" {
  expect split(`"a,b","say ""hi""","",""""`) == row_of(["a,b", `say "hi"`, "", `"`])
}

test "a quote is plain text in a cell that doesn't begin with one" {
  expect split(`5" core,a""b, "c,d"`) == row_of([`5" core`, `a""b`, ` "c`, `d"`])
}

test "a broken cell ends the row" {
  broken = each(`"`, `"""`, `"no end,c`, `"b" ,c`, `"b"c",d`, `"b"",c`, `"b,"c"`)
  expect split("a," + broken) == row_of(["a"], is_broken: true)
  expect split("a,\"b\"\r") == row_of(["a"], is_broken: true)
}

test "a carriage return is found outside quotes, up to a broken cell" {
  expect has_unquoted_cr(each("a, b ,,c\r,", "\r", "a,\"b\"\r", "5\" core\r"))
  expect not has_unquoted_cr(each("", "a,b", "\"a\rb\"", "\"a\"\"\r", "\"a\"b,\r"))
}

test "a cell is quoted just when it holds a comma, a quote or a carriage return" {
  expect join(["a,b", `5"`, "c\r"]) == "\"a,b\",\"5\"\"\",\"c\r\"".bytes
  expect join(["\u{feff}a", " b\t", "", "=1", "ø"]) == "\u{feff}a, b\t,,=1,ø".bytes
}

table Piece | text: Str {
  comma     | ","
  quote     | "\""
  space     | " "
  cr        | "\r"
  letter    | "ø"
}

type Cells = List<List<Piece>> where it.size > 0

fn texts_of(cells: Cells) -> List<Text> {
  cells.map(pieces => pieces.map(piece => piece.text).join(""))
}

test "joined cells read back unchanged" (cells: Cells) {
  expect split(join(texts_of(cells))) == row_of(texts_of(cells))
  expect not has_unquoted_cr(join(texts_of(cells)))
}

test "any cell may be quoted" (cells: Cells) {
  line = texts_of(cells).map(text => `"` + text.replace(`"`, `""`) + `"`).join(",")
  expect split(line) == row_of(texts_of(cells)) and not has_unquoted_cr(line)
}

test "the first cell is the same as when the whole line is split" (pieces: List<Piece>) {
  line = pieces.map(piece => piece.text).join("")
  expect first_cell(line) == split(line).cells.first()
}
