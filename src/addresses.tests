expect read_lines(" 1 Ferry Road \r\n\n2 Ferry Road; blue door; dog\nMill; rear\tpast the weir")
  == [
    Location { address: "1 Ferry Road", directions: "" },
    Location { address: "2 Ferry Road", directions: "blue door; dog" },
    Location { address: "Mill; rear", directions: "past the weir" },
  ]

expect read_lines(" \n\u{a0}\n") fails e and e.message == "Enter at least one address."
expect read_lines("Mill\n\n; blue door") fails e and e.message.starts_with("Line 3 needs")
expect read_lines("a".repeat(101)) fails e and e.message.starts_with("Line 1 needs")
expect read_lines("Mill;" + "a".repeat(301)) fails e and e.message.contains("directions on line 1")

test "addresses that differ only in case or spacing are the same house" {
  check_distinct(read_lines("1 Écluse Road\n11 Écluse Road"))
  expect check_distinct(read_lines("1 Écluse Road\n1  écluse road; blue door")) fails _
}

test "a repeat that's already saved doesn't keep other houses out" {
  others = read_lines("4 Ferry Road\n4\u{a0}Ferry Road")
  check_distinct(read_lines("Mill"), others: others)
  expect check_distinct(read_lines("4 ferry road"), others: others) fails _
}

test "a line break in a spreadsheet's cell doesn't become another house" {
  pasted = "3 Ferry Road\tgreen door\n4 Ferry Road\t\"blue door\npast the well\"\n"
  expect read_lines(pasted) fails e and e.message.starts_with("Line 2")
}

test "a line break in any cell is refused between semicolons too" {
  first = each(`4 Ferry Road;"blue door`, `4 Ferry Road;dog;"blue door`, `4 Ferry Road; "blue door`)
  expect read_lines([first, `past the well"`, "5 Ferry Road;red gate"].join("\n")) fails e
    and e.message == "Line 1 has an unclosed quote. Put each house on one line."
}

test "lengths are checked without a cell's quotes" {
  (address, directions) = (`"`.repeat(100), `"`.repeat(300))
  expect read_lines(`"` + address + address + `";"` + directions + directions + `"`)
    == [Location { address, directions }]
  expect read_lines(`"` + "a".repeat(101) + `"`) fails e and e.message.starts_with("Line 1 needs")
}

test "quotes stay unless they're around a whole cell, and commas separate nothing" {
  (line, address, directions) = each(
    (`"Mill" ; "red; gate"; "dog"`, "Mill", "red; gate; dog"),
    (`Mill;"big; red" door`, "Mill", `"big; red" door`),
    (`"Mill" or "Lock";a ""big"" door`, `"Mill" or "Lock"`, `a ""big"" door`),
    (`"Mill","red gate"`, `"Mill","red gate"`, ""),
    ("Mill;\"rear\"\tgate;\"dog", `Mill;"rear"`, `gate;"dog`),
  )
  expect read_lines(line) == [Location { address, directions }]
}

expect read_lines("\"Mill\t6\" gate") fails e and e.message.contains("unclosed quote")

// A spreadsheet doubles the quotes inside a cell that it puts in quotes.
fn as_written(cell: Str, is_quoted: Bool) -> Text {
  if is_quoted { `"` + cell.replace(`"`, `""`) + `"` } else { cell }
}

const cells: List<Text> = [
  "Mill", `"The Willows", Ferry Road`, `6" gate`, "Mill\nFerry Road", "\nMill", "Mill\n",
  "\"Rosa\"\nFerry Road", "Mill\n\n\"Rosa\"",
]

test "a spreadsheet's rows are read as one house each, or else refused" {
  (address, directions) = (each(cells), each(cells + [""]))
  row: List<Text> = if directions.is_empty() {
    [copy address]
  } else {
    [copy address, copy directions]
  }

  // A row that's copied only has quotes around a cell with a line break.
  pasted = "Lock\r\n{row.map(cell => as_written(cell, cell.has('\n'))).join("\t")}\r\nWeir\r\n"
  if row.any(cell => cell.has('\n')) {
    expect read_lines(pasted) fails e and e.message.starts_with("Line 2")
  } else {
    expect read_lines(pasted).map(it => Text(it.address)) == ["Lock", address, "Weir"]
  }
}

table Piece | text: Str {
  word      | "Mill"
  accent    | "é"
  space     | " "
  comma     | ","
  semicolon | ";"
  tab       | "\t"
  quote     | `"`
  new_line  | "\n"
}

type Pieces = List<Piece> where it.size <= 6
data SheetCell { pieces: Pieces, is_quoted_anyway: Bool }
type SheetRow = List<SheetCell> where 1 <= it.size <= 4

fn SheetCell.text(self) -> Text { @pieces.map(it => Text(it.text)).join("") }

// It's left bare only where that can't be misread.
fn SheetCell.is_quoted(self) -> Bool {
  @is_quoted_anyway
    or @pieces.any(it => it is :semicolon | :tab | :new_line)
    or @pieces.first_where(it => it is not :space) == :quote
}

test "any row reads back as its cells, with either separator, unless one has a line break" (
  row: SheetRow,
  has_tabs: Bool,
) {
  separator = if has_tabs { "\t" } else { ";" }
  line = row.map(it => as_written(it.text(), it.is_quoted())).join(separator)
  pasted = "Lock\n{line}\nWeir"
  (address, directions) = (row[0].text(), row[1..].map(it => it.text()).join(separator))
  if row.any(it => it.pieces.has(:new_line)) {
    expect read_lines(pasted) fails e and e.message.starts_with("Line 2 has an unclosed quote.")
  } else if line.is_blank() {
    expect read_lines(pasted).size == 2
  } else if address.is_blank() {
    expect read_lines(pasted) fails e and e.message.starts_with("Line 2 needs an address")
  } else {
    expect read_lines(pasted).map(it => (Text(it.address), Text(it.directions)))
      == [("Lock", ""), (Text(address.trim()), Text(directions.trim())), ("Weir", "")]
  }
}
