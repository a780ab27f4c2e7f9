// Every test tries several block sizes, so that a block may end after any row.
fn read(text: Str) -> List<F64> {
  samples = parse(text, ["b", "a"], [false, false], block_bytes: each(1, 7, 1000))
  for block in samples.blocks { expect block.values.size == 2 * block.count }
  samples.blocks.flat_map(block => block.values)
}

test "columns are found by name, and the others are ignored" {
  expect read("a,label,b,label\n1,cat,2,\n3,dog,4,x") == [2.0, 1.0, 4.0, 3.0]
}

test "quotes, spaces, blank lines, CR LF and a byte-order mark are allowed" {
  text = "\u{feff}\r\n\n\"a\", b ,note\r\n\"1\", -2e1 ,\"x,\n\"\"y\"\r\n\r\n3,.5,\r\n"
  expect read(text) == [-20.0, 1.0, 0.5, 3.0]
}

test "a mistake in the header is reported" {
  expect read("\na,c\n1,2") fails Error { line: 2, problem: :absent_column("b") }
  expect read("a,b,a\n1,2,3") fails Error { line: 1, problem: :repeated_column("a") }
  expect read(each("", "a,b", "a,b\n\n")) fails Error { line: 1, problem: :no_samples }
}

test "the first bad row is reported at its line" {
  start = "\na,b,note\n1,2,\"two\nlines\"\n\n"
  expect read("{start}3,{each("", "nan", "inf", "1e999", "x")},\n4\n") fails Error {
    line: 6,
    problem: :bad_number("b"),
  }

  expect read("{start}3,4\n") fails Error { line: 6, problem: :wrong_cell_count(2, 3) }
  expect read("{start}3,4,5,6\n") fails Error { line: 6, problem: :wrong_cell_count(4, 3) }
  expect read("{start}3,4,\"x\n") fails Error { line: 6, problem: :syntax(:unclosed_quote) }
}

// Only `a` may be missing.
fn read_with_holes(text: Str, features: [Text]) -> List<F64?> {
  samples = parse(text, features, features.map(name => name == "a"), block_bytes: each(1, 7, 1000))
  samples.blocks.flat_map(block => block.values).map(x => if x.is_nan() { none } else { some(x) })
}

test "an empty cell, NA or NaN is missing, where that's allowed" {
  cell = each("", "  ", `""`, "NA", " na ", "nA", "NaN", "nan", `" NAN"`)
  expect read_with_holes("a,b\n1,2\n{cell},4\n", ["b", "a"]) == [2.0, 1.0, 4.0, none]
  expect read_with_holes("b,a\n2,{cell}", ["b", "a"]) == [2.0, none]
  expect read_with_holes("a,b\n1,2\n3,{cell}\n", ["b", "a"]) fails Error {
    line: 3,
    problem: :bad_number("b"),
  }
}

test "an infinity or any other word is still refused" {
  cell = each("inf", "-inf", "1e999", "-nan", "N/A", "null", "nana", "n a")
  expect read_with_holes("a\n{cell}\n", ["a"]) fails Error { line: 2, problem: :bad_number("a") }
}

test "with one column, an empty line is skipped, but quotes or spaces make a missing value" {
  end = each("\n", "\r\n")
  text = ["a", "1", "", `""`, "", " ", "2", "", `""`].join(end) + each("", end)
  expect read_with_holes(text, ["a"]) == [1.0, none, none, 2.0, none]
}

test "a byte-order mark after the header is part of its cell" {
  expect read("a,b\n1,2\n\u{feff}3,4\n") fails Error { line: 3, problem: :bad_number("a") }
}

test "a byte-order mark among the blank lines before the header is ignored" {
  expect read("\n\u{feff}\n\na,b\n1,2\n") == [2.0, 1.0]
}

test "any values read back exactly" (pairs: List<(F64, F64)>) {
  rows = pairs.filter(((b, a)) => a.is_finite() and b.is_finite())
  var text = "a,b\n0,0\n", expected: List<F64> = [0.0, 0.0]
  for (b, a) in rows {
    text.add("{a},{b}\n")
    expected.extend([b, a])
  }

  expect read(text) == expected
}

// Cells of an ignored column, which could be taken for the end of a row or for another row.
table Note  | text: Str {
  empty     | ""
  word      | "café"
  comma     | `"1,2"`
  quote     | `"5"" disk"`
  false_row | "\"\n7,8,\r\n\""
}

table Ending | text: Str {
  lf         | "\n"
  crlf       | "\r\n"
  blank_line | "\n\n"
  blank_crlf | "\r\n\r\n"
}

type BlockBytes = Int where 1 <= it <= 40

test "each row is read once and in order, wherever the blocks end" (
  rows: List<(Ending, Note)>,
  last: Ending?,
  block_bytes: BlockBytes,
) {
  var text = "a,note,b\n0,,0.5", expected: List<F64> = [0.5, 0.0]
  for index, (ending, note) in rows {
    text.add("{ending.text}{index + 1},{note.text},{index + 1}.5")
    expected.extend([F64(index) + 1.5, F64(index + 1)])
  }

  expect outcome(text + (last?.text else ""), ["b", "a"], block_bytes) == :read(expected)
}

type Outcome = read(List<F64>) | refused(Error)

fn outcome(text: Str, features: [Text], block_bytes: Size) -> Outcome {
  samples = parse(text, features, features.map(_ => false), block_bytes) catch e {
    return :refused(e)
  }

  :read(samples.blocks.flat_map(block => block.values))
}

table Piece | text: Str {
  row       | "1,2\n"
  digit     | "3"
  comma     | ","
  quote     | "\""
  space     | " "
  lf        | "\n"
  cr        | "\r"
  mark      | "\u{feff}"
}

test "where the blocks end never changes what's read or refused" {
  for first in Piece.all {
    for second in Piece.all {
      for third in Piece.all {
        for fourth in Piece.all {
          pieces = [first, second, third, fourth].map(piece => piece.text).join("")
          for text in [
            "a,b\n1,2\n{pieces}4,5\n6,7\n",
            "a,b\n1,{pieces}\n6,7\n",
            "{pieces}a,b\n1,2\n",
          ] {
            expect (text, outcome(text, ["a"], 1)) == (text, outcome(text, ["a"], 1000))
          }
        }
      }
    }
  }
}
