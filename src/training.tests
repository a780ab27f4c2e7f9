// Every test tries several block sizes, so that a block may end after any row.
fn read(text: Str) -> List<F64> {
  samples = parse(text, ["b", "a"], block_bytes: each(1, 7, 1000))
  for block in samples.blocks { expect block.values.size == 2 * block.count }
  samples.blocks.flat_map(block => block.values)
}

test "columns are found by name, and the others are ignored" {
  expect read("a,label,b,label\n1,cat,2,\n3,dog,4,x") == [2.0, 1.0, 4.0, 3.0]
}

test "quotes, spaces, blank lines, CR LF and a byte-order mark are allowed" {
  text = "\u{feff}\r\n\n\"a\", b ,note\r\n\"1\", -2e1 ,\"x,\n\"\"y\"\r\n\r\n3,.5,\r\n"
  expect read(text) == [-20.0, 1.0, 0.5, 3.0]
}

test "a mistake in the header is reported" {
  expect read("\na,c\n1,2") fails Error { line: 2, problem: :missing_column("b") }
  expect read("a,b,a\n1,2,3") fails Error { line: 1, problem: :repeated_column("a") }
  expect read(each("", "a,b", "a,b\n\n")) fails Error { line: 1, problem: :no_samples }
}

test "the first bad row is reported at its line" {
  start = "\na,b,note\n1,2,\"two\nlines\"\n\n"
  expect read("{start}3,{each("", "nan", "inf", "1e999", "x")},\n4\n") fails Error {
    line: 6,
    problem: :bad_number("b"),
  }

  expect read("{start}3,4\n") fails Error { line: 6, problem: :wrong_cell_count(2, 3) }
  expect read("{start}3,4,5,6\n") fails Error { line: 6, problem: :wrong_cell_count(4, 3) }
  expect read("{start}3,4,\"x\n") fails Error { line: 6, problem: :syntax(:unclosed_quote) }
}

test "any values read back exactly" (pairs: List<(F64, F64)>) {
  rows = pairs.filter(((b, a)) => a.is_finite() and b.is_finite())
  var text = "a,b\n0,0\n", expected: List<F64> = [0.0, 0.0]
  for (b, a) in rows {
    text.add("{a},{b}\n")
    expected.extend([b, a])
  }

  expect read(text) == expected
}
