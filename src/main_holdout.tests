// The command's tests of `export --holdout`.
import server/scenarios { CommandResult, read_file_bytes, run_command, write_file }
import ./main { failure, old_export, with_tool }

// Checks that the option adds these lines to the report, and changes nothing else.
fn expect_held_out(model: Str, csv: Str, held: Str, report: Str, added: Str) {
  write_file("model", model)
  write_file("csv", csv)
  write_file("held", held)
  expect run_command("export model csv without") == CommandResult { stdout: report }
  expect run_command("export model csv out --holdout held")
    == CommandResult { stdout: report + added }
  expect read_file_bytes("out") == read_file_bytes("without")
}

test "held-out rows have their own header, and set no limit on a threshold" with scenarios {
  model = """
    feature area
    feature age
    base 1
    tree
      split area <= 2049.5
        leaf 1
        leaf 3
    tree
      split age <= 30.01
        leaf 0.5
        split area <= 2049.25
          leaf 0.25
          leaf 0.5

    """
  held = "id,age,area\na,25,1500\nb,50,2050\n\nc,50,2051\nd,30.015,1000\ne,35,2049\n"
  report = """
    splits: 3 half, 0 full precision
    leaves: 5 half, 0 full precision
    samples: 3, none changed sides
    prediction change: none
    file: 53 bytes

    """
  added = """
    held-out samples: 5, 2 changed sides
    held-out prediction change: largest 2.25 (sample 2), mean 0.5

    """
  shown = """
    feature area
    feature age
    base 1

    tree  # 1
      split area <= 2050  # half 0x6801
        leaf 1  # half 0x3c00
        leaf 3  # half 0x4200

    tree  # 2
      split age <= 30.015625  # half 0x4f81
        leaf 0.5  # half 0x3800
        split area <= 2050  # half 0x6801
          leaf 0.25  # half 0x3400
          leaf 0.5  # half 0x3800

    """
  with_tool(() => {
    expect_held_out(model, "area,age\n2000,20\n2000,40\n2100,40\n", held, report, added)
    expect run_command("show out") == CommandResult { stdout: shown }
  })
}

test "a held-out row that reaches another leaf of equal value changed sides" with scenarios {
  model = """
    feature income
    tree
    split income <= 1.7976931348623157e+308 missing right
    leaf 2
    leaf 2
    tree
    split income <= 3000.5 missing left
    leaf 1
    leaf -1

    """
  report = """
    tree 2, node 1: split income <= 3000.5 missing left keeps full precision: no half float is at least 3000.25 and below 3001
    splits: 1 half, 1 full precision
    leaves: 4 half, 0 full precision
    samples: 3, none changed sides
    prediction change: none
    file: 52 bytes

    """
  held = "income\nNA\n70000\n65504\n3000.5\n"
  added = "held-out samples: 4, 1 changed sides\nheld-out prediction change: none\n"
  with_tool(() => expect_held_out(model, "income\n3000.25\n3001\nNA\n", held, report, added))
}

test "a report names each kind of full-precision node, before the held-out lines" with scenarios {
  model = """
    feature size
    feature net gain
    base -2.0
    tree
    split size <= 2049.0
    leaf 2051.0
    split size <= 1000000.0
    leaf 70000.5
    leaf 65519.0
    tree
    split net gain <= -1000000.0 missing left
    leaf -1e-30
    split net gain <= -0.1 missing right
    leaf 0.25
    leaf 0.3

    """
  csv = """
    \u{feff}note, net gain ,size\r
    "two
    lines, quoted",-7e4,2000\r
    \r
    b,na,"90000"\r
    c, 1 ,3000\r

    """
  held = "size,net gain\n2048.5,0\n2e6,-2e6\n2048.5,\n"
  report = """
    tree 1, node 3: split size <= 1000000 keeps full precision: no half float is at least 90000
    tree 1, node 4: leaf 70000.5 keeps full precision: it's too large for a half float
    tree 2, node 1: split net gain <= -1000000 missing left keeps full precision: no half float is below -70000
    splits: 2 half, 2 full precision
    leaves: 5 half, 1 full precision
    samples: 3, none changed sides
    prediction change: largest 1 (sample 1), mean 0.33334960937402985
    file: 83 bytes

    """
  added = """
    held-out samples: 3, 2 changed sides
    held-out prediction change: largest 67949.50004882812 (sample 1), mean 45304.66668294271

    """
  shown = """
    feature size
    feature net gain
    base -2

    tree  # 1
      split size <= 2048  # half 0x6800
        leaf 2052  # half 0x6802
        split size <= 1000000  # full 0x412e848000000000
          leaf 70000.5  # full 0x40f1170800000000
          leaf 65504  # half 0x7bff

    tree  # 2
      split net gain <= -1000000 missing left  # full 0xc12e848000000000
        leaf -0  # half 0x8000
        split net gain <= -0.0999755859375 missing right  # half 0xae66
          leaf 0.25  # half 0x3400
          leaf 0.300048828125  # half 0x34cd

    """
  with_tool(() => {
    expect_held_out(model, csv, held, report, added)
    expect run_command("export model csv out --holdout=held")
      == CommandResult { stdout: report + added }
    expect run_command("show out") == CommandResult { stdout: shown }
  })
}

const one_split_model = "feature x\ntree\nsplit x <= 0.5\nleaf 1\nleaf 0.3\n"

test "a held-out prediction moves with its leaf, though no row changed sides" with scenarios {
  report = """
    splits: 1 half, 0 full precision
    leaves: 2 half, 0 full precision
    samples: 1, none changed sides
    prediction change: none
    file: 30 bytes

    """
  added = """
    held-out samples: 4, none changed sides
    held-out prediction change: largest 0.0000488281250000111 (sample 2), mean 0.00002441406250000555

    """
  with_tool(() => expect_held_out(one_split_model, "x\n0\n", "x\n0.5\n7\n-1\n9\n", report, added))
}

test "three rows that each move by 0.1 have the mean 0.1" with scenarios {
  model = "feature x\ntree\nsplit x <= 2049.5\nleaf 0\nleaf 0.1\n"
  report = """
    splits: 1 half, 0 full precision
    leaves: 2 half, 0 full precision
    samples: 2, none changed sides
    prediction change: largest 0.00002441406250000555 (sample 2), mean 0.000012207031250002776
    file: 30 bytes

    """
  added = """
    held-out samples: 3, 3 changed sides
    held-out prediction change: largest 0.1 (sample 1), mean 0.1

    """
  held = "x\n2050\n2049.75\n2050\n"
  with_tool(() => expect_held_out(model, "x\n2000\n2100\n", held, report, added))
}

test "a held-out file that's refused or can't be read is named, and nothing is saved"
    with scenarios {
  with_tool(() => {
    write_file("model", one_split_model)
    write_file("csv", "x\n0\n1\n")
    write_file("holes", "x\n0.25\nNA\n")
    write_file("empty", "x\n")
    write_file("other", "y\n1\n")
    write_file("binary", [0xff])
    (file, expected) = each(
      ("holes", failure(1, "holes: line 3: expected a finite number for 'x'")),
      ("empty", failure(1, "empty: line 1: there are no samples")),
      ("other", failure(1, "other: line 1: no column is named 'x'")),
      ("binary", failure(1, "binary: the file isn't UTF-8 text")),
      ("absent", failure(2, "\"absent\": no such file or folder")),
    )
    expect run_command("export model csv out --holdout {file}") == expected
    expect run_command("show out") == failure(2, "\"out\": no such file or folder")
  })
}

// The threshold becomes 2050, so the second held-out row changes sides.
test "a held-out row whose prediction or change overflows is refused" with scenarios {
  (base, left) = each((1e308, 0.0), (0.0, -1e308))
  with_tool(() => {
    write_file("model", "feature x\nbase {base}\ntree\nsplit x <= 2049.5\nleaf {left}\nleaf 1e308")
    write_file("csv", "x\n0\n")
    write_file("held", "x\n0\n2050\n")
    write_file("out", old_export)
    expect run_command("export model csv {each("out", "new")} --holdout held") == failure(
      1,
      "held: the prediction for sample 2, or its change, is too large for a 64-bit float",
    )
    expect read_file_bytes("out") == old_export and read_file_bytes("new") is none
  })
}

test "--holdout can't be given twice, however it's spelled" with scenarios {
  first = each("--holdout a.csv", "--holdout=a.csv")
  second = each("--holdout b.csv", "--holdout=b.csv", "--holdout a.csv")
  operands = "model.txt train.csv out.htr"
  arguments = each("{operands} {first} {second}", "{first} {operands} {second}")
  with_tool(() => {
    write_file("model.txt", "feature x\ntree\nsplit x <= 2049.5\nleaf 1\nleaf 3\n")
    write_file("train.csv", "x\n2000\n2100\n")
    write_file("a.csv", "x\n2050\n")
    write_file("b.csv", "x\n1\n")
    refused = run_command("export {arguments}")
    expect refused.exit_code == 2 and refused.stdout == ""
    expect refused.stderr.contains("--holdout was given twice")
    expect read_file_bytes("out.htr") is none
  })
}

test "the help mentions held-out rows" with scenarios {
  with_tool(() => {
    expect run_command(each("--help", "export --help")).stdout.contains("--holdout FILE")
  })
}
