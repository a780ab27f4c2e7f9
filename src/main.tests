// These tests run the real main on a simulated machine.
import file_details
import server/scenarios { CommandResult, check_all_or_nothing, check_concurrent, run_command }
import server/scenarios { main_host, read_file_bytes, write_file }

const model_text: [u8] = embed "../example/model.txt"
const csv_text: [u8] = embed "../example/train.csv"
const saved_text: [u8] = embed "../example/saved.txt"
const old_export: [u8] = "HTR\u{1}old"

fn with_tool(scene: fn()) {
  scenarios.run(main, autostart: false, files: [("model", model_text), ("csv", csv_text)], scene)
}

fn failure(exit_code: Int, message: Str) -> CommandResult {
  CommandResult { exit_code, stderr: "halftree: {message}\n" }
}

// The nearest half float to the first threshold is 2048, which would send the second sample right.
test "the example is exported and shown" with scenarios {
  report = """
    tree 1, node 3: split latitude <= 37.775 keeps full precision: no half float is at least 37.77 and below 37.78
    splits: 2 half, 1 full precision
    leaves: 5 half, 0 full precision
    samples: 4, none changed sides
    prediction change: largest 0.00007080078125021316 (sample 2), mean 0.000046386718750124345
    file: 64 bytes

    """
  shown = """
    feature area
    feature latitude
    base 12.5

    tree  # 1
      split area <= 2050  # half 0x6801
        leaf -0.31005859375  # half 0xb4f6
        split latitude <= 37.775  # full 0x4042e33333333333
          leaf 0.1199951171875  # half 0x2fae
          leaf 0.47998046875  # half 0x37ae

    tree  # 2
      split latitude <= 37.59375  # half 0x50b3
        leaf -0.07000732421875  # half 0xac7b
        leaf 0.04998779296875  # half 0x2a66

    """
  with_tool(() => {
    expect run_command("export model csv out") == CommandResult { stdout: report }
    expect run_command("show out") == CommandResult { stdout: shown }
  })
}

test "a model with sides is exported from samples with missing values, and shown" with scenarios {
  model = """
    feature age
    feature income
    base 1
    tree
      split age <= 30.5 missing right
        leaf -0.25
        split income <= 2049.5 missing left  # a comment
          leaf 0.5
          leaf 0.1
    tree
      split income <= 3000.5 missing right
        split age <= 40.01 missing left
          leaf 0.125
          leaf 0.25
        split income <= 5000 missing left
          leaf 2
          leaf 3

    """
  report = """
    tree 2, node 1: split income <= 3000.5 missing right keeps full precision: no half float is at least 3000.25 and below 3001
    splits: 4 half, 1 full precision
    leaves: 7 half, 0 full precision
    samples: 5, none changed sides
    prediction change: largest 0.000024414062500088818 (sample 2), mean 0.000009765625000035526
    file: 75 bytes

    """
  shown = """
    feature age
    feature income
    base 1

    tree  # 1
      split age <= 30.5 missing right  # half 0x4fa0
        leaf -0.25  # half 0xb400
        split income <= 2048 missing left  # half 0x6800
          leaf 0.5  # half 0x3800
          leaf 0.0999755859375  # half 0x2e66

    tree  # 2
      split income <= 3000.5 missing right  # full 0x40a7710000000000
        split age <= 40 missing left  # half 0x5100
          leaf 0.125  # half 0x3000
          leaf 0.25  # half 0x3400
        split income <= 5000 missing left  # half 0x6ce2
          leaf 2  # half 0x4000
          leaf 3  # half 0x4200

    """
  with_tool(() => {
    write_file("model", model)
    write_file("csv", "age,income\n25,3001\n,2050\n40,2000\nnan, NA \n41,3000.25\n")
    expect run_command("export model csv out") == CommandResult { stdout: report }
    expect run_command("show out") == CommandResult { stdout: shown }
  })
}

test "a missing value is a sample, but an empty line isn't" with scenarios {
  report = """
    splits: 1 half, 0 full precision
    leaves: 2 half, 0 full precision
    samples: 3, none changed sides
    prediction change: largest 0.0000488281250000111 (sample 2), mean 0.00003255208333334073
    file: 31 bytes

    """
  with_tool(() => {
    write_file("model", "feature x\ntree\nsplit x <= 0.1 missing right\nleaf 1\nleaf 0.3\n")
    write_file("csv", "x\n0\n\n\"\"\nNaN\n")
    expect run_command("export model csv out") == CommandResult { stdout: report }
  })
}

// No split tests `age`, and the missing income wouldn't reach the split that has no side.
test "a missing value is refused if any split on its feature names no side" with scenarios {
  model = """
    feature age
    feature income
    tree
    split income <= 1 missing left
    leaf 1
    split income <= 2
    leaf 2
    leaf 3

    """
  with_tool(() => {
    write_file("model", model)
    write_file("csv", "age,income\n,1\n30,\n")
    expect run_command("export model csv out")
      == failure(1, "csv: line 3: expected a finite number for 'income'")
  })
}

// Checks that the option adds these lines to the report, and changes nothing else.
fn expect_held_out(model: Str, csv: Str, held: Str, report: Str, added: Str) {
  write_file("model", model)
  write_file("csv", csv)
  write_file("held", held)
  expect run_command("export model csv without") == CommandResult { stdout: report }
  expect run_command("export model csv out --holdout held")
    == CommandResult { stdout: report + added }
  expect read_file_bytes("out") == read_file_bytes("without")
}

test "held-out rows have their own header, and set no limit on a threshold" with scenarios {
  model = """
    feature area
    feature age
    base 1
    tree
      split area <= 2049.5
        leaf 1
        leaf 3
    tree
      split age <= 30.01
        leaf 0.5
        split area <= 2049.25
          leaf 0.25
          leaf 0.5

    """
  held = "id,age,area\na,25,1500\nb,50,2050\n\nc,50,2051\nd,30.015,1000\ne,35,2049\n"
  report = """
    splits: 3 half, 0 full precision
    leaves: 5 half, 0 full precision
    samples: 3, none changed sides
    prediction change: none
    file: 53 bytes

    """
  added = """
    held-out samples: 5, 2 changed sides
    held-out prediction change: largest 2.25 (sample 2), mean 0.5

    """
  shown = """
    feature area
    feature age
    base 1

    tree  # 1
      split area <= 2050  # half 0x6801
        leaf 1  # half 0x3c00
        leaf 3  # half 0x4200

    tree  # 2
      split age <= 30.015625  # half 0x4f81
        leaf 0.5  # half 0x3800
        split area <= 2050  # half 0x6801
          leaf 0.25  # half 0x3400
          leaf 0.5  # half 0x3800

    """
  with_tool(() => {
    expect_held_out(model, "area,age\n2000,20\n2000,40\n2100,40\n", held, report, added)
    expect run_command("show out") == CommandResult { stdout: shown }
  })
}

test "a held-out row that reaches another leaf of equal value changed sides" with scenarios {
  model = """
    feature income
    tree
    split income <= 1.7976931348623157e+308 missing right
    leaf 2
    leaf 2
    tree
    split income <= 3000.5 missing left
    leaf 1
    leaf -1

    """
  report = """
    tree 2, node 1: split income <= 3000.5 missing left keeps full precision: no half float is at least 3000.25 and below 3001
    splits: 1 half, 1 full precision
    leaves: 4 half, 0 full precision
    samples: 3, none changed sides
    prediction change: none
    file: 52 bytes

    """
  held = "income\nNA\n70000\n65504\n3000.5\n"
  added = "held-out samples: 4, 1 changed sides\nheld-out prediction change: none\n"
  with_tool(() => expect_held_out(model, "income\n3000.25\n3001\nNA\n", held, report, added))
}

const stump = "feature x\ntree\nsplit x <= 0.5\nleaf 1\nleaf 0.3\n"

test "a held-out prediction moves with its leaf, though no row changed sides" with scenarios {
  report = """
    splits: 1 half, 0 full precision
    leaves: 2 half, 0 full precision
    samples: 1, none changed sides
    prediction change: none
    file: 30 bytes

    """
  added = """
    held-out samples: 4, none changed sides
    held-out prediction change: largest 0.0000488281250000111 (sample 2), mean 0.00002441406250000555

    """
  with_tool(() => expect_held_out(stump, "x\n0\n", "x\n0.5\n7\n-1\n9\n", report, added))
}

test "three rows that each move by 0.1 have the mean 0.1" with scenarios {
  model = "feature x\ntree\nsplit x <= 2049.5\nleaf 0\nleaf 0.1\n"
  report = """
    splits: 1 half, 0 full precision
    leaves: 2 half, 0 full precision
    samples: 2, none changed sides
    prediction change: largest 0.00002441406250000555 (sample 2), mean 0.000012207031250002776
    file: 30 bytes

    """
  added = """
    held-out samples: 3, 3 changed sides
    held-out prediction change: largest 0.1 (sample 1), mean 0.1

    """
  held = "x\n2050\n2049.75\n2050\n"
  with_tool(() => expect_held_out(model, "x\n2000\n2100\n", held, report, added))
}

test "a held-out file that's refused or can't be read is named, and nothing is saved"
    with scenarios {
  with_tool(() => {
    write_file("model", stump)
    write_file("csv", "x\n0\n1\n")
    write_file("holes", "x\n0.25\nNA\n")
    write_file("empty", "x\n")
    write_file("other", "y\n1\n")
    write_file("binary", [0xff])
    (file, expected) = each(
      ("holes", failure(1, "holes: line 3: expected a finite number for 'x'")),
      ("empty", failure(1, "empty: line 1: there are no samples")),
      ("other", failure(1, "other: line 1: no column is named 'x'")),
      ("binary", failure(1, "binary: the file isn't UTF-8 text")),
      ("absent", failure(2, "\"absent\": no such file or folder")),
    )
    expect run_command("export model csv out --holdout {file}") == expected
    expect run_command("show out") == failure(2, "\"out\": no such file or folder")
  })
}

// The threshold becomes 2050, so the second held-out row changes sides.
test "a held-out row whose prediction or change overflows is refused" with scenarios {
  (base, left) = each((1e308, 0.0), (0.0, -1e308))
  with_tool(() => {
    write_file("model", "feature x\nbase {base}\ntree\nsplit x <= 2049.5\nleaf {left}\nleaf 1e308")
    write_file("csv", "x\n0\n")
    write_file("held", "x\n0\n2050\n")
    write_file("out", old_export)
    expect run_command("export model csv out --holdout held") == failure(
      1,
      "held: the prediction for sample 2, or its change, is too large for a 64-bit float",
    )
    expect read_file_bytes("out") == old_export
  })
}

test "the held-out file is never overwritten" with scenarios {
  with_tool(() => {
    write_file("held", csv_text)
    refused = run_command("export model csv {each("held", "./held")} --holdout held")
    expect refused.exit_code == 2 and refused.stderr.contains("OUT is one of the inputs")
    expect read_file_bytes("held") == csv_text
  })
}

test "--holdout can't be given twice, however it's spelled" with scenarios {
  first = each("--holdout a.csv", "--holdout=a.csv")
  second = each("--holdout b.csv", "--holdout=b.csv", "--holdout a.csv")
  operands = "model.txt train.csv out.htr"
  arguments = each("{operands} {first} {second}", "{first} {operands} {second}")
  with_tool(() => {
    write_file("model.txt", "feature x\ntree\nsplit x <= 2049.5\nleaf 1\nleaf 3\n")
    write_file("train.csv", "x\n2000\n2100\n")
    write_file("a.csv", "x\n2050\n")
    write_file("b.csv", "x\n1\n")
    refused = run_command("export {arguments}")
    expect refused.exit_code == 2 and refused.stdout == ""
    expect refused.stderr.contains("--holdout was given twice")
    expect read_file_bytes("out.htr") is none
  })
}

test "the help mentions held-out rows" with scenarios {
  with_tool(() => {
    expect run_command(each("--help", "export --help")).stdout.contains("--holdout FILE")
  })
}

test "exporting what was shown gives the same file" with scenarios {
  with_tool(() => {
    expect run_command("export model csv out").exit_code == 0
    write_file("shown", run_command("show out").stdout)
    expect run_command("export shown csv again").stdout.contains("prediction change: none\n")
    expect read_file_bytes("again") == read_file_bytes("out")
  })
}

test "a saved model is imported, ready for export" with scenarios {
  imported = """
    feature age
    feature balance
    feature unused
    base 0

    tree  # 1
      split age <= 30.500000000000004 missing right  # full 0x403e800000000001
        split balance <= 1.0000000180025095e-35 missing left  # full 0x38aa95a5c0000000
          leaf 0.5  # full 0x3fe0000000000000
          leaf 2  # full 0x4000000000000000
        split balance <= -1.0000000180025095e-35 missing right  # full 0xb8aa95a5c0000000
          leaf -0.25  # full 0xbfd0000000000000
          leaf 0.1  # full 0x3fb999999999999a

    tree  # 2
      split age <= 1.7976931348623157e+308 missing right  # full 0x7fefffffffffffff
        split age <= -3 missing left  # full 0xc008000000000000
          leaf 1  # full 0x3ff0000000000000
          leaf 0.125  # full 0x3fc0000000000000
        leaf -1  # full 0xbff0000000000000

    tree  # 3
      leaf 0.75  # full 0x3fe8000000000000

    """
  with_tool(() => {
    write_file("saved", saved_text)
    expect run_command("import saved") == CommandResult { stdout: imported }
    write_file("model", imported)
    write_file("csv", "age,balance,unused\n30,0,\nNA,,\n31,-1,\n")
    expect run_command("export model csv out").stdout.contains("samples: 3, none changed sides\n")
  })
}

fn saved_tree(decisions: Str, lefts: Str) -> Text {
  """
    feature_names=a b
    Tree=0
    num_leaves=3
    split_feature=0 1
    threshold=1.5 0
    decision_type={decisions}
    left_child={lefts}
    right_child=1 -3
    leaf_value=1 2 3

    """
}

test "a saved model that's refused prints only why" with scenarios {
  with_tool(() => {
    write_file("category", saved_tree("2 1", "-1 -2") + "end of trees\n")
    write_file("circle", saved_tree("2 2", "-1 0") + "end of trees\n")
    write_file("short", saved_tree("2 2", "-1 -2"))
    expect run_command("import category")
      == failure(1, "category: tree 1: 'decision_type' needs 0, 2, 8 or 10 as entry 2")
    expect run_command("import circle")
      == failure(1, "circle: tree 1: left_child and right_child reach split 0 more than once")
    expect run_command("import short") == failure(1, "short: 'end of trees' is absent")
    expect run_command("import x") == failure(2, "\"x\": no such file or folder")
  })
}

fn saved_stump(start: Str, leaves: Str) -> Text {
  """
    {start}
    num_leaves=2
    split_feature=0
    threshold=1.5
    decision_type=2
    left_child=-1
    right_child=-2
    leaf_value={leaves}


    """
}

test "a saved model that has lost a tree is refused, and the line is named" with scenarios {
  (trees, line) = each(
    (saved_stump(" Tree=0", "1 2") + saved_stump("Tree=1", "3 4"), "Tree=0"),
    (saved_stump("", "1 2") + saved_stump("Tree=1", "3 4"), "Tree=0"),
    (saved_stump("Tree=0", "1 2") + saved_stump("Tree=2", "5 6"), "Tree=1"),
  )
  with_tool(() => {
    write_file("saved.txt", "feature_names=x\n\n{trees}end of trees\n")
    expect run_command("import saved.txt")
      == failure(1, "saved.txt: '{line}' has to be the next line that begins with 'Tree='")
  })
}

test "a classifier's classes aren't added together" with scenarios {
  start = "num_class=3\nobjective=multiclass num_class:3\nfeature_names=x\n\n"
  trees = saved_stump("Tree=0", "1 2") + saved_stump("Tree=1", "3 4") + saved_stump("Tree=2", "5 6")
  with_tool(() => {
    write_file("saved.txt", "{start}{trees}end of trees\n")
    expect run_command("import saved.txt")
      == failure(1, "saved.txt: 'num_class' marks a kind of model that can't be represented")
  })
}

test "a bad input is named, and the old output is left alone" with scenarios {
  with_tool(() => {
    write_file("out", old_export)
    write_file("holes", "area,latitude\n1,\n")
    write_file("binary", [0xff])
    write_file("huge", "base 1e308\ntree\nleaf 1e308")
    expect run_command("export csv model out")
      == failure(1, "csv: line 1: expected feature, base, tree, split or leaf")
    expect run_command("export model holes out")
      == failure(1, "holes: line 2: expected a finite number for 'latitude'")
    expect run_command("export model binary out") == failure(1, "binary: the file isn't UTF-8 text")
    expect run_command("export huge csv out")
      == failure(1, "huge: the prediction for sample 1 is too large for a 64-bit float")
    expect run_command("show model")
      == failure(1, "model: this isn't a compact model, or is from another version")
    expect run_command("export model x out") == failure(2, "\"x\": no such file or folder")
    expect read_file_bytes("out") == old_export
  })
}

test "an input is never overwritten" with scenarios {
  with_tool(() => {
    refused = run_command("export model csv {each("model", "./csv")}")
    expect refused.exit_code == 2 and refused.stderr.contains("OUT is one of the inputs")
    expect read_file_bytes("model") == model_text and read_file_bytes("csv") == csv_text
  })
}

fn occupied(out: Str) -> CommandResult {
  failure(2, "{out}: OUT exists and isn't a compact model, so it's left as it is")
}

test "a CSV that's taken for OUT is kept, but an empty file or a damaged export is replaced"
    with scenarios {
  train = "HTR2A,x\n1,2000\n0,2049.75\n1,2100\n"
  with_tool(() => {
    write_file("model.txt", "feature x\ntree\nsplit x <= 2049.5\nleaf 1\nleaf 3\n")
    write_file("data/held.csv", "HTR2A,x\n1,2000\n")
    write_file("data/train.csv", train)
    write_file("empty.htr", "")
    write_file("damaged.htr", "HTR\u{2}cut short")
    expect run_command("export model.txt data/held.csv data/train.csv")
      == occupied("data/train.csv")
    expect read_file_bytes("data/train.csv") == train.bytes

    for (csv, out, samples) in [("train", "empty", 3), ("held", "damaged", 1)] {
      report = """
        splits: 1 half, 0 full precision
        leaves: 2 half, 0 full precision
        samples: {samples}, none changed sides
        prediction change: none
        file: 30 bytes

        """
      expect run_command("export model.txt data/{csv}.csv {out}.htr")
        == CommandResult { stdout: report }
      expect run_command("show {out}.htr").exit_code == 0
    }
  })
}

type Near = u8 where it <= 3

// OUT holds a signature or a near miss, which may be cut short or have any bytes after it.
test "only an empty file or a compact model is replaced" (
  is_misspelled: Bool,
  version: Near,
  rest: List<u8>,
  cut_at: Near?,
) with scenarios {
  whole = concat([if is_misspelled { "hTR" } else { "HTR" }, [version], rest])
  contents = whole[..cut_at.map(size => Int(size)) else whole.size]
  with_tool(() => {
    write_file("out", contents)
    result = run_command("export model csv out")
    if cut_at == 0 or (cut_at is none and not is_misspelled and version is 1 | 2) {
      expect result.exit_code == 0 and run_command("show out").exit_code == 0
    } else {
      expect result == occupied("out") and read_file_bytes("out") == contents
    }
  })
}

test "OUT is refused before the inputs are read" with scenarios {
  with_tool(() => {
    write_file("out", "notes")
    expect run_command("export absent absent out --holdout absent") == occupied("out")
  })
}

test "an OUT that can't be read is refused" with scenarios {
  with_tool(() => {
    write_file("out", old_export)
    main_host().run_function(() => file_details.chmod("out", 0o200))
    expect run_command("export model csv out") == failure(2, "\"out\": access is denied")
    expect read_file_bytes("out") == old_export
  })
}

test "whatever fails, the output is the old file or the new one" with scenarios {
  with_tool(() => {
    write_file("out", old_export)
    check_all_or_nothing("export model csv out")
  })
}

table Concurrent | arguments: Str {
  export         | "export model csv out"
  export_other   | "export other csv out"
  show           | "show out"
}

test "two commands at once act as if one ran after the other" (
  first: Concurrent,
  second: Concurrent,
) with scenarios {
  with_tool(() => {
    write_file("other", "tree\nleaf 1")
    check_concurrent(first.arguments, second.arguments)
  })
}
