// These tests run the real main on a simulated machine. This file has those of `export` and `show`,
// and the helpers that it shares with main_holdout.tests, main_import.tests and main_output.tests.
import server/scenarios { CommandResult, read_file_bytes, run_command, write_file }

pub const model_text: [u8] = embed "../example/model.txt"
pub const csv_text: [u8] = embed "../example/train.csv"
pub const old_export: [u8] = "HTR\u{1}old"

pub fn with_tool(scene: fn()) {
  scenarios.run(main, autostart: false, files: [("model", model_text), ("csv", csv_text)], scene)
}

pub fn failure(exit_code: Int, message: Str) -> CommandResult {
  CommandResult { exit_code, stderr: "halftree: {message}\n" }
}

// The nearest half float to the first threshold is 2048, which would send the second sample right.
test "the example is exported and shown" with scenarios {
  report = """
    tree 1, node 3: split latitude <= 37.775 keeps full precision: no half float is at least 37.77 and below 37.78
    splits: 2 half, 1 full precision
    leaves: 5 half, 0 full precision
    samples: 4, none changed sides
    prediction change: largest 0.00007080078125021316 (sample 2), mean 0.000046386718750124345
    file: 64 bytes

    """
  shown = """
    feature area
    feature latitude
    base 12.5

    tree  # 1
      split area <= 2050  # half 0x6801
        leaf -0.31005859375  # half 0xb4f6
        split latitude <= 37.775  # full 0x4042e33333333333
          leaf 0.1199951171875  # half 0x2fae
          leaf 0.47998046875  # half 0x37ae

    tree  # 2
      split latitude <= 37.59375  # half 0x50b3
        leaf -0.07000732421875  # half 0xac7b
        leaf 0.04998779296875  # half 0x2a66

    """
  with_tool(() => {
    expect run_command("export model csv out") == CommandResult { stdout: report }
    expect run_command("show out") == CommandResult { stdout: shown }
  })
}

test "a model with sides is exported from samples with missing values, and shown" with scenarios {
  model = """
    feature age
    feature income
    base 1
    tree
      split age <= 30.5 missing right
        leaf -0.25
        split income <= 2049.5 missing left  # a comment
          leaf 0.5
          leaf 0.1
    tree
      split income <= 3000.5 missing right
        split age <= 40.01 missing left
          leaf 0.125
          leaf 0.25
        split income <= 5000 missing left
          leaf 2
          leaf 3

    """
  report = """
    tree 2, node 1: split income <= 3000.5 missing right keeps full precision: no half float is at least 3000.25 and below 3001
    splits: 4 half, 1 full precision
    leaves: 7 half, 0 full precision
    samples: 5, none changed sides
    prediction change: largest 0.000024414062500088818 (sample 2), mean 0.000009765625000035526
    file: 75 bytes

    """
  shown = """
    feature age
    feature income
    base 1

    tree  # 1
      split age <= 30.5 missing right  # half 0x4fa0
        leaf -0.25  # half 0xb400
        split income <= 2048 missing left  # half 0x6800
          leaf 0.5  # half 0x3800
          leaf 0.0999755859375  # half 0x2e66

    tree  # 2
      split income <= 3000.5 missing right  # full 0x40a7710000000000
        split age <= 40 missing left  # half 0x5100
          leaf 0.125  # half 0x3000
          leaf 0.25  # half 0x3400
        split income <= 5000 missing left  # half 0x6ce2
          leaf 2  # half 0x4000
          leaf 3  # half 0x4200

    """
  with_tool(() => {
    write_file("model", model)
    write_file("csv", "age,income\n25,3001\n,2050\n40,2000\nnan, NA \n41,3000.25\n")
    expect run_command("export model csv out") == CommandResult { stdout: report }
    expect run_command("show out") == CommandResult { stdout: shown }
  })
}

test "a missing value is a sample, but an empty line isn't" with scenarios {
  report = """
    splits: 1 half, 0 full precision
    leaves: 2 half, 0 full precision
    samples: 3, none changed sides
    prediction change: largest 0.0000488281250000111 (sample 2), mean 0.00003255208333334073
    file: 31 bytes

    """
  with_tool(() => {
    write_file("model", "feature x\ntree\nsplit x <= 0.1 missing right\nleaf 1\nleaf 0.3\n")
    write_file("csv", "x\n0\n\n\"\"\nNaN\n")
    expect run_command("export model csv out") == CommandResult { stdout: report }
  })
}

// No split tests `age`, and the missing income wouldn't reach the split that has no side.
test "a missing value is refused if any split on its feature names no side" with scenarios {
  model = """
    feature age
    feature income
    tree
    split income <= 1 missing left
    leaf 1
    split income <= 2
    leaf 2
    leaf 3

    """
  with_tool(() => {
    write_file("model", model)
    write_file("csv", "age,income\n,1\n30,\n")
    expect run_command("export model csv out")
      == failure(1, "csv: line 3: expected a finite number for 'income'")
  })
}

test "exporting what was shown gives the same file" with scenarios {
  with_tool(() => {
    expect run_command("export model csv out").exit_code == 0
    write_file("shown", run_command("show out").stdout)
    expect run_command("export shown csv again").stdout.contains("prediction change: none\n")
    expect read_file_bytes("again") == read_file_bytes("out")
  })
}

test "a bad input is named, and the old output is left alone" with scenarios {
  with_tool(() => {
    write_file("out", old_export)
    write_file("holes", "area,latitude\n1,\n")
    write_file("binary", [0xff])
    write_file("huge", "base 1e308\ntree\nleaf 1e308")
    expect run_command("export csv model out")
      == failure(1, "csv: line 1: expected feature, base, tree, split or leaf")
    expect run_command("export model holes out")
      == failure(1, "holes: line 2: expected a finite number for 'latitude'")
    expect run_command("export model binary out") == failure(1, "binary: the file isn't UTF-8 text")
    expect run_command("export huge csv out")
      == failure(1, "huge: the prediction for sample 1 is too large for a 64-bit float")
    expect run_command("show model")
      == failure(1, "model: this isn't a compact model, or is from another version")
    expect run_command("export model x out") == failure(2, "\"x\": no such file or folder")
    expect read_file_bytes("out") == old_export
  })
}

test "a compact file that's cut short is told from one of a later version" with scenarios {
  with_tool(() => {
    write_file("cut", "HTR\u{2}cut")
    write_file("later", "HTR\u{3}a later version")
    expect run_command("show cut") == failure(1, "cut: the file is damaged: its checksum is wrong")
    expect run_command("show later")
      == failure(1, "later: this isn't a compact model, or is from another version")
  })
}
