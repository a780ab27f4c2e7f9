// The command's tests of what OUT may be, and of how it's replaced.
import file_details
import server/scenarios { CommandResult, check_all_or_nothing, check_concurrent, run_command }
import server/scenarios { main_host, read_file_bytes, write_file }
import ./main { csv_text, failure, model_text, old_export, with_tool }

test "an input is never overwritten" with scenarios {
  out_and_option = each("model", "./csv", "held --holdout held", "./held --holdout held")
  with_tool(() => {
    write_file("held", csv_text)
    expect run_command("export model csv {out_and_option}")
      == failure(2, "OUT is one of the inputs (see --help)")
    expect read_file_bytes("model") == model_text
    expect read_file_bytes("csv") == csv_text and read_file_bytes("held") == csv_text
  })
}

fn occupied(out: Str) -> CommandResult {
  failure(2, "{out}: OUT exists and isn't a compact model, so it's left as it is")
}

test "a CSV that's taken for OUT is kept, but an empty file or a damaged export is replaced"
    with scenarios {
  train = "HTR2A,x\n1,2000\n0,2049.75\n1,2100\n"
  with_tool(() => {
    write_file("model.txt", "feature x\ntree\nsplit x <= 2049.5\nleaf 1\nleaf 3\n")
    write_file("data/held.csv", "HTR2A,x\n1,2000\n")
    write_file("data/train.csv", train)
    write_file("empty.htr", "")
    write_file("damaged.htr", "HTR\u{2}cut short")
    expect run_command("export model.txt data/held.csv data/train.csv")
      == occupied("data/train.csv")
    expect read_file_bytes("data/train.csv") == train.bytes

    for (csv, out, samples) in [("train", "empty", 3), ("held", "damaged", 1)] {
      report = """
        splits: 1 half, 0 full precision
        leaves: 2 half, 0 full precision
        samples: {samples}, none changed sides
        prediction change: none
        file: 30 bytes

        """
      expect run_command("export model.txt data/{csv}.csv {out}.htr")
        == CommandResult { stdout: report }
      expect run_command("show {out}.htr").exit_code == 0
    }
  })
}

type Near = u8 where it <= 3

// OUT holds a signature or a near miss, which may be cut short or have any bytes after it.
test "only an empty file or a compact model is replaced" (
  is_misspelled: Bool,
  version: Near,
  rest: List<u8>,
  cut_at: Near?,
) with scenarios {
  whole = concat([if is_misspelled { "hTR" } else { "HTR" }, [version], rest])
  contents = whole[..cut_at.map(size => Int(size)) else whole.size]
  with_tool(() => {
    write_file("out", contents)
    result = run_command("export model csv out")
    if cut_at == 0 or (cut_at is none and not is_misspelled and version is 1 | 2) {
      expect result.exit_code == 0 and run_command("show out").exit_code == 0
    } else {
      expect result == occupied("out") and read_file_bytes("out") == contents
    }
  })
}

test "OUT is refused before the inputs are read" with scenarios {
  with_tool(() => {
    write_file("out", "notes")
    expect run_command("export absent absent out --holdout absent") == occupied("out")
  })
}

test "an OUT that's a folder is refused" with scenarios {
  with_tool(() => {
    write_file("out/notes", "notes")
    expect run_command("export model csv out") == failure(2, "\"out\": it's a folder")
  })
}

test "an OUT that can't be read is refused" with scenarios {
  with_tool(() => {
    write_file("out", old_export)
    main_host().run_function(() => file_details.chmod("out", 0o200))
    expect run_command("export model csv out") == failure(2, "\"out\": access is denied")
    expect read_file_bytes("out") == old_export
  })
}

test "whatever fails, the output is the old file or the new one" with scenarios {
  with_tool(() => {
    write_file("out", old_export)
    check_all_or_nothing("export model csv out")
  })
}

table Concurrent | arguments: Str {
  export         | "export model csv out"
  export_other   | "export other csv out"
  show           | "show out"
}

test "two commands at once act as if one ran after the other" (
  first: Concurrent,
  second: Concurrent,
) with scenarios {
  with_tool(() => {
    write_file("other", "tree\nleaf 1")
    check_concurrent(first.arguments, second.arguments)
  })
}
