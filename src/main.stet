// The command line and the files.

import cli
import io
import system
import ./binary_format
import ./drifting
import ./exporting
import ./holdout { Holdout }
import ./importing
import ./models { Model }
import ./output
import ./report
import ./saved_format
import ./text_format
import ./training { Samples }

// Exports gradient-boosted trees with half floats, keeping each training sample on its side of
// every split. To see what an export does to other rows, name them with --holdout FILE.
data Options { command: Command }

type Command =
  // write a compact model, and a report
  | export(model: cli.File, csv: cli.File, out: cli.File, ExportOptions)
  | show(file: cli.File)     // print a compact model as text
  | import(saved: cli.File)  // print a trainer's saved model as text

data ExportOptions {
  holdout: cli.File?,  // also report what the export does to the rows of this CSV
}

Options is cli.Cli { command as "COMMAND" }
ExportOptions is cli.Cli { holdout as "--holdout FILE" }

// An input that was read, but can't be used.
data Refusal { path: Path, reason: Text }

// The only write is `export`'s, which replaces a file all at once.
claim never uses files except [files.read, io.save]
claim never uses io.save except [export]

fn main() -> u8 {
  options = cli.read<Options>("halftree", reject_repeats: true) catch e { return cli.report(e) }
  run(options.command) catch failure {
    return match failure {
      Refusal(e) => io.report(1, "halftree: {e.path}: {system.unquoted_line(e.reason)}")
      output.Error(e) => e.report()
      io.Error(e) => io.report(2, "halftree: {e}")
    }
  }

  0
}

fn run(command: Command) {
  // Each operand keeps its role.
  claim before export(model_path, csv_path, out_path, holdout_path) {
    command is :export(model, csv, out, options)
      and model_path == model.path()
      and csv_path == csv.path()
      and out_path == out.path()
      and holdout_path == options.holdout?.path()
  }

  match command {
    :export(model, csv, out, options) =>
      export(model.path(), csv.path(), out.path(), options.holdout?.path())
    :show(file) => show(file.path())
    :import(saved) => import_saved(saved.path())
  }
}

fn export(model_path: Path, csv_path: Path, out: Path, holdout_path: Path?) {
  // Nothing is saved but to OUT, once it's known to be none of the inputs.
  claim before io.save(path, _, _) {
    path == out
      and output.is_apart_from(out, model_path)
      and output.is_apart_from(out, csv_path)
      and if holdout_path is some(input) { output.is_apart_from(out, input) }
  }

  claim before io.save(path, _, _) { output.is_replaceable(path) }
  claim before io.save(path, _, _) { output.is_apart_from_report(path) }

  // What's saved is the export of the model and the training samples that were read. So held-out
  // rows have no part in it.
  claim before io.save(_, bytes, is_durable) {
    is_durable and any exporting.export(model, samples) returned exported {
      bytes == exported.file
        and (any read_model(path) returned model_read {
          path == model_path and model_read == model
        })
        and any read_samples(path, for_model) returned samples_read {
          path == csv_path and for_model == model and identical(samples_read, samples)
        }
    }
  }

  // Nothing is saved if the held-out file is refused, or can't be read.
  claim before io.save(_, _, _) { holdout_path is none or measure_held_out returned _ }

  // A success has saved the file, and printed that export's report.
  claim exporting.export.calls.size <= 1
  claim if succeeds {
    io.save returned _ and any report.text(reported, _) returned text {
      io.printed() == text
        and any exporting.export(_, _) returned exported { identical(exported, reported) }
    }
  }

  // The report has held-out figures only if they're asked for. They compare the model that was
  // exported with the one that its file holds.
  claim before report.text(reported, held_out) {
    (held_out is none) == (holdout_path is none)
      and if held_out is some(figures) {
        any measure_held_out(path, original, compact) returned measured {
          identical(measured, figures)
            and holdout_path == path
            and exporting.export(original, _) called
            and binary_format.decode(reported.file) == compact
        }
      }
  }

  var inputs: List<Path> = [model_path, csv_path]
  if holdout_path is some(path) { inputs.push(path) }
  output.check(out, inputs, report: output.standard_output())

  model = read_model(model_path)
  exported = exporting.export(model, read_samples(csv_path, model)) catch drifting.Overflow(e) {
    fail Refusal { path: model_path, reason: "{e}" }
  }

  held_out = holdout_path.map(path => measure_held_out(path, model, exported.model))

  // An export can take long, and what's at OUT may have changed meanwhile.
  output.check(out)
  io.save(out, exported.file)
  io.write_stdout(report.text(exported, held_out))
}

fn measure_held_out(path: Path, original: Model, compact: Model) -> Holdout {
  proved require original.is_well_formed() and compact.is_well_formed()

  // The figures are those of all the file's rows.
  claim if succeeds {
    any read_samples(source, for_model) returned samples {
      source == path
        and for_model == original
        and result.describes(original, compact, samples.rows())
    }
  }

  holdout.measure(original, compact, read_samples(path, original)) catch drifting.Overflow(e) {
    number = "the prediction for sample {e.sample + 1}, or its change,"
    fail Refusal { path, reason: "{number} is too large for a 64-bit float" }
  }
}

fn show(path: Path) {
  file = io.read(path)
  model = binary_format.decode(file) catch e { fail Refusal { path, reason: "{e}" } }
  io.write_stdout(text_format.print(model))
}

fn import_saved(path: Path) {
  // A success prints the conversion of all that the parser made of the whole file.
  claim if succeeds {
    any io.read(source, _) returned bytes {
      source == path and any saved_format.parse(contents) returned saved {
        contents == bytes and any importing.convert(original) returned model {
          identical(original, saved) and any text_format.print(shown) returned text {
            shown == model and io.printed() == text
          }
        }
      }
    }
  }

  file = io.read(path)
  saved = saved_format.parse(file) catch e { fail Refusal { path, reason: "{e}" } }
  model = importing.convert(saved) catch e { fail Refusal { path, reason: "{e}" } }
  io.write_stdout(text_format.print(model))
}

fn read_model(path: Path) -> Model {
  claim if succeeds { result.is_well_formed() }

  // It's all that the parser made of the whole file.
  claim if succeeds {
    any text_format.parse(contents) returned model {
      result == model and read_text(path) returned contents
    }
  }

  text = read_text(path)
  text_format.parse(text) catch e { fail Refusal { path, reason: "{e}" } }
}

fn read_samples(path: Path, model: Model) -> Samples {
  proved require model.is_well_formed()
  claim if succeeds { result.is_well_formed() }

  // No split is left to guess a missing value's side.
  claim if succeeds {
    every sample in result.rows() {
      every feature, value in sample {
        if value.is_nan() {
          every tree in model.trees { models.names_sides(tree.nodes, feature) }
        }
      }
    }
  }

  // They're all that the parser made of the whole file.
  claim if succeeds {
    any training.parse(contents, names, allowed, _) returned samples {
      identical(result, samples)
        and names == model.features
        and allowed == model.may_be_missing()
        and read_text(path) returned contents
    }
  }

  text = read_text(path)
  training.parse(text, model.features, model.may_be_missing()) catch e {
    fail Refusal { path, reason: "{e}" }
  }
}

fn read_text(path: Path) -> Text {
  claim if succeeds {
    any io.read(source, _) returned bytes { source == path and result.bytes == bytes }
  }

  io.read(path).into_text() else fail Refusal { path, reason: "the file isn't UTF-8 text" }
}
