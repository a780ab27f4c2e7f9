// What an export's OUT may be: a new file, an empty one, an earlier export or /dev/null.

import cli
import io
import ./binary_format

pub type Problem = an_input | the_report | a_folder | not_a_file | other_data

pub data Error { path: Path, problem: Problem }

// Tells the user, and returns the exit code.
pub fn Error.report(self) -> u8 {
  match @problem {
    :an_input => cli.report(cli.invalid("halftree", "OUT is one of the inputs"))
    :the_report =>
      cli.report(cli.invalid("halftree", "OUT is standard output, where the report goes"))
    :a_folder => io.report(2, "halftree: {io.error(@path, :is_folder)}")
    :not_a_file => io.report(2, "halftree: {io.error(@path, :not_file)}")
    :other_data =>
      io.report(2, "halftree: {@path}: OUT exists and isn't a compact model, so it's left as it is")
  }
}

pub fn standard_output() -> Path { "/dev/stdout" }
fn nowhere() -> Path { "/dev/null" }

// Refuses an OUT that's one of `inputs`, is where the `report` goes, or holds anything that would
// be lost. It fails with an `io.Error` only if a file can't be looked at.
pub fn check(out: Path, inputs: [Path] = [], report: Path? = none) {
  claim if succeeds {
    every input in inputs { io.is_same_file(out, input) returned false }
  }

  for input in inputs {
    if io.is_same_file(out, input) { fail Error { path: out, problem: :an_input } }
  }

  if io.is_same_file(out, nowhere()) { return }
  if report is some(path) and io.is_same_file(out, path) {
    fail Error { path: out, problem: :the_report }
  }

  // Only a plain file is read, since a pipe or a terminal would wait.
  stat = io.stat(out) else return
  if stat.kind is :folder { fail Error { path: out, problem: :a_folder } }
  if stat.kind is not :file { fail Error { path: out, problem: :not_a_file } }

  var start = [u8(0); binary_format.header_size]
  size = io.open(out).read_at(0, edit start)
  if size > 0 and binary_format.version_in(start[..size]) is none {
    fail Error { path: out, problem: :other_data }
  }
}

// ## The same rules, for the claims before the save

// OUT was found not to be this input.
pub spec fn is_apart_from(out: Path, input: Path) -> Bool {
  io.is_same_file(out, input) returned false
}

// The model and the report don't go to one place, unless both are thrown away.
pub spec fn is_apart_from_report(out: Path) -> Bool {
  io.is_same_file(out, standard_output()) returned false
    or io.is_same_file(out, nowhere()) returned true
}

// Nothing is overwritten but an empty file or a compact model.
pub spec fn is_replaceable(out: Path) -> Bool {
  last io.stat(out) returned none
    or io.is_same_file(out, nowhere()) returned true
    or every contents: List<u8> {
      if io.holds(out.display(), contents) {
        contents.is_empty() or contents.starts_with("HTR\u{1}") or contents.starts_with("HTR\u{2}")
      }
    }
}
