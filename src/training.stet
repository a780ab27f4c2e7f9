// Reads the training samples from CSV, on all cores.

import csv
import parallel
import csv/split

// Consecutive samples. Each has a value for every feature, in the model's order.
pub data Block { count: Size = 0, values: List<F64> = [] }

pub data Samples { width: Size, blocks: List<Block> }

// Each sample in order, as the list of its values.
pub spec fn Samples.rows(self) -> [[F64]] { rows_of(@blocks, @width) }

pub spec fn rows_of(blocks: [Block], width: Size) -> [[F64]] {
  blocks.flat_map(block => block.rows(width))
}

pub spec fn Block.rows(self, width: Size) -> [[F64]] {
  range_list(0, @count)
    .map(row => range_list(0, width).map(feature => @values.get(row * width + feature) else 0.0))
}

// A NaN stands for a missing value.
pub spec fn is_value(value: F64) -> Bool { value.is_finite() or value.is_nan() }

pub spec fn is_sample(sample: [F64]) -> Bool {
  every value in sample { is_value(value) }
}

pub spec fn Block.is_well_formed(self, width: Size) -> Bool {
  @values.size == @count * width and every value in @values { is_value(value) }
}

pub spec fn Samples.is_well_formed(self) -> Bool {
  every block in @blocks { block.is_well_formed(@width) }
}

// Each missing value is that of a feature that may be missing.
pub spec fn lacks_only(sample: [F64], may_be_missing: [Bool]) -> Bool {
  every feature, value in sample {
    if value.is_nan() { may_be_missing.get(feature) == true }
  }
}

spec fn Block.lacks_only(self, may_be_missing: [Bool]) -> Bool {
  every at, value in @values {
    if value.is_nan() {
      may_be_missing.size > 0 and may_be_missing[at % may_be_missing.size]
    }
  }
}

pub type Problem =
  | syntax(csv.ErrorKind)
  | absent_column(Text)
  | repeated_column(Text)
  | wrong_cell_count(found: Size, expected: Size)
  | bad_number(column: Text)
  | no_samples

pub data Error { line: Int, problem: Problem }

Error is Shown {
  fn text(self) -> Text {
    message = match @problem {
      :syntax(kind) => "{kind.message()}"
      :absent_column(name) => "no column is named '{name}'"
      :repeated_column(name) => "more than one column is named '{name}'"
      :wrong_cell_count(found, expected) =>
        "expected {expected.with_noun("cell", "cells")}, but found {found}"
      :bad_number(column) => "expected a finite number for '{column}'"
      :no_samples => "there are no samples"
    }

    "line {@line}: {message}"
  }
}

// The default size lets a block stay in a core's cache while every tree reads it.
pub fn parse(
  text: Str,
  features: [Text],
  may_be_missing: [Bool],
  block_bytes: Size = 256 * 1024,
) -> Samples fails Error {
  require may_be_missing.size == features.size, block_bytes > 0
  claim if succeeds { result.width == features.size and result.is_well_formed() }
  claim if succeeds {
    every sample in result.rows() { lacks_only(sample, may_be_missing) }
  }

  // The first block starts right at the header, so no other block can be the one that has it.
  start = header_start(text)
  layout = read_header(text[start..], features) catch e { fail e.after(text[..start]) }
  var bounds: List<Int> = [start]
  for offset in split.split_offsets(text.bytes[start..], block_bytes) {
    bounds.push(start + offset)
  }

  bounds.push(text.size)

  blocks = layout.read_blocks(text, bounds, may_be_missing)
  if blocks.all(block => block.count == 0) { fail Error { line: 1, problem: :no_samples } }
  prove every block in blocks {
    every sample in block.rows(features.size) { lacks_only(sample, may_be_missing) }
  } by {
    rows_lack_only(block, may_be_missing)
  }

  Samples { width: features.size, blocks }
}

proof fn rows_lack_only(block: Block, may_be_missing: [Bool]) {
  spec width = may_be_missing.size

  require block.lacks_only(may_be_missing)

  claim every sample in block.rows(width) { lacks_only(sample, may_be_missing) }
}

// An error whose line counts from the block's start. Many blocks may fail, so the lines before a
// block are counted only for the one that's reported.
type BadBlock { from: Int, error: Error }

const byte_order_mark = "\u{feff}"
const line_ends = ascii_set("\r\n")

// Skips all that a reader would skip before the header.
fn header_start(text: Str) -> Int {
  var at = text.skip(0, line_ends)
  while text[at..].starts_with(byte_order_mark) {
    at = text.skip(at + byte_order_mark.size, line_ends)
  }

  at
}

// Turns a line within a part of the text into a line of the whole.
fn Error.after(self, skipped: Str) -> Error { Error { ..self, line: @line + skipped.count("\n") } }

// The header's names, and the column in which each feature is found.
type Layout { names: List<Text>, feature_columns: List<Size> }

fn read_header(text: Str, features: [Text]) -> Layout fails Error {
  claim if succeeds { result.feature_columns.size == features.size }

  var reader = csv.reader(text, ',')
  if not next_row(edit reader) { fail Error { line: 1, problem: :no_samples } }
  names = reader.row.map(name => copy name.trim())
  var columns_by_name = Map<Text, List<Size>>()
  for column, name in names { columns_by_name.get_or_insert(name, []).push(column) }

  var feature_columns = List<Size>()
  for name in features {
    columns = columns_by_name.get(name) else fail Error { line: 1, problem: :absent_column(name) }
    [column] = columns else fail Error { line: 1, problem: :repeated_column(name) }
    feature_columns.push(column)
  }

  Layout { names, feature_columns }
}

fn Layout.read_blocks(self, text: Str, bounds: [Int], may_be_missing: [Bool]) -> List<Block>
    fails Error {
  require bounds.size > 0, may_be_missing.size == @feature_columns.size
  claim if succeeds {
    every block in result {
      block.is_well_formed(@feature_columns.size) and block.lacks_only(may_be_missing)
    }
  }

  parallel.filled_by(bounds.size - 1, index => {
    // A reader drops a byte-order mark at the start of its text, so each later block begins with
    // the line end before it, which reads as a blank line.
    from = if index == 0 { bounds[0] } else { bounds[index] - 1 }
    rows = text[from..bounds[index + 1]]
    @read_block(rows, may_be_missing, has_header: index == 0) catch error {
      fail BadBlock { from, error }
    }
  }) catch first {
    fail first.error.after(text[..first.from])
  }
}

fn Layout.read_block(self, text: Str, may_be_missing: [Bool], has_header: Bool) -> Block
    fails Error {
  require may_be_missing.size == @feature_columns.size
  claim if succeeds { result.is_well_formed(@feature_columns.size) }
  claim if succeeds { result.lacks_only(may_be_missing) }

  var reader = csv.reader(text, ','), block = Block {}
  if has_header { _ = next_row(edit reader) }
  while next_row(edit reader) {
    if reader.row.size != @names.size {
      fail Error { line: reader.line, problem: :wrong_cell_count(reader.row.size, @names.size) }
    }

    for feature, column in @feature_columns {
      invariant block.values.size == block.count * @feature_columns.size + feature
      invariant every value in block.values { is_value(value) }
      invariant block.lacks_only(may_be_missing)

      value = read_cell(reader.row[column].trim(), may_be_missing[feature])
        else fail Error { line: reader.line, problem: :bad_number(@names[column]) }

      block.values.push(value)
    }

    block.count += 1
  }

  block
}

fn read_cell(cell: Str, may_be_missing: Bool) -> F64? {
  if cell.to_float() is some(number) { return number }
  if may_be_missing and is_missing(cell) { F64.nan() } else { none }
}

fn is_missing(cell: Str) -> Bool {
  cell.is_empty() or cell.equals_no_case_ascii("NA") or cell.equals_no_case_ascii("NaN")
}

fn next_row(edit reader: csv.Reader) -> Bool fails Error {
  reader.next() catch e { fail Error { line: e.line, problem: :syntax(e.kind) } }
}
