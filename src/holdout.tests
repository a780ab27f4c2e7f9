import ./generated { BlockSize, Crowded, Sketch }
import ./exporting
import ./plain
import ./text_format
import ./training

fn measure_texts(original_text: Str, compact_text: Str, csv_text: Str) -> Holdout {
  original = text_format.parse(original_text)
  samples = training.parse(csv_text, original.features, original.may_be_missing())
  measure(original, text_format.parse(compact_text), samples)
}

// A tree of one split.
fn stump(threshold: F64, left: F64, right: F64) -> Text {
  "tree\nsplit a <= {threshold}\nleaf {left}\nleaf {right}\n"
}

test "a row counts once, however many trees it changes sides in" {
  original = "feature a\n" + stump(1.0, 0.0, 1.0) + stump(1.0, 0.0, 2.0)
  compact = "feature a\n" + stump(2.0, 0.0, 1.0) + stump(3.0, 0.0, 2.0)
  expect measure_texts(original, compact, "a\n1\n3\n2\n4") == Holdout {
    changed_sides: 2,
    drift: Drift { samples: 4, largest: 3.0, worst_sample: 2, mean: 1.25 },
  }
}

test "a row changes sides even if its prediction stays, by equal leaves or by changes that cancel" {
  (left, right) = each((5.0, 5.0), (1.0, 2.0))
  original = "feature a\n" + stump(1.0, left, right) + stump(1.0, right, left)
  compact = "feature a\n" + stump(2.0, left, right) + stump(2.0, right, left)
  held_out = measure_texts(original, compact, "a\n1.5")
  expect held_out.changed_sides == 1 and held_out.drift.largest == 0.0
}

test "a split that a row doesn't reach can't change its side" {
  original = "feature a\ntree\nsplit a <= 0\nsplit a <= 1\nleaf 1\nleaf 2\nleaf 3"
  expect measure_texts(original, original.replace("<= 1", "<= 2"), "a\n1.5").changed_sides == 0
}

test "a model with no features has only its leaves' change" {
  expect measure_texts("tree\nleaf 2", "tree\nleaf 2.5", "unused\n1\n2") == Holdout {
    changed_sides: 0,
    drift: Drift { samples: 2, largest: 0.5, worst_sample: 0, mean: 0.5 },
  }
}

// Returns how many of the held-out rows changed sides.
fn expect_plain_answers(
  original: Model,
  trained_on: [[F64; 3]],
  rows: [[F64; 3]],
  block_size: Size,
) -> Int {
  compact = exporting.export(original, generated.samples(trained_on, 5)).model
  held_out = measure(original, compact, generated.samples(rows, block_size))
  expect held_out.changed_sides
    == rows.count(row => plain.leaves(compact, row) != plain.leaves(original, row))
  expect held_out.drift == plain.drift(original, compact, rows)
  held_out.changed_sides
}

test "matches the plain version" (
  sketches: List<Sketch<Crowded>>,
  trained_on: [Crowded?; 3],
  others: List<[Crowded?; 3]>,
  block_size: BlockSize,
) {
  original = generated.model(sketches, Crowded.number)
  rows = generated.rows(others + [trained_on])
  _ = expect_plain_answers(original, generated.rows([trained_on]), rows, block_size)
}

// Few generated rows change sides. Here the half floats are 2 apart, so many do.
test "matches the plain version on many rows that change sides" {
  (original, rows) = generated.random_case(seed: each(1, 2, 3), low: 2048.0, spread: 20.0)
  expect 50 < expect_plain_answers(original, rows[..3], rows, 19) < 650
}
