// Measures what an export did to rows that had no say in its thresholds.

import parallel
import ./drifting { Drift, Overflow }
import ./exporting
import ./keys { key_of }
import ./models { Model, Tree }
import ./paths
import ./routes { Route }
import ./training { Block, Samples }

// `changed_sides` counts the samples that reach a different leaf in any tree.
pub data Holdout { changed_sides: Size, drift: Drift }

pub fn measure(original: Model, compact: Model, samples: Samples) -> Holdout fails Overflow {
  spec rows = samples.rows()
  require compact.trees.size == original.trees.size
  require samples.width == original.features.size, samples.width == compact.features.size
  proved require original.is_well_formed() and compact.is_well_formed() and samples.is_well_formed()
  claim if succeeds { result.describes(original, compact, rows) }

  // Rows that change sides aren't a failure.
  claim succeeds
    == every change in exporting.changes(compact, original, rows) { change.is_finite() }

  comparison = Comparison(original, compact)
  by_block = parallel.map(samples.blocks, block => comparison.outcomes(block, samples.width))
  var outcomes = List<Outcome>()
  for index, of_block in by_block {
    invariant are_outcomes(
      outcomes,
      original,
      compact,
      training.rows_of(samples.blocks[..index], samples.width),
    )

    outcomes.extend(of_block)
  }

  before = outcomes.map(outcome => outcome.before)
  after = outcomes.map(outcome => outcome.after)
  prove identical(drifting.changes(before, after), exporting.changes(compact, original, rows))
  Holdout {
    changed_sides: outcomes.count(outcome => outcome.has_changed_sides),
    drift: drifting.measure(before, after),
  }
}

pub spec fn Holdout.describes(self, original: Model, compact: Model, rows: [[F64]]) -> Bool {
  @changed_sides == rows.count(row => changes_sides(original.trees, compact.trees, row))
    and @drift.describes(exporting.changes(compact, original, rows))
}

// Whether the row reaches a different leaf in any tree, whatever the leaves' values are.
spec fn changes_sides(original: [Tree], compact: [Tree], row: [F64]) -> Bool {
  any index in 0..min(original.size, compact.size) {
    paths.leaf(original[index].nodes, row) != paths.leaf(compact[index].nodes, row)
  }
}

// One sample's prediction in each model, and whether it reached a different leaf in any tree.
type Outcome { before: F64, after: F64, has_changed_sides: Bool }

spec fn are_outcomes(outcomes: [Outcome], original: Model, compact: Model, rows: [[F64]]) -> Bool {
  outcomes.size == rows.size and every i, row in rows {
    outcomes[i].follows(row, original, compact, original.trees.size)
  }
}

// Whether it's the row's outcome in the first `count` trees.
spec fn Outcome.follows(self, row: [F64], original: Model, compact: Model, count: Int) -> Bool {
  0 <= count <= min(original.trees.size, compact.trees.size)
    and identical(@before, paths.prediction(original.base.value(), original.trees[..count], row))
    and identical(@after, paths.prediction(compact.base.value(), compact.trees[..count], row))
    and @has_changed_sides == changes_sides(original.trees[..count], compact.trees[..count], row)
}

type Comparison {
  start: Outcome,
  routes: List<(Route, Route)>,
  original: ProofOnly<Model>,
  compact: ProofOnly<Model>,
}
  claim @original.is_well_formed() and @compact.is_well_formed()
  claim @routes.size == @original.trees.size and @routes.size == @compact.trees.size
  claim every index, pair in @routes {
    pair.0.nodes == @original.trees[index].nodes and pair.1.nodes == @compact.trees[index].nodes
  }
  claim identical(@start, Outcome {
    before: @original.base.value(),
    after: @compact.base.value(),
    has_changed_sides: false,
  })

fn Comparison.new(original: Model, compact: Model) -> Comparison {
  proved require original.is_well_formed() and compact.is_well_formed()
  proved require compact.trees.size == original.trees.size
  claim result.original == original and result.compact == compact

  Comparison {
    start: Outcome {
      before: original.base.value(),
      after: compact.base.value(),
      has_changed_sides: false,
    },
    routes: List.filled_by(
      original.trees.size,
      index => (Route(original.trees[index]), Route(compact.trees[index])),
    ),
    original: proof_only(original),
    compact: proof_only(compact),
  }
}

fn Comparison.outcomes(self, block: Block, width: Size) -> List<Outcome> {
  spec rows = block.rows(width)
  proved require block.is_well_formed(width)
  proved require width == @original.features.size and width == @compact.features.size
  claim are_outcomes(result, @original, @compact, rows)

  keys = block.values.map(key_of)
  prove every i, row in rows {
    row.size == width and routes.are_keys_of(row, keys, i * width)
  }

  var outcomes = List.filled(block.count, @start)
  for tree, (original, compact) in @routes {
    invariant every i, row in rows { outcomes[i].follows(row, @original, @compact, tree) }

    for sample, edit outcome in outcomes {
      invariant every i in 0..sample { outcomes[i].follows(rows[i], @original, @compact, tree + 1) }
      invariant every i in sample..rows.size {
        outcomes[i].follows(rows[i], @original, @compact, tree)
      }

      before = original.leaf(keys, sample * width, proof_only(rows[sample]))
      after = compact.leaf(keys, sample * width, proof_only(rows[sample]))
      outcome.before += original.numbers[before]
      outcome.after += compact.numbers[after]
      if before != after { outcome.has_changed_sides = true }
    }
  }

  outcomes
}
