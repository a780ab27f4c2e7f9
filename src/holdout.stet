// Measures what an export did to rows that had no say in its thresholds.

import parallel
import ./drifting { Drift, Overflow }
import ./keys { key_of }
import ./models { Model }
import ./routes { Route }
import ./training { Block, Samples }

// `changed_sides` counts the samples that reach a different leaf in any tree.
pub data Holdout { changed_sides: Size, drift: Drift }

pub fn measure(original: Model, saved: Model, samples: Samples) -> Holdout fails Overflow {
  require saved.trees.size == original.trees.size
  require samples.width == original.features.size, samples.width == saved.features.size
  proved require original.is_well_formed() and saved.is_well_formed() and samples.is_well_formed()

  comparison = Comparison(original, saved)
  outcomes = parallel
    .map(samples.blocks, block => comparison.outcomes(block, samples.width))
    .flat_map(of_block => of_block)
  Holdout {
    changed_sides: outcomes.count(outcome => outcome.has_changed_sides),
    drift: drifting.measure(
      outcomes.map(outcome => outcome.before),
      outcomes.map(outcome => outcome.after),
    ),
  }
}

// One sample's prediction in each model, and whether it reached a different leaf in any tree.
type Outcome { before: F64, after: F64, has_changed_sides: Bool }

type Comparison { start: Outcome, routes: List<(Route, Route)> }

fn Comparison.new(original: Model, saved: Model) -> Comparison {
  Comparison {
    start: Outcome {
      before: original.base.value(),
      after: saved.base.value(),
      has_changed_sides: false,
    },
    routes: List.filled_by(
      original.trees.size,
      index => (Route(original.trees[index]), Route(saved.trees[index])),
    ),
  }
}

fn Comparison.outcomes(self, block: Block, width: Size) -> List<Outcome> {
  keys = block.values.map(key_of)
  var outcomes = List.filled(block.count, @start)
  for (original, saved) in @routes {
    for i, edit outcome in outcomes {
      before = original.leaf(keys, i * width)
      after = saved.leaf(keys, i * width)
      outcome.before += original.numbers[before]
      outcome.after += saved.numbers[after]
      if before != after { outcome.has_changed_sides = true }
    }
  }

  outcomes
}
