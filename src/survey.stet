// Runs every sample through every tree, to find each split's gap and each sample's prediction.

import parallel
import ./keys { key_of, missing_key }
import ./models { Model }
import ./paths
import ./rounding { Gap }
import ./routes { Route }
import ./training { Block, Samples, rows_of }

// There's a gap for each node of each tree, though a leaf's means nothing.
pub data Survey { gaps: List<List<Gap>>, predictions: List<F64> }

// The blocks are shared out in at most this many parts, each of which narrows gaps of its own.
const max_parts = 16

pub fn run(model: Model, samples: Samples) -> Survey {
  require samples.width == model.features.size
  proved require model.is_well_formed() and samples.is_well_formed()
  claim paths.are_gaps(result.gaps, model.trees, samples.rows())
  claim are_predictions(result.predictions, model, samples.rows())

  blank = Part(model)
  count = min(max_parts, samples.blocks.size)
  parts = parallel.filled_by(
    count,
    index => blank.with_blocks(share(samples.blocks, index, count), model),
  )

  var whole = blank
  for index, part in parts {
    invariant identical(
      whole.seen,
      rows_of(samples.blocks[..share_start(index, count, samples.blocks.size)], samples.width),
    )

    whole.merge(part)
  }

  Survey { gaps: whole.routes.map(route => route.gaps()), predictions: whole.predictions }
}

pub spec fn are_predictions(predictions: [F64], model: Model, samples: [[F64]]) -> Bool {
  predictions.size == samples.size and every i, sample in samples {
    identical(predictions[i], paths.prediction(model.base.value(), model.trees, sample))
  }
}

// One of `count` even shares of the blocks.
fn share(blocks: [Block], index: Int, count: Int) -> [Block] {
  blocks[share_start(index, count, blocks.size)..share_start(index + 1, count, blocks.size)]
}

fn share_start(index: Int, count: Int, total: Size) -> Int { index * total / max(count, 1) }

// What the samples that it has seen do in the model.
type Part {
  routes: List<Route>,
  predictions: List<F64>,
  model: ProofOnly<Model>,
  seen: ProofOnly<List<List<F64>>>,
}
  claim @model.is_well_formed() and @routes.size == @model.trees.size
  claim every tree, route in @routes {
    route.nodes == @model.trees[tree].nodes and identical(route.seen, @seen)
  }
  claim are_predictions(@predictions, @model, @seen)

fn Part.new(model: Model) -> Part {
  proved require model.is_well_formed()
  claim result.model == model and result.seen.is_empty()

  Part {
    routes: model.trees.map(Route.new),
    predictions: [],
    model: proof_only(model),
    seen: proof_only([]),
  }
}

fn Part.with_blocks(self, blocks: [Block], model: Model) -> Part {
  spec width = model.features.size
  proved require model == @model and every block in blocks { block.is_well_formed(width) }
  claim result.model == model and identical(result.seen, @seen + rows_of(blocks, width))

  var part = copy self
  for block in blocks { part.add(block, model) }

  part
}

fn Part.add(edit self, block: Block, model: Model) {
  spec rows = block.rows(model.features.size)
  proved require model == @model and block.is_well_formed(model.features.size)
  claim @model == old @model and identical(@seen, old @seen + rows)

  keys = block.values.map(key_of)
  has_missing = keys.has(missing_key)
  var predictions = List.filled(block.count, model.base.value())
  for tree, edit route in @routes {
    invariant every i in 0..tree {
      @routes[i].nodes == model.trees[i].nodes and identical(@routes[i].seen, @seen + rows)
    }

    invariant every i in tree..@routes.size {
      @routes[i].nodes == model.trees[i].nodes and identical(@routes[i].seen, @seen)
    }

    invariant predictions.size == rows.size and every i, row in rows {
      identical(predictions[i], paths.prediction(model.base.value(), model.trees[..tree], row))
    }

    route.walk(keys, has_missing, model.features.size, edit predictions, proof_only(rows))
  }

  @predictions.extend(predictions)
  @seen = proof_only(@seen + rows)
}

fn Part.merge(edit self, later: Part) {
  proved require later.model == @model
  claim @model == old @model and identical(@seen, old @seen + later.seen)

  for tree, route in later.routes {
    invariant every i in 0..tree {
      @routes[i].nodes == @model.trees[i].nodes and identical(@routes[i].seen, @seen + later.seen)
    }

    invariant every i in tree..@routes.size {
      @routes[i].nodes == @model.trees[i].nodes and identical(@routes[i].seen, @seen)
    }

    @routes[tree].merge(route)
  }

  @predictions.extend(later.predictions)
  @seen = proof_only(@seen + later.seen)
}
