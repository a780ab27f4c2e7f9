// Runs every sample through every tree, to find each split's gap and each sample's prediction.

import parallel
import ./keys { key_of }
import ./models { Model }
import ./rounding { Gap }
import ./routes { Route }
import ./training { Block, Samples }

// There's a gap for each node of each tree, though a leaf's means nothing.
pub data Survey { gaps: List<List<Gap>>, predictions: List<F64> }

// The blocks are shared out in at most this many parts, each of which narrows gaps of its own.
const max_parts = 16

pub fn run(model: Model, samples: Samples) -> Survey {
  require samples.width == model.features.size
  proved require model.is_well_formed()

  blank = Part(model)
  count = min(max_parts, samples.blocks.size)
  parts = parallel.filled_by(count, index => {
    var part = copy blank
    first = share_start(index, count, samples.blocks.size)
    end = share_start(index + 1, count, samples.blocks.size)
    for block in samples.blocks[first..end] { part.add(block, model) }
    part
  })

  prove every part in parts { part.model == model }
  var whole = blank
  for part in take parts { whole.merge(part) }
  Survey { gaps: whole.routes.map(route => route.gaps()), predictions: whole.predictions }
}

// Where a share begins, when `total` items are divided evenly into `count` shares.
fn share_start(share: Int, count: Int, total: Size) -> Int { share * total / count }

type Part { routes: List<Route>, predictions: List<F64>, model: ProofOnly<Model> }
  claim @routes.size == @model.trees.size
  claim every tree, route in @routes { route.nodes == @model.trees[tree].nodes }

fn Part.new(model: Model) -> Part {
  proved require model.is_well_formed()
  claim result.model == model

  Part { routes: model.trees.map(Route.new), predictions: [], model: proof_only(model) }
}

fn Part.add(edit self, block: Block, model: Model) {
  claim @model == old @model

  keys = block.values.map(key_of)
  first = @predictions.size
  @predictions.grow_by(block.count, model.base.value())
  for edit route in @routes {
    route.walk(keys, model.features.size, edit @predictions[first..])
  }
}

fn Part.merge(edit self, later: Part) {
  proved require later.model == @model
  claim @model == old @model

  for tree, route in later.routes { @routes[tree].merge(route) }
  @predictions.extend(later.predictions)
}
