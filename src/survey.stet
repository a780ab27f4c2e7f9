// Runs every sample through every tree, to find each split's gap and each sample's prediction.

import hint
import parallel
import ./models { Model, Tree }
import ./rounding { Gap }
import ./training { Block, Samples }

// There's a gap for each node of each tree, though a leaf's means nothing.
pub data Survey { gaps: List<List<Gap>>, predictions: List<F64> }

// The work is shared out in this many parts, each of which keeps gaps of its own.
const parts = 16

// Samples walk down a tree in groups of this many, so that their loads overlap.
const lanes = 8

pub fn run(model: Model, samples: Samples) -> Survey {
  require samples.width == model.features.size

  routes = model.trees.map(Route.new)
  blank = Survey { gaps: model.trees.map(initial_gaps), predictions: [] }
  parallel.fold(
    samples.blocks.size,
    parts,
    blank,
    (edit survey, index) => {
      block = samples.blocks[index]
      first = survey.predictions.size
      survey.predictions.grow_by(block.count, model.base.value())
      for tree, route in routes {
        route.walk(block, samples.width, edit survey.gaps[tree], edit survey.predictions[first..])
      }
    },
    (edit survey, take later) => survey.merge(later),
  )
}

// No value is inside a leaf's gap, so a sample that waits at a leaf never takes the slow branch.
fn initial_gaps(tree: Tree) -> List<Gap> {
  tree.nodes.map(node => if node is :leaf(_) { Gap { left: 0.0, right: 0.0 } } else { Gap {} })
}

fn Survey.merge(edit self, take later: Survey) {
  for tree, gaps in later.gaps {
    for node, gap in gaps {
      edit merged = @gaps[tree][node]
      merged = Gap { left: max(merged.left, gap.left), right: min(merged.right, gap.right) }
    }
  }

  @predictions.extend(later.predictions)
}

// A node, in a form that needs no branch. `number` is its threshold or its leaf value, and `next`
// has its left and right children. A leaf is both of its own children.
type Step { number: F64, feature: Size, next: [u32; 2] }

// A tree's steps, at the same indexes as its nodes.
type Route { steps: List<Step>, depth: Int }

fn Route.new(tree: Tree) -> Route {
  var steps = List.filled(tree.nodes.size, Step { number: 0.0, feature: 0, next: [0, 0] })

  // The subtrees whose parent hasn't been reached yet, each as its root and its depth.
  var subtrees = List<(u32, Int)>()
  for index, node in reverse tree.nodes {
    here = u32(index)
    match node {
      :leaf(value) => {
        steps[index] = Step { number: value.value(), feature: 0, next: [here, here] }
        subtrees.push((here, 0))
      }
      :split(feature, threshold) => {
        (left, left_depth) = subtrees.pop() else panic("a valid split has a left subtree")
        (right, right_depth) = subtrees.pop() else panic("a valid split has a right subtree")
        steps[index] = Step { number: threshold.value(), feature, next: [left, right] }
        subtrees.push((here, 1 + max(left_depth, right_depth)))
      }
    }
  }

  [(_, depth)] = subtrees else panic("a valid tree has one root")
  Route { steps, depth }
}

// Narrows the gaps by the block's samples, and adds each sample's leaf to its prediction.
fn Route.walk(self, block: Block, width: Size, edit gaps: [Gap], edit predictions: [F64]) {
  require gaps.size == @steps.size, predictions.size == block.count

  for first in 0..block.count by lanes {
    // Spare lanes repeat the last sample, which can't narrow a gap any further.
    var starts = [Size(0); lanes], places = [u32(0); lanes]
    for lane in 0..lanes { starts[lane] = min(first + lane, block.count - 1) * width }

    for _ in 0..@depth {
      var moved = u32(0)
      for lane in 0..lanes {
        place = places[lane]
        step = @steps[place]
        value = block.values[starts[lane] + step.feature]
        edit gap = gaps[place]
        if (gap.left < value) & (value < gap.right) {
          hint.cold_path()
          if value <= step.number { gap.left = value } else { gap.right = value }
        }

        places[lane] = step.next[Int(value > step.number)]
        moved |= places[lane] ^ place
      }

      if moved == 0 { break }
    }

    for lane in 0..min(lanes, block.count - first) {
      predictions[first + lane] += @steps[places[lane]].number
    }
  }
}
