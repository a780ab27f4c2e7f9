// Runs every sample through every tree, to find each split's gap and each sample's prediction.

import parallel
import ./models { Model, Tree }
import ./rounding { Gap }
import ./training { Samples }

// There's a gap for each node of each tree, though a leaf's means nothing.
pub data Survey { gaps: List<List<Gap>>, predictions: List<F64> }

pub fn run(model: Model, samples: Samples) -> Survey {
  require samples.width == model.features.size

  whole = parallel.fold(
    samples.blocks.size,
    parts,
    Part { routes: model.trees.map(Route.new), predictions: [] },
    (edit part, index) => {
      block = samples.blocks[index]
      keys = block.values.map(key_of)
      first = part.predictions.size
      part.predictions.grow_by(block.count, model.base.value())
      for edit route in part.routes {
        route.walk(keys, samples.width, edit part.predictions[first..])
      }
    },
    (edit part, take later) => part.merge(later),
  )

  gaps = whole.routes.map(route => route.steps.map(step => step.gap()))
  Survey { gaps, predictions: whole.predictions }
}

// The blocks are shared out in this many parts, each of which narrows gaps of its own.
const parts = 16

type Part { routes: List<Route>, predictions: List<F64> }

fn Part.merge(edit self, later: Part) {
  for tree, route in later.routes {
    for node, step in route.steps {
      edit merged = @routes[tree].steps[node]
      merged.set_sides(max(merged.left(), step.left()), min(merged.right(), step.right()))
    }
  }

  @predictions.extend(later.predictions)
}

// Keys are in the same order as their values. Adding 0 turns -0 into 0, so the two get one key.
fn key_of(value: F64) -> u64 { (value + 0.0).ordered_bits() }

// A node, in a form that needs no branch. `next` has its left and right children. The keys strictly
// inside its gap are the `inside_count` that begin at `first_inside`, so one comparison tests for
// them. A leaf is both of its own children, and has no keys inside.
type Step { threshold: u64, first_inside: u64, inside_count: u64, feature: u32, next: [u32; 2] }

fn Step.new(feature: Size, threshold: F64, next: [u32; 2]) -> Step {
  first_inside = key_of(-F64.infinity()) + 1
  inside_count = key_of(F64.infinity()) - first_inside
  Step { threshold: key_of(threshold), first_inside, inside_count, feature: u32(feature), next }
}

fn Step.leaf(place: u32) -> Step { Step { ..Step(0, 0.0, [place, place]), inside_count: 0 } }

fn Step.left(self) -> u64 { @first_inside - 1 }
fn Step.right(self) -> u64 { @first_inside + @inside_count }

fn Step.set_sides(edit self, left: u64, right: u64) {
  @first_inside = left + 1
  @inside_count = right - @first_inside
}

fn Step.gap(self) -> Gap {
  Gap { left: F64.from_ordered_bits(@left()), right: F64.from_ordered_bits(@right()) }
}

fn Step.narrow(edit self, key: u64) {
  if key <= @threshold { @set_sides(key, @right()) } else { @set_sides(@left(), key) }
}

// A tree's steps and its nodes' numbers, at the same indexes as its nodes.
type Route { steps: List<Step>, numbers: List<F64>, depth: Int }

fn Route.new(tree: Tree) -> Route {
  var steps = List<Step>()

  // The subtrees whose parent hasn't been reached yet, each as its root and its depth.
  var subtrees = List<(u32, Int)>()
  for index, node in reverse tree.nodes {
    here = u32(index)
    match node {
      :leaf(_) => {
        steps.push(Step.leaf(here))

        subtrees.push((here, 0))
      }
      :split(feature, threshold) => {
        (left, left_depth) = subtrees.pop() else panic("a valid split has a left subtree")
        (right, right_depth) = subtrees.pop() else panic("a valid split has a right subtree")
        steps.push(Step(feature, threshold.value(), [left, right]))
        subtrees.push((here, 1 + max(left_depth, right_depth)))
      }
    }
  }

  [(_, depth)] = subtrees else panic("a valid tree has one root")
  steps.reverse()
  Route { steps, numbers: tree.nodes.map(node => node.number().value()), depth }
}

// Samples walk down a tree in groups of this many, so that their loads overlap.
const lanes = 8

// Narrows the gaps by a block's samples, and adds each sample's leaf to its prediction.
fn Route.walk(edit self, keys: [u64], width: Size, edit predictions: [F64]) {
  count = predictions.size
  for first in 0..count by lanes {
    // Spare lanes repeat the last sample, which can't narrow a gap any further.
    var starts = [Size(0); lanes]
    for lane in 0..lanes { starts[lane] = min(first + lane, count - 1) * width }

    leaves = descend(edit @steps, @depth, keys, starts)
    for lane in 0..min(lanes, count - first) { predictions[first + lane] += @numbers[leaves[lane]] }
  }
}

// Returns the leaf that each sample reaches. Its keys begin at its entry in `starts`.
fn descend(edit steps: [Step], depth: Int, keys: [u64], starts: [Size; lanes]) -> [u32; lanes] {
  var places = [u32(0); lanes]
  for _ in 0..depth {
    var moved = u32(0)
    for lane in 0..lanes {
      place = places[lane]
      edit step = steps[place]
      key = keys[starts[lane] + step.feature]
      if key -% step.first_inside < step.inside_count { step.narrow(key) }

      places[lane] = step.next[Int(key > step.threshold)]
      moved |= places[lane] ^ place
    }

    if moved == 0 { break }
  }

  places
}
