// A tree in the form that's quickest to walk, with the gaps that its samples have left so far.

part proofs/routes

import ./keys { key_of, value_of }
import ./models { Node, Tree }
import ./paths
import ./rounding { Gap }

// A node, in a form that needs no branch. `next` has its left and right children. The keys strictly
// inside its gap are the `inside_count` that begin at `first_inside`, so one comparison tests for
// them. A leaf is both of its own children, and has no keys inside.
type Step { threshold: u64, first_inside: u64, inside_count: u64, feature: u32, next: [u32; 2] }
  claim @first_inside > 0 and @first_inside + @inside_count <= u64.max_value()

fn Step.new(feature: Size, threshold: F64, next: [u32; 2]) -> Step {
  first_inside = keys.lowest + 1
  inside_count = keys.highest - first_inside
  Step { threshold: key_of(threshold), first_inside, inside_count, feature: u32(feature), next }
}

fn Step.leaf(place: u32) -> Step { Step { ..Step(0, 0.0, [place, place]), inside_count: 0 } }

fn Step.left(self) -> u64 { @first_inside - 1 }
fn Step.right(self) -> u64 { @first_inside + @inside_count }

fn Step.set_sides(edit self, left: u64, right: u64) {
  @first_inside = left + 1
  @inside_count = right - @first_inside
}

fn Step.gap(self) -> Gap { Gap { left: value_of(@left()), right: value_of(@right()) } }

fn Step.narrow(edit self, key: u64) {
  if key <= @threshold { @set_sides(key, @right()) } else { @set_sides(@left(), key) }
}

// A tree's steps and its nodes' numbers, at the same indexes as its nodes.
pub type Route {
  steps: List<Step>,
  numbers: List<F64>,
  depth: Int,
  pub readonly nodes: ProofOnly<List<Node>>,
}
  claim @nodes.size > 0 and @steps.size == @nodes.size and @numbers.size == @nodes.size
  claim every node in @nodes { node.number().value().is_finite() }
  claim every at, number in @numbers { identical(number, paths.number_at(@nodes, at)) }
  claim @depth == height(@nodes, 0)
  claim every at, step in @steps { step.stands_for(@nodes, at) }

pub fn Route.new(tree: Tree) -> Route {
  proved require every node in tree.nodes { node.number().value().is_finite() }
  claim result.nodes == tree.nodes

  var steps = List<Step>()

  // The subtrees whose parent hasn't been reached yet, each as its root and its depth.
  var subtrees = List<(u32, Int)>()
  for index, node in reverse tree.nodes {
    invariant steps.size == tree.nodes.size - index and are_subtrees(subtrees, tree.nodes, index)
    invariant every i, step in steps { step.stands_for(tree.nodes, tree.nodes.size - 1 - i) }

    proof keys.stand_for(node.number().value())
    here = u32(index)
    match node {
      :leaf(_) => {
        steps.push(Step.leaf(here))
        subtrees.push((here, 0))
      }
      :split(feature, threshold) => {
        (left, left_depth) = subtrees.pop() else panic("a valid split has a left subtree")
        (right, right_depth) = subtrees.pop() else panic("a valid split has a right subtree")
        steps.push(Step(feature, threshold.value(), [left, right]))
        subtrees.push((here, 1 + max(left_depth, right_depth)))
      }
    }
  }

  [(_, depth)] = subtrees else panic("a valid tree has one root")
  steps.reverse()
  Route {
    steps,
    numbers: tree.nodes.map(node => node.number().value()),
    depth,
    nodes: proof_only(tree.nodes),
  }
}

// There's a gap for each node, though a leaf's means nothing.
pub fn Route.gaps(self) -> List<Gap> { @steps.map(step => step.gap()) }

// Narrows the gaps by the samples that another route of the same tree has seen.
pub fn Route.merge(edit self, other: Route) {
  proved require other.nodes == @nodes
  claim @nodes == old @nodes

  for at, step in other.steps {
    edit merged = @steps[at]
    merged.set_sides(max(merged.left(), step.left()), min(merged.right(), step.right()))
  }
}

// Samples walk down a tree in groups of this many, so that their loads overlap.
const lanes = 8

// Narrows the gaps by a block's samples, and adds each sample's leaf to its prediction.
pub fn Route.walk(edit self, keys: [u64], width: Size, edit predictions: [F64]) {
  claim @nodes == old @nodes

  count = predictions.size
  for first in 0..count by lanes {
    // Spare lanes repeat the last sample, which can't narrow a gap any further.
    var starts = [Size(0); lanes]
    for lane in 0..lanes { starts[lane] = min(first + lane, count - 1) * width }

    leaves = descend(edit @steps, @depth, keys, starts)
    for lane in 0..min(lanes, count - first) { predictions[first + lane] += @numbers[leaves[lane]] }
  }
}

// Returns the leaf that each sample reaches. Its keys begin at its entry in `starts`.
fn descend(edit steps: [Step], depth: Int, keys: [u64], starts: [Size; lanes]) -> [u32; lanes] {
  var places = [u32(0); lanes]
  for _ in 0..depth {
    var moved = u32(0)
    for lane in 0..lanes {
      place = places[lane]
      edit step = steps[place]
      key = keys[starts[lane] + step.feature]
      if key -% step.first_inside < step.inside_count { step.narrow(key) }

      places[lane] = step.next[Int(key > step.threshold)]
      moved |= places[lane] ^ place
    }

    if moved == 0 { break }
  }

  places
}
