// What a tree means, in the words that the claims use. None of this runs.

import ./models { Node, Side, Tree }
import ./rounding { Gap }

// There's a gap for each node of each tree, and each split's is its true one.
pub spec fn are_gaps(gaps: [List<Gap>], trees: [Tree], samples: [[F64]]) -> Bool {
  gaps.size == trees.size
    and every index, tree in trees { are_tree_gaps(gaps[index], tree.nodes, samples) }
}

pub spec fn are_tree_gaps(gaps: [Gap], nodes: [Node], samples: [[F64]]) -> Bool {
  gaps.size == nodes.size and every at, gap in gaps {
    if is_split(nodes, at) { is_gap(gap, nodes, at, samples) }
  }
}

// Of the samples that reach the split, `gap` holds the largest value that goes left and the
// smallest that goes right, or an infinity for a side that none takes. Missing values don't count.
pub spec fn is_gap(gap: Gap, nodes: [Node], at: Int, samples: [[F64]]) -> Bool {
  gap.left <= number_at(nodes, at) < gap.right
    and (gap.left == -F64.infinity() or is_met(gap.left, nodes, at, samples))
    and (gap.right == F64.infinity() or is_met(gap.right, nodes, at, samples))
    and every sample in samples {
      if path(nodes, sample).has(at) { is_outside(value_at(nodes, sample, at), gap) }
    }
}

pub spec fn is_outside(value: F64, gap: Gap) -> Bool {
  value.is_nan() or value <= gap.left or value >= gap.right
}

// Whether a sample reaches the split with this value.
pub spec fn is_met(value: F64, nodes: [Node], at: Int, samples: [[F64]]) -> Bool {
  any sample in samples {
    path(nodes, sample).has(at) and value_at(nodes, sample, at) == value
  }
}

// The base and then each tree's leaf, added up in that order.
pub spec fn prediction(base: F64, trees: [Tree], sample: [F64]) -> F64 {
  last = trees.last() else return base
  prediction(base, trees[..trees.size - 1], sample) + leaf_value(last.nodes, sample)
}

pub spec fn leaf_value(nodes: [Node], sample: [F64]) -> F64 {
  number_at(nodes, leaf(nodes, sample))
}

// The index of the leaf that the sample reaches.
pub spec fn leaf(nodes: [Node], sample: [F64]) -> Int {
  visited = path(nodes, sample)
  visited[visited.size - 1]
}

// The indexes of the nodes that the sample visits, from the root to a leaf.
pub spec fn path(nodes: [Node], sample: [F64]) -> [Int] { path_from(nodes, sample, 0) }

pub spec fn path_from(nodes: [Node], sample: [F64], at: Int) -> [Int] {
  decreases nodes.size - at
  claim result.size > 0 and result[0] == at
  claim every later in result { later >= at }

  if is_split(nodes, at) { [at] + path_from(nodes, sample, child(nodes, sample, at)) } else { [at] }
}

pub spec fn child(nodes: [Node], sample: [F64], at: Int) -> Int {
  if goes_left(nodes, sample, at) { at + 1 } else { subtree_end(nodes, at + 1) }
}

// A split sends a sample left if its value is at most the threshold, or is missing and the split
// names that side.
pub spec fn goes_left(nodes: [Node], sample: [F64], at: Int) -> Bool {
  value = value_at(nodes, sample, at)
  if value.is_nan() { side_at(nodes, at) == :left } else { value <= number_at(nodes, at) }
}

pub spec fn side_at(nodes: [Node], at: Int) -> Side? { nodes.get(at)?.missing_side() }

// The index just past the subtree's last node.
pub spec fn subtree_end(nodes: [Node], root: Int) -> Int {
  decreases nodes.size - root
  claim result > root

  if is_split(nodes, root) { subtree_end(nodes, subtree_end(nodes, root + 1)) } else { root + 1 }
}

pub spec fn is_split(nodes: [Node], at: Int) -> Bool { nodes.get(at) is some(:split(_, _, _)) }

// A split's threshold, or a leaf's value.
pub spec fn number_at(nodes: [Node], at: Int) -> F64 {
  if nodes.get(at) is some(node) { node.number().value() } else { 0.0 }
}

// The sample's value of the feature that a split tests.
pub spec fn value_at(nodes: [Node], sample: [F64], at: Int) -> F64 {
  if nodes.get(at) is some(:split(feature, _, _)) { sample.get(feature) else 0.0 } else { 0.0 }
}
