// What a tree means, in the words that the claims use. None of this runs.

import ./models { Node }

// The indexes of the nodes that the sample visits, from the root to a leaf.
pub spec fn path(nodes: [Node], sample: [F64]) -> [Int] { path_from(nodes, sample, 0) }

pub spec fn path_from(nodes: [Node], sample: [F64], at: Int) -> [Int] {
  decreases nodes.size - at
  claim result.size > 0 and result[0] == at
  claim every later in result { later >= at }

  if is_split(nodes, at) { [at] + path_from(nodes, sample, child(nodes, sample, at)) } else { [at] }
}

// A split sends a sample left if its value is at most the threshold.
pub spec fn child(nodes: [Node], sample: [F64], at: Int) -> Int {
  if value_at(nodes, sample, at) <= number_at(nodes, at) {
    at + 1
  } else {
    subtree_end(nodes, at + 1)
  }
}

// The index just past the subtree's last node.
pub spec fn subtree_end(nodes: [Node], root: Int) -> Int {
  decreases nodes.size - root
  claim result > root

  if is_split(nodes, root) { subtree_end(nodes, subtree_end(nodes, root + 1)) } else { root + 1 }
}

pub spec fn is_split(nodes: [Node], at: Int) -> Bool { nodes.get(at) is some(:split(_, _)) }

// A split's threshold, or a leaf's value.
pub spec fn number_at(nodes: [Node], at: Int) -> F64 {
  if nodes.get(at) is some(node) { node.number().value() } else { 0.0 }
}

// The sample's value of the feature that a split tests.
pub spec fn value_at(nodes: [Node], sample: [F64], at: Int) -> F64 {
  if nodes.get(at) is some(:split(feature, _)) { sample.get(feature) else 0.0 } else { 0.0 }
}
