// Slow and obvious versions, written from the spec, that the tests compare the program with.

import ./drifting { Drift }
import ./models { Model, Node }

// The indexes of the nodes that the sample visits, from the root to a leaf.
pub fn path(nodes: [Node], sample: [F64]) -> List<Int> {
  var visited: List<Int> = [0], at = 0
  while nodes[at] is :split(feature, threshold, missing) {
    value = sample[feature]
    goes_left = if value.is_nan() { missing == :left } else { value <= threshold.value() }
    at = if goes_left { at + 1 } else { subtree_end(nodes, at + 1) }
    visited.push(at)
  }

  visited
}

fn subtree_end(nodes: [Node], root: Int) -> Int {
  if nodes[root] is :leaf(_) { root + 1 } else { subtree_end(nodes, subtree_end(nodes, root + 1)) }
}

// The index of the leaf that the sample reaches in each tree.
pub fn leaves(model: Model, sample: [F64]) -> List<Int> {
  model.trees.map(tree => path(tree.nodes, sample).last() else panic("a path has a root"))
}

pub fn predict(model: Model, sample: [F64]) -> F64 {
  var total = model.base.value()
  for tree in model.trees {
    visited = path(tree.nodes, sample)
    total += tree.nodes[visited[visited.size - 1]].number().value()
  }

  total
}

// How far the samples' predictions moved.
pub fn drift(original: Model, compact: Model, samples: [[F64; 3]]) -> Drift {
  moves = samples.map(sample => (predict(compact, sample) - predict(original, sample)).abs())
  largest = moves.max() else panic("there's a sample")
  Drift {
    samples: samples.size,
    largest,
    worst_sample: moves.find(largest) else panic("the largest move is one of the moves"),
    mean: min(moves.sum() / F64(samples.size), largest),
  }
}

// Of the samples that reach a split, the largest value that goes left and the smallest that goes
// right.
pub fn gap_ends(nodes: [Node], at: Int, samples: [[F64; 3]]) -> (F64, F64) {
  :split(feature, threshold, _) = nodes[at] else panic("only a split has a gap")
  var left = -F64.infinity(), right = F64.infinity()
  for sample in samples {
    if not path(nodes, sample).has(at) { continue }
    value = sample[feature]
    if value.is_nan() { continue }
    if value <= threshold.value() { left = max(left, value) } else { right = min(right, value) }
  }

  (left, right)
}

// Every finite half float's value, with the even bit patterns first.
const half_values: List<F64> = list_half_values()

fn list_half_values() -> List<F64> {
  var values = List<F64>()
  for parity in 0..2 {
    for bits in parity..0x7c00 by 2 {
      value = F64(F32.from_half_bits(u16(bits)))
      values.extend([value, -value])
    }
  }

  values
}

// Tries every half float from `left` up to, but not including, `right`.
pub fn nearest_half(target: F64, left: F64, right: F64) -> F64? {
  var best: F64? = none
  for value in half_values {
    if value < left or value >= right { continue }
    if best is some(found) and (found - target).abs() <= (value - target).abs() { continue }
    best = value
  }

  best
}
