// Why a route gives the answers that paths.stet defines.

part of routes

// The most splits on a way down from the node.
spec fn height(nodes: [Node], at: Int) -> Int {
  decreases nodes.size - at
  claim result >= 0

  if not paths.is_split(nodes, at) { return 0 }
  1 + max(height(nodes, at + 1), height(nodes, paths.subtree_end(nodes, at + 1)))
}

spec fn Step.stands_for(self, nodes: [Node], at: Int) -> Bool {
  0 <= at < nodes.size and match nodes[at] {
    :leaf(_) => @next[0] == at and @next[1] == at and @next[2] == at and @inside_count == 0
    :split(feature, threshold, missing) => @feature == feature
      and @threshold == key_of(threshold.value())
      and @next[0] == at + 1
      and @next[1] == paths.subtree_end(nodes, at + 1)
      and @next[1] < nodes.size
      and @next[2] == @next[if missing == :left { 0 } else { 1 }]
      and @left() <= @threshold < @right() <= keys.highest
  }
}

// From the top of the stack down, the subtrees follow one another from `start` to the last node.
spec fn are_subtrees(stack: [(u32, Int)], nodes: [Node], start: Int) -> Bool {
  (if stack.last() is some((root, _)) { root == start } else { start == nodes.size })
    and (every (root, depth) in stack { root < nodes.size and depth == height(nodes, root) })
    and every i in 0..stack.size {
      paths.subtree_end(nodes, stack[i].0) == if i == 0 { nodes.size } else { Int(stack[i - 1].0) }
    }
}

// ## The gaps

spec fn key_at(nodes: [Node], sample: [F64], at: Int) -> u64 {
  key_of(paths.value_at(nodes, sample, at))
}

// Whether a sample reaches the node with this key.
spec fn is_key_met(key: u64, nodes: [Node], at: Int, samples: [[F64]]) -> Bool {
  opaque
  any sample in samples {
    paths.path(nodes, sample).has(at) and key_at(nodes, sample, at) == key
  }
}

// The gap is no narrower than the samples make it.
spec fn Step.is_tight(self, nodes: [Node], at: Int, samples: [[F64]]) -> Bool {
  if paths.is_split(nodes, at) {
    (@left() == keys.lowest or is_key_met(@left(), nodes, at, samples))
      and (@right() == keys.highest or is_key_met(@right(), nodes, at, samples))
  }
}

// The sample isn't inside the gap.
spec fn Step.is_clear_of(self, nodes: [Node], at: Int, sample: [F64]) -> Bool {
  if paths.path(nodes, sample).has(at) { not (@left() < key_at(nodes, sample, at) < @right()) }
}

spec fn are_tight(steps: [Step], nodes: [Node], samples: [[F64]]) -> Bool {
  steps.size == nodes.size and every at, step in steps {
    step.stands_for(nodes, at) and step.is_tight(nodes, at, samples)
  }
}

// The sample is inside none of the gaps that it reaches.
spec fn are_clear_of(steps: [Step], nodes: [Node], sample: [F64]) -> Bool {
  every at, step in steps { step.is_clear_of(nodes, at, sample) }
}

spec fn are_within(steps: [Step], wider: [Step]) -> Bool {
  steps.size == wider.size and every at, step in steps {
    wider[at].left() <= step.left() and step.right() <= wider[at].right()
  }
}

proof fn met_in_either(nodes: [Node], some_samples: [[F64]], others: [[F64]]) {
  claim every at in 0..nodes.size {
    every key: u64 {
      if is_key_met(key, nodes, at, some_samples) or is_key_met(key, nodes, at, others) {
        is_key_met(key, nodes, at, some_samples + others)
      }
    }
  }
}

proof fn gap_is_true(step: Step, nodes: [Node], at: Int, samples: [[F64]]) {
  require paths.is_split(nodes, at), paths.number_at(nodes, at).is_finite()
  require step.stands_for(nodes, at), step.is_tight(nodes, at, samples)
  require every sample in samples {
    training.is_sample(sample) and step.is_clear_of(nodes, at, sample)
  }

  claim paths.is_gap(step.gap(), nodes, at, samples)

  keys.infinities()
  end_is_true(step.left(), nodes, at, samples)
  end_is_true(step.right(), nodes, at, samples)
  keys.keep_order(value_of(step.right()), paths.number_at(nodes, at))
}

proof fn end_is_true(key: u64, nodes: [Node], at: Int, samples: [[F64]]) {
  require every sample in samples { training.is_sample(sample) }
  claim if key != missing_key and is_key_met(key, nodes, at, samples) {
    paths.is_met(value_of(key), nodes, at, samples)
      and value_of(key).is_finite()
      and key_of(value_of(key)) == key
  }

  if key != missing_key
      and samples.first_where(
        sample => paths.path(nodes, sample).has(at) and key_at(nodes, sample, at) == key
      ) is some(sample) {
    value = paths.value_at(nodes, sample, at)
    keys.stand_for(value)
    keys.keep_order(value, value_of(key))
    keys.keep_order(value_of(key), value)
  }
}

// ## A sample on its way down

// The sample is one of `samples`, and has its keys at `start`.
spec fn can_walk(sample: [F64], nodes: [Node], samples: [[F64]], keys: [u64], start: Int) -> Bool {
  opaque
  every at, node in nodes {
    if node is :split(feature, threshold, _) {
      training.is_value(paths.value_at(nodes, sample, at))
        and threshold.value().is_finite()
        and keys.get(start + feature) == key_at(nodes, sample, at)
        and if paths.path(nodes, sample).has(at) {
          is_key_met(key_at(nodes, sample, at), nodes, at, samples)
        }
    }
  }
}

// The sample has come as far as `place`, and narrowed each gap on the way.
spec fn has_come_to(place: Int, steps: [Step], nodes: [Node], sample: [F64]) -> Bool {
  0 <= place < steps.size
    and paths.path(nodes, sample).has(place)
    and every at in 0..place { steps[at].is_clear_of(nodes, at, sample) }
}

// A split's step sends a sample to the very next node on its path.
proof fn child_follows_path(step: Step, nodes: [Node], at: Int, sample: [F64]) {
  require step.stands_for(nodes, at), paths.path(nodes, sample).has(at)

  spec child = paths.child(nodes, sample, at)

  claim if paths.is_split(nodes, at) and paths.number_at(nodes, at).is_finite() {
    step.child(key_at(nodes, sample, at)) == child
      and paths.path(nodes, sample).has(child)
      and every other in paths.path(nodes, sample) { other <= at or other >= child }
  }

  path_goes_on(nodes, sample, 0, at)
  if not paths.value_at(nodes, sample, at).is_nan() and paths.number_at(nodes, at).is_finite() {
    keep_order(paths.value_at(nodes, sample, at), paths.number_at(nodes, at))
  }
}

// A path goes on from a split to its child, with nothing in between, and ends at a leaf.
proof fn path_goes_on(nodes: [Node], sample: [F64], from: Int, at: Int) {
  decreases nodes.size - from

  spec visited = paths.path_from(nodes, sample, from)

  require visited.has(at)

  claim if paths.is_split(nodes, at) {
    visited.has(paths.child(nodes, sample, at))
      and every other in visited { other <= at or other >= paths.child(nodes, sample, at) }
  } else {
    visited[visited.size - 1] == at and every other in visited { other <= at }
  }

  if from != at and paths.is_split(nodes, from) {
    path_goes_on(nodes, sample, paths.child(nodes, sample, from), at)
  }
}
