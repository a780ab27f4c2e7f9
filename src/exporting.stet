// Rounds a whole model, and measures what that did to its predictions.

part proofs/exporting

import half { F16 }
import ./binary_format
import ./drifting { Drift, Overflow }
import ./halves
import ./models { Model, Node, Tree }
import ./paths
import ./rounding { Gap }
import ./survey
import ./training { Samples }

// `gaps` has one for each node of each tree.
pub data Export { file: List<u8>, model: Model, gaps: List<List<Gap>>, drift: Drift }

pub fn export(original: Model, samples: Samples) -> Export fails Overflow {
  proved require original.is_well_formed() and samples.is_well_formed()

  // The file reads back as the original, with each node rounded by its own true gap.
  claim if succeeds {
    binary_format.decode(result.file) == result.model
      and paths.are_gaps(result.gaps, original.trees, samples.rows())
      and is_rounded_model(result.model, original, result.gaps)
  }

  claim if succeeds { result.model.is_well_formed() }

  // Every sample takes the same path through every tree.
  claim if succeeds { keeps_paths(result.model, original, samples.rows()) }

  // A split stays at full precision only if each half float would send some sample the other way.
  claim if succeeds {
    every index, tree in original.trees {
      every at, node in result.model.trees[index].nodes {
        if node is :split(_, :full(_), _) { needs_full_precision(tree.nodes, at, samples.rows()) }
      }
    }
  }

  // The drift is that of the compact model's predictions, over all the samples.
  claim if succeeds {
    result.drift.describes(changes(result.model, original, samples.rows()))
  }

  before = survey.run(original, samples)
  rounded = round_model(original, before.gaps, proof_only(samples.rows()))
  file = binary_format.encode(rounded)

  // From here on, everything is about the bytes that will be saved. The two panics are a safety
  // net, since the claims of `round_model` and the round trip rule both out.
  model = binary_format.decode(file) catch _ { panic("the exported model doesn't read back") }

  // The rounded model is valid, so the round trip's proof applies to it.
  prove model == rounded
  after = survey.run(model, samples)
  prove every index, tree in original.trees {
    every at, node in model.trees[index].nodes {
      if node is :split(_, :full(_), _) { needs_full_precision(tree.nodes, at, samples.rows()) }
    }
  } by {
    full_is_needed(model.trees[index].nodes, tree.nodes, before.gaps[index], samples.rows())
  }

  prove identical(
    drifting.changes(before.predictions, after.predictions),
    changes(model, original, samples.rows()),
  )

  // From the root down, a split that has the same gap divides the values in the same way.
  if after.gaps != before.gaps { panic("a sample changed sides") }
  Export {
    file,
    model,
    gaps: before.gaps,
    drift: drifting.measure(before.predictions, after.predictions),
  }
}

spec fn keeps_paths(compact: Model, original: Model, samples: [[F64]]) -> Bool {
  compact.trees.size == original.trees.size and every index, tree in original.trees {
    every sample in samples {
      paths.path(compact.trees[index].nodes, sample) == paths.path(tree.nodes, sample)
    }
  }
}

pub spec fn changes(compact: Model, original: Model, samples: [[F64]]) -> [F64] {
  samples.map(
    sample => (
      paths.prediction(compact.base.value(), compact.trees, sample)
        - paths.prediction(original.base.value(), original.trees, sample)
    ).abs()
  )
}

spec fn needs_full_precision(nodes: [Node], at: Int, samples: [[F64]]) -> Bool {
  every half: F16 {
    if halves.is_finite(half) { moves_a_sample(halves.value(half), nodes, at, samples) }
  }
}

spec fn moves_a_sample(threshold: F64, nodes: [Node], at: Int, samples: [[F64]]) -> Bool {
  any sample in samples {
    value = paths.value_at(nodes, sample, at)
    paths.path(nodes, sample).has(at)
      and (value <= threshold) != (value <= paths.number_at(nodes, at))
  }
}

spec fn is_rounded_model(compact: Model, original: Model, gaps: [List<Gap>]) -> Bool {
  compact.features == original.features
    and compact.base == original.base
    and compact.trees.size == original.trees.size
    and gaps.size == original.trees.size
    and every index, tree in original.trees {
      is_rounded_tree(compact.trees[index].nodes, tree.nodes, gaps[index])
    }
}

spec fn is_rounded_tree(compact: [Node], original: [Node], gaps: [Gap]) -> Bool {
  compact.size == original.size
    and gaps.size == original.size
    and every at, node in original { is_rounded_node(compact[at], node, gaps[at]) }
}

// A node keeps its kind, its feature and its side for missing values. It stays at full precision
// only if no half float will do, and then keeps every bit.
spec fn is_rounded_node(compact: Node, original: Node, gap: Gap) -> Bool {
  match (compact, original) {
    (:leaf(:half(chosen)), :leaf(value)) =>
      value.value().abs() < 65_520.0 and rounding.is_nearest(chosen, value.value())
    (:leaf(:full(_)), :leaf(value)) => value.value().abs() >= 65_520.0 and compact == original
    (:split(same, :half(chosen), side), :split(feature, threshold, missing)) => same == feature
      and side == missing
      and is_in_gap(chosen, gap)
      and every other: F16 {
        if is_in_gap(other, gap) {
          rounding.is_as_near(halves.value(chosen), halves.value(other), threshold.value())
        }
      }
    (:split(_, :full(_), _), :split(_, _, _)) => compact == original
      and every other: F16 { not is_in_gap(other, gap) }
    else => false
  }
}

spec fn is_in_gap(half: F16, gap: Gap) -> Bool {
  halves.is_finite(half) and gap.left <= halves.value(half) < gap.right
}

fn round_model(original: Model, gaps: [List<Gap>], samples: ProofOnly<List<List<F64>>>) -> Model {
  proved require original.is_well_formed() and paths.are_gaps(gaps, original.trees, samples)
  claim is_rounded_model(result, original, gaps) and keeps_paths(result, original, samples)

  // So it reads back from its file.
  claim result.is_well_formed()

  trees = List.filled_by(gaps.size, index => round_tree(original.trees[index], gaps[index]))
  prove every index, tree in original.trees {
    trees[index].is_well_formed(original.features.size)
  } by {
    stays_well_formed(trees[index], tree, gaps[index], original.features.size)
  }

  prove every index, tree in original.trees {
    every sample in samples {
      paths.path(trees[index].nodes, sample) == paths.path(tree.nodes, sample)
    }
  } by {
    paths_are_kept(trees[index].nodes, tree.nodes, gaps[index], samples)
  }

  Model { ..original, trees }
}

fn round_tree(tree: Tree, gaps: [Gap]) -> Tree {
  require gaps.size == tree.nodes.size
  claim is_rounded_tree(result.nodes, tree.nodes, gaps)

  Tree { nodes: List.filled_by(gaps.size, at => round_node(tree.nodes[at], gaps[at])) }
}

fn round_node(node: Node, gap: Gap) -> Node {
  claim is_rounded_node(result, node, gap)

  // A split keeps its feature, and sends each value outside its gap the same way as before.
  claim if node is :split(feature, before, _) {
    result is :split(same, after, _) and same == feature and every sample: F64 {
      if sample <= gap.left or sample >= gap.right {
        (sample <= after.value()) == (sample <= before.value())
      }
    }
  }

  proof halves.values_are_in_range()
  match node {
    :leaf(value) => :leaf(:half(rounding.round_leaf(value.value()) else return node))
    :split(feature, threshold, missing) => {
      half = rounding.round_threshold(threshold.value(), gap) else return node
      :split(feature, :half(half), missing)
    }
  }
}
