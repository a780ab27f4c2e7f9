// What follows for a whole tree, once each node is rounded by its own gap.

part of exporting

spec fn has_same_shape(compact: [Node], original: [Node]) -> Bool {
  compact.size == original.size
    and every at in 0..original.size { (compact[at] is :leaf(_)) == (original[at] is :leaf(_)) }
}

proof fn stays_well_formed(compact: Tree, original: Tree, gaps: [Gap], feature_count: Size) {
  require is_rounded_tree(compact.nodes, original.nodes, gaps),
    original.is_well_formed(feature_count)
  claim compact.is_well_formed(feature_count)

  halves.values_are_in_range()
  same_pending(compact.nodes, original.nodes)
}

proof fn same_pending(compact: [Node], original: [Node]) {
  require has_same_shape(compact, original)
  claim every end in 0..=compact.size {
    models.pending_subtrees(compact[..end]) == models.pending_subtrees(original[..end])
  }
}

proof fn same_subtree_end(compact: [Node], original: [Node], root: Int) {
  require has_same_shape(compact, original)
  decreases original.size - root
  claim paths.subtree_end(compact, root) == paths.subtree_end(original, root)

  if paths.is_split(original, root) {
    same_subtree_end(compact, original, root + 1)
    same_subtree_end(compact, original, paths.subtree_end(original, root + 1))
  }
}

proof fn paths_are_kept(compact: [Node], original: [Node], gaps: [Gap], samples: [[F64]]) {
  require is_rounded_tree(compact, original, gaps), paths.are_tree_gaps(gaps, original, samples)
  claim every sample in samples { paths.path(compact, sample) == paths.path(original, sample) }

  prove has_same_shape(compact, original)
  prove every sample in samples { paths.path(compact, sample) == paths.path(original, sample) } by {
    prove every at in paths.path(original, sample) {
      if paths.is_split(original, at) {
        paths.goes_left(compact, sample, at) == paths.goes_left(original, sample, at)
      }
    }

    same_path_from(compact, original, sample, 0)
  }
}

proof fn same_path_from(compact: [Node], original: [Node], sample: [F64], from: Int) {
  require has_same_shape(compact, original)
  require every at in paths.path_from(original, sample, from) {
    if paths.is_split(original, at) {
      paths.goes_left(compact, sample, at) == paths.goes_left(original, sample, at)
    }
  }

  decreases original.size - from
  claim paths.path_from(compact, sample, from) == paths.path_from(original, sample, from)

  if paths.is_split(original, from) {
    same_subtree_end(compact, original, from + 1)
    same_path_from(compact, original, sample, paths.child(original, sample, from))
  }
}

// A half float that's outside the gap has passed the sample at one of its ends.
proof fn full_is_needed(compact: [Node], original: [Node], gaps: [Gap], samples: [[F64]]) {
  require is_rounded_tree(compact, original, gaps), paths.are_tree_gaps(gaps, original, samples)
  claim every at, node in compact {
    if node is :split(_, :full(_), _) { needs_full_precision(original, at, samples) }
  }

  halves.values_are_in_range()
}
