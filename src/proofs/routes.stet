// Why a route gives the answers that paths.stet defines.

part of routes

// The most splits on a way down from the node.
spec fn height(nodes: [Node], at: Int) -> Int {
  decreases nodes.size - at
  claim result >= 0

  if not paths.is_split(nodes, at) { return 0 }
  1 + max(height(nodes, at + 1), height(nodes, paths.subtree_end(nodes, at + 1)))
}

spec fn Step.stands_for(self, nodes: [Node], at: Int) -> Bool {
  0 <= at < nodes.size and match nodes[at] {
    :leaf(_) => @next[0] == at and @next[1] == at and @inside_count == 0
    :split(feature, threshold) => @feature == feature
      and @threshold == key_of(threshold.value())
      and @next[0] == at + 1
      and @next[1] == paths.subtree_end(nodes, at + 1)
      and @next[1] < nodes.size
      and @left() <= @threshold < @right()
  }
}

// From the top of the stack down, the subtrees follow one another from `start` to the last node.
spec fn are_subtrees(stack: [(u32, Int)], nodes: [Node], start: Int) -> Bool {
  (if stack.last() is some((root, _)) { root == start } else { start == nodes.size })
    and (every (root, depth) in stack { root < nodes.size and depth == height(nodes, root) })
    and every i in 0..stack.size {
      paths.subtree_end(nodes, stack[i].0) == if i == 0 { nodes.size } else { Int(stack[i - 1].0) }
    }
}
