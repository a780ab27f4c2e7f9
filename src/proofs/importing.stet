// Why a list of places in preorder makes the same tree as the links between them.

part of importing

// The places that are still to be listed after those in `done`, with the next one last.
spec fn waiting_after(tree: SavedTree, done: [Int]) -> [Int] {
  last = done.last() else return [tree.root()]
  without_last(waiting_after(tree, done[..done.size - 1]))
    + if tree.splits.get(last) is some(split) { [split.right, split.left] } else { [] }
}

spec fn without_last(places: [Int]) -> [Int] { places[..max(places.size - 1, 0)] }

spec fn is_start_of_preorder(places: [Int], tree: SavedTree) -> Bool {
  every at, place in places {
    tree.has_place(place) and waiting_after(tree, places[..at]).last() == place
  }
}

spec fn is_preorder(places: [Int], tree: SavedTree) -> Bool {
  is_start_of_preorder(places, tree) and waiting_after(tree, places).is_empty()
}

spec fn are_nodes_at(nodes: [Node], tree: SavedTree, places: [Int]) -> Bool {
  nodes.size == places.size and every at, node in nodes { is_node_at(node, tree, places[at]) }
}

// A subtree is pending for each place that's waiting.
proof fn counts_agree(nodes: [Node], tree: SavedTree, places: [Int], end: Int) {
  require is_preorder(places, tree), are_nodes_at(nodes, tree, places), 0 <= end <= nodes.size
  decreases end
  claim models.pending_subtrees(nodes[..end]) == waiting_after(tree, places[..end]).size

  if end > 0 { counts_agree(nodes, tree, places, end - 1) }
}

proof fn is_a_tree(converted: Tree, tree: SavedTree, places: [Int], feature_count: Size) {
  require is_preorder(places, tree), are_nodes_at(converted.nodes, tree, places)
  require every node in converted.nodes { node.is_valid(feature_count) }
  claim converted.is_well_formed(feature_count)

  counts_agree(converted.nodes, tree, places, places.size)
}

// Listing a whole subtree takes just its root from the places that are waiting.
proof fn follows_links(nodes: [Node], tree: SavedTree, places: [Int], at: Int) {
  require is_preorder(places, tree), are_nodes_at(nodes, tree, places), 0 <= at < nodes.size
  decreases nodes.size - at

  spec end = paths.subtree_end(nodes, at)
  spec right = paths.subtree_end(nodes, at + 1)

  claim end <= nodes.size
    and waiting_after(tree, places[..end]) == without_last(waiting_after(tree, places[..at]))
  claim if tree.splits.get(places[at]) is some(split) {
    right < nodes.size and places[at + 1] == split.left and places[right] == split.right
  }

  if tree.splits.get(places[at]) is some(split) {
    // The left child is next, and once its subtree is listed, the right child is.
    follows_links(nodes, tree, places, at + 1)
    follows_links(nodes, tree, places, right)
  }
}

proof fn same_leaf(
  nodes: [Node],
  tree: SavedTree,
  places: [Int],
  row: [F64],
  at: Int,
  steps_left: Int,
) {
  require is_preorder(places, tree), are_nodes_at(nodes, tree, places), training.is_sample(row)
  require 0 <= at < nodes.size, steps_left >= nodes.size - at
  decreases nodes.size - at

  spec visited = paths.path_from(nodes, row, at)

  claim tree.leaf_from(places[at], row, steps_left) is some(value)
    and identical(value, paths.number_at(nodes, visited[visited.size - 1]))

  if tree.splits.get(places[at]) is some(split) {
    follows_links(nodes, tree, places, at)
    same_leaf(nodes, tree, places, row, paths.child(nodes, row, at), steps_left - 1)
  }
}
