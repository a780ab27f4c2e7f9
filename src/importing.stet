// Turns a trainer's saved model into one of ours.

part proofs/importing

import ./models { Full, Model, Node, Side, Tree }
import ./paths
import ./saved { SavedModel, SavedSplit, SavedTree }
import ./training

// Each holds a place, as the file would write it.
pub type BadLink = reached_twice(Int) | never_reached(Int)

pub data Error { tree: Size, link: BadLink }

Error is Shown {
  fn text(self) -> Text {
    message = match @link {
      :reached_twice(place) => "reach {place_text(place)} more than once"
      :never_reached(place) => "never reach {place_text(place)}"
    }

    "tree {@tree + 1}: left_child and right_child {message}"
  }
}

fn place_text(place: Int) -> Text {
  if place < 0 { "leaf {place}" } else { "split {place}" }
}

pub fn convert(original: SavedModel) -> Model fails Error {
  proved require original.is_well_formed()
  claim if succeeds {
    result.is_well_formed() and result.features == original.features and result.base.bits == 0
  }

  claim if succeeds {
    result.trees.size == original.trees.size and every index, tree in original.trees {
      reaches_same_leaves(result.trees[index].nodes, tree)
        and has_same_nodes(result.trees[index].nodes, tree)
    }
  }

  var trees = List<Tree>()
  for index, tree in original.trees {
    trees.push(convert_tree(tree, proof_only(original.features.size)) catch link {
      fail Error { tree: index, link }
    })
  }

  Model { features: original.features, base: Full(0.0), trees }
}

// This is for every row of finite or missing values.
spec fn reaches_same_leaves(nodes: [Node], tree: SavedTree) -> Bool {
  every row: List<F64> {
    if training.is_sample(row) {
      tree.leaf_for(row) is some(value) and identical(paths.leaf_value(nodes, row), value)
    }
  }
}

// There's a node for each split and each leaf, and no other.
spec fn has_same_nodes(nodes: [Node], tree: SavedTree) -> Bool {
  nodes.size == tree.splits.size + tree.leaves.size
    and every place in -tree.leaves.size..tree.splits.size {
      any node in nodes { is_node_at(node, tree, place) }
    }
}

spec fn is_node_at(node: Node, tree: SavedTree, place: Int) -> Bool {
  tree.has_place(place)
    and if place >= 0 {
      is_split_for(node, tree.splits[place])
    } else {
      node is :leaf(:full(value)) and value.bits == tree.leaves[-1 - place].bits()
    }
}

// A finite threshold keeps every bit, and missing values keep their side.
spec fn is_split_for(node: Node, split: SavedSplit) -> Bool {
  node is :split(feature, :full(threshold), some(side))
    and feature == split.feature
    and (side == :left) == split.sends_missing_left()
    and if split.threshold.is_finite() {
      threshold.bits == split.threshold.bits()
    } else {
      split.threshold == F64.infinity() and threshold.value() == F64.max_value()
    }
}

fn convert_tree(tree: SavedTree, feature_count: ProofOnly<Size>) -> Tree fails BadLink {
  proved require tree.is_well_formed(feature_count)
  claim if succeeds {
    result.is_well_formed(feature_count)
      and reaches_same_leaves(result.nodes, tree)
      and has_same_nodes(result.nodes, tree)
  }

  places = preorder(tree, feature_count)
  converted = Tree { nodes: places.map(place => node_at(tree, place)) }
  proof is_a_tree(converted, tree, places, feature_count)
  prove every row: List<F64> {
    if training.is_sample(row) {
      tree.leaf_for(row) is some(value) and identical(paths.leaf_value(converted.nodes, row), value)
    }
  } by {
    same_leaf(converted.nodes, tree, places, row, 0, places.size)
  }

  converted
}

// Lists the tree's places, with each split before its left subtree and then its right.
fn preorder(tree: SavedTree, feature_count: ProofOnly<Size>) -> List<Int> fails BadLink {
  proved require tree.is_well_formed(feature_count)
  claim if succeeds { is_preorder(result, tree) }
  claim if succeeds {
    result.size == tree.splits.size + tree.leaves.size
      and every place in -tree.leaves.size..tree.splits.size { result.has(place) }
  }

  // The leaves' places are negative, so these flags begin with the last leaf's.
  var is_reached = List.filled(tree.leaves.size + tree.splits.size, false)
  var places = List<Int>(), waiting: List<Int> = [tree.root()]
  while waiting.pop() is some(place) {
    invariant is_start_of_preorder(places, tree) and waiting == waiting_after(tree, places)
    invariant places.size == is_reached.count(flag => flag)
    invariant every at, flag in is_reached {
      if flag { places.has(at - tree.leaves.size) }
    }

    if is_reached[tree.leaves.size + place] { fail :reached_twice(place) }
    is_reached[tree.leaves.size + place] = true
    places.push(place)
    if place >= 0 {
      waiting.extend([tree.splits[place].right, tree.splits[place].left])
    }
  }

  if is_reached.find(false) is some(at) { fail :never_reached(at - tree.leaves.size) }
  places
}

fn node_at(tree: SavedTree, place: Int) -> Node {
  if place < 0 { return :leaf(:full(Full(tree.leaves[-1 - place]))) }
  split = tree.splits[place]
  threshold = if split.threshold == F64.infinity() { F64.max_value() } else { split.threshold }
  :split(split.feature, :full(Full(threshold)), missing_side(split))
}

fn missing_side(split: SavedSplit) -> Side {
  match split.decision {
    8 => :right
    10 => :left
    else => if split.threshold >= 0.0 { :left } else { :right }
  }
}
