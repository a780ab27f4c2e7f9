// Turns a trainer's saved model into one of ours.

import ./models { Full, Model, Node, Side, Tree }
import ./saved { SavedModel, SavedSplit, SavedTree }

// Each holds a place, as the file would write it.
pub type BadLink = reached_twice(Int) | never_reached(Int)

pub data Error { tree: Size, link: BadLink }

Error is Shown {
  fn text(self) -> Text {
    message = match @link {
      :reached_twice(place) => "reach {place_text(place)} more than once"
      :never_reached(place) => "never reach {place_text(place)}"
    }

    "tree {@tree + 1}: left_child and right_child {message}"
  }
}

fn place_text(place: Int) -> Text {
  if place < 0 { "leaf {place}" } else { "split {place}" }
}

pub fn convert(original: SavedModel) -> Model fails Error {
  proved require original.is_well_formed()

  var trees = List<Tree>()
  for index, tree in original.trees {
    trees.push(convert_tree(tree) catch link { fail Error { tree: index, link } })
  }

  Model { features: original.features, base: Full(0.0), trees }
}

fn convert_tree(tree: SavedTree) -> Tree fails BadLink {
  Tree { nodes: preorder(tree).map(place => node_at(tree, place)) }
}

// Lists the tree's places, with each split before its left subtree and then its right.
fn preorder(tree: SavedTree) -> List<Int> fails BadLink {
  // The leaves' places are negative, so these flags begin with the last leaf's.
  var is_reached = List.filled(tree.leaves.size + tree.splits.size, false)
  var places = List<Int>(), waiting: List<Int> = [tree.root()]
  while waiting.pop() is some(place) {
    if is_reached[tree.leaves.size + place] { fail :reached_twice(place) }
    is_reached[tree.leaves.size + place] = true
    places.push(place)
    if place >= 0 {
      waiting.extend([tree.splits[place].right, tree.splits[place].left])
    }
  }

  if is_reached.find(false) is some(at) { fail :never_reached(at - tree.leaves.size) }
  places
}

fn node_at(tree: SavedTree, place: Int) -> Node {
  if place < 0 { return :leaf(:full(Full(tree.leaves[-1 - place]))) }
  split = tree.splits[place]
  threshold = if split.threshold == F64.infinity() { F64.max_value() } else { split.threshold }
  :split(split.feature, :full(Full(threshold)), missing_side(split))
}

fn missing_side(split: SavedSplit) -> Side {
  match split.decision {
    8 => :right
    10 => :left
    else => if split.threshold >= 0.0 { :left } else { :right }
  }
}
