// A gradient-boosted model. Its prediction for a sample is its base, plus the leaf that the sample
// reaches in each tree.

import half { F16 }
import ./halves

// A 64-bit float, held as its bits so that `==` on two models tells 0 from -0.
pub data Full { bits: u64 }

pub fn Full.new(value: F64) -> Full { Full { bits: value.bits() } }

pub fn Full.value(self) -> F64 { F64.from_bits(@bits) }

pub type Number = half(F16) | full(Full)

pub fn Number.value(self) -> F64 {
  match self {
    :half(half) => halves.value(half)
    :full(full) => full.value()
  }
}

pub type Side = left | right

// A split sends a sample left if its value of that feature is at most the threshold. It may name
// the side that a missing value takes.
pub type Node = leaf(Number) | split(feature: Size, threshold: Number, missing: Side?)

pub fn Node.number(self) -> Number {
  match self {
    :leaf(number) | :split(_, number, _) => number
  }
}

pub fn Node.missing_side(self) -> Side? {
  if self is :split(_, _, missing) { missing } else { none }
}

// The nodes are in preorder: each split is followed by its left subtree, and then by its right.
pub data Tree { nodes: List<Node> }

pub data Model { features: List<Text>, base: Full, trees: List<Tree> }

// For each feature, whether every split on it names a side for missing values.
pub fn Model.may_be_missing(self) -> List<Bool> {
  proved require @is_well_formed()
  claim result.size == @features.size
  claim every feature, allowed in result {
    allowed == every tree in @trees { names_sides(tree.nodes, feature) }
  }

  var allowed = List.filled(@features.size, true)
  for tree in @trees {
    for node in tree.nodes {
      if node is :split(feature, _, none) { allowed[feature] = false }
    }
  }

  allowed
}

pub spec fn names_sides(nodes: [Node], feature: Int) -> Bool {
  every node in nodes {
    if node is :split(tested, _, none) { tested != feature }
  }
}

// Both readers of models return only valid ones.
pub fn Model.is_valid(self) -> Bool {
  claim result == @is_well_formed()

  @features.all(name => is_feature_name(name))
    and Set.of(@features).size == @features.size
    and @base.value().is_finite()
    and @trees.size > 0
    and @trees.all(tree => tree.is_valid(@features.size))
}

fn Tree.is_valid(self, feature_count: Size) -> Bool {
  claim result == @is_well_formed(feature_count)

  var pending = 1
  for at, node in @nodes {
    invariant pending == pending_subtrees(@nodes[..at]) and pending >= 0
    invariant is_start_of_tree(@nodes[..at], feature_count)

    if pending == 0 or not node.is_valid(feature_count) { return false }
    pending += if node is :leaf(_) { -1 } else { 1 }
  }

  pending == 0
}

pub fn Node.is_valid(self, feature_count: Size) -> Bool {
  @number().value().is_finite()
    and if self is :split(feature, _, _) { feature < feature_count } else { true }
}

// What `is_valid` tests, in the form that claims use.
pub spec fn Model.is_well_formed(self) -> Bool {
  are_feature_names(@features)
    and @base.value().is_finite()
    and @trees.size > 0
    and every tree in @trees { tree.is_well_formed(@features.size) }
}

pub spec fn Tree.is_well_formed(self, feature_count: Size) -> Bool {
  is_start_of_tree(@nodes, feature_count) and pending_subtrees(@nodes) == 0
}

// Each node is valid, and fills a place that the nodes before it left open.
pub spec fn is_start_of_tree(nodes: [Node], feature_count: Size) -> Bool {
  every at in 0..nodes.size {
    nodes[at].is_valid(feature_count) and pending_subtrees(nodes[..at]) > 0
  }
}

// How many subtrees still have to follow these nodes, to complete their tree.
pub spec fn pending_subtrees(nodes: [Node]) -> Int {
  1 + nodes.sum(node => if node is :leaf(_) { -1 } else { 1 })
}

pub spec fn are_feature_names(names: [Text]) -> Bool {
  every later, name in names {
    is_feature_name(name) and every earlier in 0..later { names[earlier] != name }
  }
}

// Whether the name can be printed safely, and read back from a split's line in the text format.
pub fn is_feature_name(name: Str) -> Bool {
  not name.is_empty()
    and name == name.trim()
    and not name.contains(" <= ")
    and not name.ends_with(" <=")
    and not name.char_list().any(char => char.is_unsafe_to_print())
}
