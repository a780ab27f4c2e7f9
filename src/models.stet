// A gradient-boosted model. Its prediction for a sample is its base, plus the leaf that the sample
// reaches in each tree.

import half { F16 }
import ./halves

// A 64-bit float, held as its bits so that `==` on two models tells 0 from -0.
pub data Full { bits: u64 }

pub fn Full.new(value: F64) -> Full { Full { bits: value.bits() } }

pub fn Full.value(self) -> F64 { F64.from_bits(@bits) }

pub type Number = half(F16) | full(Full)

pub fn Number.value(self) -> F64 {
  match self {
    :half(half) => halves.value(half)
    :full(full) => full.value()
  }
}

// A split sends a sample left if its value of that feature is at most the threshold.
pub type Node = leaf(Number) | split(feature: Size, threshold: Number)

pub fn Node.number(self) -> Number {
  match self {
    :leaf(number) | :split(_, number) => number
  }
}

// The nodes are in preorder: each split is followed by its left subtree, and then by its right.
pub data Tree { nodes: List<Node> }

pub data Model { features: List<Text>, base: Full, trees: List<Tree> }

// Both readers of models return only valid ones.
pub fn Model.is_valid(self) -> Bool {
  @features.all(name => is_feature_name(name))
    and Set.of(@features).size == @features.size
    and @base.value().is_finite()
    and @trees.size > 0
    and @trees.all(tree => tree.is_valid(@features.size))
}

fn Tree.is_valid(self, feature_count: Size) -> Bool {
  var missing_subtrees = 1
  for node in @nodes {
    if missing_subtrees == 0 or not node.number().value().is_finite() { return false }
    match node {
      :leaf(_) => missing_subtrees -= 1
      :split(feature, _) => {
        if feature >= feature_count { return false }
        missing_subtrees += 1
      }
    }
  }

  missing_subtrees == 0
}

// Whether the name can be printed safely, and read back from a split's line in the text format.
pub fn is_feature_name(name: Str) -> Bool {
  not name.is_empty()
    and name == name.trim()
    and not name.contains(" <= ")
    and not name.ends_with(" <=")
    and not name.char_list().any(char => char.is_unsafe_to_print())
}
