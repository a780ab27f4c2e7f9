import random
import ./plain
import ./saved { Decision }

// Each split is given as its two children, and each leaf's value is its place.
fn linked(children: [(Int, Int)]) -> SavedTree {
  SavedTree {
    splits: children.map(((left, right)) => SavedSplit {
      feature: 0,
      threshold: 1.5,
      decision: 8,
      left,
      right,
    }),
    leaves: List.filled_by(children.size + 1, i => F64(-1 - i)),
  }
}

fn converted(trees: [SavedTree]) -> Model { convert(SavedModel { features: ["a", "b"], trees }) }

test "the nodes are put in preorder, and the base is 0" {
  split: Node = :split(0, :full(Full(1.5)), :right)
  leaves = List.filled_by(4, i => Node.leaf(:full(Full(F64(-1 - i)))))
  nodes = [split, split, leaves[0], leaves[3], split, leaves[1], leaves[2]]
  expect converted([linked([(2, 1), (-2, -3), (-1, -4)]), linked([])]) == Model {
    features: ["a", "b"],
    base: Full(0.0),
    trees: [Tree { nodes: nodes[..] }, Tree { nodes: [leaves[0]] }],
  }
}

fn root_for(threshold: F64, decision: Decision) -> Node {
  split = SavedSplit { feature: 1, threshold, decision, left: -1, right: -2 }
  converted([SavedTree { splits: [split], leaves: [1.0, 2.0] }]).trees[0].nodes[0]
}

test "8 and 10 name a side, and with 0 or 2 it's the one that 0 takes" {
  expect root_for(each(-1.0, 1.0), 8).missing_side() == :right
  expect root_for(each(-1.0, 1.0), 10).missing_side() == :left
  decision: Decision = each(0, 2)
  expect root_for(each(0.0, -0.0, 5e-324, F64.infinity()), decision).missing_side() == :left
  expect root_for(-5e-324, decision).missing_side() == :right
}

test "a threshold keeps its bits, unless it's infinite" {
  threshold = each(-0.0, 5e-324, 0.1, -F64.max_value())
  expect root_for(threshold, 8) == :split(1, :full(Full(threshold)), :right)
  expect root_for(F64.infinity(), 8) == :split(1, :full(Full(F64.max_value())), :right)
}

fn bad_link(children: [(Int, Int)]) -> Text? {
  _ = converted([linked([]), linked(children)]) catch e { return "{e}" }
  none
}

test "every split and leaf has to be reached exactly once" {
  start = "tree 2: left_child and right_child"
  expect bad_link([(-1, 1), (0, -3)]) == "{start} reach split 0 more than once"
  expect bad_link([(1, 1), (-1, -2)]) == "{start} reach split 1 more than once"
  expect bad_link([(-1, 1), (-2, -1)]) == "{start} reach leaf -1 more than once"

  // Each child is named once here, but split 1 is its own parent.
  expect bad_link([(-1, -2), (1, -3)]) == "{start} never reach leaf -3"
}

const thresholds: List<F64> = [-1.5, -5e-324, -0.0, 0.0, 5e-324, 2.0, F64.infinity()]
const decisions: List<Decision> = [0, 2, 8, 10]

// Grows a tree as a trainer does, by splitting one leaf at a time.
fn grown(edit rng: random.Rng, split_count: Size) -> SavedTree {
  var tree = linked([])
  for place in 0..split_count {
    leaf = -1 - rng.below(tree.leaves.size)
    for edit parent in tree.splits {
      if parent.left == leaf { parent.left = place }
      if parent.right == leaf { parent.right = place }
    }

    new_leaf = -1 - tree.leaves.size
    tree.leaves.push(F64(new_leaf))
    (left, right) = if rng.below(2) == 0 { (leaf, new_leaf) } else { (new_leaf, leaf) }
    threshold = thresholds[rng.below(thresholds.size)]
    decision = decisions[rng.below(decisions.size)]
    tree.splits.push(SavedSplit { feature: rng.below(2), threshold, decision, left, right })
  }

  tree
}

// Walks the trainer's tree as README.md describes it, under "A trainer's saved model".
fn plain_leaf(tree: SavedTree, row: [F64]) -> F64 {
  var place = if tree.leaves.size == 1 { -1 } else { 0 }
  while place >= 0 {
    split = tree.splits[place]
    var value = row[split.feature]
    if value.is_nan() and split.decision < 8 { value = 0.0 }
    goes_left = if value.is_nan() { split.decision == 10 } else { value <= split.threshold }
    place = if goes_left { split.left } else { split.right }
  }

  tree.leaves[-place - 1]
}

test "every row reaches the same leaf as in the saved tree" {
  values = [F64.nan(), -F64.max_value(), -1.5, -5e-324, -0.0, 0.0, 5e-324, 2.0, F64.max_value()]
  var rng = random.new(1)
  for _ in 0..300 {
    tree = grown(edit rng, rng.below(12))
    model = converted([tree])
    expect model.is_valid()
    for a in values {
      for b in values {
        expect plain.predict(model, [a, b]) == plain_leaf(tree, [a, b])
      }
    }
  }
}
