// Rounds a whole model, and measures what that did to its predictions.

import half { F16 }
import ./binary_format
import ./halves
import ./models { Model, Node, Tree }
import ./rounding { Gap }
import ./survey
import ./text_format
import ./training { Samples }

// `gaps` has one for each node of each tree.
pub data Export { file: List<u8>, model: Model, gaps: List<List<Gap>>, drift: Drift }

// How far the predictions moved, up or down. `worst_sample` is the first that moved the furthest.
pub data Drift { samples: Size, largest: F64, worst_sample: Size, mean: F64 }

pub data Overflow { sample: Size }

Overflow is Shown {
  fn text(self) -> Text {
    "the prediction for sample {@sample + 1} is too large for a 64-bit float"
  }
}

pub fn export(original: Model, samples: Samples) -> Export fails Overflow {
  proved require original.is_well_formed() and samples.is_well_formed()

  before = survey.run(original, samples)
  trees = List.filled_by(original.trees.size, i => round_tree(original.trees[i], before.gaps[i]))
  file = binary_format.encode(Model { ..original, trees })

  // From here on, everything is about the bytes that will be saved.
  model = binary_format.decode(file) catch _ { panic("the exported model doesn't read back") }
  after = survey.run(model, samples)

  // From the root down, a split that has the same two sides divides its samples in the same way.
  if after.gaps != before.gaps { panic("a sample changed sides") }
  Export { file, model, gaps: after.gaps, drift: measure(before.predictions, after.predictions) }
}

fn round_tree(tree: Tree, gaps: [Gap]) -> Tree {
  require gaps.size == tree.nodes.size

  Tree { nodes: List.filled_by(gaps.size, at => round_node(tree.nodes[at], gaps[at])) }
}

fn round_node(node: Node, gap: Gap) -> Node {
  claim (result is :leaf(_)) == (node is :leaf(_))

  // A split keeps its feature, and sends each value outside its gap the same way as before.
  claim if node is :split(feature, before) {
    result is :split(same, after) and same == feature and every sample: F64 {
      if sample <= gap.left or sample >= gap.right {
        (sample <= after.value()) == (sample <= before.value())
      }
    }
  }

  // A half-float threshold is in the gap, and no other one there is nearer to the original.
  claim if node is :split(_, before) and result is :split(_, :half(chosen)) {
    gap.left <= halves.value(chosen) < gap.right and every other: F16 {
      if halves.is_finite(other) and gap.left <= halves.value(other) < gap.right {
        rounding.is_as_near(halves.value(chosen), halves.value(other), before.value())
      }
    }
  }

  // A threshold stays at full precision only if no half float fits, and then keeps every bit.
  claim if result is :split(_, :full(_)) {
    result == node and every other: F16 {
      not (halves.is_finite(other) and gap.left <= halves.value(other) < gap.right)
    }
  }

  match node {
    :leaf(value) => :leaf(:half(rounding.round_leaf(value.value()) else return node))
    :split(feature, threshold) => {
      :split(feature, :half(rounding.round_threshold(threshold.value(), gap) else return node))
    }
  }
}

fn measure(before: [F64], after: [F64]) -> Drift fails Overflow {
  require before.size == after.size, before.size > 0

  var largest = 0.0, worst_sample = 0, total = 0.0
  for sample, prediction in before {
    change = (after[sample] - prediction).abs()
    if not change.is_finite() { fail Overflow { sample } }
    if change > largest { (largest, worst_sample) = (change, sample) }
    total += change
  }

  Drift { samples: before.size, largest, worst_sample, mean: total / F64(before.size) }
}

// Lists each node that the file holds at full precision, and then sums up. It counts from 1.
pub fn Export.report(self) -> Text {
  var out = "", splits = Tally {}, leaves = Tally {}
  for index, tree in @model.trees {
    for at, node in tree.nodes {
      edit tally = if node is :leaf(_) { leaves } else { splits }
      if node.number() is :half(_) {
        tally.half += 1
        continue
      }

      tally.full += 1
      out.add("tree {index + 1}, node {at + 1}: {text_format.node_text(node, @model.features)}")
      out.add(" keeps full precision: {why_full(node, @gaps[index][at])}\n")
    }
  }

  out + "splits: {splits}\nleaves: {leaves}\n{@drift}\nfile: {@file.size} bytes\n"
}

type Tally { half: Size = 0, full: Size = 0 }

Tally is Shown {
  fn text(self) -> Text { "{@half} half, {@full} full precision" }
}

Drift is Shown {
  fn text(self) -> Text {
    moved = if @largest == 0.0 {
      "none"
    } else {
      "largest {@largest} (sample {@worst_sample + 1}), mean {@mean}"
    }

    "samples: {@samples}, none changed sides\nprediction change: {moved}"
  }
}

fn why_full(node: Node, gap: Gap) -> Text {
  if node is :leaf(_) { return "it's too large for a half float" }
  var limits = List<Text>()
  if gap.left.is_finite() { limits.push("at least {gap.left}") }
  if gap.right.is_finite() { limits.push("below {gap.right}") }
  "no half float is {limits.join(" and ")}"
}
