// What an export tells its user. It counts trees and nodes from 1.

import ./drifting { Drift }
import ./exporting { Export }
import ./holdout { Holdout }
import ./models { Node, Number, Tree }
import ./rounding { Gap }
import ./text_format

// Lists each node that the file holds at full precision, and then sums up.
pub fn text(exported: Export, held_out: Holdout? = none) -> Text {
  claim every index, tree in exported.model.trees { names_full_nodes(result, index, tree.nodes) }

  var out = ""
  for index, tree in exported.model.trees {
    for at, node in tree.nodes {
      // The report already names the earlier trees' full nodes, and this tree's so far.
      invariant every done in 0..index {
        names_full_nodes(out, done, exported.model.trees[done].nodes)
      }

      invariant names_full_nodes(out, index, tree.nodes[..at])

      if node.number() is :half(_) { continue }
      out.add("tree {index + 1}, node {at + 1}: ")
      out.add(text_format.node_text(node, exported.model.features))
      out.add(" keeps full precision: {why_full(node, exported.gaps[index][at])}\n")
    }
  }

  out + summary(exported, held_out)
}

spec fn names_full_nodes(report: [u8], index: Int, nodes: [Node]) -> Bool {
  every at, node in nodes {
    if node.number() is :full(_) { report.contains("tree {index + 1}, node {at + 1}: ") }
  }
}

fn summary(exported: Export, held_out: Holdout?) -> Text {
  var out = node_lines(exported.model.trees)
  out.add(sample_lines("", exported.drift, changed_sides: 0))
  out.add("file: {exported.file.size} bytes\n")
  if held_out is some(rows) {
    out.add(sample_lines("held-out ", rows.drift, rows.changed_sides))
  }

  out
}

fn node_lines(trees: [Tree]) -> Text {
  var splits = Tally {}, leaves = Tally {}
  for tree in trees {
    for node in tree.nodes {
      match node {
        :split(_, threshold, _) => splits.add(threshold)
        :leaf(value) => leaves.add(value)
      }
    }
  }

  "splits: {splits}\nleaves: {leaves}\n"
}

fn sample_lines(prefix: Str, drift: Drift, changed_sides: Size) -> Text {
  count = if changed_sides == 0 { "none" } else { "{changed_sides}" }
  "{prefix}samples: {drift.samples}, {count} changed sides\n{prefix}prediction change: {drift}\n"
}

type Tally { half: Int = 0, full: Int = 0 }

fn Tally.add(edit self, number: Number) {
  match number {
    :half(_) => @half += 1
    :full(_) => @full += 1
  }
}

Tally is Shown {
  fn text(self) -> Text { "{@half} half, {@full} full precision" }
}

fn why_full(node: Node, gap: Gap) -> Text {
  if node is :leaf(_) { return "it's too large for a half float" }
  var limits = List<Text>()
  if gap.left.is_finite() { limits.push("at least {gap.left}") }
  if gap.right.is_finite() { limits.push("below {gap.right}") }
  "no half float is {limits.join(" and ")}"
}
