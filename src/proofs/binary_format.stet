// Where each split's side stands in the list of them all.

part of binary_format

proof fn sides_around(trees: [Tree], at: Int) {
  require 0 <= at < trees.size
  claim sides_of(trees)
    == sides_of(trees[..at]) + sides_in(trees[at].nodes) + sides_of(trees[at + 1..])
}

proof fn same_count(trees: [Tree]) {
  claim sides_of(trees.map(bare_tree)).size == sides_of(trees).size

  if trees.last() is some(last) {
    same_count(trees[..trees.size - 1])
    same_count_in(last.nodes)
  }
}

proof fn same_count_in(nodes: [Node]) {
  claim sides_in(nodes.map(bare_node)).size == sides_in(nodes).size
}
