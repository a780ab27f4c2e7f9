// Reads and writes a model as plain text:
//
//   feature age
//   base 0.5
//   tree
//     split age <= 30.5 missing left
//       leaf -0.25
//       leaf 0.75
//
// Nodes are in preorder, and indentation means nothing. A # begins a comment, except on a feature's
// line or in a split's name.

import ./models { Full, Model, Node, Number, Side, Tree }

pub table Problem | message: Str {
  unknown_line    | "expected feature, base, tree, split or leaf"
  bad_name        | "a feature needs a name, with no control character and no ' <= ' in it"
  repeated_name   | "this feature was already declared"
  repeated_base   | "the base was already given"
  bad_number      | "expected a finite number"
  bad_split       | "expected split NAME <= NUMBER"
  bad_side        | "expected a finite number, and then only 'missing left' or 'missing right'"
  unknown_feature | "this feature hasn't been declared"
  text_after_tree | "expected nothing after tree"
  stray_node      | "this node has no place in a tree"
  unfinished_tree | "this tree is missing a node"
  no_trees        | "the model has no trees"
}

pub data Error { line: Int, problem: Problem }

Error is Shown {
  fn text(self) -> Text { "line {@line}: {@problem.message}" }
}

pub fn parse(text: Str) -> Model fails Error {
  claim if succeeds { result.is_well_formed() }

  var parser = Parser {}
  for line in text.lines() {
    parser.line += 1
    parser.read_line(line.trim())
  }

  parser.finish()
}

type Parser {
  line: Int = 0,
  features: Map<Text, Size> = Map(),
  base: Full? = none,
  trees: List<Tree> = [],

  // These two describe the last tree.
  tree_line: Int = 0,
  pending_subtrees: Int = 0,
}
  claim every name, position in @features {
    models.is_feature_name(name) and position < @features.size
  }
  claim if @base is some(base) { base.value().is_finite() }
  claim every tree in @trees { models.is_start_of_tree(tree.nodes, @features.size) }
  claim every index in 0..@trees.size - 1 { models.pending_subtrees(@trees[index].nodes) == 0 }
  claim @pending_subtrees >= 0
  claim @pending_subtrees
    == if @trees.last() is some(tree) { models.pending_subtrees(tree.nodes) } else { 0 }

fn Parser.error(self, problem: Problem) -> Error { Error { line: @line, problem } }

fn Parser.read_line(edit self, line: Str) {
  keyword = line[..line.find_in(keyword_ends) else line.size]
  rest = line[keyword.size..].trim()
  match keyword {
    "" => {}
    "feature" => @declare_feature(rest)
    "base" => {
      if @base is not none { fail @error(:repeated_base) }
      @base = @number(rest)
    }
    "tree" => @begin_tree(rest)
    "split" => @add_node(@split(rest))
    "leaf" => @add_node(:leaf(:full(@number(rest))))
    else => fail @error(:unknown_line)
  }
}

const keyword_ends = ascii_set(" \t#")

fn without_comment(text: Str) -> Str { text.cut('#').0.trim() }

fn Parser.number(self, text: Str) -> Full {
  claim if succeeds { result.value().is_finite() }

  Full(without_comment(text).to_float() else fail @error(:bad_number))
}

fn Parser.split(self, text: Str) -> Node {
  (name, some(rest)) = text.cut_text(" <= ") else fail @error(:bad_split)
  feature = @features.get(name.trim()) else fail @error(:unknown_feature)
  words = without_comment(rest).words().list()
  [threshold, ..] = words else fail @error(:bad_number)
  :split(feature, :full(@number(threshold)), @missing_side(words[1..]))
}

fn Parser.missing_side(self, words: [Str]) -> Side? {
  match words {
    [] => none
    ["missing", side] => Side.from_name(side) else fail @error(:bad_side)
    else => fail @error(:bad_side)
  }
}

fn Parser.declare_feature(edit self, name: Str) {
  if not models.is_feature_name(name) { fail @error(:bad_name) }
  if @features.has(name) { fail @error(:repeated_name) }
  @features[name] = @features.size
}

fn Parser.begin_tree(edit self, rest: Str) {
  @check_tree_is_finished()
  if not without_comment(rest).is_empty() { fail @error(:text_after_tree) }
  @trees.push(Tree { nodes: [] })
  @tree_line = @line
  @pending_subtrees = 1
}

fn Parser.add_node(edit self, node: Node) {
  proved require node.is_valid(@features.size)

  if @pending_subtrees == 0 { fail @error(:stray_node) }
  @pending_subtrees += if node is :leaf(_) { -1 } else { 1 }
  @trees[@trees.size - 1].nodes.push(node)
}

fn Parser.check_tree_is_finished(self) {
  if @pending_subtrees > 0 { fail Error { line: @tree_line, problem: :unfinished_tree } }
}

fn Parser.finish(take self) -> Model {
  claim if succeeds { result.is_well_formed() }

  @check_tree_is_finished()
  if @trees.is_empty() { fail Error { line: max(@line, 1), problem: :no_trees } }
  Model { features: @features.keys(), base: @base else Full(0.0), trees: @trees }
}

// Deeper nodes aren't indented further, or a long chain's text would grow with its square.
const max_indent_levels = 32

// Returns text that `parse` reads as the same values, with each node's bits in a comment.
pub fn print(model: Model) -> Text {
  var out = ""
  for name in model.features { out.add("feature {name}\n") }
  out.add("base {decimal(model.base.value())}\n")
  for index, tree in model.trees {
    out.add("\ntree  # {index + 1}\n")
    var waiting_depths: List<Int> = [1]
    for node in tree.nodes {
      depth = waiting_depths.pop() else panic("a valid tree has a place for each node")
      indent = "  ".repeat(min(depth, max_indent_levels))
      out.add("{indent}{node_text(node, model.features)}  # {bits_text(node.number())}\n")
      if node is :split(_, _, _) { waiting_depths.extend([depth + 1, depth + 1]) }
    }
  }

  out
}

pub fn node_text(node: Node, features: [Text]) -> Text {
  match node {
    :leaf(number) => "leaf {decimal(number.value())}"
    :split(feature, threshold, missing) => {
      ending = if missing is some(side) { " missing {side.name}" } else { "" }
      "split {features[feature]} <= {decimal(threshold.value())}{ending}"
    }
  }
}

fn bits_text(number: Number) -> Text {
  match number {
    :half(half) => "half 0x{half.bits().hex(4)}"
    :full(full) => "full 0x{full.bits.hex(16)}"
  }
}

// Interpolation alone would drop the sign of -0.
fn decimal(value: F64) -> Text {
  if value.bits() == 1 << 63 { "-0" } else { "{value}" }
}
