import half { F16 }
import ./generated

fn full(value: F64) -> Number { :full(Full(value)) }

test "a model with every kind of line" {
  text = """
    # A comment.
    feature age
    feature # of rooms
    base -1.5e2

    tree# the first
      split # of rooms <= 2.5  # 1 <= 2
        leaf 1
    \tsplit age   <=   -3
    leaf .5\r
    leaf -0
    tree
    leaf 7
    """
  first: List<Node> = [
    :split(1, full(2.5), none),
    :leaf(full(1.0)),
    :split(0, full(-3.0), none),
    :leaf(full(0.5)),
    :leaf(full(-0.0)),
  ]
  expect parse(text) == Model {
    features: ["age", "# of rooms"],
    base: Full(-150.0),
    trees: [Tree { nodes: first }, Tree { nodes: [:leaf(full(7.0))] }],
  }
}

fn root_of(split: Str) -> Node {
  parse(
    "feature missing left\ntree\nsplit missing left <= {split}\nleaf 1\nleaf 2"
  ).trees[0].nodes[0]
}

test "a split may end with a side for missing values" {
  expect root_of("2.5 missing left") == :split(0, full(2.5), :left)
  expect root_of("2.5 \tmissing  right# missing left") == :split(0, full(2.5), :right)
  expect root_of("2.5 # missing left") == :split(0, full(2.5), none)
  expect node_text(root_of("2.5 missing right"), ["a"]) == "split a <= 2.5 missing right"
}

test "any other word after a threshold is refused" {
  ending =
    each("2", "left", "missing", "missing up", "missing Left", "absent left", "missing left x")
  expect root_of("2.5 {ending}") fails Error { line: 3, problem: :bad_side }
  expect root_of(each("# 1", "inf missing left")) fails Error { line: 3, problem: :bad_number }
  expect parse("tree\nleaf 1 missing left") fails Error { line: 2, problem: :bad_number }
}

test "each mistake is reported at its line" {
  expect parse("\nnode 1") fails Error { line: 2, problem: :unknown_line }
  expect parse(each("feature", "feature a <= b", "feature a <=", "feature a\u{1b}b")) fails Error {
    line: 1,
    problem: :bad_name,
  }

  expect parse("feature a\nfeature a") fails Error { line: 2, problem: :repeated_name }
  expect parse("base 1\nbase 1") fails Error { line: 2, problem: :repeated_base }
  expect parse("tree\nleaf {each("", "nan", "inf", "1e999", "1 2")}") fails Error {
    line: 2,
    problem: :bad_number,
  }

  expect parse("feature a\ntree\nsplit a < 1") fails Error { line: 3, problem: :bad_split }
  expect parse("tree\nsplit a <= 1") fails Error { line: 2, problem: :unknown_feature }
  expect parse("tree 1") fails Error { line: 1, problem: :text_after_tree }
  expect parse(each("\n\nleaf 1", "tree\nleaf 1\nleaf 2")) fails Error {
    line: 3,
    problem: :stray_node,
  }

  expect parse("feature a\ntree\nsplit a <= 1\nleaf 1\n{each("", "tree\nleaf 1")}") fails Error {
    line: 2,
    problem: :unfinished_tree,
  }

  expect parse(each("", "feature a")) fails Error { line: 1, problem: :no_trees }
}

test "printing shows the shape, the values and the bits" {
  nodes: List<Node> = [
    :split(0, :half(F16.from_bits(0x2e66)), none),
    :leaf(:half(F16.from_bits(0x8000))),
    :leaf(full(1e5)),
  ]
  expect print(Model { features: ["a"], base: Full(0.1), trees: [Tree { nodes }] }) == """
    feature a
    base 0.1

    tree  # 1
      split a <= 0.0999755859375  # half 0x2e66
        leaf -0  # half 0x8000
        leaf 100000  # full 0x40f86a0000000000

    """
}

test "what's printed reads back with the same values" (
  sketches: List<generated.Sketch<generated.Bits>>,
) {
  model = generated.model(sketches, generated.finite)
  widened = generated.model(sketches, bits => full(generated.finite(bits).value()))
  expect parse(print(model)) == widened
}

table Line | text: Str {
  feature  | "feature a"
  base     | "base 1"
  tree     | "tree"
  split    | "split a <= 1"
  leaf     | "leaf 1"
}

test "any model that's accepted is valid" (lines: List<Line>) {
  model = parse("feature a\ntree\n" + lines.map(line => line.text).join("\n")) catch _ { return }
  expect model.is_valid()
}

test "a name that's valid reads back from its split, however much it looks like syntax" {
  pieces = ["", "a", " ", "\t", "#", "<=", "1", "é"]
  last = each("", "<=", " 1")
  for first in pieces {
    for second in pieces {
      for third in pieces {
        name = "{first}{second}{third}{last}"
        if not models.is_feature_name(name) { continue }
        nodes: List<Node> = [:split(0, full(2.5), none), :leaf(full(1.0)), :leaf(full(2.0))]
        model = Model { features: [name], base: Full(0.0), trees: [Tree { nodes }] }
        expect parse(print(model)) == model
      }
    }
  }
}
