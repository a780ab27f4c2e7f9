import ./generated { Crowded, Sketch }
import ./plain
import ./report
import ./text_format
import ./training

fn report_on(model_text: Str, csv_text: Str) -> Text {
  model = text_format.parse(model_text)
  report.text(export(model, training.parse(csv_text, model.features, model.may_be_missing())))
}

test "the report names what keeps full precision, and says how far predictions moved" {
  model = """
    feature a
    tree
      split a <= 2049
        leaf 2048.5
        leaf 2051
    tree
      split a <= 1
        split a <= 0.1
          leaf 0
          leaf 70000.5
        split a <= 1e6
          leaf 0
          leaf 0
    tree
      split a <= -1e6
        leaf 0
        leaf 0
    """
  expect report_on(model, "a\n2048.5\n2049.5\n-70000\n90000\n") == """
    tree 1, node 1: split a <= 2049 keeps full precision: no half float is at least 2048.5 and below 2049.5
    tree 2, node 4: leaf 70000.5 keeps full precision: it's too large for a half float
    tree 2, node 5: split a <= 1000000 keeps full precision: no half float is at least 90000
    tree 3, node 1: split a <= -1000000 keeps full precision: no half float is below -70000
    splits: 2 half, 3 full precision
    leaves: 7 half, 1 full precision
    samples: 4, none changed sides
    prediction change: largest 1 (sample 2), mean 0.75
    file: 86 bytes

    """
}

test "a prediction that overflows is refused" {
  model = "feature a\nbase 1e308\ntree\nsplit a <= 0\nleaf 0\nleaf 1e308"
  expect report_on(model, "a\n0\n1") fails Overflow { sample: 1 }
}

test "an export keeps every rule" (
  sketches: List<Sketch<Crowded>>,
  first: [Crowded?; 3],
  rest: List<[Crowded?; 3]>,
) {
  original = generated.model(sketches, Crowded.number)
  rows = generated.rows([first] + rest)
  exported = export(original, generated.samples(rows, 5))
  compact = binary_format.decode(exported.file)
  expect compact.features == original.features and compact.base == original.base
  expect compact.trees.size == original.trees.size

  printed = report.text(exported)
  for index, tree in original.trees {
    nodes = compact.trees[index].nodes
    expect nodes.size == tree.nodes.size
    for row in rows { expect plain.path(nodes, row) == plain.path(tree.nodes, row) }
    for at, node in tree.nodes {
      expect nodes[at].missing_side() == node.missing_side()
      wanted = plain_rounding(tree.nodes, at, rows)
      expect printed.contains("tree {index + 1}, node {at + 1}:") == (wanted is none)
      if wanted is some(value) {
        expect nodes[at].number() is :half(half) and halves.value(half) == value
      } else {
        expect nodes[at] == node
      }
    }
  }

  all_nodes = compact.trees.flat_map(tree => tree.nodes)
  for (kind, is_leaf) in [("splits", false), ("leaves", true)] {
    of_kind = all_nodes.filter(node => (node is :leaf(_)) == is_leaf)
    full = of_kind.count(node => node.number() is :full(_))
    expect printed.lines().has("{kind}: {of_kind.size - full} half, {full} full precision")
  }

  expect printed.lines().has("samples: {rows.size}, none changed sides")
  expect exported.drift == plain.drift(original, compact, rows)
}

fn plain_rounding(nodes: [Node], at: Int, rows: [[F64; 3]]) -> F64? {
  value = nodes[at].number().value()
  if nodes[at] is :split(_, _, _) {
    (left, right) = plain.gap_ends(nodes, at, rows)
    return plain.nearest_half(value, left, right)
  }

  if value.abs() < 65_520.0 { plain.nearest_half(value, -1e6, 1e6) } else { none }
}
