import ./generated { BlockSize, Crowded, Sketch }
import ./plain
import ./text_format
import ./training { Block }

test "only the samples that reach a split narrow its gap" {
  model = text_format.parse("""
    feature a
    feature b
    base 100
    tree
      split a <= 5
        split b <= 20
          leaf 1
          leaf 2
        split b <= 50
          leaf 3
          leaf 4
    """)
  block = Block { count: 4, values: [5.0, 10.0, 1.0, 30.0, 7.0, 19.0, 9.0, 21.0] }
  survey = run(model, Samples { width: 2, blocks: [block] })
  expect survey.predictions == [101.0, 102.0, 103.0, 103.0]
  expect survey.gaps[0][0] == Gap { left: 5.0, right: 7.0 }
  expect survey.gaps[0][1] == Gap { left: 10.0, right: 30.0 }
  expect survey.gaps[0][4] == Gap { left: 21.0 }
}

test "a missing value takes its split's side, sets no limit there and counts below" {
  model = text_format.parse("""
    feature a
    feature b
    tree
      split a <= 5 missing left
        split b <= 20 missing right
          leaf 1
          leaf 2
        leaf 3
    """)
  missing = each(F64.nan(), -F64.nan())
  block = Block { count: 3, values: [missing, 10.0, missing, missing, 7.0, 19.0] }
  survey = run(model, Samples { width: 2, blocks: [block] })
  expect survey.predictions == [1.0, 2.0, 3.0]
  expect survey.gaps[0][0] == Gap { right: 7.0 }
  expect survey.gaps[0][1] == Gap { left: 10.0 }
}

test "a model with no features predicts a constant" {
  model = text_format.parse("tree\nleaf 2")
  expect run(model, Samples { width: 0, blocks: [Block { count: 2 }] }).predictions == [2.0, 2.0]
}

fn expect_plain_answers(model: Model, rows: [[F64; 3]], block_size: Size) {
  survey = run(model, generated.samples(rows, block_size))
  expect survey.predictions == rows.map(row => plain.predict(model, row))
  for index, tree in model.trees {
    for at, node in tree.nodes {
      gap = survey.gaps[index][at]
      if node is :split(_, _, _) {
        expect (gap.left, gap.right) == plain.gap_ends(tree.nodes, at, rows)
      }
    }
  }
}

test "matches the plain version" (
  sketches: List<Sketch<Crowded>>,
  cells: List<[Crowded?; 3]>,
  block_size: BlockSize,
) {
  model = generated.model(sketches, Crowded.number)
  expect_plain_answers(model, generated.rows(cells), block_size)
}

// Generated lists are too short to give each part of the work several blocks.
test "matches the plain version on many blocks" {
  (model, rows) = generated.random_case(seed: each(1, 2, 3), low: 0.0, spread: 1.0)
  expect_plain_answers(model, rows, 19)
}

test "0 and -0 are the same value" {
  model = text_format.parse("feature a\ntree\nsplit a <= {each("0", "-0")}\nleaf 1\nleaf 2")
  block = Block { count: 3, values: [0.0, -0.0, 5e-324] }
  survey = run(model, Samples { width: 1, blocks: [block] })
  expect survey.predictions == [1.0, 1.0, 2.0]
  expect survey.gaps[0][0] == Gap { left: 0.0, right: 5e-324 }
}
