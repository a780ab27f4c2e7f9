const header = "feature_names=a b\n"
const lone_leaf = "Tree=0\nnum_leaves=1\nleaf_value=7\n"

const tree_lines: List<Text> = [
  "num_leaves=3",
  "split_feature=1 0",
  "threshold=inf -2.5e-1",
  "decision_type=10 2",
  "left_child=1 -3",
  "right_child=-1 -2",
  "leaf_value=1 2 3",
]

// The tree with these lines is the file's second.
fn file_with(lines: [Text]) -> Text {
  "{header}{lone_leaf}Tree=1\n{lines.join("\n")}\nend of trees\n"
}

// Puts the line in place of the one with its key.
fn changed(line: Str) -> Text {
  file_with(tree_lines.map(usual => if usual.cut('=').0 == line.cut('=').0 {
    copy line
  } else {
    usual
  }))
}

fn refusal(file: [u8]) -> Text? {
  _ = parse(file) catch e { return "{e}" }
  none
}

fn usual_model() -> SavedModel {
  splits: List<SavedSplit> = [
    SavedSplit { feature: 1, threshold: F64.infinity(), decision: 10, left: 1, right: -1 },
    SavedSplit { feature: 0, threshold: -0.25, decision: 2, left: -3, right: -2 },
  ]

  SavedModel {
    features: ["a", "b"],
    trees: [SavedTree { splits: [], leaves: [7.0] }, SavedTree { splits, leaves: [1.0, 2.0, 3.0] }],
  }
}

test "the keys may come in any order, with either line end and extra spaces" {
  file = file_with(each(tree_lines, tree_lines.reversed()))
  expect parse(file.replace("\n", each("\n", "\r\n", " \n\n"))) == usual_model()
  expect parse(each("", "\u{feff}") + file.trim_end()) == usual_model()
  expect parse(changed("leaf_value= 1  2 3 ")) == usual_model()
}

test "other keys and lines, and all after the end, are ignored, whatever their bytes" {
  noise: List<u8> = concat(["thresholds=1\nthreshold\nTree\nx=1\nx=1\nis_linear=0\n", [0xff, '\n']])
  start = concat([noise, "num_tree_per_iteration=1\nnum_leaves=31\n", header, lone_leaf, noise])
  after = concat(["end of trees\naverage_output\nTree=2\nend of trees\n", header, noise])
  expect parse(concat([start, "Tree=1\n", tree_lines.join("\n"), "\n", after])) == usual_model()
}

test "a tree of one leaf may have the splits' lists, if they're empty" {
  key = each("split_feature", "threshold", "decision_type", "left_child", "right_child")
  expect parse("{header}{lone_leaf}{key}=\nend of trees").trees == [usual_model().trees[0]]
  expect refusal("{header}{lone_leaf}{key}=0\nend of trees")
    == "tree 1: '{key}' needs 0 entries, but has 1"
}

test "each of a tree's keys is needed once, with the right number of entries" {
  line = each(tree_lines)
  (key, count) = (line.cut('=').0, line.count(" ") + 1)
  expect refusal(file_with(tree_lines.filter(other => other != line)))
    == "tree 2: '{key}' is absent"
  expect refusal(file_with(tree_lines + [line])) == "tree 2: '{key}' is repeated"
  needs = "tree 2: '{key}' needs {count.with_noun("entry", "entries")}"
  expect refusal(changed("{line} 0")) == "{needs}, but has {count + 1}"
  expect refusal(changed("{key}=")) == "{needs}, but has 0"
}

test "a wrong entry is named" {
  (start, entries, expected) = each(
    ("num_leaves=", "0 -1 x 3.0 99999999999999999999", "a count of 1 or more as entry 1"),
    ("leaf_value=1 2 ", "inf nan 1e999 x", "a finite number as entry 3"),
    ("split_feature=1 ", "2 -1 a", "a feature's position as entry 2"),
    ("threshold=1 ", "-inf nan 1e999 Infinity 1,5", "a finite number or inf as entry 2"),
    ("decision_type=0 ", "1 3 4 6 9 12 -8 258 x", "0, 2, 8 or 10 as entry 2"),
    (
      "left_child=1 ",
      "2 -4 x -9223372036854775808",
      "one of the tree's splits or leaves as entry 2",
    ),
    ("right_child=-1 ", "2 -4 0.5", "one of the tree's splits or leaves as entry 2"),
  )

  for entry in entries.words() {
    expect refusal(changed(start + entry)) == "tree 2: '{start.cut('=').0}' needs {expected}"
  }
}

test "a huge count of leaves isn't believed" {
  expect refusal(changed("num_leaves=1000000000000000000"))
    == "tree 2: 'leaf_value' needs 1,000,000,000,000,000,000 entries, but has 3"
}

test "a model that we can't represent is refused, wherever it says so" {
  line =
    each("average_output", "is_linear=1", "is_linear=", "num_class=", "num_tree_per_iteration=3")
  message = "'{line.cut('=').0}' marks a kind of model that can't be represented"
  expect refusal("{line}\r\n" + file_with(tree_lines)) == message
  expect refusal(file_with(tree_lines + ["is_linear=0", line])) == "tree 2: {message}"
}

// The keys with which a trainer says how many scores a row gets.
type CountKey = num_class | num_tree_per_iteration

// `section` is 0 for the lines before the trees.
type Count { key: CountKey, scores: Int where 0 <= it <= 3, section: Int where 0 <= it <= 2 }

test "a model is read only if all that it says of its scores is that a row gets one" (
  counts: List<Count>,
) {
  var sections: List<Text> = [header, lone_leaf, "Tree=1\n{tree_lines.join("\n")}\n"]
  for count in counts {
    sections[count.section].add("{count.key.name}={count.scores}\n")
  }

  file = "{sections.join("")}end of trees"
  wrong = counts.filter(count => count.scores != 1)
  if wrong.is_empty() {
    expect parse(file) == usual_model()
  } else {
    expect refusal(file) is some(message)
      and wrong.any(count => message.contains("'{count.key.name}' marks a kind of model"))
  }
}

test "the features are listed once, before the trees, and follow our rules" {
  rest = "{lone_leaf}end of trees"
  expect parse("feature_names=é a=b #c <=\n{rest}").features == ["é", "a=b", "#c", "<="]
  expect parse("feature_names=\n{rest}").features.is_empty()
  expect refusal(rest) == "'feature_names' is absent"
  expect refusal(header + header + rest) == "'feature_names' is repeated"
  expect refusal("feature_names=a b a\n{rest}") == "'feature_names' lists 'a' more than once"
  expect refusal(header + lone_leaf + header + rest.replace("Tree=0", "Tree=1"))
    == "tree 1: 'feature_names' belongs before the first tree"
  expect refusal(concat(["feature_names=a b", [each(0x09, 0x1b, 0xff)], "c\n", rest]))
    == "'feature_names' needs a UTF-8 name with no control character as entry 2"
}

test "the first tree's line that's out of place is named, even if the tree's keys are still there" {
  line = each("", " Tree=1", "Tree=", "Tree=x", "Tree=0", "Tree=2", "Tree=-1", "Tree=1 2")
  keys = "num_leaves=1\nleaf_value=7\n"
  expect refusal("{header}{lone_leaf}{line}\n{keys}Tree=2\n{keys}end of trees")
    == "'Tree=1' has to be the next line that begins with 'Tree='"
}

test "of two faults, the header's is named first, then a tree's number, and then a tree's keys" {
  trees = "Tree=0\nnum_leaves=1\nleaf_value=nan\nTree=2\nnum_leaves=1\nleaf_value=1\nend of trees\n"
  expect refusal("num_class=2\n{trees}")
    == "'num_class' marks a kind of model that can't be represented"
  expect refusal(trees) == "'feature_names' is absent"
  expect refusal("feature_names=x\n{trees}")
    == "'Tree=1' has to be the next line that begins with 'Tree='"
}

type TreeNumber = Int where 0 <= it < 4
type Start = intact | indented | deleted

// A tree whose one leaf is its number, and what became of its `Tree=` line.
type Piece { number: TreeNumber, start: Start }

fn Piece.lines(self) -> Text {
  start = match @start {
    :intact => "Tree={@number}\n"
    :indented => " Tree={@number}\n"
    :deleted => ""
  }

  "{start}num_leaves=1\nleaf_value={@number}\n"
}

// After a few good trees, the others may be skipped, repeated, out of order or damaged.
test "a file is read only with every tree, once and in order" (
  good: TreeNumber,
  others: List<Piece>,
) {
  pieces = List.filled_by(good, number => Piece { number, start: :intact }) + others
  file = "{header}{pieces.map(Piece.lines).join("")}end of trees"

  // A tree's keys are ignored before the first tree.
  trees = pieces[(pieces.find_where(piece => piece.start is :intact) else pieces.size)..]
  in_order = List.filled_by(trees.size, number => number)
  if trees.size > 0
      and trees.all(tree => tree.start is :intact)
      and trees.map(tree => Int(tree.number)) == in_order {
    expect parse(file).trees.map(tree => tree.leaves[0]) == in_order.map(number => F64(number))
  } else {
    expect refusal(file) is not none
  }
}

test "a file that's cut short anywhere, or has no trees, is refused" {
  file = file_with(tree_lines).trim_end()
  for size in 0..file.size { expect refusal(file[..size]) == "'end of trees' is absent" }
  expect refusal("{header}end of trees\n{lone_leaf}") == "'Tree=0' is absent"
}
