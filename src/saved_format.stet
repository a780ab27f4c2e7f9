// Reads the file in which a trainer saves a model:
//
//   feature_names=age income
//   Tree=0
//   num_leaves=2
//   split_feature=0
//   threshold=30.5
//   decision_type=2
//   left_child=-1
//   right_child=-2
//   leaf_value=-0.25 0.75
//   end of trees
//
// It's read as bytes, since what's ignored needn't be UTF-8.

import ./models
import ./saved { Decision, SavedModel, SavedSplit, SavedTree }

pub type Problem =
  | absent
  | repeated
  | inside_tree
  | not_next
  | unsupported
  | wrong_count(found: Size, expected: Int)
  | bad_entry(at: Size, expected: Text)
  | repeated_name(Text)

// `name` is a key, or a whole line.
pub data Error { tree: Size?, name: Text, problem: Problem }

Error is Shown {
  fn text(self) -> Text {
    message = match @problem {
      :absent => "is absent"
      :repeated => "is repeated"
      :inside_tree => "belongs before the first tree"
      :not_next => "has to be the next line that begins with 'Tree='"
      :unsupported => "marks a kind of model that can't be represented"
      :wrong_count(found, expected) =>
        "needs {expected.with_noun("entry", "entries")}, but has {found}"
      :bad_entry(at, expected) => "needs {expected} as entry {at + 1}"
      :repeated_name(name) => "lists '{name}' more than once"
    }

    place = if @tree is some(index) { "tree {index + 1}: " } else { "" }
    "{place}'{@name}' {message}"
  }
}

pub fn parse(file: [u8]) -> SavedModel fails Error {
  claim if succeeds { result.is_well_formed() }

  lines = (file.strip_prefix("\u{feff}") else file).split('\n').map(line => line.trim_end())
  end = lines.find_where(line => line == "end of trees")
    else fail Error { tree: none, name: "end of trees", problem: :absent }

  (header, tree_texts) = cut_into_trees(lines[..end])
  header.check_is_supported()
  features = header.feature_names()

  // This comes before the trees are read, since one that has lost its line joins the one above.
  for index, text in tree_texts {
    if text.number != index { fail header.error("Tree={index}", :not_next) }
  }

  var trees = List<SavedTree>()
  for index, text in tree_texts {
    trees.push(Section { tree: index, lines: text.lines }.saved_tree(features.size))
  }

  if trees.is_empty() { fail header.error("Tree=0", :absent) }
  SavedModel { features, trees }
}

// The number on a tree's `Tree=` line, if that's an integer, and the lines below it.
type TreeText { number: Int?, lines: [[u8]] }

// Returns the lines before the first tree, and then each tree's.
fn cut_into_trees(lines: [[u8]]) -> (Section, List<TreeText>) {
  var trees = List<TreeText>(), end = lines.size
  for at, line in reverse lines {
    number = line.strip_prefix("Tree=") else continue
    trees.push(TreeText { number: number.trim().to_int(), lines: lines[at + 1..end] })
    end = at
  }

  trees.reverse()
  (Section { tree: none, lines: lines[..end] }, trees)
}

// The lines of one tree, or those before the first.
type Section { tree: Size?, lines: [[u8]] }

fn Section.error(self, name: Str, problem: Problem) -> Error {
  Error { tree: @tree, name, problem }
}

// What follows the = on each line that has this key.
fn Section.values(self, key: Str) -> List<[u8]> {
  @lines.filter_map(line => (try line.strip_prefix(key)).strip_prefix("="))
}

fn Section.check_is_supported(self) fails Error {
  if @lines.any(line => line == "average_output") { fail @error("average_output", :unsupported) }
  for (key, supported) in [("is_linear", 0), ("num_class", 1), ("num_tree_per_iteration", 1)] {
    if @values(key).any(value => value.trim().to_int() != supported) {
      fail @error(key, :unsupported)
    }
  }
}

fn Section.entries(self, key: Str) -> List<[u8]> fails Error {
  match @values(key) {
    [] => fail @error(key, :absent)
    [value] => value.split(' ').filter(entry => not entry.is_empty())
    else => fail @error(key, :repeated)
  }
}

// A list that needs no entries may be left out.
fn Section.list<T>(self, key: Str, count: Int, expected: Str, read_entry: fn([u8]) -> T?) -> List<T>
    fails Error {
  claim if succeeds {
    result.size == count and every item in result {
      any entry: List<u8> { identical(read_entry(entry), some(item)) }
    }
  }

  if count == 0 and @values(key).is_empty() { return [] }
  entries = @entries(key)
  if entries.size != count { fail @error(key, :wrong_count(entries.size, count)) }
  List.filled_by(
    count,
    at => read_entry(entries[at]) else fail @error(key, :bad_entry(at, expected)),
  )
}

fn Section.feature_names(self) -> List<Text> fails Error {
  claim if succeeds { models.are_feature_names(result) }

  key = "feature_names"
  var names = Set<Text>()
  for at, entry in @entries(key) {
    invariant every name in names { models.is_feature_name(name) }

    name = feature_name(entry)
      else fail @error(key, :bad_entry(at, "a UTF-8 name with no control character"))

    if names.has(name) { fail @error(key, :repeated_name(name)) }
    names.add(name)
  }

  names.keys()
}

fn Section.saved_tree(self, feature_count: Size) -> SavedTree fails Error {
  claim if succeeds { result.is_well_formed(feature_count) }

  @check_is_supported()
  if not @values("feature_names").is_empty() { fail @error("feature_names", :inside_tree) }

  leaf_count =
    @list("num_leaves", 1, "a count of 1 or more", entry => int_in(entry, 1, Int.max_value()))[0]
  leaves = @list("leaf_value", leaf_count, "a finite number", entry => entry.to_float())
  count = leaf_count - 1
  features =
    @list("split_feature", count, "a feature's position", entry => int_in(entry, 0, feature_count))
  thresholds = @list("threshold", count, "a finite number or inf", threshold)
  decisions =
    @list("decision_type", count, "0, 2, 8 or 10", entry => Decision.of(try entry.to_int()))
  lefts = @children("left_child", count)
  rights = @children("right_child", count)
  splits = List.filled_by(count, at => SavedSplit {
    feature: features[at],
    threshold: thresholds[at],
    decision: decisions[at],
    left: lefts[at],
    right: rights[at],
  })

  SavedTree { splits, leaves }
}

fn Section.children(self, key: Str, count: Int) -> List<Int> fails Error {
  @list(key, count, "one of the tree's splits or leaves", entry => int_in(entry, -1 - count, count))
}

fn feature_name(entry: [u8]) -> Str? {
  name = try entry.utf8()
  if models.is_feature_name(name) { name } else { none }
}

fn threshold(entry: [u8]) -> F64? {
  if entry == "inf" { F64.infinity() } else { entry.to_float() }
}

// `end` itself is outside the range.
fn int_in(entry: [u8], first: Int, end: Int) -> Int? {
  number = try entry.to_int()
  if first <= number < end { number } else { none }
}
