// A tree in the form that's quickest to walk, with the gaps that its samples have left so far.

part proofs/routes

import ./keys { keep_order, key_of, missing_key, value_of }
import ./models { Node, Tree }
import ./paths
import ./rounding { Gap }
import ./training

// A node, in a form that needs no branch. `next` has its left child, its right child and the one
// that a missing value takes. The keys strictly inside its gap are the `inside_count` that begin at
// `first_inside`, so one comparison tests for them. A leaf is all of its own children, and has no
// keys inside.
type Step { threshold: u64, first_inside: u64, inside_count: u64, feature: u32, next: [u32; 3] }
  claim @first_inside > 0 and @first_inside + @inside_count <= u64.max_value()

fn Step.new(feature: Size, threshold: F64, next: [u32; 3]) -> Step {
  first_inside = keys.lowest + 1
  inside_count = keys.highest - first_inside
  Step { threshold: key_of(threshold), first_inside, inside_count, feature: u32(feature), next }
}

fn Step.leaf(place: u32) -> Step { Step { ..Step(0, 0.0, [place; 3]), inside_count: 0 } }

fn Step.left(self) -> u64 { @first_inside - 1 }
fn Step.right(self) -> u64 { @first_inside + @inside_count }

fn Step.set_gap(edit self, left: u64, right: u64) {
  @first_inside = left + 1
  @inside_count = right - @first_inside
}

fn Step.gap(self) -> Gap { Gap { left: value_of(@left()), right: value_of(@right()) } }

fn Step.narrow(edit self, key: u64) {
  if key <= @threshold { @set_gap(key, @right()) } else { @set_gap(@left(), key) }
}

// The child that a sample with this key goes to. The sum is its index in `next`: 0 if the key is at
// most the threshold, 1 if it's above, and 2 if it's `missing_key`, since that's above every
// threshold and so passes both tests. A caller that has no such key can skip the second test.
inline fn Step.child(self, key: u64, has_missing: Bool = true) -> u32 {
  @next[Int(key > @threshold) + Int(has_missing and key == missing_key)]
}

// A tree's steps and its nodes' numbers, at the same indexes as its nodes. The gaps are those of
// the samples in `seen`.
pub type Route {
  steps: List<Step>,
  pub readonly numbers: List<F64>,
  depth: Int,
  pub readonly nodes: ProofOnly<List<Node>>,
  pub readonly seen: ProofOnly<List<List<F64>>>,
}
  claim @nodes.size > 0 and @steps.size == @nodes.size and @numbers.size == @nodes.size
  claim every node in @nodes { node.number().value().is_finite() }
  claim every at, number in @numbers { identical(number, paths.number_at(@nodes, at)) }
  claim @depth == height(@nodes, 0)
  claim are_tight(@steps, @nodes, @seen)
  claim every sample in @seen {
    training.is_sample(sample) and are_clear_of(@steps, @nodes, sample)
  }

pub fn Route.new(tree: Tree) -> Route {
  proved require every node in tree.nodes { node.number().value().is_finite() }
  claim result.nodes == tree.nodes and result.seen.is_empty()

  var steps = List<Step>()

  // The subtrees whose parent hasn't been reached yet, each as its root and its depth.
  var subtrees = List<(u32, Int)>()
  for index, node in reverse tree.nodes {
    invariant steps.size == tree.nodes.size - index and are_subtrees(subtrees, tree.nodes, index)
    invariant every i, step in steps {
      step.stands_for(tree.nodes, tree.nodes.size - 1 - i)
        and step.is_tight(tree.nodes, tree.nodes.size - 1 - i, [])
    }

    proof keys.stand_for(node.number().value())
    here = u32(index)
    match node {
      :leaf(_) => {
        steps.push(Step.leaf(here))
        subtrees.push((here, 0))
      }
      :split(feature, threshold, missing) => {
        (left, left_depth) = subtrees.pop() else panic("a valid split has a left subtree")
        (right, right_depth) = subtrees.pop() else panic("a valid split has a right subtree")
        if_missing = if missing == :left { left } else { right }
        steps.push(Step(feature, threshold.value(), [left, right, if_missing]))
        subtrees.push((here, 1 + max(left_depth, right_depth)))
      }
    }
  }

  [(_, depth)] = subtrees else panic("a valid tree has one root")
  steps.reverse()
  Route {
    steps,
    numbers: tree.nodes.map(node => node.number().value()),
    depth,
    nodes: proof_only(tree.nodes),
    seen: proof_only([]),
  }
}

// There's a gap for each node, though a leaf's means nothing.
pub fn Route.gaps(self) -> List<Gap> {
  claim paths.are_tree_gaps(result, @nodes, @seen)

  prove every at, step in @steps {
    if paths.is_split(@nodes, at) { paths.is_gap(step.gap(), @nodes, at, @seen) }
  } by {
    gap_is_true(step, @nodes, at, @seen)
  }

  @steps.map(step => step.gap())
}

// Narrows the gaps by the samples that another route of the same tree has seen.
pub fn Route.merge(edit self, other: Route) {
  proved require other.nodes == @nodes
  claim @nodes == old @nodes and identical(@seen, old @seen + other.seen)

  proof met_in_either(@nodes, @seen, other.seen)
  @seen = proof_only(@seen + other.seen)
  for at, step in other.steps {
    invariant are_tight(@steps, @nodes, @seen) and are_within(@steps, old @steps)

    // The gaps that are merged so far are within the other route's too.
    invariant are_within(@steps[..at], other.steps[..at])

    edit merged = @steps[at]
    merged.set_gap(max(merged.left(), step.left()), min(merged.right(), step.right()))
  }
}

// Samples walk down a tree in groups of this many, so that their loads overlap.
const lanes = 8

// Whether the keys from `start` on are those of the sample.
pub spec fn are_keys_of(sample: [F64], keys: [u64], start: Int) -> Bool {
  every feature, value in sample {
    training.is_value(value) and keys.get(start + feature) == key_of(value)
  }
}

// Narrows the gaps by a block's samples, and adds each sample's leaf to its prediction.
// `has_missing` lets a block with no missing value skip the test for one, which costs 5%.
pub fn Route.walk(
  edit self,
  keys: [u64],
  has_missing: Bool,
  width: Size,
  edit predictions: [F64],
  samples: ProofOnly<List<List<F64>>>,
) {
  proved require has_missing or not keys.has(missing_key)
  proved require samples.size == predictions.size and every node in @nodes { node.is_valid(width) }
  proved require every i, sample in samples {
    sample.size == width and are_keys_of(sample, keys, i * width)
  }

  claim @nodes == old @nodes and identical(@seen, old @seen + samples)
  claim every i, sample in samples {
    identical(predictions[i], (old predictions)[i] + paths.leaf_value(@nodes, sample))
  }

  proof met_in_either(@nodes, @seen, samples)
  @seen = proof_only(@seen + samples)
  prove every i, sample in samples { can_walk(sample, @nodes, @seen, keys, i * width) }

  count = predictions.size
  for group in 0..count.ceil_div(lanes) {
    spec done = min(group * lanes, count)

    invariant are_tight(@steps, @nodes, @seen) and are_within(@steps, old @steps)
    invariant every i in 0..done { are_clear_of(@steps, @nodes, samples[i]) }

    // A sample's leaf is added once, even if it fills several lanes.
    invariant every i in 0..done {
      identical(predictions[i], (old predictions)[i] + paths.leaf_value(@nodes, samples[i]))
    }

    // Spare lanes repeat the last sample, which can't narrow a gap any further.
    first = group * lanes
    var starts = [Size(0); lanes]
    for lane in 0..lanes { starts[lane] = min(first + lane, count - 1) * width }

    spec walkers = range_list(0, lanes).map(lane => samples[min(first + lane, count - 1)])
    leaves = descend(
      edit @steps,
      @depth,
      keys,
      has_missing,
      starts,
      proof_only(Walk { nodes: @nodes, seen: @seen, group: walkers }),
    )
    for lane in 0..min(lanes, count - first) {
      invariant every i in 0..first + lane {
        identical(predictions[i], (old predictions)[i] + paths.leaf_value(@nodes, samples[i]))
      }

      invariant every i in first + lane..count { identical(predictions[i], (old predictions)[i]) }

      predictions[first + lane] += @numbers[leaves[lane]]
    }
  }
}

// The leaf that a sample reaches, whose keys begin at `start`. Unlike `walk`, it narrows no gap.
pub fn Route.leaf(self, keys: [u64], start: Size, sample: ProofOnly<List<F64>>) -> u32 {
  proved require are_keys_of(sample, keys, start)
    and every node in @nodes { node.is_valid(sample.size) }
  claim result == paths.leaf(@nodes, sample)
  claim identical(@numbers[result], paths.leaf_value(@nodes, sample))

  var place = u32(0)
  for level in 0..@depth {
    invariant place < @nodes.size and paths.path(@nodes, sample).has(place)
    invariant height(@nodes, place) <= @depth - level

    proof child_follows_path(@steps[place], @nodes, place, sample)
    step = @steps[place]
    next = step.child(keys[start + step.feature])
    if next == place { break }
    place = next
  }

  proof path_goes_on(@nodes, sample, 0, place)
  place
}

// What the steps and keys stand for. `group` has the sample in each lane, and they're all in
// `seen`.
spec data Walk { nodes: List<Node>, seen: List<List<F64>>, group: List<List<F64>> }

// Returns the leaf that each sample reaches. Its keys begin at its entry in `starts`.
fn descend(
  edit steps: [Step],
  depth: Int,
  keys: [u64],
  has_missing: Bool,
  starts: [Size; lanes],
  walk: ProofOnly<Walk>,
) -> [u32; lanes] {
  spec nodes = walk.nodes
  spec group = walk.group
  proved require has_missing or not keys.has(missing_key)
  proved require nodes.size > 0 and depth == height(nodes, 0) and are_tight(steps, nodes, walk.seen)
  proved require group.size == lanes
    and every lane, sample in group { can_walk(sample, nodes, walk.seen, keys, starts[lane]) }
  claim are_tight(steps, nodes, walk.seen) and are_within(steps, old steps)
  claim every lane, sample in group {
    are_clear_of(steps, nodes, sample)
      and identical(paths.number_at(nodes, result[lane]), paths.leaf_value(nodes, sample))
  }

  var places = [u32(0); lanes]
  for level in 0..depth {
    // The gaps only narrow.
    invariant are_tight(steps, nodes, walk.seen) and are_within(steps, old steps)

    // Each sample has narrowed those on its way so far.
    invariant every i in 0..lanes { has_come_to(places[i], steps, nodes, group[i]) }

    // The levels that are left are enough to bring each sample to its leaf.
    invariant every i in 0..lanes { height(nodes, places[i]) <= depth - level }

    var moved = u32(0)
    for lane in 0..lanes {
      // Within a level too, the gaps only narrow.
      invariant are_tight(steps, nodes, walk.seen) and are_within(steps, old steps)

      // One lane's move undoes nothing that the others have done.
      invariant every i in 0..lanes { has_come_to(places[i], steps, nodes, group[i]) }

      // Each lane still has levels enough, and those that are done are one level further down.
      invariant every i in 0..lanes { height(nodes, places[i]) <= depth - level }
      invariant every i in 0..lane { height(nodes, places[i]) < depth - level }
      invariant if moved == 0 {
        every i in 0..lane { not paths.is_split(nodes, places[i]) }
      }

      place = places[lane]
      places[lane] =
        advance(edit steps, place, keys, has_missing, starts[lane], walk, proof_only(group[lane]))
      moved |= places[lane] ^ place
    }

    if moved == 0 { break }
  }

  // Each sample has come to a leaf.
  prove every i in 0..lanes { not paths.is_split(nodes, places[i]) }
  prove every lane, sample in group {
    are_clear_of(steps, nodes, sample)
      and identical(paths.number_at(nodes, places[lane]), paths.leaf_value(nodes, sample))
  } by {
    path_goes_on(nodes, sample, 0, places[lane])
  }

  places
}

// Takes one sample past one node, and returns the next.
inline fn advance(
  edit steps: [Step],
  place: u32,
  keys: [u64],
  has_missing: Bool,
  start: Size,
  walk: ProofOnly<Walk>,
  sample: ProofOnly<List<F64>>,
) -> u32 {
  spec nodes = walk.nodes
  proved require has_missing or not keys.has(missing_key)
  proved require are_tight(steps, nodes, walk.seen) and has_come_to(place, steps, nodes, sample)
  proved require can_walk(sample, nodes, walk.seen, keys, start)
  claim are_tight(steps, nodes, walk.seen) and are_within(steps, old steps)
  claim result
    == if paths.is_split(nodes, place) { paths.child(nodes, sample, place) } else { Int(place) }
  claim has_come_to(result, steps, nodes, sample)

  proof child_follows_path(steps[place], nodes, place, sample)
  edit step = steps[place]
  key = keys[start + step.feature]
  if key -% step.first_inside < step.inside_count { step.narrow(key) }

  step.child(key, has_missing)
}
