// The compact model file. README.md gives its layout.
//
// Each part has a spec function that gives its bytes. Its writer claims to append those, and its
// reader claims that if they come next, it returns the same value and moves past them. The splits'
// sides for missing values come after all the trees, so a tree is first read without them.

must only panic explicitly

part proofs/binary_format

import crc
import cursor
import half { F16 }
import leb128
import ./models { Full, Model, Node, Number, Side, Tree }

// The signature is followed by a byte for the version. Only version 2 holds the splits' sides.
const signature: [u8] = "HTR"
pub const header_size = 4
const checksum_size = 4

pub type Version = u8 where 1 <= it <= 2

pub table Damage | message: Str {
  not_a_model    | "this isn't a compact model, or is from another version"
  bad_checksum   | "the file is damaged: its checksum is wrong"
  bad_layout     | "the file is damaged: its contents don't follow the layout"
  bad_model      | "the file is damaged: its model isn't valid"
}

Damage is Shown {
  fn text(self) -> Text { @message }
}

pub fn encode(model: Model) -> List<u8> {
  claim is_sealed(result, version_of(model), model_bytes(model))

  var body = List<u8>()
  put_model(edit body, model)
  seal(version_of(model), body)
}

pub fn decode(file: [u8]) -> Model fails Damage {
  claim if succeeds { result.is_valid() and has_seal(file) }
  claim every model: Model {
    if model.is_valid() and is_sealed(file, version_of(model), model_bytes(model)) {
      succeeds and result == model
    }
  }

  (version, body) = unseal(file)
  var input = cursor.new(body)
  model = read_model(edit input, version) catch _ { fail :bad_layout }
  if not input.is_at_end() { fail :bad_layout }
  if not model.is_valid() { fail :bad_model }
  model
}

// Reading the file back gives the same trees, features, sides and bits.
pub proof fn reads_back(model: Model) {
  require model.is_valid()
  claim decode(encode(model)) == model
}

// ## The header and the checksum

fn version_of(model: Model) -> Version {
  names_a_side = model.trees.any(tree => tree.nodes.any(node => node.missing_side() is not none))
  if names_a_side { 2 } else { 1 }
}

// The version in the header, or none if these bytes don't begin as a compact file that we know.
pub fn version_in(file: [u8]) -> Version? {
  if file.size < header_size or not file.starts_with(signature) { return none }
  Version.of(file[signature.size])
}

// The file begins with a known header, and ends with the checksum of all that's before that.
spec fn has_seal(file: [u8]) -> Bool {
  file.size >= header_size + checksum_size
    and Version.of(file[signature.size]) is some(version)
    and is_sealed(file, version, file[header_size..file.size - checksum_size])
}

spec fn is_sealed(file: [u8], version: Version, body: [u8]) -> Bool {
  file.size == header_size + body.size + checksum_size
    and file[..signature.size] == signature
    and file[signature.size] == version
    and file[header_size..file.size - checksum_size] == body
    and file.load_le32(file.size - checksum_size)
      == crc.crc32_of(0, file[..file.size - checksum_size])
}

fn seal(version: Version, body: [u8]) -> List<u8> {
  claim is_sealed(result, version, body)

  var file = copy signature
  file.push(version)
  file.extend(body)
  file.put_le32(crc.crc32(0, file))
  file
}

fn unseal(file: [u8]) -> (Version, [u8]) fails Damage {
  claim succeeds == has_seal(file)
  claim if succeeds { is_sealed(file, result.0, result.1) }

  version = version_in(file) else fail :not_a_model
  end = file.size - checksum_size
  if end < header_size { fail :bad_checksum }
  if file.load_le32(end) != crc.crc32(0, file[..end]) { fail :bad_checksum }
  (version, file[header_size..end])
}

// ## The model

spec fn model_bytes(model: Model) -> List<u8> {
  full_bytes(model.base)
    + names_bytes(model.features)
    + trees_bytes(model.trees)
    + if version_of(model) == 2 { sides_bytes(sides_of(model.trees)) } else { [] }
}

fn put_model(edit out: List<u8>, model: Model) {
  claim out == old out + model_bytes(model)

  put_full(edit out, model.base)
  put_names(edit out, model.features)
  put_trees(edit out, model.trees)
  if version_of(model) == 2 { put_sides(edit out, list_sides(model.trees)) }
}

fn read_model(edit input: cursor.Cursor, version: Version) -> Model {
  claim every model: Model {
    if version == version_of(model) and (old input.rest).starts_with(model_bytes(model)) {
      succeeds and result == model and old input.rest == model_bytes(model) + input.rest
    }
  }

  base = read_full(edit input)
  features = read_names(edit input)
  var trees = read_trees(edit input)
  prove every model: Model {
    if version == version_of(model) and (old input.rest).starts_with(model_bytes(model)) {
      base == model.base
        and features == model.features
        and trees == model.trees.map(bare_tree)
        and sides_of(trees).size == sides_of(model.trees).size
        and old input.rest
          == full_bytes(base) + names_bytes(features) + trees_bytes(model.trees) + input.rest
    }
  } by {
    same_count(model.trees)
  }

  if version == 2 {
    set_sides(edit trees, read_sides(edit input, list_sides(trees).size))
  }

  Model { features, base, trees }
}

// ## The features' names

spec fn names_bytes(names: [Text]) -> List<u8> {
  leb128.encoding(names.size) + names.flat_map(name_bytes)
}

fn put_names(edit out: List<u8>, names: [Text]) {
  claim out == old out + names_bytes(names)

  leb128.put(edit out, u64(names.size))
  for i, name in names {
    invariant out == old out + leb128.encoding(names.size) + names[..i].flat_map(name_bytes)

    cursor.put_length_prefixed(edit out, name.bytes)
  }
}

fn read_names(edit input: cursor.Cursor) -> List<Text> {
  claim every names: List<Text> {
    if (old input.rest).starts_with(names_bytes(names)) {
      succeeds and result == names and old input.rest == names_bytes(names) + input.rest
    }
  }

  count = input.varint_size()
  var found = List<Text>()
  for i in 0..count {
    invariant every names: List<Text> {
      if (old input.rest).starts_with(names_bytes(names)) {
        count == names.size
          and found == names[..i]
          and old input.rest == leb128.encoding(count) + found.flat_map(name_bytes) + input.rest
      }
    }

    found.push(read_name(edit input))
  }

  found
}

spec fn name_bytes(name: Text) -> List<u8> { leb128.encoding(name.size) + name.bytes }

fn read_name(edit input: cursor.Cursor) -> Text {
  claim every name: Text {
    if (old input.rest).starts_with(name_bytes(name)) {
      succeeds and result == name and old input.rest == name_bytes(name) + input.rest
    }
  }

  copy (input.length_prefixed().utf8() else fail Damage.bad_layout)
}

// ## The trees

spec fn trees_bytes(trees: [Tree]) -> List<u8> {
  leb128.encoding(trees.size) + trees.flat_map(tree_bytes)
}

fn put_trees(edit out: List<u8>, trees: [Tree]) {
  claim out == old out + trees_bytes(trees)

  leb128.put(edit out, u64(trees.size))
  for i, tree in trees {
    invariant out == old out + leb128.encoding(trees.size) + trees[..i].flat_map(tree_bytes)

    put_tree(edit out, tree)
  }
}

fn read_trees(edit input: cursor.Cursor) -> List<Tree> {
  claim every trees: List<Tree> {
    if (old input.rest).starts_with(trees_bytes(trees)) {
      succeeds
        and result == trees.map(bare_tree)
        and old input.rest == trees_bytes(trees) + input.rest
    }
  }

  count = input.varint_size()
  var found = List<Tree>()
  for i in 0..count {
    invariant every trees: List<Tree> {
      if (old input.rest).starts_with(trees_bytes(trees)) {
        count == trees.size
          and found == trees[..i].map(bare_tree)
          and old input.rest
            == leb128.encoding(count) + trees[..i].flat_map(tree_bytes) + input.rest
      }
    }

    found.push(read_tree(edit input))
  }

  found
}

spec fn tree_bytes(tree: Tree) -> List<u8> {
  leb128.encoding(tree.nodes.size) + tree.nodes.flat_map(node_bytes)
}

fn put_tree(edit out: List<u8>, tree: Tree) {
  claim out == old out + tree_bytes(tree)

  leb128.put(edit out, u64(tree.nodes.size))
  for i, node in tree.nodes {
    invariant out
      == old out + leb128.encoding(tree.nodes.size) + tree.nodes[..i].flat_map(node_bytes)

    put_node(edit out, node)
  }
}

fn read_tree(edit input: cursor.Cursor) -> Tree {
  claim every tree: Tree {
    if (old input.rest).starts_with(tree_bytes(tree)) {
      succeeds and result == bare_tree(tree) and old input.rest == tree_bytes(tree) + input.rest
    }
  }

  count = input.varint_size()
  var nodes = List<Node>()
  for i in 0..count {
    invariant every tree: Tree {
      if (old input.rest).starts_with(tree_bytes(tree)) {
        count == tree.nodes.size
          and nodes == tree.nodes[..i].map(bare_node)
          and old input.rest
            == leb128.encoding(count) + tree.nodes[..i].flat_map(node_bytes) + input.rest
      }
    }

    nodes.push(read_node(edit input))
  }

  Tree { nodes }
}

// ## A node

// The lowest bit is set for a full-precision number. The rest is 0 for a leaf, and for a split is
// one more than its feature's index.
fn tag_of(node: Node) -> u64 {
  kind = match node {
    :leaf(_) => 0
    :split(feature, _, _) => feature + 1
  }

  u64(2 * kind + if node.number() is :full(_) { 1 } else { 0 })
}

spec fn node_bytes(node: Node) -> List<u8> {
  leb128.encoding(Int(tag_of(node))) + number_bytes(node.number())
}

fn put_node(edit out: List<u8>, node: Node) {
  claim out == old out + node_bytes(node)

  leb128.put(edit out, tag_of(node))
  match node.number() {
    :half(half) => out.put_le16(half.bits())
    :full(full) => put_full(edit out, full)
  }
}

fn read_node(edit input: cursor.Cursor) -> Node {
  claim every node: Node {
    if (old input.rest).starts_with(node_bytes(node)) {
      succeeds and result == bare_node(node) and old input.rest == node_bytes(node) + input.rest
    }
  }

  tag = input.varint()
  number = read_number(edit input, is_full: tag % 2 == 1)
  if tag < 2 { return :leaf(number) }
  :split(Size.of(Int(tag / 2) - 1) else fail Damage.bad_layout, number, none)
}

spec fn number_bytes(number: Number) -> List<u8> {
  match number {
    :half(half) => half.bits().le_bytes()
    :full(full) => full_bytes(full)
  }
}

fn read_number(edit input: cursor.Cursor, is_full: Bool) -> Number {
  claim every number: Number {
    if (number is :full(_)) == is_full and (old input.rest).starts_with(number_bytes(number)) {
      succeeds and result == number and old input.rest == number_bytes(number) + input.rest
    }
  }

  if is_full { :full(read_full(edit input)) } else { :half(F16.from_bits(input.le16())) }
}

spec fn full_bytes(full: Full) -> List<u8> { full.bits.le_bytes() }

fn put_full(edit out: List<u8>, full: Full) {
  claim out == old out + full_bytes(full)

  out.put_le64(full.bits)
}

fn read_full(edit input: cursor.Cursor) -> Full {
  claim every full: Full {
    if (old input.rest).starts_with(full_bytes(full)) {
      succeeds and result == full and old input.rest == full_bytes(full) + input.rest
    }
  }

  Full { bits: input.le64() }
}

// ## The splits' sides for missing values

spec fn bare_tree(tree: Tree) -> Tree { Tree { nodes: tree.nodes.map(bare_node) } }

spec fn bare_node(node: Node) -> Node {
  if node is :split(feature, threshold, _) { :split(feature, threshold, none) } else { node }
}

// There's one for each split, in order.
spec fn sides_of(trees: [Tree]) -> [Side?] { trees.flat_map(tree => sides_in(tree.nodes)) }

spec fn sides_in(nodes: [Node]) -> [Side?] {
  nodes.flat_map(node => if node is :split(_, _, missing) { [missing] } else { [] })
}

fn list_sides(trees: [Tree]) -> List<Side?> {
  claim result == sides_of(trees)

  var sides = List<Side?>()
  for tree in trees {
    for node in tree.nodes {
      if node is :split(_, _, missing) { sides.push(missing) }
    }
  }

  sides
}

fn set_sides(edit trees: [Tree], sides: [Side?]) {
  proved require sides.size == sides_of(trees).size
  claim every original: List<Tree> {
    if old trees == original.map(bare_tree) and sides == sides_of(original) { trees == original }
  }

  var next = 0
  for i in 0..trees.size {
    invariant next == sides_of((old trees)[..i]).size
    invariant every original: List<Tree> {
      if old trees == original.map(bare_tree) and sides == sides_of(original) {
        next == sides_of(original[..i]).size and trees[..i] == original[..i]
      }
    }

    proof sides_around(old trees, i)

    next += set_tree_sides(edit trees[i].nodes, sides[next..])
  }
}

// Returns how many of the sides it used.
fn set_tree_sides(edit nodes: [Node], sides: [Side?]) -> Size {
  proved require sides.size >= sides_in(nodes).size
  claim result == sides_in(old nodes).size
  claim every original: Tree {
    if old nodes == original.nodes.map(bare_node) and sides_in(original.nodes).is_prefix_of(sides) {
      nodes == original.nodes and result == sides_in(original.nodes).size
    }
  }

  var next = 0
  for i in 0..nodes.size {
    invariant next == sides_in((old nodes)[..i]).size
    invariant every original: Tree {
      if old nodes == original.nodes.map(bare_node)
          and sides_in(original.nodes).is_prefix_of(sides) {
        next == sides_in(original.nodes[..i]).size and nodes[..i] == original.nodes[..i]
      }
    }

    :split(feature, threshold, _) = nodes[i] else continue

    nodes[i] = :split(feature, threshold, sides[next])
    next += 1
  }

  next
}

// Four sides fill a byte, from its low end.
spec fn sides_bytes(sides: [Side?]) -> List<u8> {
  range_list(0, sides.size.ceil_div(4)).map(
    at => u8(
      code_at(sides, 4 * at)
        + 4 * code_at(sides, 4 * at + 1)
        + 16 * code_at(sides, 4 * at + 2)
        + 64 * code_at(sides, 4 * at + 3)
    )
  )
}

spec fn code_at(sides: [Side?], at: Int) -> Int {
  if at < 0 or at >= sides.size { 0 } else { code_of(sides[at]) }
}

table code_of(missing: Side?) -> u8 {
  none         => 0
  some(:left)  => 1
  some(:right) => 2
}

fn put_sides(edit out: List<u8>, sides: [Side?]) {
  claim out == old out + sides_bytes(sides)

  for at in 0..sides.size.ceil_div(4) {
    invariant out == old out + sides_bytes(sides)[..at]

    out.push(pack(sides[4 * at..].first_items(4)))
  }
}

fn pack(group: [Side?]) -> u8 {
  claim result
    == code_at(group, 0) + 4 * code_at(group, 1) + 16 * code_at(group, 2) + 64 * code_at(group, 3)

  var byte = u8(0)
  for place in 0..4 {
    if place < group.size { byte |= code_of(group[place]) << (2 * place) }
  }

  byte
}

fn read_sides(edit input: cursor.Cursor, count: Size) -> List<Side?> {
  claim if succeeds { result.size == count }
  claim every sides: List<Side?> {
    if count == sides.size and (old input.rest).starts_with(sides_bytes(sides)) {
      succeeds and result == sides and old input.rest == sides_bytes(sides) + input.rest
    }
  }

  bytes = input.bytes(count.ceil_div(4))
  var found = List<Side?>()
  for at in 0..4 * bytes.size {
    invariant found.size == min(at, count)
    invariant every sides: List<Side?> {
      if count == sides.size and bytes == sides_bytes(sides) { found == sides[..found.size] }
    }

    code = unpack(bytes, at)
    if at < count { found.push(side_of(code)) } else if code != 0 { fail Damage.bad_layout }
  }

  found
}

fn unpack(bytes: [u8], at: Size) -> u8 {
  require at < 4 * bytes.size
  claim every sides: List<Side?> {
    if bytes == sides_bytes(sides) { result == code_at(sides, at) }
  }

  (bytes[at / 4] >> (2 * (at % 4))) & 3
}

fn side_of(code: u8) -> Side? fails Damage {
  match code {
    0 => none
    1 => :left
    2 => :right
    else => fail :bad_layout
  }
}
