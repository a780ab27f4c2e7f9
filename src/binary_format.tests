import ./generated

fn sample() -> Model {
  nodes: List<Node> = [
    :split(1, :half(F16.from_bits(0x3e00)), none),
    :leaf(:half(F16.from_bits(0x8000))),
    :leaf(:full(Full(1e5))),
  ]

  Model { features: ["a", "é"], base: Full(0.5), trees: [Tree { nodes }] }
}

const base: List<u8> = [0, 0, 0, 0, 0, 0, 0xe0, 0x3f]

// The checksum comes from Python's zlib.
test "the layout, worked by hand" {
  names: List<u8> = [2, 1, 'a', 2, 0xc3, 0xa9]
  trees: List<u8> = [1, 3, 4, 0x00, 0x3e, 0, 0x00, 0x80, 1, 0, 0, 0, 0, 0, 0x6a, 0xf8, 0x40]
  file = ['H', 'T', 'R', 1] + base + names + trees + [0x47, 0xcd, 0x11, 0x22]
  expect encode(sample()) == file and decode(file) == sample()
}

// A tree of one split for each side. Every number is a half float's 0.
fn with_sides(sides: [Side?]) -> Model {
  zero: Number = :half(F16.from_bits(0))
  trees = sides.map(side => Tree { nodes: [:split(0, zero, side), :leaf(zero), :leaf(zero)] })
  Model { features: ["a"], base: Full(0.5), trees }
}

// All that comes before the sides, in the body of such a model.
fn stumps(count: u8) -> List<u8> {
  var body = base + [1, 1, 'a', count]
  for _ in 0..count { body.extend([3, 2, 0, 0, 0, 0, 0, 0, 0, 0]) }
  body
}

test "the sides follow the trees, four to a byte from its low end" {
  four: List<Side?> = [:left, none, :right, :right]
  expect encode(with_sides(four)) == seal(2, stumps(4) + [0b10_10_00_01])
  expect encode(with_sides(four + [:left])) == seal(2, stumps(5) + [0b10_10_00_01, 0b01])
  expect encode(with_sides(four))[..4] == ['H', 'T', 'R', 2]
  expect encode(with_sides([none, none])) == seal(1, stumps(2))
}

test "a side's bits are 0, 1 or 2, and spare bits are 0" {
  sides: List<Side?> = [none, :left, :right]
  for byte in 0..256 {
    file = seal(2, stumps(2) + [u8(byte)])
    if byte / 4 < 3 and byte % 4 < 3 {
      expect decode(file) == with_sides([sides[byte % 4], sides[byte / 4]])
    } else {
      expect decode(file) fails :bad_layout
    }
  }
}

test "the sides take just the bytes that the version and the splits call for" {
  expect decode(seal(1, stumps(4) + [1])) fails :bad_layout
  expect decode(seal(2, stumps(4))) fails :bad_layout
  expect decode(seal(2, stumps(4) + [1, 0])) fails :bad_layout
  expect decode(seal(2, stumps(5) + [1])) fails :bad_layout
}

test "a model reads back" (sketches: List<generated.Sketch<generated.Bits>>) {
  model = generated.model(sketches, generated.finite)
  expect decode(encode(model)) == model
}

test "a feature whose tag takes two bytes reads back" {
  var model = sample()
  model.features = List.filled_by(200, i => "f{i}")
  model.trees[0].nodes[0] = :split(each(62, 63, 199), :full(Full(0.1)), none)
  expect decode(encode(model)) == model
}

test "a file that's cut short, extended or has any bit flipped is refused" {
  file = encode(each(sample(), with_sides([:left, none, :right])))
  expect decode(file + [0]) fails :bad_checksum
  for at in 0..file.size {
    expected: Damage = if at < 4 { :not_a_model } else { :bad_checksum }
    expect damage_in(file[..at]) == expected
    for bit in 0..8 {
      var flipped = copy file
      flipped[at] ^= u8(1) << bit
      expect damage_in(flipped) == expected
    }
  }
}

fn damage_in(file: [u8]) -> Damage? {
  _ = decode(file) catch damage { return damage }
  none
}

test "a right checksum doesn't excuse a wrong layout" {
  expect damage_in(seal(1, base + [0, 1, 1, 0, 0, 0])) is none
  expect decode(seal(1, base + [0, 1, 1, 0, 0, 0, 0])) fails :bad_layout
  expect decode(seal(1, base + [1, 1, 0xff, 1, 1, 0, 0, 0])) fails :bad_layout
  expect decode(seal(1, base + [0, 0xff, 0xff, 0xff, 0xff, 0xff, 0xff, 0x7f])) fails :bad_layout
}

test "a right checksum doesn't excuse an invalid model" {
  var model = sample()
  match each(0..9) {
    0 => model.trees.clear()
    1 => model.trees[0].nodes.truncate(each(0, 2))
    2 => model.trees[0].nodes.extend([:split(0, :full(Full(1.0)), none), :leaf(:full(Full(1.0)))])
    3 => model.trees[0].nodes[0] = :split(2, :full(Full(1.0)), none)
    4 => model.trees[0].nodes[1] = :leaf(:half(F16.from_bits(0x7c00)))
    5 => model.trees[0].nodes[0] = :split(0, :full(Full(F64.nan())), none)
    6 => model.base = Full(F64.infinity())
    7 => model.features[1] = "a"
    else => model.features[1] = each("", " b", "b\nc")
  }

  expect decode(encode(model)) fails :bad_model
}
