import ./generated

fn sample() -> Model {
  nodes: List<Node> = [
    :split(1, :half(F16.from_bits(0x3e00))),
    :leaf(:half(F16.from_bits(0x8000))),
    :leaf(:full(Full(1e5))),
  ]

  Model { features: ["a", "é"], base: Full(0.5), trees: [Tree { nodes }] }
}

const base: List<u8> = [0, 0, 0, 0, 0, 0, 0xe0, 0x3f]

// The checksum comes from Python's zlib.
test "the layout, worked by hand" {
  names: List<u8> = [2, 1, 'a', 2, 0xc3, 0xa9]
  trees: List<u8> = [1, 3, 4, 0x00, 0x3e, 0, 0x00, 0x80, 1, 0, 0, 0, 0, 0, 0x6a, 0xf8, 0x40]
  expect encode(sample()) == ['H', 'T', 'R', 1] + base + names + trees + [0x47, 0xcd, 0x11, 0x22]
}

test "a model reads back" (sketches: List<generated.Sketch<generated.Bits>>) {
  model = generated.model(sketches, generated.finite)
  expect decode(encode(model)) == model
}

test "a feature whose tag takes two bytes reads back" {
  var model = sample()
  model.features = List.filled_by(200, i => "f{i}")
  model.trees[0].nodes[0] = :split(each(62, 63, 199), :full(Full(0.1)))
  expect decode(encode(model)) == model
}

test "a file that's cut short, extended or has any bit flipped is refused" {
  file = encode(sample())
  expect decode(file + [0]) fails :bad_checksum
  for at in 0..file.size {
    expected: Damage = if at < 4 { :not_a_model } else { :bad_checksum }
    expect damage_in(file[..at]) == expected
    for bit in 0..8 {
      var flipped = copy file
      flipped[at] ^= u8(1) << bit
      expect damage_in(flipped) == expected
    }
  }
}

fn damage_in(file: [u8]) -> Damage? {
  _ = decode(file) catch damage { return damage }
  none
}

test "a right checksum doesn't excuse a wrong layout" {
  expect damage_in(seal(base + [0, 1, 1, 0, 0, 0])) is none
  expect decode(seal(base + [0, 1, 1, 0, 0, 0, 0])) fails :bad_layout
  expect decode(seal(base + [1, 1, 0xff, 1, 1, 0, 0, 0])) fails :bad_layout
  expect decode(seal(base + [0, 0xff, 0xff, 0xff, 0xff, 0xff, 0xff, 0x7f])) fails :bad_layout
}

test "a right checksum doesn't excuse an invalid model" {
  var model = sample()
  match each(0..9) {
    0 => model.trees.clear()
    1 => model.trees[0].nodes.truncate(each(0, 2))
    2 => model.trees[0].nodes.extend([:split(0, :full(Full(1.0))), :leaf(:full(Full(1.0)))])
    3 => model.trees[0].nodes[0] = :split(2, :full(Full(1.0)))
    4 => model.trees[0].nodes[1] = :leaf(:half(F16.from_bits(0x7c00)))
    5 => model.trees[0].nodes[0] = :split(0, :full(Full(F64.nan())))
    6 => model.base = Full(F64.infinity())
    7 => model.features[1] = "a"
    else => model.features[1] = each("", " b", "b\nc")
  }

  expect decode(encode(model)) fails :bad_model
}
