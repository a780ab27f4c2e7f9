// Builds valid models and samples, from the plain values that a test generates or at random.

import half { F16 }
import random
import ./halves
import ./models { Full, Model, Node, Number, Side, Tree }
import ./training { Block, Samples }

pub const feature_names: List<Text> = ["age", "# of rooms", "income_<=50K"]

pub type Feature = Int where 0 <= it < 3

// A node, which is a leaf if it has no feature.
pub data Sketch<T> { feature: Feature?, number: T, missing: Side? = none }

// Begins a new tree whenever one is complete, and completes the last with leaves.
pub fn model<T>(sketches: [Sketch<T>], to_number: fn(T) -> Number) -> Model {
  var trees = List<Tree>(), nodes = List<Node>(), pending = 1
  for sketch in sketches {
    number = to_number(sketch.number)
    nodes.push(
      if sketch.feature is some(feature) {
        :split(feature, number, sketch.missing)
      } else {
        :leaf(number)
      }
    )
    pending += if sketch.feature is none { -1 } else { 1 }
    if pending == 0 {
      trees.push(Tree { nodes: replace(edit nodes, []) })
      pending = 1
    }
  }

  for i in 0..pending { nodes.push(:leaf(:full(Full(0.1 * F64(i + 1))))) }
  trees.push(Tree { nodes })
  Model { features: feature_names, base: Full(0.5), trees }
}

pub type Bits = short(u16) | long(u64)

// Clears the exponent's top bit in an infinity or a NaN, since no valid model has one.
pub fn finite(pattern: Bits) -> Number {
  match pattern {
    :short(bits) if halves.is_finite(F16.from_bits(bits)) => :half(F16.from_bits(bits))
    :short(bits) => :half(F16.from_bits(bits & 0xbfff))
    :long(bits) if F64.from_bits(bits).is_finite() => :full(Full { bits })
    :long(bits) => :full(Full { bits: bits & ~(u64(1) << 62) })
  }
}

// A few values, so that thresholds and samples often tie or have no half float between them. They
// crowd around zero, a change of exponent and the ends of the half floats' range.
pub data Crowded { center: Int where 0 <= it < 5, offset: Int where -6 <= it <= 6 }

pub fn Crowded.value(self) -> F64 {
  (center, step) =
    [(2048.0, 0.5), (0.0, 2e-8), (-0.1, 2e-5), (65_504.0, 8.0), (-65_504.0, 8.0)][@center]
  center + F64(@offset) * step
}

pub fn Crowded.number(self) -> Number { :full(Full(@value())) }

// A cell that's none is missing.
pub fn rows(cells: [[Crowded?; 3]]) -> List<[F64; 3]> {
  cells.map(row => [value_in(row[0]), value_in(row[1]), value_in(row[2])])
}

fn value_in(cell: Crowded?) -> F64 { cell?.value() else F64.nan() }

pub type BlockSize = Int where 1 <= it <= 20

pub fn samples(values: [[F64; 3]], block_size: Size) -> Samples {
  var blocks = List<Block>()
  for chunk in values.chunks(block_size) {
    blocks.push(Block { count: chunk.size, values: chunk.flat_map(row => copy row[..]) })
  }

  Samples { width: 3, blocks: blocks + [Block {}] }
}

// A model and rows that are larger than generated ones, with each number drawn from `low` to
// `low + spread`. About half of the nodes are splits.
pub fn random_case(seed: Int, low: F64, spread: F64) -> (Model, List<[F64; 3]>) {
  var rng = random.new(seed)
  sketches = List.filled_by(60, _ => Sketch {
    feature: Feature.of(rng.below(6)),
    number: low + spread * rng.float(),
  })

  var values = List.filled(700, [low; 3])
  for edit row in values {
    for edit value in row { value += spread * rng.float() }
  }

  (model(sketches, x => :full(Full(x))), values)
}
