// The finite half floats, in order of value.

import half { F16 }

// The bit patterns of each sign that are below infinity's.
const finite_per_sign = 0x7c00
const count = 2 * finite_per_sign

const largest = 65_504.0

// A place in the order, which runs from -65,504 through -0 and 0 to 65,504.
type Rank = Int where 0 <= it < count

pub fn is_finite(half: F16) -> Bool { half.bits() % 0x8000 < finite_per_sign }

// The conversion is exact.
pub fn value(half: F16) -> F64 { F64(half.to_f32()) }

// The finite half floats on either side of a number. Outside their range, there's only one.
pub data Neighbors { at_or_below: F16?, above: F16? }

pub spec fn Neighbors.are_around(self, x: F64) -> Bool {
  (if @at_or_below is some(down) { is_finite(down) and value(down) <= x })
    and (if @above is some(up) { is_finite(up) and value(up) > x })
    and every other: F16 {
      if is_finite(other) {
        value(other).is_finite()
          and if value(other) <= x {
            @at_or_below is some(down) and value(other) <= value(down)
          } else {
            @above is some(up) and value(up) <= value(other)
          }
      }
    }
}

pub fn neighbors(x: F64) -> Neighbors {
  require x.is_finite()
  claim result.are_around(x)

  ladder.neighbors(x)
}

pub proof fn values_are_in_range() {
  claim every half: F16 {
    if is_finite(half) { value(half).abs() <= largest }
  }

  prove every half: F16 {
    if is_finite(half) { is_rung(ladder.values[rank_of(half)], rank_of(half)) }
  }
}

fn at_rank(rank: Rank) -> F16 {
  claim is_finite(result)

  F16.from_bits(u16(if rank < finite_per_sign { 0xfbff - rank } else { rank - finite_per_sign }))
}

fn rank_of(half: F16) -> Rank {
  require is_finite(half)
  claim at_rank(result) == half

  if half.bits() < 0x8000 { Int(half.bits()) + finite_per_sign } else { 0xfbff - Int(half.bits()) }
}

// The value at each rank. The prover can't see into a conversion from bits, so this table is how it
// learns their order: the build computes it, and would stop at a value that's out of place.
type Ladder { values: List<F64> }
  claim @values.size == count
  claim every rank in 0..count { is_rung(@values[rank], rank) }
  claim every low in 0..count {
    every high in low..count { @values[low] <= @values[high] }
  }

const ladder = Ladder.new()

spec fn is_rung(x: F64, rank: Rank) -> Bool {
  x.abs() <= largest and identical(x, value(at_rank(rank)))
}

fn Ladder.new() -> Ladder {
  var values = List<F64>()
  for rank in 0..count {
    invariant values.size == rank
    invariant every low in 0..rank {
      every high in low..rank { values[low] <= values[high] }
    }

    next = value(at_rank(rank))
    if not (next.abs() <= largest) or (rank > 0 and next < values[rank - 1]) {
      panic("the half floats are out of order")
    }

    values.push(next)
  }

  Ladder { values }
}

fn Ladder.neighbors(self, x: F64) -> Neighbors {
  require x.is_finite()
  claim result.are_around(x)

  prove every half: F16 {
    if is_finite(half) { is_rung(@values[rank_of(half)], rank_of(half)) }
  }

  first_above = @values.partition_point(rung => rung <= x)
  Neighbors {
    at_or_below: if first_above > 0 { at_rank(first_above - 1) } else { none },
    above: if first_above < count { at_rank(first_above) } else { none },
  }
}
