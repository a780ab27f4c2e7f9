// Integers that stand for floats, and are quicker to compare.

// Adding 0 turns -0 into 0, so the two get one key.
pub fn key_of(value: F64) -> u64 {
  if value.is_nan() { missing_key } else { (value + 0.0).ordered_bits() }
}

pub fn value_of(key: u64) -> F64 { F64.from_ordered_bits(key) }

// The keys of the two infinities.
pub const lowest: u64 = 0x000f_ffff_ffff_ffff
pub const highest: u64 = 0xfff0_0000_0000_0000

// It's above every threshold's, and never inside a gap.
pub const missing_key: u64 = 0xffff_ffff_ffff_ffff

pub proof fn keep_order(a: F64, b: F64) {
  require not a.is_nan(), not b.is_nan()
  claim (key_of(a) <= key_of(b)) == (a <= b)

  bits_keep_order(a + 0.0, b + 0.0)

  // Only the two zeros are equal and have different bits, and adding 0 removes that difference.
  adding_zero(a, b)
}

pub proof fn stand_for(value: F64) {
  require value.is_finite()
  claim value_of(key_of(value)) == value
  claim lowest < key_of(value) < highest

  adding_zero(value, value)
}

pub proof fn infinities() {
  claim key_of(-F64.infinity()) == lowest and value_of(lowest) == -F64.infinity()
  claim key_of(F64.infinity()) == highest and value_of(highest) == F64.infinity()
}

proof fn bits_keep_order(a: F64, b: F64) {
  claim if a < b { a.ordered_bits() < b.ordered_bits() }
}

proof fn adding_zero(a: F64, b: F64) {
  claim if not a.is_nan() { a + 0.0 == a }
  claim if a == b { identical(a + 0.0, b + 0.0) }
}
