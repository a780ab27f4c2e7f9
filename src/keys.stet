// Integers that stand for floats, and are quicker to compare.

// Keys are in the same order as their values. Adding 0 turns -0 into 0, so the two get one key.
pub fn key_of(value: F64) -> u64 { (value + 0.0).ordered_bits() }

pub fn value_of(key: u64) -> F64 { F64.from_ordered_bits(key) }
