// Chooses the half floats that stand for thresholds and leaf values.

import half { F16 }
import ./halves

// The room around a split's threshold: the largest training value that goes left, and the smallest
// that goes right. A side that no sample takes is infinitely far away.
pub data Gap { left: F64 = -F64.infinity(), right: F64 = F64.infinity() }

// Whether the threshold sends `left` to the left and `right` to the right.
pub fn Gap.fits(self, threshold: F64) -> Bool { @left <= threshold and threshold < @right }

// Returns the half float in the gap that's nearest to the original, or none if the gap has none.
pub fn round_threshold(original: F64, gap: Gap) -> F16? {
  require original.is_finite(), gap.fits(original)

  // No value on either side of the gap changes sides.
  claim if result is some(chosen) {
    every sample: F64 {
      if sample <= gap.left or sample >= gap.right {
        (sample <= halves.value(chosen)) == (sample <= original)
      }
    }
  }

  claim if result is some(chosen) {
    halves.is_finite(chosen) and gap.left <= halves.value(chosen) < gap.right
  }

  // If any half float fits, then one is chosen, and it's at least as near.
  claim every other: F16 {
    if halves.is_finite(other) and gap.left <= halves.value(other) < gap.right {
      result is some(chosen) and is_as_near(halves.value(chosen), halves.value(other), original)
    }
  }

  neighbors = halves.neighbors(original)
  prove every other: F16 {
    if halves.is_finite(other) {
      (if neighbors.at_or_below is some(down) and halves.value(other) <= halves.value(down) {
        distance(halves.value(down), original) <= distance(halves.value(other), original)
      })
        and (if neighbors.above is some(up) and halves.value(up) <= halves.value(other) {
          distance(halves.value(up), original) <= distance(halves.value(other), original)
        })
    }
  } by {
    if neighbors.at_or_below is some(down) {
      nearer_between(halves.value(down), halves.value(other), original)
    }

    if neighbors.above is some(up) {
      nearer_between(halves.value(up), halves.value(other), original)
    }
  }

  match (if_fitting(neighbors.at_or_below, gap), if_fitting(neighbors.above, gap)) {
    (some(down), some(up)) => nearer(down, up, original)
    (down, up) => down else up
  }
}

// Returns the nearest half float, or none if that would be an infinity.
pub fn round_leaf(value: F64) -> F16? {
  rounded = F16.from_f64(value)
  if halves.is_finite(rounded) { rounded } else { none }
}

// A distance is rounded, and far from the half floats' range many come out equal. So this also says
// that `other` isn't on the way from `chosen` to `target`.
pub spec fn is_as_near(chosen: F64, other: F64, target: F64) -> Bool {
  (chosen - target).abs() <= (other - target).abs()
    and not (chosen < other <= target)
    and not (target <= other < chosen)
}

fn if_fitting(candidate: F16?, gap: Gap) -> F16? {
  half = try candidate
  if gap.fits(halves.value(half)) { half } else { none }
}

// A tie goes to the even bit pattern, as in ordinary rounding.
fn nearer(down: F16, up: F16, target: F64) -> F16 {
  fall = distance(halves.value(down), target)
  rise = distance(halves.value(up), target)
  if rise < fall or (rise == fall and up.bits() % 2 == 0) { up } else { down }
}

fn distance(x: F64, target: F64) -> F64 { (x - target).abs() }

proof fn nearer_between(near: F64, far: F64, target: F64) {
  claim if near.is_finite() and far.is_finite() and target.is_finite() {
    if far <= near <= target or target <= near <= far {
      distance(near, target) <= distance(far, target)
    }
  }
}
