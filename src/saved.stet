// A model as its trainer saves it, and what that means.

import ./models

pub data SavedModel { features: List<Text>, trees: List<SavedTree> }

// A place of 0 or more is that split, while -1 is the first leaf, -2 the second, and so on.
pub data SavedTree { splits: List<SavedSplit>, leaves: List<F64> }

// `left` and `right` are places.
pub data SavedSplit { feature: Size, threshold: F64, decision: Decision, left: Int, right: Int }

// The trainer's code for what a split does with a missing value.
pub type Decision = Int where it == 0 or it == 2 or it == 8 or it == 10

pub fn SavedTree.root(self) -> Int {
  if @splits.is_empty() { -1 } else { 0 }
}

pub spec fn SavedModel.is_well_formed(self) -> Bool {
  models.are_feature_names(@features)
    and @trees.size > 0
    and every tree in @trees { tree.is_well_formed(@features.size) }
}

// This doesn't say that the splits and leaves link up as a tree.
pub spec fn SavedTree.is_well_formed(self, feature_count: Size) -> Bool {
  @leaves.size == @splits.size + 1
    and (every value in @leaves { value.is_finite() })
    and every split in @splits {
      split.feature < feature_count
        and (split.threshold.is_finite() or split.threshold == F64.infinity())
        and @has_place(split.left)
        and @has_place(split.right)
    }
}

pub spec fn SavedTree.has_place(self, place: Int) -> Bool { -@leaves.size <= place < @splits.size }

// The value of the leaf that the row reaches, or none if it goes round in a circle.
pub spec fn SavedTree.leaf_for(self, row: [F64]) -> F64? {
  @leaf_from(@root(), row, @splits.size + @leaves.size)
}

pub spec fn SavedTree.leaf_from(self, place: Int, row: [F64], steps_left: Int) -> F64? {
  decreases steps_left

  if steps_left <= 0 or not @has_place(place) { return none }
  if place < 0 { return @leaves[-1 - place] }
  split = @splits[place]
  @leaf_from(if split.sends_left(row) { split.left } else { split.right }, row, steps_left - 1)
}

// A NaN stands for a missing value.
pub spec fn SavedSplit.sends_left(self, row: [F64]) -> Bool {
  value = row.get(@feature) else 0.0
  if value.is_nan() { @sends_missing_left() } else { value <= @threshold }
}

// With a decision of 0 or 2, a missing value counts as 0.
pub spec fn SavedSplit.sends_missing_left(self) -> Bool {
  match @decision {
    8 => false
    10 => true
    else => 0.0 <= @threshold
  }
}
