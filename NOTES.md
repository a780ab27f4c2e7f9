# Notes

## Open questions about the spec
None.

## Rules that must always hold
1. No training sample changes sides at any split, even one with missing values.
2. A half-float threshold lies between the two sides' values, and no other one there is nearer to
   the original.
3. A split keeps its full-precision threshold only if no half float fits, and then I'm told.
4. A leaf becomes the nearest half float, or else I'm told. The base, the features and the trees'
   shapes don't change.
5. The compact file reads back as the same trees, features and bits, with each split's side for
   missing values. Older files still open, and a damaged one is refused.
6. The report says how far the compact file really moves my predictions, for the training samples and
   for any held-out rows. A mean change is never above the largest change: where rounding would put it
   there, it's the largest change.
7. The compact file has the same bytes with `--holdout` as without it.
8. An export never harms my inputs, never overwrites a file that holds anything but a compact model,
   and never leaves half a file. But an OUT such as /dev/fd/3 is written directly, so a failure can
   leave part of one there.
9. An imported model has every tree of the saved one, once and in order, sends every row to the same
   leaves, with or without missing values, and keeps every bit of its finite numbers. But whole trees
   that were cut from the saved model's end aren't noticed.

## Other rules

### Rounding
- A threshold may equal the largest value that goes left, but not the smallest that goes right. A side
  that no sample takes sets no limit, but an infinity is never chosen.
- Of two half floats that fit and are equally near, the one whose last bit is 0 is chosen. Leaves
  round the same way.
- A missing value sets no limit on a threshold, but its sample still counts at the splits below, and
  in the report.

### Exporting and showing
- A model with no trees and a CSV with no samples are refused.
- A training sample or a held-out row is refused if its prediction overflows 64 bits, before or after
  the export, or if the change between the two does. Changes that only overflow when they're added up
  still get their mean.
- A feature's name can't hold a control character or ` <= `, or end in ` <=`.
- In a CSV, empty lines and the spaces around a name or a number are ignored. A space outside a
  cell's quotes is refused. A byte-order mark is ignored before the header, and anywhere else is part
  of its cell.
- In a CSV of one column, an empty line is still skipped, but `""` or a line of only spaces is a missing
  value. With more columns, such a line has too few cells.
- The held-out FILE is read last, so a fault in MODEL or CSV is reported first. It may be the training
  CSV itself.
- The report is printed after the file is saved.
- `show` stops indenting at 32 levels.
- A file of version 2 in which no split names a side is read, though it's never written.

### Importing
- In SAVED, only spaces separate a list's entries. Extra spaces there or at a line's end are ignored,
  and so is a byte-order mark at the file's start. Only the feature names have to be UTF-8.
- Only the spelling `inf` is an infinite threshold.
- The number after `Tree=` is read as any other integer is, so `Tree=01` counts as `Tree=1`.
- If only the last of several trees has lost its `Tree=` line, the file is refused for a repeated key
  in the tree above.
- `is_linear`, `num_class` and `num_tree_per_iteration` may be absent or repeated. They and
  `average_output` are checked wherever they stand before `end of trees`.
- A tree's keys are ignored before the first tree, but `feature_names` inside a tree is refused.
