# Notes

## Open questions about the spec
None.

## Rules that must always hold
1. No training sample changes sides at any split, even one with missing values.
2. A half-float threshold lies between the two sides' values, and no other one there is nearer to
   the original.
3. A split keeps its full-precision threshold only if no half float fits, and then I'm told.
4. The binary file reads back as the same trees, features and bits, with each split's side for
   missing values. Older files still open, and a damaged one is refused.
5. The report says how far my predictions really moved.
6. An export never harms my inputs, and never leaves half a file. But an OUT such as /dev/fd/3
   is written directly, so a failure can leave part of one there.
7. A leaf becomes the nearest half float, or else I'm told. The base, the features and the trees'
   shapes don't change.
8. An imported model sends every row, with or without missing values, to the same leaves as the saved
   one, and keeps every bit of its finite numbers.
9. The compact file has the same bytes with `--holdout` as without it.
10. The held-out figures are the true ones for the file that was saved.
11. An export never overwrites a file that holds anything but a compact model.
12. An import that succeeds has every tree of the saved model, once and in order. But whole trees
    that were cut from its end aren't noticed.
13. A mean change is never above the largest change.

## Other rules
- Only the samples that reach a split count there.
- Full precision is 64 bits, for thresholds and samples alike. A 32-bit model, and its CSV too, should
  be written out with each number's exact 64-bit value. If not, a sample of 1.00000001 lets a
  threshold of 0.99999 become 1, and then changes sides in a program that reads it as 32 bits.
- A threshold may move any distance, unreported, if no training sample is in the way. So 1,700,000,000
  becomes 65,504 if the samples that reach it are all below that, and so does an imported `inf`. New
  data may then go the other way, which `--holdout` measures.
- A leaf that's too large for a half float is reported and keeps its full precision, as a split does.
- A threshold may equal the largest value that goes left, but not the smallest that goes right.
- A side that no sample takes sets no limit on the threshold.
- Of two half floats that fit and are equally near, the one whose last bit is 0 is chosen. Leaves
  round the same way.
- An infinity is never chosen as a threshold.
- A model with no trees, a CSV with no samples, and a prediction that overflows 64 bits are refused.
- A feature's name can't hold a control character or ` <= `, or end in ` <=`.
- In the CSV, empty lines and the spaces around a name or a number are ignored. A space outside a
  cell's quotes is refused. A byte-order mark is ignored before the header, and anywhere else is part
  of its cell.
- A missing value is refused if any split on its feature names no side, even a split that its sample
  doesn't reach. So it's accepted for a feature that no split tests.
- A missing value takes the split's side and sets no limit on that threshold. Its sample still counts
  at the splits below, and in the report.
- In a CSV of one column, an empty line is still skipped, but `""` or a line of only spaces is a missing
  value. With more columns, such a line has too few cells.
- Neither input of an export marks its end, so one that's cut short is accepted if what's left is
  valid.
- The report is printed after the file is saved.
- OUT is checked again just before the save, so a file that arrives there during an export is kept.
- No device but /dev/null is accepted as OUT. An empty file that can't be read is refused.
- OUT is refused if it's one of the inputs, which include the held-out FILE, or is where the report
  goes, as /dev/stdout is. Both the model and the report may go to /dev/null.
- FILE is refused if a row's prediction overflows 64 bits, before or after the export, or if the
  change between the two does. Changes that only overflow when they're added up still get their mean.
- Where rounding would put a mean change above the largest change, the mean is the largest change.
- FILE is read last, so a fault in MODEL or CSV is reported first. It may be the training CSV itself.
- `show` stops indenting at 32 levels.
- A file of version 2 in which no split names a side is read, though it's never written.
- In SAVED, only spaces separate a list's entries. Extra spaces there or at a line's end are ignored,
  and so is a byte-order mark at the file's start. Only the feature names have to be UTF-8.
- Only the spelling `inf` is an infinite threshold.
- The number after `Tree=` is read as any other integer is, so `Tree=01` counts as `Tree=1`.
- If only the last of several trees has lost its `Tree=` line, the file is refused for a repeated key
  in the tree above.
- `is_linear`, `num_class` and `num_tree_per_iteration` may be absent or repeated. They and
  `average_output` are checked wherever they stand before `end of trees`.
- A tree's keys are ignored before the first tree, but `feature_names` inside a tree is refused.
