# Notes

## Open questions about the spec
- **Which samples count at a split?** Here, those that reach it on their way down the tree, since
  only they can change a prediction. Counting every row of the CSV at every split would leave far
  fewer splits with room for a half float.
- **What is full precision?** Here, 64 bits, for thresholds and samples alike. The spec's "shrinks
  by half" suggests 32, but reading a 64-bit model that way would itself move samples silently. A
  32-bit model, and its CSV too, should be written out with each number's exact 64-bit value. If
  not, a sample of 1.00000001 lets a threshold of 0.99999 become 1, and then changes sides in a
  program that reads it as 32 bits.
- **May a threshold move any distance?** Here, yes, as the spec says, if no training sample is in the
  way. A threshold of 1,700,000,000 becomes 65,504 if the samples that reach it are all below that.
  It isn't reported, though new data may then go the other way. It could be reported, or keep its
  full precision.
- **What about missing values?** The spec gives them no side, so an empty or NaN cell in a feature's
  column is refused. But in a CSV of one column, an empty cell that isn't quoted is an empty line, so
  it's skipped and isn't counted as a sample. It could be refused, along with every other empty line
  between such a file's rows.
- **What about a leaf too large for a half float?** Rounding would make it infinite, so it's
  reported and keeps its full precision, as a split does.

## Rules that must always hold
1. No training sample changes sides at any split.
2. A half-float threshold lies between the two sides' values, and no other one there is nearer to
   the original.
3. A split keeps its full-precision threshold only if no half float fits, and then I'm told.
4. The binary file reads back as the same trees, features and bits, and a damaged one is refused.
5. The report says how far my predictions really moved.
6. An export never harms my inputs, and never leaves half a file. But an OUT such as /dev/fd/3
   is written directly, so a failure can leave part of one there.
7. A leaf becomes the nearest half float, or else I'm told. The base, the features and the trees'
   shapes don't change.

## Other rules
- A threshold may equal the largest value that goes left, but not the smallest that goes right.
- A side that no sample takes sets no limit on the threshold.
- Of two half floats that fit and are equally near, the one whose last bit is 0 is chosen. Leaves
  round the same way.
- An infinity is never chosen as a threshold.
- A model with no trees, a CSV with no samples, and a prediction that overflows 64 bits are refused.
- A feature's name can't hold a control character or ` <= `, or end in ` <=`.
- In the CSV, empty lines and the spaces around a name or a number are ignored. A line of only spaces
  is refused, and so is a space outside a cell's quotes. A byte-order mark is ignored before the
  header, and anywhere else is part of its cell.
- Neither input marks its end, so one that's cut short is accepted if what's left is valid.
- An export replaces an existing output file. The report is printed after the file is saved.
- OUT is refused if it's one of the inputs, or is where the report goes, as /dev/stdout is. Both the
  model and the report may go to /dev/null.
- `show` stops indenting at 32 levels.
