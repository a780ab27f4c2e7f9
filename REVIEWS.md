# Reviews

The owner has since answered all the questions below. README.md and NOTES.md say what holds today.

## 2027-01-07, of commit 06f09c0

**No bug found.**

### What I tried
- About 2,500 random models through `import`, `export --holdout` and `show`, against a new Python
  version that measures distances exactly. They had ties, both zeros, tiny and huge numbers, missing
  values, odd names, and CSVs of up to 30,000 rows with quoted line ends. Every node, side and figure
  agreed, and `--holdout` never changed the bytes.
- 20,000 garbled inputs of all four kinds, none of which caused a panic. Every cut and every flipped
  bit of a compact file was refused.
- Held-out rows that reach equal leaves, or whose changes overflow.
- OUT as a link to FILE, pipes that stall for two minutes, a failing write, eight exports to one OUT
  at once, and files that were doubled or put inside each other.
- A CSV of 4.5 GB, 50 million rows, 300,000 features, a cell of 300 MB, and a tree a million splits
  deep. The slowest took 19 s.

### For the owner to decide
NOTES.md gives each of these as a rule, so none counts as a bug. Each could still hurt a user, and all
but the last exit with 0 and no warning.

1. **A threshold can move any distance.** With `split a <= 1700000000` and the one sample 5, the saved
   threshold is 65,504, so a new row of 100,000 changes sides. An imported `inf` with `missing right`,
   which only tells missing values from the rest, also becomes 65,504 for the samples 60,000 and `NA`.
   A new row of 70,000 then goes the way of a missing one. Only `--holdout` shows it, if FILE has such
   a row. Should the report name a threshold that was beyond the half floats' range?
2. **An input that's cut short is accepted.** For `split a <= 2048.75`, the samples 1 and 2048.5 give
   the threshold 2050. If the CSV is cut to end in `204`, they give 2048, which moves the real sample,
   and the report says `2, none changed sides`. The first 11 lines of example/model.txt export as a
   model of one tree. Should a last line with no line end get a warning?
3. **A program that reads samples as 32 bits can see one change sides.** The samples 0 and 1.00000001
   let `split a <= 0.99999` become 1. In 32 bits the second sample is 1, which went right and now goes
   left. Should there be a way to export for such a program?
4. **An earlier `--holdout` isn't protected.** `export MODEL CSV a.csv --holdout a.csv --holdout b.csv`
   replaces a.csv with the compact file. And with any OUT, the report doesn't say that a.csv went
   unmeasured. Should a second `--holdout` be refused?
5. **In a CSV of one column, a missing value that's written as an empty line isn't counted.** A FILE
   with the lines `a`, `0`, two empty ones and `2` gives `held-out samples: 2`. The mean and the rows'
   numbers leave those lines out too. The ticket on missing values asked for this.
6. **A failed write to /dev/fd/3 loses the old file there.** Under a limit on file size, a plain OUT
   kept its old model, but this one was left with 8,192 bytes of the new. The exit code was 2, and
   `show` refused the file.

## 2027-01-07, a second review, of commit 1d9521d

**No bug found.** I looked where the review above didn't.

### What I tried
- 166,000 numbers that are hard to read or print, such as halfway cases of over 1,000 digits, and
  254,000 leaves: the half floats, their midpoints and the numbers beside those. All matched Python.
- 6,000 CSVs with quotes, line ends, byte-order marks and faults just where a 256 KB block ends. Each
  had the right counts, or was refused with a line of the bad row.
- 3,000 sets of feature names that look like syntax, through `import`, `export` and `show`.
- 12,000 spellings of OUT, through `..`, hard links, and chains and loops of symbolic links. None
  harmed an input or wrote another file.
- 684 runs with a system call failing or the program killed there, and signals during a long export.
  OUT was always the old file or the whole new one, and exit code 0 always came with the whole report.
- FILE replaced while it's read, named pipes with late writers, and standard output as a terminal, a
  socket, a deleted file, a non-blocking pipe, or closed.
- Other shapes of large input: a million tiny trees, lopsided trees, mostly missing cells, and a report
  that names 1.3 million nodes.

### For the owner to decide
These add to the six above. Each follows the rules as they're written, and exits with 0 and no warning.

7. **A slip on the command line can replace a CSV with the compact file.** If data/ has held.csv and
   train.csv, then `export model.txt data/*.csv`, with OUT forgotten, destroys train.csv. And
   `export model.txt train.csv held.csv` destroys held.csv. Should an existing OUT be refused unless
   it's empty or a compact file?
8. **A threshold just below 0 becomes -0, which sends a new row's 0 the other way.** With
   `split a <= -1e-35`, the leaves 1 and 100, and the samples -1 and 1, the prediction for 0 goes from
   100 to 1. It's the nearest half float that fits, but 0 is a common value, and trainers write such a
   threshold to keep it on the right. example/saved.txt has one. It happens at each such split that no
   training 0 reaches, and only `--holdout` shows it. Should the threshold stay below 0 where it can?
9. **`import` can lose a tree.** If the line `Tree=0` of example/saved.txt is deleted, or has a space
   before it, two trees are printed and not three. So it is if all of `Tree=1` is cut out. Should a
   tree's keys before the first tree be refused, or a gap in the trees' numbers?
10. **`import` accepts models that don't predict the sum of their leaves.** With `num_class=3` and no
    `num_tree_per_iteration`, all the classes' trees are added together. With `objective=poisson` or
    `objective=binary sigmoid:1`, the output is the same as for a regression, so an export's changes
    are in the raw score, and not in the count or the probability. Should it refuse the first, and
    warn of the others?

### Noticed, and harmless
- README.md's costs don't hold for every shape of model. Trees of one split took 1.4 KB a node, where
  it says up to 1 KB. In lopsided trees 255 deep, a held-out row took about 3 times as long as a
  training sample, where it says 1.3.
- The mean can exceed the largest change, by rounding. With the one leaf 0.1 and a million samples, the
  report says `largest 0.00002441406250000555 (sample 1), mean 0.000024414062500325428`.
