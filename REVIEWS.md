# Reviews

## 2027-01-07, of commit 06f09c0

**No bug found.**

### What I tried
- About 2,500 random models through `import`, `export --holdout` and `show`, against a new Python
  version that measures distances exactly. They had ties, both zeros, tiny and huge numbers, missing
  values, odd names, and CSVs of up to 30,000 rows with quoted line ends. Every node, side and figure
  agreed, and `--holdout` never changed the bytes.
- 20,000 garbled inputs of all four kinds, none of which caused a panic. Every cut and every flipped
  bit of a compact file was refused.
- Held-out rows that reach equal leaves, or whose changes overflow.
- OUT as a link to FILE, pipes that stall for two minutes, a failing write, eight exports to one OUT
  at once, and files that were doubled or put inside each other.
- A CSV of 4.5 GB, 50 million rows, 300,000 features, a cell of 300 MB, and a tree a million splits
  deep. The slowest took 19 s.

### For the owner to decide
NOTES.md gives each of these as a rule, so none counts as a bug. Each could still hurt a user, and all
but the last exit with 0 and no warning.

1. **A threshold can move any distance.** With `split a <= 1700000000` and the one sample 5, the saved
   threshold is 65,504, so a new row of 100,000 changes sides. An imported `inf` with `missing right`,
   which only tells missing values from the rest, also becomes 65,504 for the samples 60,000 and `NA`.
   A new row of 70,000 then goes the way of a missing one. Only `--holdout` shows it, if FILE has such
   a row. Should the report name a threshold that was beyond the half floats' range?
2. **An input that's cut short is accepted.** For `split a <= 2048.75`, the samples 1 and 2048.5 give
   the threshold 2050. If the CSV is cut to end in `204`, they give 2048, which moves the real sample,
   and the report says `2, none changed sides`. The first 11 lines of example/model.txt export as a
   model of one tree. Should a last line with no line end get a warning?
3. **A program that reads samples as 32 bits can see one change sides.** The samples 0 and 1.00000001
   let `split a <= 0.99999` become 1. In 32 bits the second sample is 1, which went right and now goes
   left. Should there be a way to export for such a program?
4. **An earlier `--holdout` isn't protected.** `export MODEL CSV a.csv --holdout a.csv --holdout b.csv`
   replaces a.csv with the compact file. And with any OUT, the report doesn't say that a.csv went
   unmeasured. Should a second `--holdout` be refused?
5. **In a CSV of one column, a missing value that's written as an empty line isn't counted.** A FILE
   with the lines `a`, `0`, two empty ones and `2` gives `held-out samples: 2`. The mean and the rows'
   numbers leave those lines out too. The ticket on missing values asked for this.
6. **A failed write to /dev/fd/3 loses the old file there.** Under a limit on file size, a plain OUT
   kept its old model, but this one was left with 8,192 bytes of the new. The exit code was 2, and
   `show` refused the file.
