#!/bin/sh
# Tries the built program, $PROGRAM, on real files and pipes. It runs in an empty folder.
set -eu

expect_exit() {
  expected=$1
  shift
  code=0
  timeout 60 "$PROGRAM" "$@" > stdout 2> stderr || code=$?
  [ "$code" = "$expected" ] || { echo "$*: exit code $code, not $expected: $(cat stderr)"; exit 1; }
}

printf 'feature a\ntree\nsplit a <= 2048.5\nleaf 1\nleaf 2\n' > model
printf 'a\n2048.25\n3000\n' > csv
expect_exit 0 export model csv out
grep -qx 'splits: 1 half, 0 full precision' stdout
expect_exit 0 show out
grep -qx '  split a <= 2050  # half 0x6801' stdout

cat csv | expect_exit 0 export model /dev/stdin piped
cmp out piped

# The option may come first, and its file may be a pipe.
printf 'a\n2049\n' > held
cat held | expect_exit 0 export --holdout /dev/stdin model csv measured
grep -qx 'held-out samples: 1, 1 changed sides' stdout
cmp out measured

ln -s held held_link
expect_exit 2 export model csv held_link --holdout held
grep -q 'OUT is one of the inputs' stderr

mkdir folder
expect_exit 2 export model csv unsaved --holdout folder
grep -q folder stderr
[ ! -e unsaved ]

ln -s csv link
expect_exit 2 export model csv link
grep -q 'OUT is one of the inputs' stderr

# The report goes to standard output, so the model can't, by any name, unless both are thrown away.
ln -s stdout stdout_link
for name in /dev/stdout /dev/fd/1 stdout stdout_link; do
  expect_exit 2 export model csv "$name"
  grep -q 'OUT is standard output' stderr
  [ ! -s stdout ]
done

"$PROGRAM" export model csv /dev/stdout 2> stderr | cat > through_pipe
grep -q 'OUT is standard output' stderr
[ ! -s through_pipe ]
"$PROGRAM" export model csv /dev/null > /dev/null

# Even /dev/null can't be both OUT and an input.
expect_exit 2 export model /dev/null /dev/null
grep -q 'OUT is one of the inputs' stderr

# Other data is never overwritten, whatever name leads to it.
cp csv data
ln -s data data_link
for name in data data_link /dev/fd/3; do
  expect_exit 2 export model csv "$name" 3>> data
  grep -q "$name: OUT exists" stderr
  [ ! -s stdout ]
  cmp csv data
done

# Nor is a file that arrives during the export. The pipe opens once the inputs are being read.
mkfifo slow_csv
timeout 60 sh -c '{ cp csv late; cat csv; } > slow_csv' &
expect_exit 2 export model slow_csv late
wait
grep -q 'late: OUT exists' stderr
cmp csv late

# Those names still work for a file that's new, empty or an earlier export.
ln -s target target_link
expect_exit 0 export model csv target_link
expect_exit 0 export model csv target_link
[ -L target_link ]
cmp out target
expect_exit 0 export model csv /dev/fd/3 3> direct
cmp out direct
ln -s /dev/null null_link
expect_exit 0 export model csv null_link

# These are refused without waiting for the inputs or for the pipe's other end.
mkfifo pipe
ln -s pipe pipe_link
for name in pipe pipe_link folder /dev/zero; do
  expect_exit 2 export model slow_csv "$name"
  grep -q "$name" stderr
done

head -c 20 out > short
expect_exit 1 show short
grep -q 'damaged' stderr

# A report that's lost mustn't pass for success.
if [ -w /dev/full ] && "$PROGRAM" export model csv out > /dev/full 2> stderr; then
  echo "a lost report went unnoticed"
  exit 1
fi
