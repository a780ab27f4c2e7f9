#!/bin/sh
# Tries the built program, $PROGRAM, on real files and pipes. It runs in an empty folder.
set -eu

expect_exit() {
  expected=$1
  shift
  code=0
  "$PROGRAM" "$@" > stdout 2> stderr || code=$?
  [ "$code" = "$expected" ] || { echo "$*: exit code $code, not $expected: $(cat stderr)"; exit 1; }
}

printf 'feature a\ntree\nsplit a <= 2048.5\nleaf 1\nleaf 2\n' > model
printf 'a\n2048.25\n3000\n' > csv
expect_exit 0 export model csv out
grep -qx 'splits: 1 half, 0 full precision' stdout
expect_exit 0 show out
grep -qx '  split a <= 2050  # half 0x6801' stdout

cat csv | expect_exit 0 export model /dev/stdin piped
cmp out piped

# The option may come first, and its file may be a pipe.
printf 'a\n2049\n' > held
cat held | expect_exit 0 export --holdout /dev/stdin model csv measured
grep -qx 'held-out samples: 1, 1 changed sides' stdout
cmp out measured

ln -s held held_link
expect_exit 2 export model csv held_link --holdout held
grep -q 'OUT is one of the inputs' stderr

mkdir folder
expect_exit 2 export model csv unsaved --holdout folder
grep -q folder stderr
[ ! -e unsaved ]

ln -s csv link
expect_exit 2 export model csv link
grep -q 'OUT is one of the inputs' stderr

# The report goes to standard output, so the model can't, by any name, unless both are thrown away.
ln -s stdout stdout_link
for name in /dev/stdout /dev/fd/1 stdout stdout_link; do
  expect_exit 2 export model csv "$name"
  grep -q 'OUT is standard output' stderr
  [ ! -s stdout ]
done

"$PROGRAM" export model csv /dev/stdout 2> stderr | cat > through_pipe
grep -q 'OUT is standard output' stderr
[ ! -s through_pipe ]
"$PROGRAM" export model csv /dev/null > /dev/null

head -c 20 out > short
expect_exit 1 show short
grep -q 'damaged' stderr

# A report that's lost mustn't pass for success.
if [ -w /dev/full ] && "$PROGRAM" export model csv out > /dev/full 2> stderr; then
  echo "a lost report went unnoticed"
  exit 1
fi
