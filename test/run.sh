#!/bin/sh
# Checks the built program's output and exit codes with real files and pipes.
set -eu

# Runs the program, and leaves what it prints in the files out and err.
expect_exit() {
  wanted=$1
  shift
  code=0
  "$PROGRAM" "$@" > out 2> err || code=$?
  [ "$code" = "$wanted" ] || { echo "$*: exited with $code, not $wanted: $(cat err)"; exit 1; }
}

expect_text() {
  grep -qF -- "$2" "$1" || { echo "expected '$2' in $1, but got: $(cat "$1")"; exit 1; }
}

cat > good <<'END'
slice: 0.5 s
uA | 1  | 2  | 5  |
   [a       ]
        [b  ]
END

cat > expected <<'END'
own µC   share  with callees  calls  routine
   1.0   25.0%           1.0      1  b
   0.5   12.5%           1.5      1  a
   2.5   62.5%                       (idle)
   4.0  100.0%                       (total)
END

expect_exit 0 rank good
diff expected out
cat good | "$PROGRAM" rank - | diff expected -

sed 's/\[a       \]/[a  ][c  ]/; s/     \[b  \]/[b       ]/' good > straddling
expect_exit 1 rank straddling
expect_text err 'straddling:4:4: "b" straddles two callers'
[ ! -s out ]

expect_exit 2 rank missing
expect_text err 'no such file or folder'

sed 's/| 5  |/| 6  |/' good > worse
expect_exit 0 compare --limit 0.5 good worse
expect_exit 4 compare --limit 0.49 good worse
expect_text out '+0.5  (total)'

if [ -w /dev/full ]; then
  code=0
  "$PROGRAM" rank good > /dev/full 2> err || code=$?
  [ "$code" = 3 ]
  expect_text err 'the output is incomplete'

  code=0
  "$PROGRAM" compare --limit 0 good worse > /dev/full 2> err || code=$?
  [ "$code" = 3 ]

  code=0
  "$PROGRAM" compare --limit 0 good worse > out 2> /dev/full || code=$?
  [ "$code" = 4 ]
fi
