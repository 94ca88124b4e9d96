#!/bin/sh
# Runs both commands on charts that are far wider and deeper than a bug report would hold.
set -eu

# 200,000 slices of 0.001 µC. Each pair has a clipped call to one of 5,000 routines, and that has
# a callee whose name can't be expanded.
awk 'BEGIN {
  pairs = 100000
  printf "slice: 1 ms\nuA"
  for (i = 0; i < 2 * pairs; i++) printf "|   1  "
  printf "|\n  [main"
  for (i = 0; i < 14 * pairs - 6; i++) printf " "
  printf "]\n  "
  for (i = 0; i < pairs; i++) printf "[task_%04d_r~]", i % 5000
  printf "\n  "
  for (i = 0; i < pairs; i++) printf "[ta~  ]       "
  printf "\nlegend:\n"
  for (i = 0; i < 5000; i++) printf "task_%04d_run\n", i
}' > wide

"$PROGRAM" rank wide > out 2> err
[ "$(grep -c '^ *0\.020 .* 0\.040  *20  task_[0-9]*_run$' out)" = 5000 ]
[ "$(grep -c '^ *0\.001 .* ta~ (unresolved at 5:[0-9]*)$' out)" = 100000 ]
grep -q '^200\.000  *100\.0%  *(total)$' out
[ "$(wc -l < err)" -eq 1 ]

"$PROGRAM" compare wide wide > out 2> err
[ "$(grep -c ' ?  main > task_' out)" = 200000 ]
grep -q '^ *200\.000  *200\.000  *0\.000  (total)$' out

"$PROGRAM" rank --average wide > out 2> err
grep -q '^ *1\.000  *100\.0%  *(total)$' out
"$PROGRAM" compare --per main --limit 0 wide wide > out 2> err
[ "$(grep -c ' ?  main > task_' out)" = 200000 ]

# Draws $1 calls of one slice each. The slices are as long as any can be, and the readings add up to
# nearly the most that's accepted.
draw_largest() {
  awk -v calls="$1" -v reading="$2" 'BEGIN {
    printf "slice: 9223372036854775807 ns\nnA"
    for (i = 0; i < calls; i++) printf "|%s", reading
    printf "|\n  "
    for (i = 0; i < calls; i++) printf "[tick         ]"
    printf "\n"
  }'
}

draw_largest 200000 46116860184272 > lower
draw_largest 199999 46116860184273 > higher
"$PROGRAM" compare --average --limit 0.001 lower higher > out
grep -q ' +0\.001  (total)$' out
"$PROGRAM" compare --per tick --limit 9223372.036854775807 lower higher > out
grep -q '^Average over 200000 calls and 199999 calls$' out
grep -q ' +9223372\.037  (total)$' out
code=0
"$PROGRAM" compare --per tick --limit 9223372.036854775806 lower higher > out 2> err || code=$?
[ "$code" = 4 ]

# 500 slices of 1 µC, each with its own recursion that's 1,000 calls deep.
awk 'BEGIN {
  printf "slice: 1 s\nuA"
  for (i = 0; i < 500; i++) printf "| 1"
  printf "|\n"
  for (depth = 0; depth < 1000; depth++) {
    printf "  "
    for (i = 0; i < 500; i++) printf "[f]"
    printf "\n"
  }
}' > deep

"$PROGRAM" rank deep > out
grep -q '^ *500  *100\.0%  *500  *500000  f$' out
"$PROGRAM" compare deep deep > out
[ "$(wc -l < out)" -eq 1003 ]
