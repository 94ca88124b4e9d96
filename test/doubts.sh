#!/bin/sh
# Compares charts of 200,000 slices, half of them unresolved. Each takes a few seconds, where trying
# every label against every name, or every path against every other, would take minutes.
set -eu

# Draws slices of 0.001 µC. For each of 100,000 numbers, one has the bars in $1 and one those in $2,
# and the legend has the lines in $3. Each is a list with commas, where # stands for the number.
draw() {
  awk -v resolved="$1" -v unresolved="$2" -v legend="$3" '
    function fill(text, i,    at) {
      while (at = index(text, "#")) {
        text = substr(text, 1, at - 1) sprintf("%05d", i) substr(text, at + 1)
      }

      return text
    }

    BEGIN {
      count = 100000
      depth = split(resolved, names, ",")
      split(unresolved, labels, ",")
      printf "slice: 1 ms\nuA"
      for (i = 0; i < 2 * count; i++) printf "|%-15s", 1
      printf "|"
      for (row = 1; row <= depth; row++) {
        printf "\n  "
        for (i = 0; i < count; i++) printf "[%-14s][%-14s]", fill(names[row], i), fill(labels[row], i)
      }

      printf "\nlegend:\n"
      lines = split(legend, entries, ",")
      for (line = 1; line <= lines; line++) {
        for (i = 0; i < count; i++) print fill(entries[line], i)
      }
    }' > chart
}

# Compares the chart with itself, and expects each of its 100,000 resolved slices to have the range.
expect_range() {
  timeout 60 "$PROGRAM" compare chart chart > out 2> err
  [ "$(grep -cF " $1  task_" out)" = 100000 ] || { echo "expected $1, but got:"; head out; exit 1; }
  grep -q '^ *200\.000  *200\.000  *0\.000  (total)$' out
}

# One label fits every name.
draw 'task_#_run' 'ta~' ''
expect_range '-100.000..+100.000'

# Each label fits one name, and shows neither end of it.
draw 'task_#_run' '~k_#~' ''
expect_range '-0.001..+0.001'

# Each label fits two of the legend's 200,000 names.
draw 'task_#_run' 'task_#_~' 'task_#_run,task_#_end'
expect_range '-0.001..+0.001'

# One caller fits every name, and has 100,000 different callees.
draw 'task_#_run,leaf_#' 'ta~,leaf_#' ''
expect_range '-0.001..+0.001'

# One name is a meaning of 100,000 different labels.
draw 'task_#_run,spi' 'task_#_run,k#' 'k# = spi,k# = other_#'
expect_range '-0.001..+0.001'

# 10,000 routines each take the next one's name, and each label fits one of the old names.
draw 'task_#_run' '~k_#~' ''
awk 'BEGIN {
  for (i = 0; i < 10000; i++) printf "--rename=task_%05d_run = task_%05d_run\n", i, i + 1
}' > renames

IFS='
'
timeout 60 "$PROGRAM" compare $(cat renames) chart chart > out 2> err
[ "$(grep -cF ' -0.001..+0.001  task_' out)" = 99998 ]
grep -qF ' +0.001..+0.002  task_00000_run' out
grep -qF ' -0.003..0.000  task_10000_run' out
grep -q '^ *200\.000  *200\.000  *0\.000  (total)$' out
