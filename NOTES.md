# Notes

## Open questions about the spec
- **What does a chart look like?** SPEC.md gives no sample, so the format in README.md is our own.
  Check it against a chart from a real bug report.
- **Should an ambiguous name stop the run?** We take "never merged" to mean no. Each such bar is
  reported by itself, with a warning, and the exit code is 0.
- **Does "charge used" include a routine's callees?** We rank by a routine's own charge, since only
  that adds up to the total, and show the other figure beside it.
- **Can a current be negative,** as on a charger? We reject it, since it isn't battery use.

## Rules that must always hold
1. Each time slice is charged once: to the deepest bar that's active in it, or else to idle.
2. The charges in a report add up exactly to the chart's total. No charge is rounded.
3. Every bar below the top row lies within one caller. A bar that straddles two is rejected.
4. An ambiguous clipped name is never merged with another routine, in one chart or across two.
5. A comparison matches two calls only if their whole call paths are the same.
6. A chart that can't be read without guessing is rejected, with its line, and no report is printed.
