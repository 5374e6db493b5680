# Notes

## Rules that must always hold
1. No strip is spent twice or early. A strip is tested at most once, and is in no oven afterwards. The plan never
   names a tested strip, or any strip twice. A reserved strip waits for its final test, and is never chosen to fill
   a set.
2. A strip earns exposure only for minutes that it spent in an oven, and no minute counts twice.
3. A strip can be removed only from an oven, whatever order its moves are added or withdrawn in.
4. No failure time is called measured until real results lie on both sides of it. In sets, that takes a set that
   counts on each side.
5. No result is in two sets, and the plan starts no set with too few strips to count.
6. No series is called finished while the ends of its bracket (or, if its results disagree, of either stretch) are
   over 25% apart. That's widened by a billionth, so that just 25% is always finished.
7. No pass hides an unmeasured failure that came sooner than the measured ones imply.
8. The order in which strips were listed changes no mean, bracket, "about" time, lifetime or doubt.
9. With `--working-hours`, no line is planned outside working hours or in the past.
10. A run saves all that it was given or none of it, and giving it the same file again changes nothing.

## Other rules
These are the ones that neither SPEC.md nor README.md gives.

### Rows
- A row that's dated after the present is refused, and a run stops if its clock is behind the study.
- A new row for a known material replaces its values, and an optional one that it leaves out goes back to its
  default. Two that differ in one run are refused. Any other row that differs from a saved one is refused until that
  one is withdrawn, which is the only way to change a result or a reservation.
- Withdrawing says that a row was never true, and leaves no trace. A result goes before its strip's last removal,
  unless the whole stay goes and an earlier one is left. A removal goes before its loading, moves before their
  strip, and strips before their material.
- A strip has one move at a time. Time on the shelf that's entered late needs its removal and its reloading in one
  run, or else the reloading first.
- A reserved strip's day begins in Saudi time, and it can't be recorded as spoiled before then either. It may be
  moved or shelved early.
- A withdrawal may leave a strip whose first loading is after its final test, and a study that has one is read as
  usual. To mend the date, withdraw the strip's rows and add them again.
- A study that an earlier version saved may break rule 3. It's still read, so that it can be mended, and a run
  needn't mend it. Until then, a removal with no loading before it is ignored, and the strip's result counts.
- Ovens aren't declared. Names are compared exactly, and no oven can be called `out`.
- Temperatures are from -50 to 600 °C, which keeps out loggers' error codes. Aging and service temperatures are
  whole degrees. Strengths have at most four decimals.

### Logs
- A reading holds until the next. Time in an oven before its log's first reading is a gap. Time past its last
  reading isn't a gap, and earns nothing until the log catches up.
- While a result waits for a log, no ordinary strip is pulled for its material and temperature. If an oven has died,
  add one reading by hand for the time of the removal.
- A cold oven may earn enough for a result to count. For aging at 90 °C, a day at 25 °C earns 0.02 h.
- In the second reading of the gaps, a result counts even if all of its exposure was lost to gaps, but not while it
  waits for a log.

### Results
- A strip has failed if its strength is at or below its material's percentage of the unaged strength. The unaged
  strength isn't a result, so the near side of a failure takes an aged strip.
- A pass and a failure that tie disagree. For this, a pass is also given what its unlogged last hours would earn,
  and a set is given the mean of its strips' unlogged last hours.
- With a `set_size` of 1, a result that's given the mean strength of its ties keeps its own exposure. A tie between a
  pass and a failure as the latest result goes by logged exposure alone.
- A set may have more than `set_size` results.

### The plan
- The hottest oven's first strip is pulled at 96 hours. Until there's some sign of failure, no pull is aimed before
  that, or its equivalent in a cooler oven. Pulls may fall after the final test.
- The plan supposes that since its log ended, each oven has stayed as it last read, or at the aging temperature if it
  has no log. A pull is timed by its oven's mean temperature over the last day of its log, among the readings within
  5 °C of the last. An oven is taken to be cold if the last is over 5 °C too low.
- Of a bracket's two stretches, the plan narrows the one whose ends are in the greater ratio, or the earlier on a
  tie. If no strip will serve for that one, it doesn't turn to the other. A strip also serves while it's at most
  three quarters of the way along the stretch, even if that's over 25% past its start.
- A strip would join a short set if its result would be in it, and push none of the others out. It may have a little
  less exposure than they do. For this, strips and results are both given their unlogged last hours. The plan takes
  as many as can join together, up to what the set lacks, and prefers those listed first.

### Working hours
- `--working-hours` is written just as in `Sun-Thu 08:00-16:00`: with those capitals, one space, and two digits for
  each hour. A wrong value is refused even by `strips`.
- Seconds are dropped, so 16:00:59 is within hours that close at 16:00, and isn't past.
- A pull's set is the strips that the plan chose with it, so a final test takes no ordinary pull along. Nor does a
  pull that's due at the very minute of the opening, since it doesn't move.
- A line that's due at the very end of the year 9999 may move to an opening in the year 10000.

### The report
- A bracket of an hour or less, or a result under 0.1 h, is printed with two decimals.
- If measured failures come no later in cooler ovens, no line is fitted, and the lifetime is the shortest that the
  assumed activation energy gives.
- The doubt about an early failure says "That may be too long" for a temperature below all of the measured ones, and
  otherwise "That's in doubt".
- Under the lifetime come what it rests on, any doubt about its line, any about early failures, and last the second
  reading of the gaps, unless that reads the same as the lifetime.
- The report warns of a log that's over a day behind, an oven that's over 5 °C from what its strips need, strips
  that were overheated by that much or lost a minute or more to gaps, a reserved strip that's shelved early, and a
  removal with no loading. It warns of every strip whose strength doesn't count. A set with too few to count is only
  listed as such.
