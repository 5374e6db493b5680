# Notes

## Open questions about the spec
1. In sets, should a strip be too old if its result would merge with the failed set? In threes, with sets at 100 and
   130 h, three strips at 124 h are tested, since they're within 25% of the start. But 130 h is within 5% of 124 h,
   so all six become one set at 127 h. That doesn't finish the series, and if its mean passes, the failure is no
   longer measured. It's built as the ticket words it: "singly or in sets".

## Rules that must always hold
1. A strip is tested at most once, and nobody is told to pull a strip that's already been tested.
2. A strip earns exposure only for minutes that it spent in an oven, and no minute counts twice.
3. A strip that's reserved for the final test is never spent early.
4. No failure time is called measured until real results lie on both sides of it. In sets, that takes a
   set that counts on each side.
5. A run saves all that it was given or none of it, and giving it the same file again changes nothing.
6. A strip can be removed only from an oven, whatever order its moves are added or withdrawn in.
7. No series is called finished while the ends of its bracket (or, if its results disagree, of either
   stretch) are over 25% apart. That's widened by a billionth, so that just 25% is always finished.
8. The second reading of the gaps changes no strip's exposure, no bracket, no pull and no provisional
   lifetime.
9. No result is in two sets.
10. The plan never fills a set with a tested or reserved strip, names a strip twice, or starts a set with
    too few to count.
11. The order in which strips were listed changes no mean, bracket, "about" time, lifetime or doubt.
12. With `--working-hours`, no line is planned outside working hours or in the past.
13. That option changes no choice of strips, no aim and nothing below the "Next" lines, and isn't saved.
14. No pass hides an unmeasured failure that came sooner than the measured ones imply.
15. No strip is in an oven after its test.

## Other rules
- A row that's dated after the present is refused, and a run stops if its clock is behind the study.
- A new row for a known material replaces its values, and an optional one that it leaves out goes back to
  its default. Two that differ in one run are refused. Any other row that differs from a saved one is
  refused, until that one is withdrawn.
- Withdrawing says that a row was never true, and leaves no trace. A result goes before its strip's last
  removal, unless the whole stay goes and an earlier one is left. A removal goes before its loading, moves before
  their strip, and strips before their material. That's the only way to change a result or a reservation.
- A strip has one move at a time, and is tested only once it's out.
- A run's moves are judged together. So time on the shelf that's entered late needs its removal and
  its reloading in one run, or else the reloading first. A run has to leave a tested strip with a removal as its
  last move, no later than its test. So a further stay is added, or withdrawn, with both of its rows in one run.
- A reserved strip can't be tested, or recorded as spoiled, before its day begins in Saudi time. It may be
  moved or shelved early, with a warning if it's shelved. Its result counts like any other.
- Only an add is refused for a first loading that's after the final test. A withdrawal may leave one, and a
  study that has one is read as usual. To mend the date, withdraw the strip's rows and add them again.
- A strip has failed if its strength is at or below its material's percentage of the unaged strength.
  The unaged strength isn't a result, so the near side of a failure takes an aged strip.
- With a `set_size` of 1, a result that's given the mean strength of its ties keeps its own exposure. Those ties
  go by logged exposure alone, and so does a tie between a pass and a failure as the latest result.
- A set may have more than `set_size` results. Its 5% is widened by a billionth, so that rounding keeps out
  no result with just 5% more. In a tie, a set is given the mean of its strips' unlogged last hours.
- A strip would join a set if its result would be in it, and push none of the others out. It may have a
  little less exposure than they do. For this, strips and results are both given their unlogged last hours.
  The plan takes as many as can join together, up to what the set lacks, and prefers those listed first.
- Ovens aren't declared. Names are compared exactly, and no oven can be called `out`.
- Temperatures are from -50 to 600 °C, which keeps out loggers' error codes. Aging and service
  temperatures are whole degrees. Strengths have at most four decimals.
- A reading holds until the next. Nothing is credited after a log's last reading, but the plan supposes
  that each oven has stayed as it last read, or at the aging temperature if it has no log.
- A pull is timed by its oven's mean temperature over the last day of its log, among the readings within
  5 °C of the last. If the last is over 5 °C too cold, the plan supposes that the oven is mended at once.
- A result doesn't count while over two hours of its strip's time lie past the end of a log, and no
  ordinary strip is pulled for that material and temperature meanwhile. If an oven has died, add one
  reading by hand for the time of the removal. A result from a strip with 0.01 h of exposure or less,
  such as a day in a cold oven, never counts.
- Exposures tie unless they're over 0.01 h (36 seconds) and a millionth apart, and a pass and a failure
  that tie disagree. For this, a pass is also given what its unlogged last hours would earn.
  A bracket of an hour or less, or a result under 0.1 h, is printed with two decimals.
- Results that disagree widen the bracket, to the last pass before any failure and the first failure
  after every pass. Of its two stretches, the plan narrows the one whose ends are in the greater
  ratio, or the earlier on a tie. If no strip will serve for that one, it doesn't turn to the other.
- In narrowing, a strip isn't too old while it's at most 25% above the stretch's start, widened by a billionth,
  or at most three quarters of the way along the stretch.
- The hottest oven's first strip is pulled at 96 hours. Until there's some sign of failure, no pull is
  aimed before that, or its equivalent in a cooler oven. Pulls may fall after the final test.
- A short set is completed only from strips that are out. It doesn't wait for those in an oven.
- `--working-hours` is written just as in `Sun-Thu 08:00-16:00`: with those capitals, one space, and two digits
  for each hour. A wrong value is refused even by `strips`.
- For working hours, seconds are dropped, so 16:00:59 is within hours that close at 16:00, and isn't past.
  A pull's set is the strips that the plan chose with it, so a final test takes no ordinary pull along.
  Nor does a pull that's due at the very minute of the opening, since it doesn't move.
  The 5% that a pull may fall short by is widened by a billionth, as a set's is.
- A line that's due at the very end of the year 9999 may move to an opening in the year 10000.
- If measured failures come no later in cooler ovens, no line is fitted, and the lifetime is the
  shortest that the assumed activation energy gives.
- An unmeasured temperature gets a line under the lifetime if its earliest failure (in sets, the earliest failed
  set that counts) came sooner than the measured ones imply, whatever passed there. It says "That may be too
  long" for a temperature below all of the measured ones, and otherwise "That's in doubt".
- Under the lifetime come what it rests on, any doubt about its line, any about early failures, and last the
  second reading of the gaps, unless that reads the same as the lifetime.
- Time in an oven before its log's first reading is a gap, and time past its last reading isn't. In the second
  reading, a result counts even if all of its exposure was lost to gaps, but not while it waits for a log.
- The report warns of a log that's over a day behind, an oven that's over 5 °C from what its strips need,
  and strips that were overheated by that much or lost a minute or more to gaps. It warns of every strip whose
  strength doesn't count. A set with too few to count is only listed as such.
- A study that an earlier version saved may break rule 6. It's still read, with a warning, so that it can
  be mended, and a run needn't mend it. Until then, a removal with no loading before it is ignored, and the strip's result counts.
