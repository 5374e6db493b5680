# Specimens in the Aging Ovens

`ovens` tracks plastic strips through months of heat aging. You add oven logs, removals and measured
strengths to a study file. It credits each strip with its real exposure, says which strips to pull
next so that a small supply brackets each failure, and gives a provisional lifetime for each material.

## Try it

    stet build -o tmp/ovens
    tmp/ovens tmp/study.json --now "2026-12-31 09:00" add example/*.csv

```
Added 283 rows, and already had 0.

Next, as of Thu 2026-12-31 09:00
  now                   load H5 from the shelf  PP at 140 °C  aim for 217 h, to narrow the bracket
  Wed 2027-01-06 12:47  pull C1 from oven B     PP at 125 °C  aim for 397 h, short of the expected failure
  Mon 2027-03-01 00:00  pull R1 from oven B     PP at 125 °C  final test

PP (fails at 50% of 32)
  140 °C: measured, between 192 h (H2, 59.7%) and 241 h (H3, 43.1%); about 221 h
  125 °C: unmeasured, no results yet
  Provisional lifetime at 60 °C: 27.4 years
    From the failure time at 140 °C, and an assumed 100 kJ/mol.

Check
  Gaps in the logs earned nothing for 18.0 h: C1, C2, C3, R1
```

| Command | What it does |
|-|-|
| `ovens STUDY add FILE...` | Adds the files' rows, creating the study if need be, and prints the report |
| `ovens STUDY withdraw FILE...` | Takes back rows that were added by mistake. Write them as they were added |
| `ovens STUDY report` | Prints the report |
| `ovens STUDY strips` | Lists each strip's time in ovens, exposure and result |

`--now` stands in for the clock. The exit code is 1 if a row or a header is refused, and then nothing
is saved. It's 2 for a wrong command or a file that can't be used, and 3 if the output was lost
(141 for a closed pipe).

## The files
They're CSV in UTF-8, in any order, and their columns say what they are. Any may have a `note`
column, which is ignored, and a column with no name has to be empty. Rows that the study already has are
skipped, so a growing sheet can be added again. Times are Saudi time, as in `2027-01-08 09:30`,
unless they're RFC 3339 with an offset.

| Rows | Columns | |
|-|-|-|
| Materials | `material`, `unaged_strength`, `service_c` | Optional: `fails_at_percent` (50), the assumed `activation_kj` per mole (100) and `set_size` (1) |
| Strips | `strip`, `material`, `aging_c` | Optional: `final_test`, a date that reserves the strip until then |
| Moves | `strip`, `time`, `oven` | A loading or a transfer. For a removal, the oven is `out` |
| Oven logs | `oven`, `time`, `celsius` | At least one reading every two hours |
| Results | `strip`, `time`, `strength` | Write `spoiled` for a strip that was lost or gave no value |

An add is refused if it gives a reserved strip its first loading on a later day than its final test, as a
mistyped year can. No other wrong date is caught, so long as the rows could have happened.

Keep a strip or two on the shelf for each temperature. Once one strip has failed, those beside it are
too old to narrow the bracket, and the plan will ask for a fresh one.

## How it works
- **Exposure** is in hours at the strip's own aging temperature. Logged time in an oven is weighted by
  the Arrhenius law, so a cold oven earns almost nothing and a hotter one earns more. Time on the
  shelf, or in a gap of over two hours in a log, earns nothing.
- **The plan** spends one strip at a time at each temperature. It aims short of the failure that the
  hotter ovens or the strips' own loss of strength suggest, then past it, and takes longer steps as
  strips run out. It stops when the ends of the bracket are within 25% of each other. If results in
  the bracket disagree, it does the same for two stretches: from the bracket's start to the earliest
  failure, and from the latest pass to its end. Its dates suppose that each oven goes on as it has been
  running, and that a cold one is mended at once.
- **The lifetime** is an Arrhenius line through the measured failure times. Until there are two, it
  uses the assumed activation energy, and says so. The range beside it covers only the width of the
  brackets, and isn't a confidence interval. The report says that the lifetime is in doubt if the line
  and a measured failure time differ by a factor of over 1.25, or if two or more are measured and no
  line is fitted.
- **A gap in a log** may mean that the oven stopped, or only its logger, and in a hot oven it can multiply
  the lifetime. So where it matters, the report also gives the lifetime with each hour that a strip lost to
  gaps counted as an hour at its aging temperature. These are two readings, and the truth may be neither.
  If you know what the oven did, fill the gap with readings by hand.

## What's proved, and what's tested
Proved:
- A strip has at most one result, which stays unless you withdraw that very row. No strip is on record as
  being in an oven after its test, and the plan never names a tested strip.
- No row that's added or withdrawn leaves a strip with a removal that doesn't follow a loading, unless
  the strip had one already. Earlier versions could save those, and the report warns of them. The
  warning, and that every possible history is accepted, are only tested.
- A strip is credited with just the time that it spent in an oven and that the oven's log covers, once,
  at the temperatures in that log. Its exposure is the weighted sum of that time. The Arrhenius weight
  itself is only tested, against a count of each minute.
- A reserved strip has no result from before the day of its final test, and the plan has no step for it
  before that day. Its reservation can't change while it has moves on record. Which day a time falls
  on, and that the plan does have a step for the final test, are only tested.
- No move that's added is a reserved strip's first loading on a later day than its final test. That its
  other moves are accepted is only tested.
- The strip that's chosen for a material and temperature is one of their own, and isn't reserved.
- Each material and temperature is judged on all of its results that count and on no others, each with
  its own strip's strength and exposure. A result counts if its strip has over 0.01 h of exposure, and at
  most two hours of its time lie past the end of a log. That the report warns of the others is only tested.
- A failure time is measured just when those results have a pass and then a failure, with none
  contradicting them from outside, and the bracket is the narrowest such pair. Its ends are over 0.01 h
  and a millionth apart, even when each pass is given what its unlogged last hours are expected to earn.
  That expectation, and that rounding stays below the margin, are only tested.
- The plan says that no more strips are needed only if the failure is measured, and the ends of its bracket
  (or, if its results disagree, of both stretches) are within 25%. Which stretch it narrows is only tested.
- A strip accepts its first result if it's out and, when reserved, its day has come. A strip or a log
  that accepts a move or a reading has it, and loses none that it had.
  A strip that gives up a move keeps its others.
- A run writes no file except by one update.

These proofs stop at the study and the plan: reading rows from the files, and putting the plan into
words, are only tested. Each time that a saved study is read, it's checked for moves and readings that
are out of order, and for a result that comes before its strip's removal or reserved day.

Also only tested: the warnings, the estimates and the doubts about them, the dates of pulls, that adding a
file again changes nothing, and saving all or nothing through crashes and runs at the same time. So is the
second reading of the gaps, and that it changes no pull and no provisional lifetime. The proofs above keep
it out of exposures and brackets.

The choice of pulls is tested on 27 simulated materials, with six strips for each of three ovens. Scatter
is the standard deviation of a strength, and those rows are for four fixed draws of each material.

| Scatter | Failures measured | Brackets that hold the real failure time | Lifetime |
|-|-|-|-|
| None | All | All | Within 20% |
| 5% | All | About 4 in 5 | Half within a factor of 1.15, and all within 2 |
| 10% | All | About 2 in 3 | Half within a factor of 1.25, and all within 3 |

Those aren't limits: in 540 other draws at 10%, five lifetimes were off by over a factor of 3, and one by 4.4.
So with scatter, "measured" says where strips passed and failed, and the material's own failure time may
be outside that. With up to 40% scatter, flawed and spoiled strips, the tests ask only that the plan ends,
keeps the reserved strips, reports the brackets that the results give, and otherwise says that it lacks strips.

With 1,000 strips and a year of five ovens' logs, a run takes about 3 seconds if the readings are five
minutes apart, and 17 seconds and 500 MB if they're one minute apart.
