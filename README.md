# Specimens in the Aging Ovens

`ovens` is a command for a lab that ages plastic strips in hot ovens to learn how long a material will last.
Testing a strip destroys it, and the aging takes months, so each strip has to come out at the right time. You add
your oven logs, removals and measured strengths to a study file. The command works out how much each strip has
really aged, says which strips to pull next, and gives a provisional lifetime for each material.

## The words that it uses
- A strip's **exposure** is how much it has aged, in hours at its own aging temperature. An hour in a hotter oven
  earns more than an hour, and one in a cold oven earns almost nothing. Time on the shelf earns nothing.
- To **pull** a strip is to take it out of its oven to be tested.
- A tested strip is a **pass** if its strength is above the material's limit, and otherwise it's a **failure**. The
  limit is half of the unaged strength, unless you choose another percentage.
- A **series** is all the strips of one material that are aged at one temperature.
- A **bracket** is a pass and a later failure in one series, so the failure time lies between their exposures. That
  time is called **measured** only once there's a bracket. The series is **finished** when the bracket's ends are
  within 25% of each other.
- The **plan** is the list of strips to load, pull or test next. A line's **aim** is the exposure that its strip
  should have when it's tested.
- A **reserved** strip is kept for a **final test** on a day that you choose, and the plan never spends it sooner.
  Its result then counts like any other.
- The **lifetime** is the failure time that's expected at the temperature where the material will be used.

## Try it
Run these two commands in this folder. They build the program, and start a study from the five files in example/.

    stet build -o tmp/ovens
    tmp/ovens tmp/study.json --now "2026-12-31 09:00" add example/*.csv

```
Added 283 rows, and already had 0.

Next, as of Thu 2026-12-31 09:00
  now                   load H5 from the shelf  PP at 140 °C  aim for 217 h, to narrow the bracket
  Wed 2027-01-06 12:47  pull C1 from oven B     PP at 125 °C  aim for 397 h, short of the expected failure
  Mon 2027-03-01 00:00  pull R1 from oven B     PP at 125 °C  final test

PP (fails at 50% of 32)
  140 °C: measured, between 192 h (H2, 59.7%) and 241 h (H3, 43.1%); about 221 h
  125 °C: unmeasured, no results yet
  Provisional lifetime at 60 °C: 27.4 years
    From the failure time at 140 °C, and an assumed 100 kJ/mol.

Check
  Gaps in the logs earned nothing for 18.0 h: C1, C2, C3, R1
```

At 140 °C, H2 passed after 192 hours and H3 failed after 241, so the failure is measured. That bracket is just over
25% wide, so the plan asks for the spare strip H5 to be aged for 217 hours. It also uses that failure to choose the
first pull at 125 °C. The last line says that the cooler oven's log has a gap.

From then on, do what the lines under "Next" say. Write the new moves, readings and results in CSV files, and add
those to the same study to get the next plan. Keep a strip or two on the shelf for each temperature, since once one
strip has failed, those that went in with it are too old to narrow the bracket.

| Command | What it does |
|-|-|
| `ovens STUDY add FILE...` | Adds the files' rows, creating the study if need be, and prints the report |
| `ovens STUDY withdraw FILE...` | Takes back rows that were added by mistake. Write them as they were added |
| `ovens STUDY report` | Prints the report |
| `ovens STUDY strips` | Lists each strip's time in ovens, exposure and result |

The option `--now` stands in for the clock, so leave it out in real use. `--working-hours` is explained below.
The exit code is 1 if a row or a header is refused, and then nothing is saved. It's 2 for a wrong command or a
file that can't be used, and 3 if the output was lost (141 for a closed pipe).

## The files
The files are CSV in UTF-8. You can give them in any order, since a file's columns say what kind of rows it has.
Any file may have a `note` column, which is ignored, and a column with no name has to be empty. Rows that the study
already has are skipped, so a growing sheet can be added again. Times are Saudi time, as in `2027-01-08 09:30`,
unless they're RFC 3339 with an offset.

| Rows | Columns | Notes |
|-|-|-|
| Materials | `material`, `unaged_strength`, `service_c` | `service_c` is the temperature in use. You may add `fails_at_percent` (50 by default), `set_size` (1) and `activation_kj` (100), the assumed activation energy in kJ/mol. |
| Strips | `strip`, `material`, `aging_c` | You may add `final_test`, a date that reserves the strip until then. |
| Moves | `strip`, `time`, `oven` | A row is a loading or a transfer. For a removal, the oven is `out`. |
| Oven logs | `oven`, `time`, `celsius` | An oven needs at least one reading every two hours. A longer silence is a **gap**. |
| Results | `strip`, `time`, `strength` | Write `spoiled` for a strip that was lost or gave no value. |

An add is refused if it gives a reserved strip its first loading on a later day than its final test, as a
mistyped year can. No other wrong date is caught, so long as the rows could have happened.

Moves may be entered late, even after the strip's result, so long as the run leaves a possible history that ends
with a removal, no later than the test. So add a further stay's loading and removal in one run. The same goes
for withdrawing them.

## How it works
**Exposure.** Each logged minute in an oven is weighted by the Arrhenius law, with the material's assumed activation
energy. Time in a gap earns nothing. A result **counts** if its strip has over 0.01 h of exposure. But it waits for
the log if over two hours of its strip's time lie past a log's last reading.

**The plan.** It spends one strip at a time in each series. It aims short of the failure that the hotter ovens or the
strips' own loss of strength suggest, and then past it, and it takes longer steps as strips run out. Once there's a
bracket, it narrows that until the series is finished. Its dates suppose that each oven goes on as it has been
running, and that a cold one is mended at once.

**Results that disagree.** One strip may pass after as much aging as another failed with. The bracket then widens, to
run from the last pass before any failure to the first failure after every pass. It has two **stretches** to narrow:
one from its start to the earliest failure, and one from the latest pass to its end. The series is finished when each
is within 25%. If the results agree, each stretch is the whole bracket. A strip with at most 25% more exposure than
the start of a stretch is never too old to narrow it.

**The lifetime.** It comes from an Arrhenius line through the measured failure times. Until there are two, it uses
the assumed activation energy, and says so. The range beside it covers only the width of the brackets, and isn't a
confidence interval. The report says that the lifetime is in doubt if the line and a measured failure time differ by
a factor of over 1.25, or if two or more are measured and no line is fitted. It's also doubted if the earliest
failure at an unmeasured temperature came sooner than the measured ones imply, whatever passed there.

**Gaps in a log.** A gap may mean that the oven stopped, or only its logger, and in a hot oven it can multiply the
lifetime. So where it matters, the report gives a **second reading** of the lifetime, with each hour that a strip lost
to gaps counted as an hour at its aging temperature. That changes no exposure, bracket, pull or provisional lifetime.
The truth may be neither reading, so if you know what the oven did, fill the gap with readings by hand.

## Strips that tie
Two exposures **tie** if they're within 36 seconds or a millionth of each other, as when strips go in and come out
together. Strips that were pulled minutes apart don't tie, so to have those judged together, use sets.

By default, each strip passes or fails alone, even if it ties with others. But wherever a pass is shown or estimated
from, it has the mean strength of all the passes whose logged exposures tie with it, as in
`100 h (mean of 3, 65.0%)`. In the same way, a failure has the mean of the failures that tie with it. Where passes
and failures tie as the latest result, the loss of strength follows the passes.

## Sets
One strip can mislead, so a material may have a `set_size` from 1 to 10. With 3, its strips are pulled in
threes, and each **set** passes or fails by its mean strength:

    M (fails at 50% of 40, in sets of 3)
      140 °C: unmeasured, intact at 100 h (mean of 3, 52.5%); about 105 h
        Set at 100 h: 52.5% (a 57.5%, b 47.5%, c 52.5%)
        Set at 200 h: too few to count (d 30.0%)

- **You don't name the sets.** At each temperature, the result with the least exposure starts one, which takes
  every result with at most 5% more. The next one left starts another. A set's exposure and strength are
  its strips' means, and reserved strips' results are included. So a new size applies to old results too.
- **A set counts if it has over half of `set_size` results,** so in threes, one spoiled strip doesn't waste
  a pull. In twos it does. Only sets that count go into brackets, aims, lifetimes and doubts.
- **A short set is completed first,** if untested, unreserved strips that are out would join it.
- **Otherwise the plan chooses a whole set,** or as much of one as will still count, and gives its strips one
  aim. That rises to the oldest strip's exposure if need be. A strip that's out is tested if the aim is at most 5%
  above its exposure, and otherwise loaded. If too few strips will serve, the plan says how many to add.
- **Add a set's results once all of its strips are out,** and keep the early ones on the shelf until then.
  New results change the plan, and it doesn't hold a place for a strip that's still in an oven.

**Prepare six sets for each series,** and any strips for the final test. In threes, six sets are 18 strips.
Load five sets together, and keep the sixth on the shelf for narrowing the bracket. A final test counts
only as part of a set, so reserve `set_size` strips for the same day, and load them together.

## Working hours
With `--working-hours "Sun-Thu 08:00-16:00"`, each line under "Next" that falls outside those hours moves to
the nearest working minute, or the earlier on a tie. It ends with the time that it had:

    Wed 2026-01-21 16:00  pull c from oven C  M at 120 °C  aim for 422 h, first look (due Wed 2026-01-21 22:06)

The days may wrap round the week, and `Tue-Tue` is one day. The times are Saudi time, from 00:00 to 23:59 with
the earlier first, and both are working minutes. The option isn't saved, so give it on each run. It changes no
choice of strips, no aim and nothing below the "Next" lines. The command `strips` ignores it, and rows that are
dated outside working hours are still accepted.

A line goes to the next opening instead if:
- the earlier minute is already past;
- at the earlier minute, its aim would be over 5% above the exposure that the plan expects of its strip;
- another pull of its set, between the same closing and opening, goes there; or
- it's a final test, since a reserved strip is never spent before its day.

**Beyond that, lines move separately, so strips that were loaded at different times may miss one set.** One
that's due just before Thursday's closing is pulled then, while another may wait until Sunday and age over 5%
more. Load a set's strips together to avoid that. A pull that waits may also overshoot its bracket.

## Limits
**The plan**
- With working hours, a spare may be loaded at a time that makes its pull wait until it's too old to be useful.
- Once a hotter oven's failure is measured, the plan for cooler ones ignores an early failure in a middle oven.
- In sets, one old strip on the shelf can raise the aim of the fresh ones that are chosen with it.
- In sets, the strips that serve in narrowing may merge with the failed set, if they're within 5% of it. If that
  mean passes, the failure is no longer measured.

**Warnings and doubts**
- Strips that were aged in too cool an oven get no warning once they're out.
- Neither a pass nor an unlikely line through two failures casts doubt on the lifetime.
- An impossible strength, such as 450 typed for 45, isn't questioned.

**Files**
- Adding an older materials file puts back its values.
- Withdrawing a file takes all of its rows, including those that the study had before that file was added.
- A file can't be withdrawn if it has one material's row twice, with a default left blank in one and written out in
  the other.
- In a file with semicolons, write `139.75`, since `139.750` is refused.

## What's proved, and what's tested
A rule that's proved has been shown by Stet's prover to hold for every input, while one that's only tested has been
tried on examples and on generated inputs. Each rule below is proved, apart from what it calls only tested. Read
"Where the proofs stop" with them.

**The records**
- A strip has at most one result, which stays unless you withdraw that very row. No strip is on record as
  being in an oven after its test.
- A strip accepts its first result if it's out and, when reserved, its day has come.
- A move or a reading that is accepted is kept, and pushes out no other. Withdrawing moves takes no others.
- No change leaves a strip with a removal that doesn't follow a loading, unless an earlier version had saved
  it with one. That all sound moves are accepted is only tested.
- A reserved strip has no result from before the day of its final test, and no first loading can be added
  for a later day. Its reservation can't change while it has moves on record.
- A run saves at most once, and writes files in no other way.

**Exposure**
- A strip is credited with just the time that it spent in an oven and that the oven's log covers. Each minute
  counts once, weighted by the temperature in that log. The Arrhenius weight itself is only tested.

**Results and sets**
- Each material and temperature is judged by all of its results that count and no others, each with its own
  strip's strength and exposure. A result counts if its strip has over 0.01 h of exposure, and at most two
  hours of its time lie past the end of a log.
- Each of those results is in just one set. With a `set_size` of 1 it's alone. Otherwise a set has just the
  results from its lowest exposure to 5% more.
- A set counts just when it has over half of `set_size` results, and passes just when their mean strength is
  above the limit. Its exposure lies among theirs, but that it's their mean is only tested.

**Measured failures**
- A failure is measured just when the sets that count have a pass and then a failure, with no failure at or
  before that pass, and no pass at or after that failure. The bracket is the narrowest such pair.
- Its ends are over 0.01 h and a millionth apart, even if the pass earns what's expected of its unlogged hours.
- Some strip at a bracket's start was itself intact, and some strip at its end had failed after more exposure.
  With a `set_size` of 1, no result that counts contradicts the bracket from outside it. One that's waiting for
  a log still may, and in sets, a strip may be outvoted.

**Doubts**
- An unmeasured temperature is picked out for doubt if a set that counts failed there sooner than the measured
  ones imply, whatever passed. The implied time, printing the doubt, and that no other temperature is picked
  out are only tested.

**The plan**
- It never names a tested strip, names a strip twice, or has a line for a reserved strip before its day.
  That it does list the final test is only tested.
- The strips that it chooses for a material and temperature are their own, and aren't reserved.
- Unless it says that it's completing a set, it chooses over half of `set_size` strips or none. That they're
  all listed and end up in one set, and which strips complete a set, are only tested.
- It says that no more strips are needed only if the failure is measured, and the ends of its bracket (or, if
  its results disagree, of both stretches) are within 25%. That's by logged exposure, so a strip may really
  have had up to two more hours in its oven.

**With `--working-hours`**
- Every line is in working hours, none is past, and they're in order of time.
- No line is lost, and no strip or aim changes.
- A line moves only if the lab is shut, and only to the closing just before it or the opening just after.
- No reserved strip is put before its day, and no pull is brought so far forward that its aim is over 5% above
  its expected exposure. Nothing limits how far a pull that waits may overshoot.
- The rest is only tested: which of the two minutes a line otherwise gets, that a set's pulls wait together, the
  order of ties, and that the rest of the report and the saved study stay the same.

### Where the proofs stop
Each 5% and 25% above is give or take a billionth, for rounding. The following are only tested:
- **Input and output:** reading the files and the options, handing each row to its strip or log, and putting
  the plan and the brackets into words.
- **Saving:** that a run saves all or nothing, through refusals, crashes and runs at the same time, and that
  adding a file again changes nothing. A saved study is checked each time that it's read, for moves and readings
  that are out of order, and for a result that comes before its strip's removal or reserved day.
- **The calendar:** which date and weekday a time falls on.
- **Every estimate:** the "about" times, the lifetimes and the doubt about their line, the aims and dates of pulls,
  which stretch is narrowed and which strips are too old for it, and the exposure that's expected of unlogged or
  future hours.
- **The second reading of the gaps,** and that it changes no pull and no provisional lifetime. It's proved to
  stay out of exposures and brackets.
- **All of the warnings.**
- That rounding never splits a tie, the means of strips that tie, and that the order in which strips were listed
  changes no mean, bracket, "about" time, lifetime or doubt.

### How well the pulls are chosen
The choice of pulls is tested on 27 simulated materials, with six strips for each of three ovens and no
`--working-hours`. Scatter is the standard deviation of a strength, and those rows are for four fixed draws of
each material.

| Scatter | Failures measured | Brackets that hold the real failure time | Lifetime |
|-|-|-|-|
| None | All | All | Within 20% |
| 5% | All | About 4 in 5 | Half within a factor of 1.15, and all within 2 |
| 10% | All | About 2 in 3 | Half within a factor of 1.25, and all within 3 |

In sets of three, with 18 strips an oven and 10% scatter, all failures were measured, about 3 in 4 brackets
held the real time, and half of the lifetimes were within a factor of 1.15, and all within 2.

Those aren't limits: for single strips, in 540 other draws at 10%, five lifetimes were off by over a factor of 3, and one by 4.4.
So with scatter, "measured" says where strips passed and failed, and the material's own failure time may
be outside that. With up to 40% scatter, flawed and spoiled strips, the tests ask only that the plan ends,
keeps the reserved strips, reports the brackets that the results give, and otherwise says that it lacks strips.
In sets, they ask the same, but of a bracket only that its ends are sets that really passed and failed.

## Speed
With 1,000 strips and a year of five ovens' logs, a run takes about 3 seconds if the readings are five
minutes apart, and 17 seconds and 500 MB if they're one minute apart.

## Changing the program
`stet prove --thorough` checks the proofs, and `stet test --thorough --scripts` runs the tests, including the example
above. NOTES.md has the rules that must always hold, and the finer ones that this page leaves out.

The command is src/main.stet. Rows are read by sheets.stet, and entry.stet puts them into the study. The report is
then worked out afresh, by exposure.stet, series.stet, bracket.stet, estimate.stet, forecast.stet, aim.stet, plan.stet
and schedule.stet, in roughly that order, and report.stet puts it into words. A module's tests are beside it, and those
that run the whole command are in src/scenes/, with a file for each subject.
