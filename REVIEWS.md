# Reviews

## 2027-01-09, of 713bd69
Three bugs, none of them in `--working-hours`. I saw no panic, lost data or wrong exposure.

**What I tried,** all through the built program:
- About 3,500 plans in random working hours, against a separate model of the ticket and NOTES.md. All matched.
- 3,000 simulated labs that follow the plan, singly and in sets, with and without working hours, with scatter,
  spoiled strips and late loadings. None was refused a row or went round in circles.
- Ties and disagreeing results, lagging logs, wrong values of the option, and the year 9999.
- About 50 odd CSV files (repeated or blank columns, quotes, separators, encodings, times), withdrawing those
  that were accepted.
- A study that's cut short, empty, edited by hand or behind a link, 40 adds at once, a full disk for the
  output, and the program piped into itself.
- test/large.sh (16 s in all), and 1,000 strips of one material in sets of 1 and 10 (under a second).

### Bugs, worst first
The first two use this study. In an empty folder, with `ovens` on the PATH:

```sh
printf 'material,unaged_strength,service_c\nM,100,60\n' > materials.csv
printf 'strip,material,aging_c\na,M,140\nb,M,140\nc,M,110\nd,M,110\ne,M,110\nf,M,110\ng,M,110\n' > strips.csv
{ echo strip,time,oven
  for s in a b; do echo "$s,2026-01-04 08:00,A"; done
  for s in c d e f g; do echo "$s,2026-01-04 08:00,B"; done
  for s in a c d; do echo "$s,2026-01-12 16:00,out"; done  # after 200 h
  echo "b,2026-01-14 08:00,out"; } > moves.csv             # after 240 h
{ echo oven,time,celsius
  for day in $(seq -w 4 14); do for hour in $(seq -w 0 23); do
    echo "A,2026-01-$day $hour:00,140"; echo "B,2026-01-$day $hour:00,110"
  done; done; } > log.csv
{ echo strip,time,strength
  for r in a:55 b:45 c:45 d:51; do echo "${r%:*},2026-01-14 09:00,${r#*:}"; done; } > results.csv
ovens s.json --now "2026-01-14 23:00" add *.csv
```

So 140 °C is measured at about 220 h, which implies about 2,150 h at 110 °C. But both strips that were pulled
at 110 °C are at the limit after just 200 h: c has failed with 45%, and d has barely passed with 51%.

**1. One marginal pass removes the warning that the lifetime may be too long.**
- Right: the lifetime has a line of doubt under it. NOTES.md says that "an unmeasured failure that came sooner
  than the measured ones imply gets a line under the lifetime", and c failed in a tenth of the implied time.
- Seen: `Provisional lifetime at 60 °C: 27.3 years`, with no doubt. Only the 110 °C lines say that results
  disagree. Without d's result, the same lifetime does get `That may be too long, since a strip at 110 °C failed
  sooner than it implies.`
- It's the same with three failures (30%, 32% and 35%) beside d, with d pulled 10 h after c, and in sets of three
  (45% at 200 h, 51% at 250 h). With another strip at 75% after 100 h, the report even prints `about 182 h` for
  110 °C above the undoubted 27.3 years. Take d away from that, and it prints 2.3 years, in doubt.

**2. After a pass and a failure at one pull, the plan can leave the other strips in for ten weeks too long.**
- Right: the next pull at 110 °C is near 200 to 250 h. README.md says that the plan aims by the failure "that the
  hotter ovens or the strips' own loss of strength suggest", and c alone suggests 182 h and d alone 204 h.
  NOTES.md allows several strips at one pull.
- Seen: `Wed 2026-03-25 22:31  pull e from oven B  M at 110 °C  aim for 1,935 h, short of the expected failure`.
  By then e, f and g are all about ten times too old to narrow the bracket.
- List d before c in strips.csv, and the same results give `now  pull e ... aim for 250 h`.

**3. A file that was just added can't be withdrawn, if it has one row in two spellings.** This one is slight.
- Input: add and then withdraw `material,unaged_strength,service_c,fails_at_percent` with the rows `Q,30,60,` and
  `Q,30,60,50`. Or do so with one removal that's written once as `out` and once as `Out`.
- Right: `Withdrew 1 row.` The add said `Added 1 row, and already had 1`, README.md says to write rows as they were
  added, and a row that's repeated exactly is withdrawn once.
- Seen: exit 1, `the study has no row just like this one`, and nothing is withdrawn.

### For the owner to decide
These follow the tickets or the notes, but could hurt.
1. **Working hours can waste the last spare, on a loading that could be seen to be useless.** In `Sun-Thu
   08:00-16:00`, with a pass at 96 h and a failure at 168 h, the plan says on Sunday at 08:00 to load the spare for
   132 h. Its pull then moves to the next Sunday, at 168 h. On that day the line is gone, and the report says that
   the strips have aged too much. Loading it on Tuesday at 16:00 would have served. In my simulated labs whose
   failure came at 96 to 200 h, 132 of 138 series finished without the option, and 146 of 400 with it, though
   nearly all were still measured. Should a loading wait so that its pull falls in working hours?
2. **Strips that were loaded apart miss their set,** as README.md warns. Three that were loaded on Sunday at 12:00
   and 18:00 and Monday at 14:00 are booked for 96, 158 and 138 h, so no two are in one set. The report doesn't say so.
3. **Two measured failures are never doubted, however unlikely their line,** so long as the cooler is later.
   About 100 h at 140 °C and 1,000 h at 130 °C gives `10,000+ years` at 319 kJ/mol, where 100 was assumed.
4. **An older materials file silently undoes newer values.** Adding one with no `set_size` column to a study in sets
   of three said only `Added 1 row`. It went back to single strips, and a finished series became unmeasured.
5. **A failure's last two unlogged hours are dropped with no warning.** With a pass at 8 h, a failure at 12 h and a
   log that ends at 10 h, the report says `between 8.0 h` and `10.0 h`, and that no more strips are needed.
   That matters only in brackets of about a day or less.
6. **A mistyped final-test date that's after the loading still spends the strip,** as README.md warns. One loaded on
   2026-01-04 with 2026-03-01 typed for 2027-03-01 is listed to be pulled a year early.

## 2027-01-09, of f81b2c3
A second look at the same code. Three new bugs, none of them grave. I saw no panic, and no exposure or bracket that
was wrong for the rows in the study. The bugs and gaps above still stand, and aren't repeated here.

**What I tried,** all through the built program:
- 3,000 random studies with transfers, gaps, lagging logs, sets and the extremes of each value, against a separate
  model of exposures, sets and brackets. All matched. Each was added in pieces, added again, and withdrawn.
- 2,250 simulated labs with drifting ovens, outages, logs up to three days late, or results entered one at a time.
  None was refused a row or went round in circles.
- Rows entered late or taken back, series that contradict each other, and the gaps that NOTES.md names.
- A save that runs out of room, a hard link, a dangling link, another time zone, and about 25 more odd files.
- Three ovens logged every 10 seconds for half a year, with 270 strips: about 30 s and up to 1.1 GB a run.

### Bugs, worst first
They use this study. In an empty folder, with `ovens` on the PATH:

```sh
printf 'material,unaged_strength,service_c\nM,100,60\n' > materials.csv
printf 'strip,material,aging_c\na,M,140\nb,M,140\nc,M,140\n' > strips.csv
{ echo oven,time,celsius
  for day in $(seq -w 1 14); do for hour in $(seq -w 0 23); do
    echo "A,2026-01-$day $hour:00,140"; done; done; } > log.csv
{ echo strip,time,oven
  for s in a b c; do echo "$s,2026-01-01 00:00,A"; done
  echo "a,2026-01-05 04:00,out"                # after 100 h
  echo "b,2026-01-06 10:00,out"                # after 130 h
  echo "c,2026-01-06 04:00,out"; } > moves.csv # after 124 h
printf 'strip,time,strength\na,2026-01-12 09:00,60\nb,2026-01-12 09:00,45\n' > results.csv
run() { ovens s.json --now "2026-01-14 23:00" "$@"; }
run add *.csv
```

**1. A tested strip's second stay in an oven can't be entered late, so its exposure stays too low.**
- Input: b went back in for four days before its test on the 12th, and those moves come in after its result.
  `printf 'strip,time,oven\nb,2026-01-07 00:00,A\nb,2026-01-11 00:00,out\n' > late; run add late`
- Right: `Added 2 rows`, with b at 226 h and a lifetime of 22.8 years, as when the same rows come in one run with the
  result. NOTES.md says that "a run's moves are judged together", and these leave a history that could have happened.
  The plan itself asks for such reloadings.
- Seen: exit 1, `a strip's last move must be a removal, no later than its test`, though it is one. Any sheet with
  those rows is refused whole, and the report goes on with 130 h and 14.9 years. Withdrawing the result first gets
  round it, but nothing says so.

**2. A strip that would finish the series is said to have "aged too much to help".**
- Input: the study as it is. The bracket is 100 to 130 h, and c is on the shelf, untested, with 124 h.
- Right: test c now. Either result finishes the series: with 52 the report gives 124 to 130 h, with 48 it gives 100 to
  124 h, and both times it says that no more strips are needed.
- Seen: `Nothing to pull: the strips that are left have aged too much to help, so add a fresh one.` That costs another
  strip and five days.

**3. A refusal tells the lab to change the program's code.** This one is slight.
- Input: `printf 'oven;time;celsius\nB;2026-01-01 08:00;139.750\n' > semi; run add semi`
- Right: it's read, as `139.75` and `139.7500` are in the same file, or else refused in words that the lab can act on.
- Seen: exit 1, `celsius: has a point that may mark thousands, so set RecordOptions.decimal_mark`. There's no such
  setting, and `139,750` is refused too. An `unaged_strength` of `48.125` gets the same message.

### For the owner to decide
These follow the tickets or the notes, but could hurt. Failure is at 50%, service at 60 °C, and 100 kJ/mol is assumed.
1. **Once a hotter failure is measured, the plan ignores an early one in between.** With 140 °C measured at about 220 h,
   and a strip at 125 °C down to 20% after 200 h, the first pull at 110 °C is aimed at 1,290 h, "short of the expected
   failure". Without the 140 °C results it's 245 h. The report doubts the lifetime, but risks the whole oven on it.
2. **Strips that were aged in too cool an oven get no warning once they're out,** though overheated ones do. With 140 °C
   at about 220 h, two strips listed at 125 °C spent 3,900 h (55%) and 4,600 h (45%) at 110 °C. The report gives
   2,102 years, "fitted", with nothing to check. Listed at 110 °C, the same results give 221 years.
3. **A pass never casts doubt on the lifetime.** With 120 °C measured at about 1,000 h, a strip at 140 °C that still has
   90% after 800 h leaves 28.2 years undoubted. So does a cooler strip's own trend: 51% after 200 h at 110 °C, where
   2,150 h is implied. With service at 110 °C, a lifetime of `2,149 h` is printed under `110 °C: ... intact at 5,000 h`.
4. **In sets, one old strip on the shelf takes two fresh ones with it.** In threes, with one out at 1,500 h and six in
   the oven at 10 h, the "first look" is aimed at 1,500 h. Three of the six would have made it at 96 h, and by then all
   six are that old. The ticket's order of preference asks for this.
5. **An impossible strength isn't questioned.** With 70% at 100 h and 30% at 240 h, typing 450 for 45 at 200 h gives
   `between 200 h (b, 450.0%) and 240 h`, and no more strips are needed. The lifetime goes from 22.3 to 29.5 years.
6. **Withdrawing a file doesn't undo its add.** After `Added 24 rows, and already had 301`, it withdraws all 325.
   A mistaken row for a known material can't be withdrawn while it has strips, and the refusal says to withdraw those,
   though adding the right row is enough.
7. **A good strip for the other stretch is called too old.** With passes at 10 and 50 h and failures at 40 and 150 h,
   one on the shelf at 100 h has "aged too much to help", though 50 to 150 h has to be narrowed too. NOTES.md allows it.
8. **A day in a cold oven can count,** against the example in NOTES.md. For aging at 90 °C, a day at 25 °C earns 0.02 h,
   so an unaged strip makes a failure `measured, between 0.02 h (a, 100.0%) and 500 h`, with no warning.
9. **A hand-typed quote in a note can hide rows.** With a ditto mark (`"`) as the note of two rows running, the second
   row becomes part of the first one's note. That's valid CSV, and only `Added 1 row` shows it.
