# Reviews

## 2027-01-09, of 713bd69
Three bugs, none of them in `--working-hours`. I saw no panic, lost data or wrong exposure.

**What I tried,** all through the built program:
- About 3,500 plans in random working hours, against a separate model of the ticket and NOTES.md. All matched.
- 3,000 simulated labs that follow the plan, singly and in sets, with and without working hours, with scatter,
  spoiled strips and late loadings. None was refused a row or went round in circles.
- Ties and disagreeing results, lagging logs, wrong values of the option, and the year 9999.
- About 50 odd CSV files (repeated or blank columns, quotes, separators, encodings, times), withdrawing those
  that were accepted.
- A study that's cut short, empty, edited by hand or behind a link, 40 adds at once, a full disk for the
  output, and the program piped into itself.
- test/large.sh (16 s in all), and 1,000 strips of one material in sets of 1 and 10 (under a second).

### Bugs, worst first
The first two use this study. In an empty folder, with `ovens` on the PATH:

```sh
printf 'material,unaged_strength,service_c\nM,100,60\n' > materials.csv
printf 'strip,material,aging_c\na,M,140\nb,M,140\nc,M,110\nd,M,110\ne,M,110\nf,M,110\ng,M,110\n' > strips.csv
{ echo strip,time,oven
  for s in a b; do echo "$s,2026-01-04 08:00,A"; done
  for s in c d e f g; do echo "$s,2026-01-04 08:00,B"; done
  for s in a c d; do echo "$s,2026-01-12 16:00,out"; done  # after 200 h
  echo "b,2026-01-14 08:00,out"; } > moves.csv             # after 240 h
{ echo oven,time,celsius
  for day in $(seq -w 4 14); do for hour in $(seq -w 0 23); do
    echo "A,2026-01-$day $hour:00,140"; echo "B,2026-01-$day $hour:00,110"
  done; done; } > log.csv
{ echo strip,time,strength
  for r in a:55 b:45 c:45 d:51; do echo "${r%:*},2026-01-14 09:00,${r#*:}"; done; } > results.csv
ovens s.json --now "2026-01-14 23:00" add *.csv
```

So 140 °C is measured at about 220 h, which implies about 2,150 h at 110 °C. But both strips that were pulled
at 110 °C are at the limit after just 200 h: c has failed with 45%, and d has barely passed with 51%.

**1. One marginal pass removes the warning that the lifetime may be too long.**
- Right: the lifetime has a line of doubt under it. NOTES.md says that "an unmeasured failure that came sooner
  than the measured ones imply gets a line under the lifetime", and c failed in a tenth of the implied time.
- Seen: `Provisional lifetime at 60 °C: 27.3 years`, with no doubt. Only the 110 °C lines say that results
  disagree. Without d's result, the same lifetime does get `That may be too long, since a strip at 110 °C failed
  sooner than it implies.`
- It's the same with three failures (30%, 32% and 35%) beside d, with d pulled 10 h after c, and in sets of three
  (45% at 200 h, 51% at 250 h). With another strip at 75% after 100 h, the report even prints `about 182 h` for
  110 °C above the undoubted 27.3 years. Take d away from that, and it prints 2.3 years, in doubt.

**2. After a pass and a failure at one pull, the plan can leave the other strips in for ten weeks too long.**
- Right: the next pull at 110 °C is near 200 to 250 h. README.md says that the plan aims by the failure "that the
  hotter ovens or the strips' own loss of strength suggest", and c alone suggests 182 h and d alone 204 h.
  NOTES.md allows several strips at one pull.
- Seen: `Wed 2026-03-25 22:31  pull e from oven B  M at 110 °C  aim for 1,935 h, short of the expected failure`.
  By then e, f and g are all about ten times too old to narrow the bracket.
- List d before c in strips.csv, and the same results give `now  pull e ... aim for 250 h`.

**3. A file that was just added can't be withdrawn, if it has one row in two spellings.** This one is slight.
- Input: add and then withdraw `material,unaged_strength,service_c,fails_at_percent` with the rows `Q,30,60,` and
  `Q,30,60,50`. Or do so with one removal that's written once as `out` and once as `Out`.
- Right: `Withdrew 1 row.` The add said `Added 1 row, and already had 1`, README.md says to write rows as they were
  added, and a row that's repeated exactly is withdrawn once.
- Seen: exit 1, `the study has no row just like this one`, and nothing is withdrawn.

### For the owner to decide
These follow the tickets or the notes, but could hurt.
1. **Working hours can waste the last spare, on a loading that could be seen to be useless.** In `Sun-Thu
   08:00-16:00`, with a pass at 96 h and a failure at 168 h, the plan says on Sunday at 08:00 to load the spare for
   132 h. Its pull then moves to the next Sunday, at 168 h. On that day the line is gone, and the report says that
   the strips have aged too much. Loading it on Tuesday at 16:00 would have served. In my simulated labs whose
   failure came at 96 to 200 h, 132 of 138 series finished without the option, and 146 of 400 with it, though
   nearly all were still measured. Should a loading wait so that its pull falls in working hours?
2. **Strips that were loaded apart miss their set,** as README.md warns. Three that were loaded on Sunday at 12:00
   and 18:00 and Monday at 14:00 are booked for 96, 158 and 138 h, so no two are in one set. The report doesn't say so.
3. **Two measured failures are never doubted, however unlikely their line,** so long as the cooler is later.
   About 100 h at 140 °C and 1,000 h at 130 °C gives `10,000+ years` at 319 kJ/mol, where 100 was assumed.
4. **An older materials file silently undoes newer values.** Adding one with no `set_size` column to a study in sets
   of three said only `Added 1 row`. It went back to single strips, and a finished series became unmeasured.
5. **A failure's last two unlogged hours are dropped with no warning.** With a pass at 8 h, a failure at 12 h and a
   log that ends at 10 h, the report says `between 8.0 h` and `10.0 h`, and that no more strips are needed.
   That matters only in brackets of about a day or less.
6. **A mistyped final-test date that's after the loading still spends the strip,** as README.md warns. One loaded on
   2026-01-04 with 2026-03-01 typed for 2027-03-01 is listed to be pulled a year early.
