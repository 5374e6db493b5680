#!/bin/sh
# A large study: 1,000 strips in five ovens, which were logged every five minutes for a year.
# Set STEP to log them every so many minutes instead.
set -eu

awk -v step="${STEP:-5}" 'BEGIN {
  split("31 28 31 30 31 30 31 31 30 31 30 31", days_in)
  print "oven,time,celsius" > "log.csv"
  for (month = 1; month <= 12; month++) for (day = 1; day <= days_in[month]; day++) {
    date[++days] = sprintf("2025-%02d-%02d", month, day)
    for (minute = 0; minute < 1440; minute += step) for (oven = 0; oven < 5; oven++)
      printf "O%d,%s %02d:%02d,%.1f\n", oven, date[days], minute / 60, minute % 60,
        100 + oven * 10 + (minute % 3 - 1) / 10 > "log.csv"
  }

  print "material,unaged_strength,service_c" > "materials.csv"
  print "strip,material,aging_c" > "strips.csv"
  print "strip,time,oven" > "moves.csv"
  print "strip,time,strength" > "results.csv"
  for (material = 0; material < 10; material++) {
    printf "M%d,100,60\n", material > "materials.csv"
    for (oven = 0; oven < 5; oven++) for (number = 1; number <= 20; number++) {
      strip = "M" material "-" oven "-" number
      printf "%s,M%d,%d\n", strip, material, 100 + oven * 10 > "strips.csv"
      printf "%s,%s 00:00,O%d\n", strip, date[1], oven > "moves.csv"
      if (number > 10) continue
      # The material fails after 320 days at 100 degrees, and twice as soon for each ten more.
      aged = 36 * number
      left = 100 - 50 * aged * 2 ^ oven / 320
      printf "%s,%s 00:00,out\n", strip, date[1 + aged] > "moves.csv"
      printf "%s,%s 09:00,%.4f\n", strip, date[1 + aged], (left > 0 ? left : 0) > "results.csv"
    }
  }
}'

ovens() { "$PROGRAM" study.json --now 2026-01-01T00:00 "$@"; }

ovens add materials.csv strips.csv moves.csv results.csv log.csv > added
ovens report > report
test "$(grep -c '100 °C: measured, .* about 7,680 h' report)" = 10
test "$(grep -c 'Fitted to 4 measured failure times' report)" = 10

ovens strips > strips
test "$(grep -c '8,760 h  in oven' strips)" = 500

# In sets of three, each of those results is alone in its set, and every series gets a first pull.
sed '1s/$/,set_size/; 2,$s/$/,3/' materials.csv > sets.csv
ovens add sets.csv > in_sets
test "$(grep -c 'too few to count' in_sets)" = 500
test "$(grep -c 'first look' in_sets)" = 150

# Those are all due now, at midnight, so they wait for the morning.
ovens --working-hours "Sun-Thu 08:00-16:00" report > in_hours
test "$(grep -c '^  Thu 2026-01-01 08:00 .* first look (due now)$' in_hours)" = 150

ovens add materials.csv | tail -n +3 | diff - report

ovens add log.csv > again
grep -q '^Added 0 rows' again

ovens withdraw log.csv > withdrawn
test "$(grep -c ' measured' withdrawn)" = 0
