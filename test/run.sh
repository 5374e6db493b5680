#!/bin/sh
# Runs the built program, $PROGRAM, on real files. It starts in an empty folder.
set -eu

printf 'material,unaged_strength,service_c\nPP,30,60\n' > materials.csv
"$PROGRAM" study.json add materials.csv > out
"$PROGRAM" study.json report > out
grep -qF 'PP (fails at 50% of 30)' out

code=0
"$PROGRAM" study.json add missing.csv 2> err || code=$?
test "$code" = 2
grep -qF 'no such file or folder' err
