#!/bin/sh
# Runs README.md's example through the built program, $PROGRAM. It starts in an empty folder.
set -eu
project=$(dirname "$0")/..

"$PROGRAM" study.json --now "2026-12-31 09:00" add "$project"/example/*.csv > out
sed -n '/^```$/,/^```$/p' "$project/README.md" | grep -v '^```$' > expected
diff expected out

"$PROGRAM" study.json --now "2026-12-31 09:00" report > out
tail -n +3 expected | diff - out

code=0
"$PROGRAM" study.json --now "2026-12-31 09:00" add missing.csv 2> err || code=$?
test "$code" = 2
grep -qF 'no such file or folder' err
