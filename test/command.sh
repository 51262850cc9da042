#!/bin/sh
# Runs the built program, $PROGRAM, on real files.
set -eu

expect_exit() {
  expected=$1
  shift
  code=0
  "$@" > out 2> err || code=$?
  [ "$code" = "$expected" ] || { echo "$*: exit code $code, not $expected: $(cat err)"; exit 1; }
}

printf 'edges 1 2 3 4\nfine 1 0 0\ncoarse 0 0 1\n' > members.txt
echo '{"grab":"G1","edges":[1,2,3,4],"amounts":[1,1,2]}' > grabs
expect_exit 0 "$PROGRAM" members.txt < grabs
grep -qF '"ppm":{"fine":333333,"coarse":666667},"residual":0.25,"unexplained":250000}' out

echo '{"grab":"G2","edges":[1,2,4],"amounts":[1,1]}' >> grabs
expect_exit 1 "$PROGRAM" members.txt < grabs
grep -qF '{"line":2,"grab":"G2","status":"refused"' out

expect_exit 2 "$PROGRAM" missing.txt < grabs
grep -qxF 'unmix: missing.txt: No such file or directory' err

expect_exit 3 "$PROGRAM" members.txt < .
grep -qF "unmix: can't read the grabs" err

expect_exit 3 "$PROGRAM" --table members.txt < .
grep -qF "unmix: can't read the grabs" err

expect_exit 2 "$PROGRAM" < grabs

expect_exit 0 "$PROGRAM" --help
grep -qF END_MEMBERS out
