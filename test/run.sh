#!/bin/sh
# Runs the built program, $PROGRAM, on real files. It starts in an empty folder.
set -eu

mkdir shop
cat > shop/till.py <<'END'
from datetime import date
open("was-run", "w").close()
expired = date.today() > date(2028, 2, 28)
END
cp shop/till.py before

"$PROGRAM" --from 2027-01-08 shop > out
grep -qF '2028-02-29  shop/till.py:3  becomes true for good' out

# The script was neither run nor changed.
test ! -e was-run
cmp before shop/till.py

# A link that leads nowhere is a script that couldn't be read.
ln -s gone.py shop/door.py
code=0
"$PROGRAM" --from 2027-01-08 shop > out 2> err || code=$?
test "$code" = 1
grep -qF door.py err
grep -qF 'This calendar is incomplete' out

# A script with more calls than can be followed is named too, and what was found is still listed.
{
  echo 'import time'
  echo 'def f0(year): return year > 2029'
  for level in $(seq 40); do echo "def f$level(year): f$((level - 1))(year); f$((level - 1))(year)"; done
  echo 'f40(time.gmtime().tm_year)'
} > tangle.py
code=0
"$PROGRAM" --from 2027-01-08 tangle.py > out 2> err || code=$?
test "$code" = 1
grep -qF 'tangle.py: it has too many calls' err
grep -qF '2030-01-01  tangle.py:2' out
grep -qF 'This calendar is incomplete' out
