#!/bin/sh
# Runs the built program, $PROGRAM, on real files. It starts in an empty folder.
set -eu

mkdir shop
cat > shop/till.py <<'END'
from datetime import date
open("was-run", "w").close()
expired = date.today() > date(2028, 2, 28)
END
cp shop/till.py before

"$PROGRAM" --from 2027-01-08 shop > out
grep -qF '2028-02-29  shop/till.py:3  becomes true for good' out

# The script was neither run nor changed.
test ! -e was-run
cmp before shop/till.py

# A link that leads nowhere is a script that couldn't be read.
ln -s gone.py shop/door.py
code=0
"$PROGRAM" --from 2027-01-08 shop > out 2> err || code=$?
test "$code" = 1
grep -qF door.py err
grep -qF 'This calendar is incomplete' out

# A script with more calls than can be followed is named too, and what was found is still listed.
{
  echo 'import time'
  echo 'def f0(year): return year > 2029'
  for level in $(seq 40); do echo "def f$level(year): f$((level - 1))(year); f$((level - 1))(year)"; done
  echo 'f40(time.gmtime().tm_year)'
} > tangle.py
code=0
"$PROGRAM" --from 2027-01-08 tangle.py > out 2> err || code=$?
test "$code" = 1
grep -qF 'tangle.py: it has too many calls' err
grep -qF '2030-01-01  tangle.py:2' out
grep -qF 'This calendar is incomplete' out

# Data files are only read, and only inside the given folder, wherever a name or a link leads.
mkdir store store/data store2
echo 2028-12-25 | tee outside.txt store2/days.txt store/data/days.txt > store/data/state.txt
ln -s ../outside.txt store/out.txt
ln -s ../store2 store/next
ln -s data/days.txt store/in.txt
ln -s data/state.txt store/alias.txt
ln -s loop store/loop
mkfifo store/pipe
cat > store/door.py <<END
from datetime import date
for name in ["out.txt", "next/days.txt", "../store2/days.txt", "$PWD/outside.txt", "loop", "pipe", "data"]:
    if str(date.today()) in open(name).read().split(): pass
if str(date.today()) in open("$(pwd -P)/store/data/days.txt").read().split(): pass
if str(date.today()) in open("in.txt").read().split(): pass
open("data/state.txt")
open("alias.txt", "w")
END
code=0
timeout 60 "$PROGRAM" --from 2027-01-08 --data store > out 2> err || code=$?
test "$code" = 1
test "$(grep -c 'table runs out' out)" = 2
sed -n '/^Data files/,/^$/p' out > files
cat > wanted <<END
Data files
  missing  ../store2/days.txt
  missing  $PWD/outside.txt
  missing  loop
  missing  next/days.txt
  missing  out.txt
  broken   store/data
  read     store/data/days.txt
  written  store/data/state.txt
  broken   store/pipe

END
diff wanted files
grep -qF store/pipe err
cmp outside.txt store/data/days.txt
cmp outside.txt store/data/state.txt

# A script that's a link to the one beside it is imported by either name.
mkdir linked
echo 'RATES = {2027: 1}' > linked/rates-2027.py
ln -s rates-2027.py linked/rates.py
printf 'import time\nfrom rates import RATES\nRATES[time.gmtime().tm_year]\n' > linked/till.py
"$PROGRAM" --from 2027-01-08 linked > out
grep -qF '2028-01-01  linked/till.py:3  table runs out' out
