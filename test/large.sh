#!/bin/sh
# Runs the built program, $PROGRAM, on far more than a shop would have.
set -eu

python3 - <<'END'
import os
from datetime import date, timedelta

os.mkdir("shop")
days = [date(2027, 1, 1) + timedelta(days=n) for n in range(3653)]
with open("shop/tables.py", "w") as script:
    script.write(f"import datetime\nSUNSETS = {dict.fromkeys(days, 18)!r}\nHOLIDAYS = {days[::12]!r}\n")
with open("shop/door.py", "w") as script:
    script.write("""from datetime import date
from tables import HOLIDAYS, SUNSETS
lights_on = SUNSETS[date.today()]
closed = any(day == date.today() for day in HOLIDAYS)
""")
for n in range(500):
    with open(f"shop/rule{n}.py", "w") as script:
        script.write(f"import datetime\nif datetime.datetime.now() >= datetime.datetime.fromisoformat('{days[n + 10]}'): pass\n")
END

"$PROGRAM" --from 2027-01-08 shop > out
test "$(grep -c 'becomes true for good' out)" = 500
grep -qF '2037-01-01  shop/door.py:3  table runs out, and raises KeyError' out
grep -qF '2036-12-28  shop/door.py:4  table runs out' out
