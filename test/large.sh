#!/bin/sh
# Runs the built program, $PROGRAM, on far more than a shop would have.
set -eu

python3 - <<'END'
import os
from datetime import date, timedelta

os.mkdir("shop")
days = [date(2027, 1, 1) + timedelta(days=n) for n in range(3653)]
with open("shop/tables.py", "w") as script:
    script.write(f"import datetime\nSUNSETS = {dict.fromkeys(days, 18)!r}\nHOLIDAYS = {days[::12]!r}\n")
with open("shop/door.py", "w") as script:
    script.write("""from datetime import date
from tables import HOLIDAYS, SUNSETS
lights_on = SUNSETS[date.today()]
closed = any(day == date.today() for day in HOLIDAYS)
""")
for n in range(500):
    with open(f"shop/rule{n}.py", "w") as script:
        script.write(f"import datetime\nif datetime.datetime.now() >= datetime.datetime.fromisoformat('{days[n + 10]}'): pass\n")
END

"$PROGRAM" --from 2027-01-08 shop > out
test "$(grep -c 'becomes true for good' out)" = 500
grep -qF '2037-01-01  shop/door.py:3  table runs out, and raises KeyError' out
grep -qF '2036-12-28  shop/door.py:4  table runs out' out

# A long log of times is read quickly, even if each pass looks through all of it.
cat > log.py <<'END'
import time
from datetime import datetime
log, events = [], []
for _ in range(2000):
    log.append(time.time())
    events.append((datetime.now(), "opened"))
    if max(log) >= 1893456000 or log[-1] - log[0] > 60: print(events)
if max(*events)[0].year > 2030: pass
END
timeout 60 "$PROGRAM" --from 2027-01-08 log.py > out
grep -qF '2030-01-01  log.py:7' out
grep -qF '2031-01-01  log.py:8' out

cat > search.py <<'END'
import time
log = []
for _ in range(1000): log.append(time.time())
if any(entry >= 1893456000 for entry in log): pass
END
timeout 60 "$PROGRAM" --from 2027-01-08 search.py > out
grep -qF '2030-01-01  search.py:4' out

# So is a ring of the latest messages, which many callbacks write to.
{
  echo 'import time'
  echo 'ring, at = {}, 0'
  echo 'def note(line):'
  echo '    global at'
  echo '    ring[at] = (line, time.time())'
  echo '    at = 0 if at >= 10 else at + 1'
  for n in $(seq 200); do
    echo "def on_$n(card):"
    for test in ok known paid; do echo "    if card.$test: note(card.name)"; done
  done
  echo 'if time.time() >= 1893456000: pass'
} > ring.py
timeout 60 "$PROGRAM" --from 2027-01-08 ring.py > out
grep -qF '2030-01-01  ring.py' out

# So are thousands of sales, threads and stored times, in a main loop with timeouts.
cat > busy.py <<'END'
import json, threading, time
from dataclasses import dataclass, field
from datetime import datetime
VAT = {2027: 19, 2028: 20}
@dataclass
class Sale:
    at: datetime = field(default_factory=datetime.now)
def book(at): return VAT[at.year]
state = json.load(open("state.json"))
last = 0
while True:
    for n in range(2000):
        state[f"sale{n}"] = Sale().at
        threading.Thread(target=book, args=(state[f"sale{n}"],)).start()
        json.dump(state, open("state.json", "w"))
    if time.time() - last > 60: last = time.time()
END
timeout 60 "$PROGRAM" --from 2027-01-08 busy.py > out
grep -qF '2029-01-01  busy.py:8  table runs out' out
test "$(wc -l < out)" -eq 2

# So is a daily job that searches the whole table of holidays.
cat > shop/job.py <<'END'
from datetime import date
from tables import HOLIDAYS
def is_holiday(today):
    for day in HOLIDAYS:
        if day == today: return True
last = date.today()
while True:
    if date.today() != last:
        last = date.today()
        if is_holiday(last): pass
END
timeout 30 "$PROGRAM" --from 2027-01-08 shop/job.py shop/tables.py > out
grep -qF '2036-12-28  shop/job.py:5  possible: table runs out' out

# So are loops that look a year ahead, and one that counts a year's working days.
cat > sign.py <<'END'
from datetime import date, timedelta
today = day = date.today()
while day < today + timedelta(days=365):
    if day >= date(2030, 1, 1): pass
    day += timedelta(days=1)
day, count = today, 0
while day < today + timedelta(days=365):
    if day.weekday() < 5: count += 1
    day += timedelta(days=1)
if count > 260: pass
END
timeout 60 "$PROGRAM" --from 2027-01-08 sign.py > out
grep -qF '2029-01-02  sign.py:4' out
test "$(grep -c sign.py:4 out)" = 1

# So is a file of 3,000 cards, of which unknown data picks one.
mkdir cards
python3 - <<'END'
import json
from datetime import date, timedelta

with open("cards/cards.json", "w") as file:
    json.dump({f"card{n}": str(date(2027, 2, 1) + timedelta(days=n)) for n in range(3000)}, file)
END
for test in 'date.today() > end.date()' '(end - datetime.now()).days < 7'; do
  cat > cards/door.py <<END
import json, scanner
from datetime import date, datetime
end = datetime.fromisoformat(json.load(open("cards.json"))[scanner.card()])
if $test: pass
END
  timeout 60 "$PROGRAM" --from 2027-01-08 --data cards > out
  test "$(grep -c 'possible: becomes true for good' out)" = 3000
done

# None is lost if each is an object that only keeps its text.
cat > cards/door.py <<'END'
import json, scanner
from datetime import date
class Card:
    def __init__(self, end): self.end = end
cards = {name: Card(end) for name, end in json.load(open("cards.json")).items()}
if str(date.today()) > cards[scanner.card()].end: pass
END
timeout 60 "$PROGRAM" --from 2027-01-08 --data cards > out
test "$(grep -c 'possible: becomes true for good' out)" = 3000
