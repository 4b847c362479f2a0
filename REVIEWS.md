# Reviews
Since these were written, bugs 1, 2, 3, 8 and 10 of the first have been mended, apart from test_strftime.py's time, and so have bugs 1 and 5 of the second.

## 2027-01-09, of 951cca0
I ran the built command on some 230 small scripts: opening hours, holiday tables, guarded lookups, handlers, classes, imports, `--due` and `--years` at their edges, and `--data` with odd JSON, CSV and text. I also tried links, twin scripts, one project inside another, a script cut short, the output piped back in, files near the size limit, and about 190 modules and packages of Python's own library. Nothing panicked. For bugs 1, 2, 4, 5 and 6, I ran the scripts in Python under a false clock to get the right answer.

Each script below begins with `from datetime import date, datetime, timedelta`, and is run with `--from 2027-01-09` unless it says otherwise. Rules are those of NOTES.md.

### Bugs, worst first
**1. A guarded lookup hides every expiry that uses its value.**

    today = date.today()
    DELIVERY = {0: 2, 1: 1, 2: 2, 3: 1, 4: 3}
    PRICES = {2027: 1, 2028: 2}
    if today.weekday() in DELIVERY:
        arrives = today + timedelta(days=DELIVERY[today.weekday()])
        print(PRICES[arrives.year])

- Right: `PRICES` runs out on 2028-12-29, when Python raises KeyError (rule 3). That's listed if the script says `DELIVERY.get(today.weekday(), 2)` and has no `if`.
- Got: "No changes" and one weekly rhythm. `--from 2028-12-20 --due 30` prints nothing and exits with 0, and so does `--from 2029-06-01 --due 30`, when the script fails on every working day.
- Also lost: `if arrives > date(2030, 1, 31)` in place of the `print`, which is true from 2030-01-30. So is the end of `MENU[today.weekday()][today.year]` under `if today.weekday() in MENU`. So is the IndexError on 2028-02-29 of `LIGHTS[today.month][today.day - 1]` under `if today.month in LIGHTS`, with `LIGHTS = {1: [16] * 31, 2: [17] * 28, 12: [16] * 31}`.

**2. A change to a half day between an open day and a closed one is lost.**

    now = datetime.now()
    if now.weekday() < 5 or (now.weekday() == 5 and now.hour < 14 and now.year < 2030):
        print("open")

- Right: Saturday opening ends for good after 2029-12-29, so it's listed on 2029-12-30 (rule 3, and "a rhythm that ends"). With Sunday in place of Saturday, it is listed.
- Got: "No changes", with the line under "Rhythms, which don't expire". `--from 2029-12-20 --due 30` prints nothing.
- Also lost: Saturday opening that begins (`now.year >= 2030`), and one special Saturday (`now.weekday() < 5 or (now.date() == date(2027, 12, 18) and now.hour < 14)`). So is a weekend that begins earlier from 2030-01-04: `now.weekday() >= 5 or (now.weekday() == 4 and now.hour >= 18) or (now.weekday() == 4 and now.hour >= 16 and now.year >= 2030)`.

**3. A holiday table never runs out if it also has a fixed feast.**

    def holidays(year):
        return {date(year, 1, 1), date(year, 12, 25), date(2027, 3, 26), date(2028, 4, 14)}
    today = date.today()
    if today in holidays(today.year):
        print("closed")

- Right: the written Good Fridays run out on 2028-04-15, and the door opens on the next one. That's the spec's own case. The day is listed if such a list is searched by `for` and `==`.
- Got: "No changes", and a yearly rhythm that doesn't expire.

**4. A crash is called "(caught)" if a handler raises it again, so `--due` sends no mail.**

    try:
        today = date.today()
        print(today.replace(year=today.year + 1))
    except Exception:
        print("failed")
        raise

- Right: the script dies on 2028-02-29, so `--from 2028-02-20 --due 30` prints the rhythm and exits with 4, as it does without the `try`. Logging and raising again around `main()` is common, and hides each such rhythm in the script.
- Got: nothing, and exit 0. The full calendar says "raises ValueError (caught)".

**5. The clock is lost in a dataclass or a named tuple that's compared or used as a key.**

    from collections import namedtuple
    Quarter = namedtuple("Quarter", "year number")
    RATES = {Quarter(2027, 1): 5, Quarter(2027, 2): 6}
    today = date.today()
    print(RATES[Quarter(today.year, (today.month + 2) // 3)])

- Right: it runs out and raises KeyError on 2027-07-01 (rule 3). No limit in README.md covers it.
- Got: "No changes", and not even a line under "No date".
- Also lost: `Month(today.year, today.month) >= Month(2030, 4)` for a `@dataclass(order=True)`, which is true from 2030-04-01 (rule 9), and `in` on a set of frozen dataclasses.

**6. A caught exception is mailed every night, if it doesn't happen at midnight.**

    RATE = {0: 1, 1: 1, 2: 1}
    try:
        rate = RATE[datetime.now().hour]
    except KeyError:
        rate = 2

- Right: "raises KeyError (caught)", so `--due 1` prints nothing and exits with 0.
- Got: `daily … raises an exception, next on 2027-01-09`, and exit 4. The same goes for `now.replace(hour=now.hour + 1)` under `except ValueError`.

**7. A table's skipped year is lost if the table goes on past the calendar's end.**

    H = {date(y, 12, 25) for y in range(2026, 2051) if y != 2028}
    if date.today() in H:
        print("closed")

- Right: "2027-12-26 table has no entry through 2029-12-24", as with `--years 30`, or if the table ends in 2045 (NOTES.md: a table is listed "where it skips a whole calendar year").
- Got: "No changes" and a yearly rhythm. `--from 2027-12-20 --due 30` prints nothing.
- A short calendar meets it sooner. `RATES.get(date.today().year, 0)` with the years 2026, 2027, 2029 and 2030 gives "No changes" for `--from 2027-06-01 --years 1`. So does `RATES[date.today().year]`, whose gap is shown as a rhythm.

**8. A weekend that begins on Friday evening is judged differently from one night to the next.**

    now = datetime.now()
    weekend = now.weekday() >= 5 or (now.weekday() == 4 and now.hour >= 18)
    if weekend or now.date() == date(2027, 12, 25):
        print("closed")

- Right: that Christmas is a Saturday, so the test is the same every week, and nothing is listed (rules 1 and 2).
- Got: that for `--from 2027-12-21 --due 7`. But from the 22nd or the 23rd, it lists 2027-12-25 and "2027-12-26 becomes false for good", and exits with 4.
- `if weekend` alone is called "weekly" from 2027-01-12, and "yearly" from 2027-01-13.

**9. A link with no extension to a script outside the folder is passed over in silence.** Make `shop/door` a link to `../other/x.py`, which has a `#!` line for Python and a deadline, and put another script in `shop`.
- Right: the link is named, the calendar is incomplete, and it exits with 1 (README.md's limits, and rule 6).
- Got: the other script's calendar, and exit 0.

**10. Counting the days left in a stock list takes minutes.** stock.csv has 6,000 rows of `id,best_before`, with 700 different dates, in 95 KB. The script loops over `csv.DictReader`, and tests `(date.fromisoformat(row["best_before"]) - date.today()).days < 7`.
- Right: seconds. With the test `date.fromisoformat(row["best_before"]) < date.today()`, it takes 4 s.
- Got: the right lines after 130 s, for `--data --due 7`. Apart from that, Python's own test_strftime.py hadn't finished after 500 s.

### For the owner to decide
I saw each of these. Most are named in README.md or NOTES.md, but each can leave a shop without a warning.
- **Should `--due` tell of a table that it can't date?** It leaves out "No date" and "Data files", as the ticket says. So it's silent if a holiday file is `missing`, or if one bad row ends a load. It's also silent if a written date is in an `Enum`, an `OrderedDict` or a `defaultdict`, or goes through `sorted(…, key=…)`, or is looked up in `for y in range(2025, today.year + 1)`.
- **Should a lookup that fails today be due?** `RATES[date.today().year]` with only 2028 and 2029 raises on each day of 2027. The calendar says "table begins" on 2028-01-01, and `--due 30` prints nothing. A table that ended over 41 years ago isn't listed either.
- **Should a rhythm be due if the script itself raises?** `if today.weekday() == 6: raise RuntimeError` never is.
- **Should a loop's short periods be listed where they begin?** For permits that end on 2028-03-01 and 2031-03-01, `0 <= (end - today).days <= 30` turns true on 2028-01-31. The first line is "2028-03-02 table has no entry", after that permit has ended.
- **Should these at least be under "No date"?** They get no line: a clock that's read through `arrow`, a yearly lookup by `getattr`, `import_module`, `setdefault` or `del`, and `for y in range(today.year, 2030)`. A closing time that changes in `now.hour < CLOSING[now.year]` only shows as a daily rhythm.
- **Should a helper's file be looked for beside the program?** If door.py imports lib/cal.py, which opens "h.txt", and both folders have one, lib/h.txt is read and its date is certain. Python, started beside door.py, reads the other.

## 2027-01-09, second review, of 78fe805
The code is the same as in the review above, so I looked elsewhere. I ran the built command on some 220 small scripts: tables that unknown data picks from, tables keyed by the hour, objects that are handed to a library, inheritance, `and` with side effects, packages, linked modules, date formats, loops over rows and hours, rhythms that raise, `--data`, odd paths and time zones. I also ran it on 400 random scripts of extreme values. Nothing panicked. For bugs 1 to 8, I ran the script that's shown in Python under a false clock to get the right answer.

As above, each script begins with `from datetime import date, datetime, timedelta`, and is run with `--from 2027-01-09`. Rules are those of NOTES.md. `scanner` and `bank` are modules that weren't given.

### Bugs, worst first
**1. Where unknown data picks a row, only the table's earliest and latest deadlines are listed.**

    import scanner
    CARDS = {"ann": date(2026, 6, 30), "bob": date(2027, 1, 31), "owner": date(2099, 12, 31)}
    if date.today() > CARDS[scanner.card()]:
        print("refused")

- Right: a possible change on 2027-02-01, when Bob's card is first refused (rules 3 and 4). It's listed without Ann's lapsed card, or if the script loops over `CARDS.items()`.
- Got: "No changes", and no line under "No date". `--due 30` prints nothing and exits with 0. It's the same with the cards in a JSON file and `--data`.
- Also lost: the 2030 in an `if`/`elif`/`else` on unknown data that picks 2028, 2030 or 2032. So is the end of the shorter holiday set in `date.today() in H[scanner.region]`: if one region's ends in 2027 and the other's in 2030, only 2030-12-26 is listed.

**2. A table that's keyed by the date and the hour never runs out, unless it has an entry at an end of the day.**

    now = datetime.now()
    TARIFF = {(y, h): 1 for y in (2027, 2028) for h in range(6, 22)}
    if 6 <= now.hour < 22:
        print(TARIFF[now.year, now.hour])

- Right: it runs out and raises KeyError on 2029-01-01 (rule 3).
- Got: "No changes", and only the `if` as a daily rhythm.
- Also lost, with no line at all: `datetime.now().strftime("%Y-%m-%d %H:%M") in {"2027-03-01 10:00", "2027-09-01 14:00"}`, which runs out on 2027-09-02. A `for` with `==` gets that day. If the first entry is at 00:00, the day given is 2027-03-02, as certain, which is wrong (rule 1).
- So is the four-hour window `abs(datetime.now() - datetime(2028, 5, 4, 12)) < timedelta(hours=2)`, though NOTES.md says that times are tried to the minute.

**3. If a method isn't seen to be called, only the class's last object gets its deadline listed.**

    import scanner
    class Permit:
        def __init__(self, end):
            self.end = end
        def check(self):
            if date.today() > self.end:
                print("refused")
    scanner.register(Permit(date(2028, 1, 1)))
    scanner.register(Permit(date(2035, 1, 1)))

- Right: 2028-01-02 and 2035-01-02, as when the script calls `check()` on each (rule 3).
- Got: 2035-01-02 alone, as certain, and nothing under "No date". So the calendar says that all is well for seven years too long.
- The same goes for two objects of a `Thread` subclass with the test in `run`, and for `for p in sorted(PERMITS, key=…): p.check()`.
- A subclass's date is lost too. With `END = date.max` and the test in the base class, and `END = date(2030, 1, 1)` in the subclass that's registered, there's no line at all.

**4. What the right side of `and` does is taken to happen for certain.**

    import bank
    END = date(2028, 1, 1)
    def renew():
        global END
        END = date(2035, 1, 1)
        return True
    if bank.paid() and renew():
        print("renewed")
    if date.today() > END:
        print("expired")

- Right: 2028-01-02 and 2035-01-02, both possible (rules 3 and 15). That's what two nested `if`s give.
- Got: 2035-01-02 alone, as certain. If the bank isn't paid, it expires in 2028.
- A whole deadline can go. After `if scanner.card_ok() and door.open():`, where `open` sets `self.opened = True`, the test `not door.opened and date.today() > date(2030, 1, 1)` gets no line.

**5. An import of a script that was given is lost in three ordinary layouts.** door.py has `from rates import R` and `print(R[date.today().year])`, and rates.py beside it has `R = {2027: 1}`. Add an empty `__init__.py` to their folder.
- Right: it runs out and raises KeyError on 2028-01-01, as is listed without that file. `python shop/door.py` imports rates.py either way.
- Got: "No changes", with the line under "No date". `--from 2027-12-20 --due 30` prints nothing and exits with 0.
- The date is also lost if rates.py is a link to rates-2027.py in the same folder, though not if that's called rates_2027.py.
- A folder called `csv` or `calendar` with any script in it hides Python's module of that name, which Python itself still imports. So adding csv/clean.py beside csv/h.csv takes the date from a table that `csv.reader` loads, while the file is still marked `read`.

**6. A script's own function called `exit` hides all that follows its call.**

    def exit():
        print("door opens")
    exit()
    if date.today() > date(2030, 1, 1):
        print("no permit")

- Right: 2030-01-02 (rule 3). `enter` and `exit` are natural names in a door script.
- Got: "No changes", and no other line. It's the same inside a main loop.

**7. A daily crash isn't listed if its table also runs out later.**

    now = datetime.now()
    PRICE = {2027: [1] * 23, 2028: [1] * 23}
    print(PRICE[now.year][now.hour])

- Right: it raises IndexError each night at 23:00, so `--due 30` prints a line and exits with 4. A lookup of the hour alone is listed as a daily rhythm that raises.
- Got: nothing, and exit 0. The full calendar only has the KeyError of 2029-01-01.

**8. A name is taken from the wrong class or module, and the wrong date is certain** (rule 1).

    class Base: END = date(2035, 1, 1)
    class Door(Base): pass
    class Short(Base): END = date(2028, 1, 1)
    class Side(Door, Short): pass
    if date.today() > Side.END:
        print("expired")

- Right: 2028-01-02, since Python looks in `Short` before `Base`.
- Got: 2035-01-02 alone. It's the same with a method in place of `END`.
- Likewise, `from other import *` replaces the script's `END` of 2028 by other.py's of 2035, though other.py's `__all__` leaves it out.
- And `from lib.tables import R` skips lib/\_\_init\_\_.py. If that adds 2028 to `R = {2027: 1}`, the end is given as 2028-01-01, and is really 2029-01-01.

**9. Looking for the next open hour takes minutes.**

    H = {date(2027, 12, 25), date(2028, 12, 25)}
    now = datetime.now()
    for i in range(24 * 7):
        t = now + timedelta(hours=i)
        if t.date() not in H and t.weekday() < 6 and 8 <= t.hour < 20:
            print(t)
            break

- Right: seconds, for seven lines. With `range(24)` it takes 5 s.
- Got: 80 s with `range(48)`. As shown, it had printed nothing when I stopped it after 560 s.

### For the owner to decide
These are new beside the questions above. I saw each.
- **Should month names be doubted if a script calls `setlocale`?** They're still taken to be English. So `strftime("%d. %B %Y") in {"25. Dezember 2027", "25. Dezember 2028"}` gets no line at all. With "01. April 2027" among them, it runs out on 2027-04-02 for certain. This machine has no German locale, so I couldn't run that in Python.
- **Should a chain of years count as "Already run out"?** `if year == 2025 … elif year == 2026 … else: raise` fails on each day of 2027, and `--due 30` prints nothing. The same years in a dict are due.
- **Should two shops that share a script each get its calendar?** If south/door.py is a hard link to north/door.py, and each folder has its own rates.py, only north's end is listed. South's comes two years sooner, and it exits with 0.
- **Should a byte order mark be passed over?** `json.load(open("h.json", encoding="utf-8"))` raises on a file that begins with one, but it's marked `read` and its table is dated.
- **Should these at least be under "No date"?** They get no line: `COUNTS[today.year - 2027] = 1` on a list that runs out, `YEARS.remove(today.year)`, a lookup of days that a class's `__iter__` yields from the clock, and `struct.pack("i", int(time.time()))`, which fails from 2038-01-19.
