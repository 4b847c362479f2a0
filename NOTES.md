# Notes

## Rules that must always hold
1. The day that's listed is a day on which the condition really differs from the day before, leap years included.
2. A regular weekend rule is never called an expiry, even if it has opening hours.
3. A condition that switches for good, or a table that runs out, in the years that I asked about is on the calendar, with its date. It doesn't matter:
   - how the time or a written date gets there. It may be spread, kept in a list, a dict or a dataclass's field, stored under a written key or an attribute of unknown data, or handed on by a thread, a timer, a partial, `to_thread` or `submit`;
   - whether an option's default, a decorator of mine, a `min` that caps the key or a guard on the lookup stands in between, so long as the script can get to the change;
   - whether the lasting change is only to a half day;
   - what a table holds besides its written entries, or which of its rows is picked.
4. A change that also depends on data that the scripts don't hold is marked as possible. So is a date that rests on a written value which unknown data may replace, on any path through my script.
5. My scripts and my data files are only read. They're never run or changed. No data file outside the folders that I gave is read, and without `--data` none is opened.
6. If a script couldn't be read, I'm told, and the calendar doesn't pass as complete.
7. A timeout that counts from an earlier reading of the clock isn't listed, and leaving it out never hides a written deadline.
8. A table in a file that's read gets the same dates as it would if it were written in the script. `--data` only takes a change off the calendar if a file that was read rules it out.
9. Guarding each row against bad text neither moves a table's end nor makes it uncertain, beyond the rows that are really skipped.
10. With `--due`, no line that's due is left out, even on the first or the last of the days, and none has another date or other words than it has in the twenty-year calendar.

Rules 3, 7 and 9, the second sentence of 4 and the first of 8 hold only within the limits that README.md gives. Those limits also name the known faults, where the program breaks rule 1, 4 or 6, or one of the rules below.

## Other rules
A turn is one pass of a loop, a reading is a value taken from the clock, and a cap is a limit that `min` sets. README.md explains the other terms.

### The calendar
- A change on the calendar's first day is listed.
- The calendar has to lie between the years 43 and 9957, since 41 years on each side of it are evaluated too. With `--due`, that goes for all twenty years.
- There's just one time zone. Zones in a script are ignored, and a Unix timestamp is read as UTC, so a change near midnight can be listed a day off.
- Times of day are tried to the minute, and at 23:59:59. A condition that reads `.second`, writes the seconds with `strftime` or takes a remainder of the time is tried to the second. A switch in the course of a day is listed on that day.
- With `--due`, the column of rhythms is as wide as the due ones need.

### Conditions
- A period that happens once is listed at its start and its end. So is a rhythm that starts or ends. A rhythm that ends, such as `weekend and year < 2030`, is listed on the day after the last weekend that counts. `weekend or today > LAST` may turn true for good on the Saturday before LAST.
- A half day between an open day and a closed one is a day of its own if it comes every week, stands in a weekly rule, or belongs to a longer rhythm that has no start or no end. Any other is a switch in the course of that day.
- A joined condition is dated as a whole. If one rhythm gives way to another, or its hours shift, the part that causes it is listed.
- A change that the script can't reach, as another test of the clock or a constant prevents it, isn't listed.
- What raises again and again, such as `today.replace(year=today.year + 1)` on 29 February, is a rhythm, and is listed with its next day.
- A day on which a test or a lookup needs a missing entry, or has to work with None, is passed over if that value is back within a year or comes in a rhythm. So a change is listed on the first day that the script gets to it. Such a test gets no rhythm for those days, unless it raises. The years beyond a table that's guarded, or whose error is caught, are passed over too for a test or a lookup that has a written date of its own, or for a test that would otherwise lose its only change.

### Tables
- A table is listed where it runs out, where it skips a whole calendar year, and where it begins if it then holds for such a year. If a missing entry raises, every gap is listed. A table only skips a year if it lacks one of those that it's asked about, however the clock is shifted.
- The written entries of a table with feasts get all the lines that they'd have as a table of their own.
- A lookup whose key is capped by `min`, also by `get` or `in`, runs out on the first day from which the clock's key stays above the cap for good, unless it has already run out. So `RATES[min(today, END).year]` runs out when END's year ends, and a capped weekday or month never does.
- A branch isn't listed on a day when a table that it uses is, nor for a passing change at that table's first entry. A table that only runs into its cap doesn't take a branch's line. A lookup that's asked about several days is listed for the first on which it runs out.
- A position in a list that's counted across unknown items is unknown, so such a list only possibly runs out, after its last known item.

### Loops and timeouts
- A loop's rows that each match for less than a year count as one table, which is possible if any row is. It goes on while a longer row matches, but not for one that comes round again. Rows that switch for good, such as permits with end dates, are each listed.
- Where a loop's turns differ only in how far they shift the clock, each change is listed once, as the turn that meets it first has it. That goes for a switch for good, a period's or a rhythm's start, a table's beginning and end, and a gap that raises. For a table, that may be under "Already run out". For a branch, it's the earliest that the calendar covers. A skipped year that doesn't raise is listed for the turn that's nearest to today. Separate written deadlines keep a line each, and so do turns that shift the deadline.
- The time between two readings of the clock isn't listed, also when one was kept in a table. An entry that's still empty counts as a reading if the same script stores the time there, in a table of the same name.
- A test between two readings of the day that would never change if both were made on the same day, such as `today != last_day`, is a timeout. It may go either way, and what's only reached through it, such as what a daily job does, is possible. A test that would be such a timeout but for a written date, as in `today >= min(start + WAIT, END)`, is one too, and that date is listed as possible. In other tests, a day that was read earlier is taken for today.
- A variable that a loop or a callback renews from the clock is a timeout if it otherwise only holds readings and written values. If it may hold unknown data, a setting's default, more than 16 written deadlines or one that a callback gives it, a loop's test of it has no date.
- A time that an earlier turn of a loop kept, in a table or a variable, gives a date that's marked as possible. So does a written deadline that a reading of the clock may have replaced before it's tested, or that caps one, as in `min(now + WAIT, END)`.

### Unknown data
- "Also depends on unknown data" covers the same expression, and the `if`s around it in the same function. A main loop, an earlier `return` or a caller's test doesn't count.
- A weekday or an hour that's compared with unknown data isn't listed.
- A date is possible if it rests on a setting's default, on a table that unknown data may add to, or on one that unknown data or the clock takes entries from, which is taken to be as it was. The same goes for a function or a method that unknown data picks from several, and for an object of mine whose place it may take, as in `load() or Settings()`.
- Unknown data may replace a written value by `update`, `|` or `**`, under an unknown key or attribute name, or by `import *` from a module that wasn't given. A default that's stored under one written key leaves a dict's other keys certain.
- An option's `default=` is a setting's default, whether it's written or from the clock. Text goes through `type=`, as in Python. A change that the script only gets to with another value is listed too. Where subcommands share an option's name, it may have the default of any. In `setting or today`, a default of 0 or "" gives way to the clock, and any other default is one of two possible values.
- Unknown data picks a row by a key, a position or a part of a tuple key, by a loop's test, or as the first item of a list that it filters. So does a setting's default. `get`'s fallback counts as one more row. A row's values stay together, also over several lookups in its table, and in another table that's asked for the same key. A row whose own flag keeps the script from a change gets no line for it.
- Where branches on unknown data pick a deadline or a table, the earliest and the latest deadline are listed as one period of doubt: the earliest says "may become true through" the day before the latest. Each other change has the words that it would have by itself, and all are possible. Of the caps that they pick, only the first is listed.
- What's stored in unknown data is only possible after an `update` or a key that's unknown, or if it's stored by `setdefault` or on one side of a branch. Unknown code that's given unknown data or a `SimpleNamespace` is taken to leave the times and dates that were stored there, but may change its flags and counts.
- A parameter's default is only possible if unknown data that's spread may replace it. Arguments that follow such a spread go to the last parameters that need a value, and are only possible if they could go elsewhere. `datetime(2030, 1, 1, *unknown)` is listed with no date, but `date(2030, 1, 1, *unknown)` has no room for more and is dated.
- A test is listed with no date if it hands the day, or a table with the time in it, to an unknown function. So is a test of a reading through a method that isn't modeled, such as `str(today).zfill(12)`, unless the method is about the time zone.

### Exceptions
- A handler or a `finally` block sees the variables as they were at any step of the `try` that may have raised. A step may raise if it gives unknown data. `contextlib.suppress` counts as a `try`.
- In a `try` that's in a loop over known rows or in a function, a known text that Python refuses goes straight to the handler, as does a row that lacks a cell or a key, and a `raise ValueError`. After a good text, a handler is only reached if something else in the `try` may raise. Texts are judged as Python 3.11 does.
- In a `try` that opens a file that's read, a handler is only reached if something else in it may raise. Printing and logging aren't taken to.
- A `try` around a thread's or a timer's `start()` doesn't catch what the job raises. One around an executor's `submit` is taken to, as it does if it asks for the result. A table's end only says "(caught)" if each call that meets it on that day catches it.

### Functions, threads and decorators
- A function that nothing calls is read with unknown arguments. So is each function, closure or bound method that unknown code is given, as in `root.after(1000, tick)`, besides its calls. A thread that isn't seen to start, or a partial that isn't seen to be called, is read as a callback with the arguments that it holds.
- A thread's job is a plain call, except where that would hide a change (rule 3). A flag that the job changes may not have changed yet, and a job that no `join()` or `result()` waits for also sees what the script does later. A `Thread` or a `Timer` that hands its function nothing counts as unknown code that's given it. Any unknown object's `submit` that's given a function counts as an executor's.
- My own decorators are applied as in Python, and a decorated function that nothing calls is read through its wrapper. A decorator of mine that gives back unknown data leaves its function as it is. If a wrapper isn't seen to call its function, the call is read as if it weren't decorated. If the wrapper turns the arguments or the result into unknown data, they possibly stay what they were.

### Scripts and imports
- In a folder, a script is a .py or .pyw file, or one with no extension whose `#!` line names Python. Hidden names, site-packages, dist-packages, node_modules and links to folders are skipped. A folder with no script is an error.
- A script has to parse in the Python that the command was built with.
- Each script is read as a program of its own. It doesn't see the main block of a script that it imports, nor what another program does to a module. A callback may see what any of them did, so a date that rests on that is possible.
- An import means the nearest script of its name, beside the importer or above it, by any link's name too. A script that's imported by its package's name looks outside that package first, and never takes a module of the package for Python's own. A folder with no `__init__.py` gives way to a script or a module of Python's.
- A script's top level, and each function that nothing calls, is followed for a million steps. One that needs more is named, and the calendar is incomplete. Each try of a wrapper that retries counts, so several of those inside each other can use them up.

### Data files
- A script that's given by itself has no data files, unless they're in a folder that's given too. A link that leads out of its folder is `missing`.
- A missing file whose name is built from the script's location is shown as a script in that place would be.
- A folder or a pipe that a script opens as a file is `broken`.
- A file that isn't UTF-8 is taken for JSON if its bytes, or what their methods make of them, get to `json.load` or `json.loads`. Decoding them, or handing them to other code, leaves it `binary`.
- A file whose name is a setting's or an option's default is read, and what it holds is possible.
- A name that's written to means the file that reading it would find. A file that's opened in an unknown mode counts as written.
- A test of whether a file exists is only true if the file is `read`. For one that no script opens, such as a flag, it's unknown data.
- A name from the clock is no table if the scripts write any of its files under a name from the clock, or write one that isn't there yet. A file of it that's only written under a fixed name is an entry that holds unknown data. A file of such a table is only named as `broken` if it's found on one of the calendar's days.
