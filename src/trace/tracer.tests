import ../syntax { Parser }
import ../timeline { test_horizon }

// Lists the source of each site in a script.
fn sites_in(source: Str) -> List<Text> {
  syntax = Frozen.of(Parser.parse(source))
  traces([Script { path: "door.py", syntax }], test_horizon())[0].sites
    .map(site => syntax.quote(site.place.span))
}

test "the clock is followed through imports, variables and arithmetic" {
  source = """
    import datetime as dt
    from time import time as seconds
    tomorrow = dt.date.today() + dt.timedelta(days=1)
    a = tomorrow.year > 2028
    b = seconds() < 2**31
    c = dt.date(2028, 1, 1).year > 2027
    """
  expect sites_in(source) == ["tomorrow.year > 2028", "seconds() < 2**31"]
}

test "a name that only looks like the clock isn't followed" {
  expect sites_in("from shop import date\na = date.today().year > 2028").is_empty()
  expect sites_in("from datetime import date\nd = date.today()\nd = 5\na = d > 1").is_empty()
}
