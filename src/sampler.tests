import ./python/operators { Comparator }
import ./report { findings }
import ./timeline { date, test_horizon }

fn Terms.compare_with(edit self, left: TermId, comparator: Comparator, right: Value) -> TermId {
  limit = @constant(right)
  @apply(:compare(comparator), [left, limit])
}

fn instant(day: Str, second: Int) -> Value {
  :datetime(dates.midnight(date(day)) + second * micros_per_second)
}

fn change_dates(terms: Terms, term: TermId) -> List<Text> {
  var recent = Recent.new(test_horizon())
  sampled = recent.timeline(terms, term)
  sampled.change_days().map(day => sampled.horizon.date(day).text())
}

test "a switch in the course of a day is one change, on that day" {
  var all = Terms.new()
  now = all.now()
  after_noon = all.compare_with(now, :greater, instant("2028-02-29", 12 * 3600))
  expect change_dates(all, after_noon) == ["2028-02-29"]
}

test "a limit at the day's last second lasts the whole day" {
  var all = Terms.new()
  now = all.now()
  in_time = all.compare_with(now, :at_most, instant("2028-12-31", last_second))
  expect change_dates(all, in_time) == ["2029-01-01"]
}

test "a condition that holds for one minute of each day is seen" {
  var all = Terms.new()
  now = all.now()
  time = all.apply(:date_function(:time), [now])
  is_due = all.compare_with(time, :equal, :time((3 * 60 + 15) * 60 * micros_per_second))
  is_early = all.compare_with(all.today(), :less, :date(date("2030-01-01")))
  both = all.apply(:conjunction, [is_due, is_early])
  expect change_dates(all, both) == ["2030-01-01"]
  expect Sampler.new(all, [both]).into_timeline(test_horizon()).outcomes[0]
    == always_true.union(always_false)
}

test "a timeline is only reused for a term that's the same" {
  var all = Terms.new(), recent = Recent.new(test_horizon())
  for year in List.filled_by(40, at => 2028 + at) + [2067, 2028] {
    term = all.compare_with(all.today(), :less, :date(date("{year}-01-01")))
    expect recent.timeline(all, term).change_days().map(day => test_horizon().date(day).year)
      == [year]
  }
}

test "an hour that changes with the day is still met" {
  expect findings("now = datetime.now()\nif now.hour == (8 if now.year < 2030 else 10): pass") == [
    "2030-01-01 becomes false for good: now.year < 2030",
    "daily now.hour == (8 if now.year < 2030 else 10)",
  ]
  source = """
    now = datetime.now()
    if now.hour == [8, 8, 8, 8, 8, 9, 11][now.weekday()] and now.year < 2030: pass
    """
  expect findings(source).map(line => line.cut(':').0) == ["2030-01-01 becomes false for good"]
}

test "what's only done in one second of a minute is reached" {
  moment = each(
    "now.second == 30",
    "now.strftime('%H:%M:%S') == '06:30:15'",
    "int(now.timestamp()) % 60 == 30",
  )
  expect findings("now = datetime.now()\nif {moment}:\n if now.year > 2029: pass")
    == ["2030-01-01 becomes true for good: now.year > 2029", "daily {moment}"]
}

test "a switch isn't hidden by the leap days on which its test raises" {
  expect findings("if today.replace(year=today.year + 1) > date(2030, 1, 1): pass") == [
    "2029-01-02 becomes true for good: today.replace(year=today.year + 1) > date(2030, 1, 1)",
    "every few years raises ValueError, next on 2028-02-29: today.replace(year=today.year + 1)",
  ]
  expect findings("T = \{2028: 1, 2029: 2}\nrate = T[today.replace(year=today.year + 1).year]")[0]
    == "2029-01-01 table runs out, and raises KeyError: T[today.replace(year=today.year + 1).year]"
  expect findings("now = datetime.now()\nif now.replace(hour=now.hour + 1).year > 2029: pass")[0]
    == "2030-01-01 becomes true for good: now.replace(hour=now.hour + 1).year > 2029"
}

test "two days differ if they do in just one minute, whichever it is" {
  set_time_limit(120s)
  for minute in 0..24 * 60 {
    var all = Terms.new()
    now = all.now()
    is_due = all.compare_with(now, :equal, instant("2030-01-08", minute * 60))
    expect differs_at_some_time(all, is_due, date("2030-01-01"), date("2030-01-08"))
  }
}

test "two days differ if they do in one second that's asked for, or in their last" {
  var all = Terms.new()
  now = all.now()
  second = all.apply(:date_function(:second), [now])
  is_due = each(
    all.both(
      all.compare_with(now, :at_least, instant("2030-01-08", 0)),
      all.compare_with(second, :equal, :int(17)),
    ),
    all.compare_with(now, :equal, instant("2030-01-08", last_second)),
  )
  expect differs_at_some_time(all, is_due, date("2030-01-01"), date("2030-01-08"))
  expect not differs_at_some_time(all, is_due, date("2030-01-01"), date("2029-12-25"))
}

test "evaluating only the turning days gives what evaluating every day does" {
  var all = Terms.new(), recent = Recent.new(test_horizon())
  (pattern, first, second) = each(
    ("%Y-%m-%d", "2028-02-29", "2030"),
    ("%d.%m.%Y", "29.02.2028", "01.03.2028"),
    ("%a", "Sun", "Sat"),
    ("%Y", "1900", "9999"),
  )
  today = all.today()
  text = all.apply(:date_function(:format), [today, all.constant(:text(pattern))])
  comparator = each(Comparator.equal, :less, :at_most, :greater, :at_least)
  one = all.compare_with(text, comparator, :text(first))
  other = all.apply(:compare(comparator), [all.constant(:text(second)), text])
  late = all.compare_with(today, :greater, :date(date("2040-01-01")))
  root = all.choose(late, one, all.either(one, other))
  expect recent.timeline(all, root) == Sampler.new(all, [root]).into_timeline(test_horizon())
  expect comparator != :equal or recent.turning_days(all, root) is not none
}

test "the same goes for a search of a table or a line, also at some hours" {
  var all = Terms.new(), recent = Recent.new(test_horizon())
  pattern = all.constant(:text(each("%Y-%m-%d", "%d.%m.%Y")))
  now = all.now()
  text = all.apply(:builtin(:format), [now, pattern])
  line = all.constant(:text("2028-02-29 01.03.2028"))
  items = [Value.text("2028-02-29"), :text("01.03.2028"), :int(1), each(Value.null, :unknown)]
  list = all.constant(value.collect(:list, items))
  dict = all.constant(Operation.build(:dict).apply(items.flat_map(item => [item, item].list())))
  search = [
    all.apply(:compare(:within), [text, line]),
    all.apply(:compare(:within), [text, list]),
    all.apply(:has_key, [dict, text]),
    all.apply(:builtin(:starts_with), [line, text]),
  ][each(0..4)]
  is_late = all.compare_with(all.apply(:date_function(:hour), [now]), :greater, :int(18))
  root = all.both(search, is_late)
  expect recent.turning_days(all, root) is not none
  expect recent.timeline(all, root) == Sampler.new(all, [root]).into_timeline(test_horizon())
}

test "the same goes for a value that only rises or falls, also on some weekdays" {
  set_time_limit(120s)
  var all = Terms.new(), recent = Recent.new(test_horizon())
  now = all.now()
  end = instant(each("2028-02-29", "1900-01-01"), each(0, 12 * 3600))
  left = all.apply(:calculate(:subtract), [all.constant(end), now])
  comparator = each(Comparator.equal, :less, :at_most)
  is_due = [
    all.compare_with(now, comparator, end),
    all.compare_with(all.apply(:date_function(:days), [left]), comparator, :int(7)),
  ][each(0..2)]
  is_weekend = all.compare_with(all.apply(:date_function(:weekday), [now]), :greater, :int(4))
  root = all.either(is_due, is_weekend)
  expect recent.turning_days(all, root)?.period == 7
  expect recent.timeline(all, root) == Sampler.new(all, [root]).into_timeline(test_horizon())
}
