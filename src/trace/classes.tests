import ../report { findings }

test "the clock and a table are followed through an instance" {
  source = """
    class Base:
      RATES = \{2027: 5}
      def __init__(self, last): self.last = last
      @property
      def today(self): return today
    class Till(Base):
      def __init__(self): super().__init__(2029)
      @classmethod
      def rate(cls, year): return cls.RATES[year]
      @staticmethod
      def is_after(year, last): return year > last
      def sell(self):
        if self.is_after(self.today.year, self.last): return
        return self.rate(self.today.year)
    Till().sell()
    """
  expect findings(source) == [
    "2028-01-01 table runs out, and raises KeyError: cls.RATES[year]",
    "2030-01-01 becomes true for good: year > last",
  ]
}

test "the methods of a class that nothing uses are read" {
  source = """
    class Door:
      def __init__(self):
        self.holidays = [date(2028, 2, 28)]
        self.is_armed = False
      def on_swipe(self, card):
        if today in self.holidays: pass
        if self.is_armed and today.year > 2029: pass
      def on_key(self): self.is_armed = True
    """
  expect findings(source) == [
    "2028-02-29 table runs out: today in self.holidays",
    "2030-01-01 possible: may become true for good: self.is_armed and today.year > 2029",
  ]
}

test "a dataclass's fields are followed" {
  source = """
    @dataclass
    class Permit:
      name: str
      last: date = date(2030, 1, 31)
    for permit in [Permit("beer", date(2028, 5, 31)), Permit(name="gas")]:
      if today > permit.last: pass
    """
  expect findings(source) == [
    "2028-06-01 becomes true for good: today > permit.last",
    "2030-02-01 becomes true for good: today > permit.last",
  ]
}

test "a field's factory reads the clock" {
  source = """
    from dataclasses import dataclass, field
    VAT = \{2027: 19, 2028: 20}
    @dataclass
    class Sale:
        price: int
        at: datetime = field(default_factory=datetime.now)
        def vat(self):
            return self.price * VAT[self.at.year]
    print(Sale(3).vat())
    """
  expect findings(source) == ["2029-01-01 table runs out, and raises KeyError: VAT[self.at.year]"]
}

test "a field's default is dated, unless a value is passed" {
  source = """
    from dataclasses import dataclass, field
    @dataclass
    class Config:
        holidays: list = field(default_factory=lambda: [date(2027, 12, 25), date(2028, 12, 25)])
        permit: date = field(default=date(2030, 1, 1))
        lease: date = field(default=date(2031, 1, 1))
    config = Config(lease=date(2032, 2, 28))
    if date.today() in config.holidays:
        print("closed")
    if date.today() >= config.permit:
        print("no permit")
    if date.today() > config.lease:
        print("no lease")
    """
  expect findings(source) == [
    "2028-12-26 table runs out: date.today() in config.holidays",
    "2030-01-01 becomes true for good: date.today() >= config.permit",
    "2032-02-29 becomes true for good: date.today() > config.lease",
  ]
}

// Each of these makes a `permit`, whose fields `at` and `last` are given by AT and LAST. A call has
// room for them at PASSED.
fn each_permit() -> Text {
  fields = "  at: datetime = AT\n  last: datetime = LAST\n"
  class = "@dataclass\nclass Permit:\n  name: str\n"
  each(
    class + fields,
    class + "  count: ClassVar[int] = 0\n  log: list = field(init=False)\n" + fields,
    class + "  log: list = field(default_factory=list, kw_only=True)\n" + fields,
    "@dataclass(kw_only=True)\nclass Base:\n  id: int = 0\n"
      + class.replace("Permit", "Permit(Base)")
      + fields,
    "@dataclass\nclass Base:\n  name: str\n  _: KW_ONLY\n  id: int = 0\n"
      + class.replace("Permit", "Permit(Base)")
      + fields,
    "class Base:\n  def __init__(self): pass\n" + class.replace("Permit", "Permit(Base)") + fields,
    class.replace("Permit", "Base") + fields + "class Permit(Base): pass\n",
    class.replace("Permit", "Base")
      + fields
      + "class Permit(Base):\n  def __init__(self, *given): super().__init__(*given)\n",
  ) + "permit = Permit('beer', PASSED)\n"
}

fn permit_findings(making: Str, at: Str, last: Str, passed: Str) -> List<Text> {
  findings(
    "from dataclasses import *\n"
      + making.replace("AT", at).replace("LAST", last).replace("PASSED", passed)
      + "late = permit.at.year > 2028\nover = datetime.now() >= permit.last\n"
      + "stale = datetime.now() - permit.at > timedelta(hours=1)"
  )
}

test "a field gets the same calendar, whether its value is passed or is its default" {
  set_time_limit(120s)
  (at, last, passed) = each(
    ("field(default_factory=datetime.now)", "field(default=datetime(2030, 1, 1))", ""),
    (
      "field(default=datetime.now(), repr=False)",
      "field(init=False, default_factory=lambda: datetime(2030, 1, 1))",
      "",
    ),
    ("field()", "field(default=datetime(2040, 1, 1))", "datetime.now(), datetime(2030, 1, 1)"),
    ("None", "field(default_factory=datetime.now)", "datetime.now(), datetime(2030, 1, 1)"),
  )
  expect permit_findings(each_permit(), at, last, passed) == [
    "2029-01-01 becomes true for good: permit.at.year > 2028",
    "2030-01-01 becomes true for good: datetime.now() >= permit.last",
  ]
}

test "each instance gets a table of its own from a factory" {
  source = """
    import dataclasses
    @dataclasses.dataclass
    class Shop:
      days: list = dataclasses.field(default_factory=list)
    north, south = Shop(), Shop()
    north.days.append(date(2028, 2, 28))
    south.days.append(date(2030, 1, 1))
    if today in north.days: pass
    """
  expect findings(source) == ["2028-02-29 table runs out: today in north.days"]
}

test "a field that unknown data may fill gives a possible date" {
  source = """
    from dataclasses import dataclass, field
    @dataclass
    class Permit:
      last: date = field({each("default=", "default_factory=lambda: ")}date(2028, 2, 28))
      def is_over(self): return today > self.last
    {each("Permit(**load()).is_over()", "pass")}
    """
  expect findings(source) == ["2028-02-29 possible: becomes true for good: today > self.last"]
}
