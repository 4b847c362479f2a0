import ../report { findings }

const until = """
  def until(end):
      def wrap(job):
          def run():
              if date.today() <= end:
                  job(date.today())
          return run
      return wrap

  """

test "a decorator hands over the day, and has a deadline of its own" {
  source = """
    @until(date(2031, 6, 30))
    def discount(today):
        if today.year >= 2030:
            print("half price")
    discount()
    """
  expect findings(until + source) == [
    "2030-01-01 becomes true for good: today.year >= 2030",
    "2031-07-01 becomes false for good: date.today() <= end",
  ]
}

test "one wrapped function calls another with the same wrapper" {
  source = """
    def logged(job):
        def run(*args):
            print("running")
            return job(*args)
        return run
    def check(today):
        if today.year >= 2032:
            print("closed")
    def tick(today):
        check(today)
    check = logged(check)
    tick = logged(tick)
    tick(date.today())
    """
  expect findings(source) == ["2032-01-01 becomes true for good: today.year >= 2032"]
}
