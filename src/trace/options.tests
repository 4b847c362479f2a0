import ../report { findings }

const parser = "import argparse\nRATES = \{2027: 7, 2028: 9}\nparser = argparse.ArgumentParser()\n"

test "an option's default is dated as possible" {
  source = """
    parser.add_argument("--tax-year", type=int, default=date.today().year)
    parser.add_argument("--until", type=date.fromisoformat, default="2028-03-01")
    args = parser.parse_args()
    if date.today() >= args.until:
        print("closed")
    print(RATES[args.tax_year])
    """
  expect findings(parser + source) == [
    "2028-03-01 possible: becomes true for good: date.today() >= args.until",
    "2029-01-01 possible: table runs out, and raises KeyError: RATES[args.tax_year]",
  ]
}

test "a default may be a table, or say how far the clock is shifted" {
  source = """
    parser.add_argument("--closed", nargs="*", default=[date(2027, 12, 25), date(2028, 12, 25)])
    parser.add_argument("--ahead", type=int, default=30)
    args = parser.parse_args()
    print(args)
    if today in args.closed: pass
    if today + timedelta(days=args.ahead) >= date(2031, 1, 1): pass
    """
  expect findings(parser + source) == [
    "2028-12-26 possible: table runs out: today in args.closed",
    "2030-12-02 possible: becomes true for good: today + timedelta(days=args.ahead) >= date(2031, 1, 1)",
  ]
}

test "a default that's only a placeholder leaves the clock in its place" {
  option = each("", ", default=None", ", default=0", ", default=''")
  source = "parser.add_argument('--year'{option})\nRATES[parser.parse_args().year or today.year]"
  expect findings(parser + source) == [
    "2029-01-01 possible: table runs out, and raises KeyError: RATES[parser.parse_args().year or today.year]",
  ]
}

test "a default doesn't hide a change that another value gets to" {
  source = """
    parser.add_argument("--until", default=date(2028, 3, 1))
    if today < parser.parse_args().until: RATES[today.year]
    """
  expect findings(parser + source) == [
    "2028-03-01 possible: becomes false for good: today < parser.parse_args().until",
    "2029-01-01 possible: table runs out, and raises KeyError: RATES[today.year]",
  ]
}

test "each subcommand gets its defaults, and its other changes stay certain" {
  source = """
    def sell(args): return RATES[args.year], date.today().year > 2030
    def close(args): return date.today() > args.last
    commands = parser.add_subparsers()
    commands.add_parser("sell").set_defaults(run=sell, year=today.year)
    commands.add_parser("close").set_defaults(run=close, last=date(2028, 2, 28))
    args = parser.parse_args()
    args.run(args)
    """
  expect findings(parser + source) == [
    "2028-02-29 possible: becomes true for good: date.today() > args.last",
    "2029-01-01 possible: table runs out, and raises KeyError: RATES[args.year]",
    "2031-01-01 becomes true for good: date.today().year > 2030",
  ]
}
