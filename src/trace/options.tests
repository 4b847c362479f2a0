import ../report { findings }

const parser = "import argparse\nRATES = \{2027: 7, 2028: 9}\nparser = argparse.ArgumentParser()\n"

test "an option's default is dated as possible" {
  source = """
    parser.add_argument("--tax-year", type=int, default=date.today().year)
    parser.add_argument("--until", type=date.fromisoformat, default="2028-03-01")
    args = parser.parse_args()
    if date.today() >= args.until:
        print("closed")
    print(RATES[args.tax_year])
    """
  expect findings(parser + source) == [
    "2028-03-01 possible: becomes true for good: date.today() >= args.until",
    "2029-01-01 possible: table runs out, and raises KeyError: RATES[args.tax_year]",
  ]
}
