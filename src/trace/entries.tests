import ../report { findings }

test "the time is followed into a table that was loaded, whose other entries stay unknown" {
  source = """
    import json, time
    RATES = \{2027: 7, 2028: 9}
    state = json.load(open("state.json"))
    state["now"] = datetime.now()
    print(RATES[state["now"].year])
    if time.time() > state["paid_until"]:
        print("unpaid")
    """
  expect findings(source) == [
    `2029-01-01 table runs out, and raises KeyError: RATES[state["now"].year]`,
    `possible: time.time() > state["paid_until"]`,
  ]
}
