import ./report { report_of }

const two_gates = """
  tray Hills
  channel Hills to sea delay 1 width 5 gate East
  channel Hills to sea delay 1 width 5 gate West
  gauge Hills
  forecast 0
  """

test "a turn is overruled only by the last line that sets its own gate in its own tick" {
  visit = """
    when Hills below 1 for 2 gate East 0
    at 2 gate East 1
    when Hills below 1 gate East 2
    when Hills below 1 gate West 3
    at 2 gate East 4
    when Hills below 1 gate East 2
    when Hills below 1 for 3 gate West 5
    run 3
    """

  expected = """
    lamp dark

    tick 2: line 3 set East to 2, but line 6 overruled it
    tick 2: line 4 set West to 3
    tick 2: line 6 set East to 2
    tick 3: line 1 set East to 0
    line 7 never acted


    """

  expect report_of(two_gates, visit).contains(expected)
}
