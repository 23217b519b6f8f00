// How water divides among the channels out of one place.
import server/scenarios
import ../main { printed, run_for_csv }

test "ditches don't rob the river" with scenarios {
  river = """
    tray Hills
    village Ditchside bank 2
    village Town bank 200
    channel Hills to Ditchside delay 1 width 1
    channel Hills to Ditchside delay 1 width 1
    channel Hills to Ditchside delay 1 width 1
    channel Hills to Ditchside delay 1 width 1
    channel Hills to Ditchside delay 1 width 1
    channel Hills to Town delay 1 width 100
    gauge Hills
    forecast 3
    """

  visit = "run 4\nat 1 rain Hills 5 for 3"
  expected = """
    tick,Hills level,Ditchside level,Town level,Ditchside lamp,Town lamp,poured,stored,traveling,drained
    1,5,0,0,0,0,5,5,0,0
    2,5,0,0,0,0,10,5,5,0
    3,5,0,5,0,0,15,10,5,0
    4,0,0,10,0,0,15,10,5,0

    """

  expect run_for_csv(river, visit) == printed(expected)
}

test "a fork divides by each tick's openings, after a higher sill" with scenarios {
  river = """
    tray Hills
    pond A
    pond B
    village C bank 8
    pond Spill
    channel Hills to A delay 1 width 2
    channel Hills to B delay 1 width 3
    channel Hills to C delay 1 width 5 gate G speed 3 open 5
    channel Hills to Spill delay 1 width 4 sill 7
    gauge Hills
    gauge G
    forecast 2
    """

  visit = "run 6\nat 1 rain Hills 7\nat 2 rain Hills 9\nat 3 gate G 0\nat 3 rain Hills 4 for 2"
  expected = """
    tick,Hills level,A level,B level,C level,Spill level,G opening,C lamp,poured,stored,traveling,drained
    1,7,0,0,0,0,5,0,7,7,0,0
    2,9,0,0,0,0,5,0,16,9,7,0
    3,4,1,2,4,0,5,1,20,11,9,0
    4,4,2,4,8,2,2,1,24,20,4,0
    5,0,3,6,9,2,0,1,24,20,4,0
    6,0,5,8,9,2,0,1,24,24,0,0

    """

  expect run_for_csv(river, visit) == printed(expected)
}

test "a tie goes to the place listed first, then the shorter delay, and the sea is last"
    with scenarios {
  river = """
    tray Hills
    village East bank 1
    village West bank 1
    channel Hills to sea delay 1 width 4
    channel Hills to West delay 1 width 4
    channel Hills to East delay 3 width 4
    channel Hills to East delay 1 width 4
    gauge Hills
    forecast 1
    """

  visit = "run 9\nat 1 rain Hills 1\nat 2 rain Hills 2\nat 6 rain Hills 3"
  expected = """
    tick,Hills level,East level,West level,East lamp,West lamp,poured,stored,traveling,drained
    1,1,0,0,0,0,1,1,0,0
    2,2,0,0,0,0,3,2,1,0
    3,0,1,0,1,0,3,1,2,0
    4,0,2,0,1,0,3,2,1,0
    5,0,2,0,1,0,3,2,1,0
    6,3,3,0,1,0,6,6,0,0
    7,0,3,0,1,0,6,3,3,0
    8,0,4,1,1,0,6,5,1,0
    9,0,4,1,1,0,6,5,1,0

    """

  expect run_for_csv(river, visit) == printed(expected)
}
