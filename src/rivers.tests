// The rivers that tests of more than one subject use.

pub const brook = """
  tray Hills
  village Town bank 5
  channel Hills to Town delay 2 width 9
  channel Town to sea delay 1 width 4 gate Drain speed 2
  gauge Hills
  gauge Drain
  forecast 2
  """

pub const two_villages = """
  tray Hills
  village Upper bank 8
  village Lower bank 5
  channel Hills to Upper delay 3 width 6
  channel Upper to sea delay 1 width 2
  channel Hills to Lower delay 2 width 6 gate Cut speed 3
  channel Lower to sea delay 1 width 5
  gauge Hills
  gauge Cut
  forecast 8
  """

pub const surma: Str = embed "../examples/surma.river"
