import ./samples { half_green_plan, link, signal_with_no_traffic }

// The cycle is 60 s, so a column is a second, and the signals are 10 s apart.
test "a green and its band wrap round the cycle's end" {
  signals = [signal_with_no_traffic("Oak"), signal_with_no_traffic("Elm")]
  timed = half_green_plan(signals, [link(4400)], offsets: [500, 50])
  expect draw(timed) == """
    Outbound  0 s                                                       60 s
      Oak     |####################----..........................=====#####|
      Elm     |.....#########################=====----.....................|
    Inbound   0 s                                                       60 s
      Elm     |.....#####=========================----.....................|
      Oak     |===============#####----..........................==========|
    (# band, = other green, - yellow, . red)

    """
}
