import ./samples { link, signal_with, street_with, traffic }
import ./street { Movement, Phase }
import ./timing { Splits, Timing }

// The cycle is 60 s, so a column is a second, and the signals are 10 s apart.
test "a green and its band wrap round the cycle's end" {
  phases: List<(Phase, Movement)> = [(:p2, traffic(0)), (:p6, traffic(0)), (:p4, traffic(0))]
  road = street_with([signal_with(phases, "Oak"), signal_with(phases, "Elm")], [link(4400)])
  splits = Splits { times: [0, 350, 0, 250, 0, 350, 0, 250] }
  timed = Plan.new(road, 600, [Timing { offset: 500, splits }, Timing { offset: 50, splits }])
  expect draw(timed) == """
    Outbound  0 s                                                       60 s
      Oak     |####################----..........................=====#####|
      Elm     |.....#########################=====----.....................|
    Inbound   0 s                                                       60 s
      Elm     |.....#####=========================----.....................|
      Oak     |===============#####----..........................==========|
    (# band, = other green, - yellow, . red)

    """
}
