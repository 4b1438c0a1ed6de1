import ./planner
import ./samples { crossing, signal_with, street_with, traffic }
import ./street { Movement, Phase }
import ./timing { Sequence, Splits, Timing }

test "a timing sheet lists a lagging turn after its through movement, with the starts to match" {
  turn = Movement { ..traffic(90), order: :lag }
  signal = signal_with([
    (:p1, turn),
    (:p2, traffic(600)),
    (:p4, crossing(100)),
    (:p5, turn),
    (:p6, Movement { ..traffic(400), yellow: 45, all_red: 15 }),
    (:p7, traffic(50)),
  ])
  setting = Timing {
    offset: 125,
    splits: Splits { times: [120, 380, 0, 300, 150, 350, 300, 0] },
    sequence: Sequence { p1_lags: true, p5_lags: true },
  }

  expect timing_sheet(Plan.new(street_with([signal], []), 800, [setting]), 0) == """
    Oak: offset 12.5 s
      Ring  Phase               Start  Split  Minimum  Green  Yellow  All-red   v/c
      1     2 outbound through    0.0   38.0     10.0   33.0     4.0      1.0  0.81
      1     1 inbound left       38.0   12.0     10.0    7.0     4.0      1.0  0.58
      1     4 side through       50.0   30.0     30.0   25.0     4.0      1.0  0.18
      2     6 inbound through     0.0   35.0     11.0   29.0     4.5      1.5  0.62
      2     5 outbound left      35.0   15.0     10.0   10.0     4.0      1.0  0.40
      2     7 side left          50.0   30.0     10.0   25.0     4.0      1.0  0.09

    """
}

type Yellow = Int where 1 <= it <= 60
data SmallPhase { yellow: Yellow, is_counted: Bool, has_crossing: Bool }

fn SmallPhase.to_movement(self) -> Movement {
  volume = if @is_counted { 50 } else { 0 }
  Movement { ..if @has_crossing { crossing(volume) } else { traffic(volume) }, yellow: @yellow }
}

test "the yellows that are warned of are those that a sheet shows as under 3 s" (
  phases: [SmallPhase; 8],
) {
  signal = signal_with(Phase.all.map(phase => (phase, phases[Int(phase)].to_movement())))
  timed = planner.plan_at(street_with([signal], []), 1500, 50, none, :tenths)
    else panic("150 s is plenty")
  lines = describe(timed, 50, none).lines()
  var due = List<Text>()
  for row in lines.last_items(8) {
    [_, number, _, _, _, _, _, _, yellow, _, _] = row.words().list() else panic("it's a full row")
    if yellow.to_float() is some(time) and time < 3.0 {
      due.push("Warning: Oak, phase {number} has a yellow of only {time} s")
    }
  }

  expect lines.filter(line => line.contains("a yellow of")).join("\n") == due.join("\n")
}
