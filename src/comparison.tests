import ./samples { signal_with, street_with, traffic }

test "a plan's remarks say what's wrong with it, and equally good plans are all best" {
  good = Rating {
    cycle: 600,
    outbound: 120,
    inbound: 60,
    is_lopsided: false,
    score: 150,
    worst_load: 1000,
    excess_delay: 0,
  }

  poor = Rating {
    cycle: 650,
    outbound: 325,
    inbound: 0,
    is_lopsided: true,
    score: 250,
    worst_load: 1001,
    excess_delay: 1,
  }

  entries = [
    Entry { label: "a", outcome: :rated(poor, Delays { street: 995, worst_minor: 1200 }) },
    Entry { label: "b", outcome: :rated(good, Delays { street: 80, worst_minor: none }) },
    Entry { label: "c", outcome: :rated(good, Delays { street: none, worst_minor: none }) },
  ]
  expect describe(street_with([signal_with([(:p2, traffic(0))])], []), 50, "Plan", entries) == """
    Main: bands weighted 50% outbound and 50% inbound
    Plan  Outbound  Inbound  Score  Worst v/c   Delay  Worst minor
    a       32.5 s    0.0 s  25.0%       1.01  99.5 s      120.0 s  over capacity, over the delay limit, no useful two-way band, not an allowed cycle
    b       12.0 s    6.0 s  15.0%       1.00   8.0 s            -  best
    c       12.0 s    6.0 s  15.0%       1.00       -            -  best

    """
}
