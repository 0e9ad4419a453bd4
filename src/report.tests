import ./samples
import ./scheduler { Placement }

// Returns compare's table and log.
fn figures(load: Workload, placement: Placement) -> Text {
  stealing = scheduler.predict(load, :stealing, placement)
  takeovers = scheduler.predict(load, :takeovers, placement)
  comparison(load, stealing, takeovers) + handshakes(load, takeovers)
}

test "adding a core that may run none of the tasks changes no figure, whatever its rank" {
  placement = each(Placement.all)
  for seed in 0..60 {
    plain = samples.underestimated(samples.busy(seed), seed)
    for load in [plain, samples.choosy(plain, seed), samples.forking(plain, seed)] {
      expected = figures(load, placement)
      for rank in 0..=load.chip.cores.size {
        expect figures(samples.with_useless_core(load, rank), placement) == expected
      }
    }
  }
}

test "a race's report ends with a warning if, and only if, no round made a request" {
  (moved, too_late) = (each(0, 1, 1000), each(0, 1, 1000))
  lines = race_totals(each(1, 100), moved + too_late, moved).lines().map(line => "{line}")
  expect lines[1] == "Every unit was done exactly once, and no worker got stuck."
  if moved + too_late == 0 {
    expect lines[2..] == ["No takeover was requested, so the handshake wasn't tried."]
  } else {
    expect lines.size == 2
  }
}
