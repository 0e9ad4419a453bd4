// Finds how the finishing time depends on the chip's transfer cost. It needs many runs and only
// their times, so it uses the scheduler's predictions and starts no workers.
import parallel
import ./scheduler { Placement }
import ./workload { Cost, Workload }

pub data Point { cost: Cost, finish: Int, requests: Int, takeovers: Int }

pub fn at_costs(load: Workload, placement: Placement, costs: [Cost]) -> List<Point> {
  parallel.map(costs, cost => measure(load, placement, cost))
}

// Tries 0, 1, 2, 5, 10, 20 and so on, until nobody asks for a takeover. No higher cost could change
// that run.
pub fn until_nobody_asks(load: Workload, placement: Placement) -> List<Point> {
  var points: List<Point> = [measure(load, placement, 0)]
  while points[points.size - 1].requests > 0 {
    rung = points.size - 1
    points.push(measure(load, placement, [1, 2, 5][rung % 3] * Int(10).pow(rung / 3)))
  }

  points
}

fn measure(load: Workload, placement: Placement, cost: Cost) -> Point {
  run = scheduler.predict(load.with_transfer_cost(cost), :takeovers, placement)
  Point { cost, finish: run.finish(), requests: run.requests.size, takeovers: run.takeovers() }
}
