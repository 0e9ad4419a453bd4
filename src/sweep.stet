// Finds how the finishing time depends on the chip's transfer cost. It needs many runs and only
// their times, so it uses the scheduler's predictions and starts no workers.
import parallel
import ./scheduler
import ./workload { Cost, Workload }

pub data Point { cost: Cost, finish: Int, requests: Int, takeovers: Int }

pub fn at_costs(load: Workload, costs: [Cost]) -> List<Point> {
  parallel.map(costs, cost => measure(load, cost))
}

// Tries 0, 1, 2, 5, 10, 20 and so on, until nobody asks for a takeover. No higher cost could change
// that run.
pub fn until_nobody_asks(load: Workload) -> List<Point> {
  var points: List<Point> = [measure(load, 0)]
  while points[points.size - 1].requests > 0 {
    rung = points.size - 1
    points.push(measure(load, [1, 2, 5][rung % 3] * Int(10).pow(rung / 3)))
  }

  points
}

fn measure(load: Workload, cost: Cost) -> Point {
  run = scheduler.predict(load.with_transfer_cost(cost), :takeovers)
  Point { cost, finish: run.finish(), requests: run.requests.size, takeovers: run.takeovers() }
}
