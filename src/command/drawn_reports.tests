// Runs the command on drawn descriptions, and audits every line of each report.
import server/scenarios { run_command }
import ../audit { Request }
import ../drawn
import ../main { with_tool }

fn audited_report(seed: u64, request: Request) -> Text {
  given = drawn.description(seed)
  var options = request.max_steps.map(limit => "--max-swaps {limit}") else ""
  if request.may_move { options.add(" --moves") }
  if request.min_weight is some(weight) { options.add(" --min-weight {weight}") }
  outcome = run_command(options, input: given.text)
  expect outcome.exit_code == 0 and outcome.stderr == ""
  audit.check_report(given, request, outcome.stdout)
  outcome.stdout
}

type StepLimit = Int where 0 <= it <= 3

// Each of these is a weight that's drawn, or is just above one.
const cut_offs = [1, 2, 3, 4, 1000, 1001, Int.max_value()]

test "the report on a drawn description keeps every rule" (seed: u64, limit: StepLimit?, pick: u8)
    with scenarios {
  min_weights: List<Int?> = [none, cut_offs[Int(pick) % cut_offs.size]]
  with_tool(() => {
    for min_weight in min_weights {
      for may_move in [false, true] {
        _ = audited_report(seed, Request { max_steps: limit, may_move, min_weight })
      }
    }
  })
}

// A way to run the command on many descriptions.
type Sweep = swaps | moves | cut_off

fn Sweep.request(self, seed: Int) -> Request {
  max_steps: Size? = if seed % 5 == 0 { 1 } else { none }
  match self {
    :swaps => Request { max_steps }
    :moves => Request { may_move: true }
    :cut_off => Request {
      max_steps,
      may_move: seed % 2 == 0,
      min_weight: cut_offs[seed % cut_offs.size],
    }
  }
}

// How the lines begin that it has to lead to.
fn Sweep.line_starts(self) -> List<Text> {
  match self {
    :swaps => [
      "  phantom", "  masked", "  fixes", "  breaks", "  still troubled", "3. Swap", "No swaps",
      "No single", "The search stopped", "Every listed", "  new phantom",
    ]
    :moves => ["1. Swap", "2. Move", "  breaks", "The counts after", "No single", "No swaps"]
    :cut_off => [
      "1. Move",
      "2. Swap",
      "  breaks",
      "  still troubled",
      "No swaps",
      "No single",
      "The search stopped",
      "Every combination of weight",
    ]
  }
}

// The test above would pass on descriptions that were too easy to need these lines.
test "drawn descriptions lead to every kind of line" with scenarios {
  set_time_limit(120s)
  sweep = each(Sweep.all)
  with_tool(() => {
    var reports = List.filled_by(150, seed => audited_report(u64(seed), sweep.request(seed)))

    // A cut-off only counts if it left something out.
    if sweep is :cut_off { reports.retain(report => report.contains("\nLeft out: ")) }
    for start in sweep.line_starts() { expect reports.any(report => report.contains("\n{start}")) }

    // A plan may have only swaps, even if moves are allowed.
    if sweep is :moves {
      expect reports.any(
        report => report.contains("\n1. Swap") and not report.contains("The counts")
      )
    }
  })
}
