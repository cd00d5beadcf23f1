// Runs whose requests are whole numbers, which are their own ids, have size 1 and go to "shop".
import batch_out { Count, FailedCall, Limits, Plan, Reply, Run }

pub type NumberRun = Run<Int, Text, Int, Int>
pub type NumberReply = Reply<Text, Int, Int>

pub fn run_of(numbers: [Int], attempts: Count, limits: Limits = Limits {}) -> NumberRun {
  Run(Plan(numbers, n => n, _ => "shop", _ => 1, _ => limits), attempts)
}

pub fn says(id: Int, value: Int, destination: Str = "shop") -> NumberReply {
  Reply { destination, id, value }
}

pub fn answers(numbers: [Int]) -> List<NumberReply> { numbers.map(n => says(n, n * 10)) }

pub fn calls(run: NumberRun) -> List<List<Int>> { run.calls().map(call => call.requests()) }

pub fn unavailable(ids: [Int], reason: Str) -> FailedCall<Text, Int> {
  FailedCall { destination: "shop", ids, failure: :unavailable(reason) }
}
