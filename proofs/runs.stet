// The laws of a whole run. Each function here takes a plan through any rounds at all, as a caller
// would, and claims what the caller would see.
part of proved

pub type LookupRun = Run<Lookup, Text, Int, Text>

pub data Round { replies: List<Reply<Text, Int, Text>>, failed_calls: List<FailedCall<Text, Int>> }

// A run's answers, conflicts and unexpected replies are its plan's, for the replies of all rounds.
pub fn report_after(
  plan: Plan<Lookup, Text, Int>,
  attempts: Count,
  rounds: [Round],
) -> RunReport<Text, Int, Text> {
  spec by_plan = plan.reassemble(all_replies(rounds))

  claim if succeeds {
    result.unexpected == by_plan.unexpected and result.conflicting == by_plan.conflicting
  }

  claim if succeeds {
    result.outcomes.size == by_plan.outcomes.size and every at, outcome in result.outcomes {
      by_plan.outcomes[at] == match outcome {
        :answered(value) => :answered(value)
        :conflict => :conflict
        :too_large => :too_large
        :unanswered | :rejected(_) | :given_up(_) => :unanswered
      }
    }
  }

  var run = LookupRun(plan, attempts)
  for at, round in rounds {
    invariant identical(run.plan, plan)
    invariant run.replies == rounds[..at].flat_map(done => done.replies)

    run = run.next(round.replies, round.failed_calls)
  }

  prove run.replies == all_replies(rounds)
  run.report()
}

fn all_replies(rounds: [Round]) -> List<Reply<Text, Int, Text>> {
  rounds.flat_map(round => round.replies)
}

// A round sends each unanswered request once, and no other, even if the run has been damaged.
pub proof fn a_round_asks_for_what_is_unanswered(run: LookupRun, at: Size) {
  require at < run.plan.addresses.size

  claim if run.calls() returns calls and run.report() returns report {
    times_sent(calls, run.plan.addresses[at]) == Int(report.outcomes[at] is :unanswered)
  }
}

// A request's outcome, and what happened to it by the caller's own count.
pub data Witnessed { outcome: RunOutcome<Text>, attempts_made: Int, was_rejected_alone: Bool }

// No request is blamed for its neighbors.
pub fn watch_request(
  plan: Plan<Lookup, Text, Int>,
  attempts: Count,
  rounds: [Round],
  at: Size,
) -> Witnessed {
  require at < plan.addresses.size

  claim if succeeds and result.outcome is :rejected(_) { result.was_rejected_alone }
  claim if succeeds and result.outcome is :given_up(_) { result.attempts_made >= attempts }

  address = plan.addresses[at]
  var run = LookupRun(plan, attempts), attempts_made = 0, was_rejected_alone = false
  for round in rounds {
    invariant run.is_fair_to(address, attempts_made, was_rejected_alone)

    calls = run.calls()
    if calls.any(call => holds(call, address) and not round.rejects(call)) { attempts_made += 1 }
    if calls.any(call => holds(call, address) and round.rejects(call) and call.items.size == 1) {
      was_rejected_alone = true
    }

    run = run.next(round.replies, round.failed_calls)
  }

  Witnessed { outcome: run.report().outcomes[at], attempts_made, was_rejected_alone }
}

fn holds(call: Batch<Lookup, Text, Int>, address: Address<Text, Int>) -> Bool {
  claim result == carries(call, address)

  call.destination == address.destination and call.items.any(item => item.id == address.id)
}

fn Round.rejects(self, call: Batch<Lookup, Text, Int>) -> Bool {
  claim result
    == any failed in @failed_calls { failed.is_for(call) and failed.failure is :rejected(_) }

  ids = call.items.map(item => item.id)
  @failed_calls.any(
    failed => failed.destination == call.destination
      and failed.ids == ids
      and failed.failure is :rejected(_)
  )
}

// Every run finishes. However many rounds are handed back, only so many of them make calls.
pub fn rounds_with_calls(plan: Plan<Lookup, Text, Int>, attempts: Count, rounds: [Round]) -> Int {
  claim result <= attempts + log2_up(Set.of(plan.addresses).size)

  distinct = Set.of(plan.addresses).keys()
  var run = LookupRun(plan, attempts), count = 0
  for round in rounds {
    invariant every address: Address<Text, Int> {
      run.rounds_left(address, distinct.size) <= attempts + log2_up(distinct.size) - count
    }

    calls = run.calls()
    next = run.next(round.replies, round.failed_calls) catch _ { continue }
    prove every address: Address<Text, Int> {
      next.rounds_left(address, distinct.size)
        <= max(run.rounds_left(address, distinct.size) - 1, 0)
    } by {
      each_round_brings_the_end_nearer(run, round.replies, round.failed_calls, distinct, address)
    }

    if calls.first() is some(call) {
      spec first = Address { destination: call.destination, id: call.items[0].id }
      prove run.rounds_left(first, distinct.size) > 0
      count += 1
    }

    run = next
  }

  count
}

// The bound above is no looser than it says.
pub proof fn log2_up_is_the_least_power(n: Int) {
  decreases max(n, 0)
  claim n <= 1 << log2_up(n)
  claim log2_up(n) == 0 or 1 << (log2_up(n) - 1) < n

  if n > 1 { log2_up_is_the_least_power((n + 1) / 2) }
}
