// Matches the failures that a caller reports to the calls of a round.
part of batch_out

// How a call failed, and why. It's rejected if the service objected to its contents, and
// unavailable if, say, it timed out.
pub type Failure = rejected(Text) | unavailable(Text)

// A call is known by its destination and its ids, in order, so its requests needn't have `==`.
pub data FailedCall<Destination: Owned, Id: Owned> {
  destination: Destination,
  ids: List<Id>,
  failure: Failure,
}

pub fn FailedCall.new<Destination: Copy, Id: Copy, Request: Owned>(
  call: Batch<Request, Destination, Id>,
  take failure: Failure,
) -> FailedCall<Destination, Id> {
  FailedCall { destination: call.destination, ids: call.items.map(item => item.id), failure }
}

// Why a round was refused.
pub type RoundError = unknown_call | failed_twice

pub RoundError is Shown {
  fn text(self) -> LogLine {
    match self {
      :unknown_call => "a failure was reported for something that isn't one of this round's calls"
      :failed_twice => "two failures were reported for one call"
    }
  }
}

data CallKey<Destination: Owned, Id: Owned> { destination: Destination, ids: List<Id> }

fn key_of<Request: Owned, Destination: Owned + Copy, Id: Owned + Copy>(
  call: Batch<Request, Destination, Id>,
) -> CallKey<Destination, Id> {
  CallKey { destination: call.destination, ids: call.items.map(item => item.id) }
}

fn FailedCall.key<Destination: Copy, Id: Copy>(self) -> CallKey<Destination, Id> {
  CallKey { destination: @destination, ids: @ids }
}

fn failures_by_call<Request: Owned, Destination: Owned + Copy + Key, Id: Owned + Copy + Key>(
  calls: [Batch<Request, Destination, Id>],
  failed_calls: [FailedCall<Destination, Id>],
) -> Map<CallKey<Destination, Id>, Failure> fails RoundError {
  // This has a pass of its own, so that the error doesn't depend on the order of the failures.
  known = Set.of(calls.map(call => key_of(call)))
  if not failed_calls.all(failed => known.has(failed.key())) { fail :unknown_call }

  var failures = Map<CallKey<Destination, Id>, Failure>()
  for failed in failed_calls {
    if failures.has(failed.key()) { fail :failed_twice }
    failures[failed.key()] = failed.failure
  }

  failures
}
