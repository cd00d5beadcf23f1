// Matches the failures that a caller reports to the calls of a round.
part of batch_out

// How a call failed, and why. It's rejected if the service objected to its contents, and
// unavailable if, say, it timed out.
pub type Failure = rejected(Text) | unavailable(Text)

// A call is known by its destination and its ids, in order, so its requests needn't have `==`.
pub data FailedCall<Destination: Owned, Id: Owned> {
  destination: Destination,
  ids: List<Id>,
  failure: Failure,
}

pub fn FailedCall.new<Destination: Copy, Id: Copy, Request: Owned>(
  call: Batch<Request, Destination, Id>,
  take failure: Failure,
) -> FailedCall<Destination, Id> {
  FailedCall { destination: call.destination, ids: call.items.map(item => item.id), failure }
}

// Why a round was refused.
pub type RoundError = unknown_call | failed_twice

pub RoundError is Shown {
  fn text(self) -> LogLine {
    match self {
      :unknown_call => "a failure was reported for something that isn't one of this round's calls"
      :failed_twice => "two failures were reported for one call"
    }
  }
}

data CallKey<Destination: Owned, Id: Owned> { destination: Destination, ids: List<Id> }

fn key_of<Request: Owned, Destination: Owned + Copy, Id: Owned + Copy>(
  call: Batch<Request, Destination, Id>,
) -> CallKey<Destination, Id> {
  claim identical(result.destination, call.destination)
  claim identical(result.ids, call.items.map(item => item.id))

  CallKey { destination: call.destination, ids: call.items.map(item => item.id) }
}

fn FailedCall.key<Destination: Copy, Id: Copy>(self) -> CallKey<Destination, Id> {
  CallKey { destination: @destination, ids: @ids }
}

fn failures_by_call<Request: Owned, Destination: Owned + Copy + Key, Id: Owned + Copy + Key>(
  calls: [Batch<Request, Destination, Id>],
  failed_calls: [FailedCall<Destination, Id>],
) -> Map<CallKey<Destination, Id>, Failure> fails RoundError {
  claim succeeds == are_failures_of(failed_calls, calls)
  claim if succeeds {
    every key: CallKey<Destination, Id> { result.get(key) == failure_for(failed_calls, key) }
  }

  // This has a pass of its own, so that the error doesn't depend on the order of the failures.
  known = Set.of(calls.map(call => key_of(call)))
  if not failed_calls.all(failed => known.has(failed.key())) { fail :unknown_call }

  var failures = Map<CallKey<Destination, Id>, Failure>()
  for at, failed in failed_calls {
    invariant every key: CallKey<Destination, Id> {
      failures.get(key) == failure_for(failed_calls[..at], key)
    }

    invariant every later in 0..at {
      every earlier in 0..later { failed_calls[earlier].key() != failed_calls[later].key() }
    }

    if failures.has(failed.key()) { fail :failed_twice }
    failures[failed.key()] = failed.failure
  }

  failures
}

// The claims above are written in terms of these definitions, which are never compiled.

// Whether each failure is for one of the calls, and no two are for the same one.
pub spec fn are_failures_of<Request: Owned, Destination: Owned + Copy + Key, Id: Owned + Copy + Key>(
  failed_calls: [FailedCall<Destination, Id>],
  calls: [Batch<Request, Destination, Id>],
) -> Bool {
  (every failed in failed_calls {
    any call in calls { failed.is_for(call) }
  })
    and every later in 0..failed_calls.size {
      every earlier in 0..later { failed_calls[earlier].key() != failed_calls[later].key() }
    }
}

pub spec fn FailedCall.is_for<Destination: Key, Id: Key, Request: Owned>(
  self,
  call: Batch<Request, Destination, Id>,
) -> Bool {
  @destination == call.destination and @ids == call.items.map(item => item.id)
}

spec fn failure_for<Destination: Owned + Copy + Key, Id: Owned + Copy + Key>(
  failed_calls: [FailedCall<Destination, Id>],
  key: CallKey<Destination, Id>,
) -> Failure? {
  claim match result {
    none => every failed in failed_calls { failed.key() != key }
    some(failure) => any failed in failed_calls {
      failed.key() == key and failed.failure == failure
    }
  }

  last = try failed_calls.last()
  if last.key() == key {
    last.failure
  } else {
    failure_for(failed_calls[..failed_calls.size - 1], key)
  }
}
