// Sees a plan through rounds of calls, until each request has a reply or has ended. These are a
// run's public calls. forming.stet forms a round's calls, and settling.stet records what came of
// them.
part of batch_out

// A plan, and what has come of it so far. It holds only data, and no call changes it.
pub type Run<Request: Owned + Copy, Destination: Owned + Copy + Key, Id: Owned + Copy + Key, Value: Owned + Copy> {
  pub readonly plan: Plan<Request, Destination, Id>,
  // How many attempts each request started with.
  pub readonly attempts: Count,
  // The replies of all rounds, in the order given.
  pub readonly replies: QuotedList<Reply<Destination, Id, Value>>,
  // For the requests that have been sent, and have no reply. It's saved under this name.
  progress: Standings<Destination, Id>,
  quoted_types: QuotedTypes<Reply<Destination, Id, Value>> = none,
} where quoted_types is none

Run is Equal

// What has become of one request in a run. It's unanswered only while it's still to be sent. One
// that's given up has the reason from its latest unavailable call, if it had any.
pub type RunOutcome<Value: Owned> =
  | answered(Value)
  | conflict
  | unanswered
  | too_large
  | rejected(Text)
  | given_up(Text?)

pub data RunReport<Destination: Owned, Id: Owned, Value: Owned> {
  // One for each of the plan's requests, in its position.
  outcomes: List<RunOutcome<Value>>,
  // The replies to anything that the plan doesn't send, in the order given.
  unexpected: List<Reply<Destination, Id, Value>>,
  // All the replies to the requests that are in conflict, in the order given.
  conflicting: List<Reply<Destination, Id, Value>>,
}

pub fn Run.new(
  take plan: Plan<Request, Destination, Id>,
  attempts: Count,
) -> Run<Request, Destination, Id, Value> {
  Run { plan, attempts, replies: [], progress: Map() }
}

// This round's calls. Destinations are in the plan's order, and each one's calls are ordered by
// where their first requests stand in the plan.
pub fn Run.calls(self) -> List<Batch<Request, Destination, Id>> {
  claim every call in result { @plan.allows(call) }
  claim every call in result { @keeps_halves_apart(call) }
  claim every address: Address<Destination, Id> {
    times_sent(result, address) == if @is_waiting(address) { 1 } else { 0 }
  }

  replied = addresses_of(@replies)
  var calls = List<Batch<Request, Destination, Id>>()

  // Narrowing to every position puts the queues in order.
  ordered = @plan.narrowed_to(copy @plan.addresses)
  prove every address: Address<Destination, Id> { ordered.is_due(address) == @plan.is_due(address) }
  for destination, queue in ordered.queues {
    invariant every call in calls { ordered.allows(call) }
    invariant every call in calls { @keeps_halves_apart(call) }
    invariant every address: Address<Destination, Id> {
      times_sent(calls, address)
        == if @is_waiting(address) and not _rest.has(address.destination) { 1 } else { 0 }
    }

    calls.append(@calls_to(destination, queue, replied))
  }

  calls
}

pub fn Run.is_finished(self) -> Bool {
  claim result == (@calls().size == 0)

  @calls().is_empty()
}

// The run after this round. A reply counts whichever round it's for, even if the run is finished.
pub fn Run.next(
  self,
  replies: [Reply<Destination, Id, Value>],
  failed_calls: [FailedCall<Destination, Id>],
) -> Run<Request, Destination, Id, Value> fails RoundError {
  claim succeeds == are_failures_of(failed_calls, @calls())
  claim if succeeds {
    identical(result.plan, @plan)
      and result.attempts == @attempts
      and identical(result.replies, @replies + replies)
  }

  // What becomes of a request with no reply is up to the call that held it, if one did.
  claim if succeeds {
    every address: Address<Destination, Id> {
      result.has_reply(address)
        or if @is_waiting(address) {
          any call in @calls() {
            carries(call, address)
              and @leads_to(
                address,
                call.items.size,
                failure_for(failed_calls, key_of(call)),
                result.standing_of(address),
              )
          }
        } else {
          result.standing_of(address) == @standing_of(address)
        }
    }
  }

  calls = @calls()
  failures = failures_by_call(calls, failed_calls)

  // The next run gets copies, since the caller may keep this one.
  var all_replies = copy @replies, standings = copy @progress
  all_replies.extend(replies)
  replied = addresses_of(all_replies)
  standings.retain((address, _) => not replied.has(address))
  planned = Set.of(@plan.addresses)
  for at, call in calls {
    invariant every address: Address<Destination, Id> {
      replied.has(address)
        or if times_sent(calls[..at], address) > 0 {
          standings.get(address) is some(after) and any done in calls {
            carries(done, address)
              and @leads_to(
                address,
                done.items.size,
                failure_for(failed_calls, key_of(done)),
                after,
              )
          }
        } else {
          standings.get(address) == @progress.get(address)
        }
    }

    prove every address: Address<Destination, Id> {
      (times_sent(calls[..at + 1], address) > 0)
        == (times_sent(calls[..at], address) > 0 or carries(call, address))
    }

    prove every address: Address<Destination, Id> {
      if carries(call, address) { times_sent(calls, address) > 0 }
    }

    @settle(edit standings, call, failures.get(key_of(call)), replied, planned)
  }

  Run { plan: copy @plan, attempts: @attempts, replies: all_replies, progress: standings }
}

// What the plan makes of all the replies so far, and why any request has ended without one.
pub fn Run.report<Request, Destination, Id, Value: Equal>(
  self,
) -> RunReport<Destination, Id, Value> {
  spec by_plan = @plan.reassemble(@replies)

  claim result.outcomes.size == @plan.addresses.size
  claim every at, address in @plan.addresses {
    identical(result.outcomes[at], @outcome_of(address, by_plan.outcomes[at]))
  }

  claim every at, address in @plan.addresses {
    (result.outcomes[at] is :unanswered) == @is_waiting(address)
  }

  claim every at, address in @plan.addresses {
    match result.outcomes[at] {
      :rejected(reason) => not @has_reply(address) and @standing_of(address) == :rejected(reason)
      :given_up(reason) => not @has_reply(address) and @standing_of(address) == :given_up(reason)
      else => true
    }
  }

  claim identical(result.unexpected, by_plan.unexpected)
  claim identical(result.conflicting, by_plan.conflicting)

  report = @plan.reassemble(@replies)
  var outcomes = List<RunOutcome<Value>>()
  for at, address in @plan.addresses { outcomes.push(@outcome_of(address, report.outcomes[at])) }

  RunReport { outcomes, unexpected: report.unexpected, conflicting: report.conflicting }
}

fn Run.outcome_of(
  self,
  address: Address<Destination, Id>,
  by_replies: Outcome<Value>,
) -> RunOutcome<Value> {
  match by_replies {
    :answered(value) => :answered(value)
    :conflict => :conflict
    :too_large => :too_large
    :unanswered => match @standing_of(address) {
      :waiting(_) => :unanswered
      :rejected(reason) => :rejected(reason)
      :given_up(reason) => :given_up(reason)
    }
  }
}

// The claims above are written in terms of these definitions, which are never compiled.

// Whether this is one of the plan's requests, and isn't too large, has no reply and hasn't ended.
pub spec fn Run.is_waiting(self, address: Address<Destination, Id>) -> Bool {
  @plan.is_due(address) and not @has_reply(address) and @standing_of(address) is :waiting(_)
}

pub spec fn Run.has_reply(self, address: Address<Destination, Id>) -> Bool {
  @replies.any(reply => reply.is_for(address))
}
