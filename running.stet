// Sees a plan through rounds of calls, until each request has a reply or has ended.
part of batch_out

// A plan, and what has come of it so far. It holds only data, and no call changes it.
pub type Run<Request: Owned + Copy, Destination: Owned + Copy + Key, Id: Owned + Copy + Key, Value: Owned + Copy> {
  pub readonly plan: Plan<Request, Destination, Id>,
  // How many attempts each request started with.
  pub readonly attempts: Count,
  // The replies of all rounds, in the order given.
  pub readonly replies: QuotedList<Reply<Destination, Id, Value>>,
  // For the requests that have been sent, and have no reply.
  progress: Standings<Destination, Id>,
  quoted_types: QuotedTypes<Reply<Destination, Id, Value>> = none,
} where quoted_types is none

Run is Equal

// The `where` makes this a type of its own, so that saving.stet can say how it's saved.
type Standings<Destination: Owned + Copy + Key, Id: Owned + Copy + Key> =
    Map<Address<Destination, Id>, Standing> where true

// Each request has one of these. It isn't generic, so it can't hold a copy of a neighbor's id.
type Standing = waiting(Pending) | rejected(Text) | given_up(Text?)

data Pending {
  attempts_used: Amount,
  // From the latest of its calls that was unavailable.
  reason: Text?,
  // Where it went when the latest of its rejected calls was split.
  half: NumberedHalf?,
}

// One half of a rejected call, as it was when it was split off. Its number tells it from the other
// halves. That's where its first request stands among the plan's distinct ones, or is negative if
// an earlier version saved the half.
data NumberedHalf { number: Int, size: Count }

// What has become of one request in a run. It's unanswered only while it's still to be sent. One
// that's given up has the reason from its latest unavailable call, if it had any.
pub type RunOutcome<Value: Owned> =
  | answered(Value)
  | conflict
  | unanswered
  | too_large
  | rejected(Text)
  | given_up(Text?)

pub data RunReport<Destination: Owned, Id: Owned, Value: Owned> {
  // One for each of the plan's requests, in its position.
  outcomes: List<RunOutcome<Value>>,
  // The replies to anything that the plan doesn't send, in the order given.
  unexpected: List<Reply<Destination, Id, Value>>,
  // All the replies to the requests that are in conflict, in the order given.
  conflicting: List<Reply<Destination, Id, Value>>,
}

pub fn Run.new(
  take plan: Plan<Request, Destination, Id>,
  attempts: Count,
) -> Run<Request, Destination, Id, Value> {
  Run { plan, attempts, replies: [], progress: Map() }
}

// This round's calls. Destinations are in the plan's order, and each one's calls are ordered by
// where their first requests stand in the plan.
pub fn Run.calls(self) -> List<Batch<Request, Destination, Id>> {
  claim every call in result { @plan.allows(call) }
  claim every call in result { @keeps_halves_apart(call) }
  claim every address: Address<Destination, Id> {
    times_sent(result, address) == if @is_waiting(address) { 1 } else { 0 }
  }

  replied = addresses_of(@replies)
  var calls = List<Batch<Request, Destination, Id>>()

  // Narrowing to every position puts the queues in order.
  ordered = @plan.narrowed_to(copy @plan.addresses)
  prove every address: Address<Destination, Id> { ordered.is_due(address) == @plan.is_due(address) }
  for destination, queue in ordered.queues {
    invariant every call in calls { ordered.allows(call) }
    invariant every call in calls { @keeps_halves_apart(call) }
    invariant every address: Address<Destination, Id> {
      times_sent(calls, address)
        == if @is_waiting(address) and not _rest.has(address.destination) { 1 } else { 0 }
    }

    calls.append(@calls_to(destination, queue, replied))
  }

  calls
}

pub fn Run.is_finished(self) -> Bool {
  claim result == (@calls().size == 0)

  @calls().is_empty()
}

// The run after this round. A reply counts whichever round it's for, even if the run is finished.
pub fn Run.next(
  self,
  replies: [Reply<Destination, Id, Value>],
  failed_calls: [FailedCall<Destination, Id>],
) -> Run<Request, Destination, Id, Value> fails RoundError {
  claim succeeds == are_failures_of(failed_calls, @calls())
  claim if succeeds {
    identical(result.plan, @plan)
      and result.attempts == @attempts
      and identical(result.replies, @replies + replies)
  }

  // What becomes of a request with no reply is up to the call that held it, if one did.
  claim if succeeds {
    every address: Address<Destination, Id> {
      result.has_reply(address)
        or if @is_waiting(address) {
          any call in @calls() {
            carries(call, address)
              and @leads_to(
                address,
                call.items.size,
                failure_for(failed_calls, key_of(call)),
                result.progress_of(address),
              )
          }
        } else {
          result.progress_of(address) == @progress_of(address)
        }
    }
  }

  calls = @calls()
  failures = failures_by_call(calls, failed_calls)

  // The next run gets copies, since the caller may keep this one.
  var all_replies = copy @replies, progress = copy @progress
  all_replies.extend(replies)
  replied = addresses_of(all_replies)
  progress.retain((address, _) => not replied.has(address))
  planned = Set.of(@plan.addresses)
  for at, call in calls {
    invariant every address: Address<Destination, Id> {
      replied.has(address)
        or if times_sent(calls[..at], address) > 0 {
          progress.get(address) is some(after) and any done in calls {
            carries(done, address)
              and @leads_to(
                address,
                done.items.size,
                failure_for(failed_calls, key_of(done)),
                after,
              )
          }
        } else {
          progress.get(address) == @progress.get(address)
        }
    }

    prove every address: Address<Destination, Id> {
      (times_sent(calls[..at + 1], address) > 0)
        == (times_sent(calls[..at], address) > 0 or carries(call, address))
    }

    prove every address: Address<Destination, Id> {
      if carries(call, address) { times_sent(calls, address) > 0 }
    }

    @settle(edit progress, call, failures.get(key_of(call)), replied, planned)
  }

  Run { plan: copy @plan, attempts: @attempts, replies: all_replies, progress }
}

// What the plan makes of all the replies so far, and why any request has ended without one.
pub fn Run.report<Request, Destination, Id, Value: Equal>(
  self,
) -> RunReport<Destination, Id, Value> {
  spec by_plan = @plan.reassemble(@replies)

  claim result.outcomes.size == @plan.addresses.size
  claim every at, address in @plan.addresses {
    identical(result.outcomes[at], @outcome_of(address, by_plan.outcomes[at]))
  }

  claim every at, address in @plan.addresses {
    (result.outcomes[at] is :unanswered) == @is_waiting(address)
  }

  claim every at, address in @plan.addresses {
    match result.outcomes[at] {
      :rejected(reason) => not @has_reply(address) and @progress_of(address) == :rejected(reason)
      :given_up(reason) => not @has_reply(address) and @progress_of(address) == :given_up(reason)
      else => true
    }
  }

  claim identical(result.unexpected, by_plan.unexpected)
  claim identical(result.conflicting, by_plan.conflicting)

  report = @plan.reassemble(@replies)
  var outcomes = List<RunOutcome<Value>>()
  for at, address in @plan.addresses { outcomes.push(@outcome_of(address, report.outcomes[at])) }

  RunReport { outcomes, unexpected: report.unexpected, conflicting: report.conflicting }
}

fn Run.outcome_of(
  self,
  address: Address<Destination, Id>,
  by_replies: Outcome<Value>,
) -> RunOutcome<Value> {
  match by_replies {
    :answered(value) => :answered(value)
    :conflict => :conflict
    :too_large => :too_large
    :unanswered => match @progress_of(address) {
      :waiting(_) => :unanswered
      :rejected(reason) => :rejected(reason)
      :given_up(reason) => :given_up(reason)
    }
  }
}

fn Run.calls_to(
  self,
  destination: Destination,
  queue: Queue<Request, Id>,
  replied: Set<Address<Destination, Id>>,
) -> List<Batch<Request, Destination, Id>> {
  claim every call in result { call.destination == destination and queue.allows(call) }
  claim every call in result { @keeps_halves_apart(call) }
  claim every address: Address<Destination, Id> {
    times_sent(result, address) == Int(
      address.destination == destination
        and queue.is_due(address.id)
        and not replied.has(address)
        and @progress_of(address) is :waiting(_)
    )
  }

  groups = @waiting_by_half(destination, queue, replied)
  var calls = List<Batch<Request, Destination, Id>>()
  for half, entries in groups {
    invariant every call in calls { call.destination == destination and queue.allows(call) }
    invariant every call in calls { @keeps_halves_apart(call) }
    invariant every address: Address<Destination, Id> {
      times_sent(calls, address) == Int(
        address.destination == destination
          and queue.is_due(address.id)
          and not replied.has(address)
          and @progress_of(address) is :waiting(waiting)
          and not _rest.has(waiting.half)
      )
    }

    group = Queue { limits: limits_within(half, queue.limits), entries }
    calls.append(group.batches(destination))
  }

  queue.in_order(calls)
}

// A queue's requests that have no reply and haven't ended. Those in no half are one group.
fn Run.waiting_by_half(
  self,
  destination: Destination,
  queue: Queue<Request, Id>,
  replied: Set<Address<Destination, Id>>,
) -> Map<NumberedHalf?, Map<Id, Entry<Request>>> {
  claim every half, entries in result {
    every id, entry in entries {
      identical(queue.entries.get(id), some(entry))
        and not replied.has(Address { destination, id })
        and @progress_of(Address { destination, id }) is :waiting(waiting)
        and waiting.half == half
    }
  }

  claim every id, _ in queue.entries {
    if not replied.has(Address { destination, id })
        and @progress_of(Address { destination, id }) is :waiting(waiting) {
      result.get(waiting.half) is some(entries) and entries.has(id)
    }
  }

  var groups = Map<NumberedHalf?, Map<Id, Entry<Request>>>()
  for id, entry in queue.entries {
    address = Address { destination, id }
    if not replied.has(address) and @progress_of(address) is :waiting(waiting) {
      groups.get_or_insert(waiting.half, Map()).put(id, entry)
    }
  }

  groups
}

// What's left of a half fits these, and so is one call. If a saved run has been damaged, they keep
// its calls within the plan's limits, and its halves shrinking.
fn limits_within(half: NumberedHalf?, limits: Limits) -> Limits {
  size = half?.size else return limits
  Limits { ..limits, max_count: min(limits.max_count, size) }
}

// Records what a call has done to those of its requests that still have no reply.
fn Run.settle(
  self,
  edit progress: Map<Address<Destination, Id>, Standing>,
  call: Batch<Request, Destination, Id>,
  failure: Failure?,
  replied: Set<Address<Destination, Id>>,
  planned: Set<Address<Destination, Id>>,
) {
  claim every address: Address<Destination, Id> {
    if carries(call, address)
        and not replied.has(address)
        and @progress_of(address) is :waiting(_) {
      progress.get(address) is some(after) and @leads_to(address, call.items.size, failure, after)
    } else {
      progress.get(address) == (old progress).get(address)
    }
  }

  left = call.items
    .map(item => Address { destination: call.destination, id: item.id })
    .filter(address => not replied.has(address))

  // A call holds only what was planned, so each has a position.
  positions = left.map(address => planned.position(address) else planned.size)

  for at, address in left {
    invariant every other: Address<Destination, Id> {
      if left[..at].has(other) and @progress_of(other) is :waiting(_) {
        progress.get(other) is some(after) and @leads_to(other, call.items.size, failure, after)
      } else {
        progress.get(other) == (old progress).get(other)
      }
    }

    if @progress_of(address) is :waiting(waiting) {
      progress[address] = match failure {
        none => waiting.after_attempt(@attempts, waiting.reason)
        some(:unavailable(reason)) => waiting.after_attempt(@attempts, reason)
        some(:rejected(reason)) if call.items.size == 1 => :rejected(reason)
        some(:rejected(_)) => :waiting(Pending { ..waiting, half: half_holding(positions, at) })
      }
    }
  }
}

// The requests are split in order, with any odd one in the first half.
fn half_holding(positions: [Int], at: Size) -> NumberedHalf {
  require at < positions.size

  middle = positions.size - positions.size / 2
  if at < middle {
    NumberedHalf { number: positions[0], size: middle }
  } else {
    NumberedHalf { number: positions[middle], size: positions.size - middle }
  }
}

fn Pending.after_attempt(self, attempts: Count, take reason: Text?) -> Standing {
  if @attempts_used >= attempts - 1 { return :given_up(reason) }
  :waiting(Pending { attempts_used: @attempts_used + 1, reason, half: @half })
}

fn Run.progress_of(self, address: Address<Destination, Id>) -> Standing {
  @progress.get(address) else :waiting(Pending { attempts_used: 0, reason: none, half: none })
}

// The claims above are written in terms of these definitions, which are never compiled.

// Whether this is one of the plan's requests, and isn't too large, has no reply and hasn't ended.
pub spec fn Run.is_waiting(self, address: Address<Destination, Id>) -> Bool {
  @plan.is_due(address) and not @has_reply(address) and @progress_of(address) is :waiting(_)
}

pub spec fn Run.has_reply(self, address: Address<Destination, Id>) -> Bool {
  @replies.any(reply => reply.is_for(address))
}

// Whether a call of this many requests, with this failure or none, leaves one of them at `after`.
// Of a new half, it says only how large it may be.
spec fn Run.leads_to(
  self,
  address: Address<Destination, Id>,
  count: Int,
  failure: Failure?,
  after: Standing,
) -> Bool {
  :waiting(before) = @progress_of(address) else return false
  if failure is some(:rejected(why)) {
    if count == 1 { return after == :rejected(why) }
    return after is :waiting(split)
      and split.half is some(half)
      and half.size <= (count + 1) / 2
      and split == Pending { ..before, half }
  }

  reason = if failure is some(:unavailable(latest)) { some(latest) } else { before.reason }
  if before.attempts_used + 1 >= @attempts { return after == :given_up(reason) }
  after is :waiting(again)
    and again.attempts_used == before.attempts_used + 1
    and again.reason == reason
    and again.half == before.half
}

// Whether a request's progress is borne out by how many attempts it has really had, and by whether
// it has been rejected alone.
internal spec fn Run.is_fair_to(
  self,
  address: Address<Destination, Id>,
  attempts_made: Int,
  was_rejected_alone: Bool,
) -> Bool {
  @has_reply(address) or match @progress_of(address) {
    :waiting(waiting) => waiting.attempts_used <= attempts_made
    :rejected(_) => was_rejected_alone
    :given_up(_) => @attempts <= attempts_made
  }
}

// Whether a call's requests are all in one half, which is at least as large, or else are in none.
spec fn Run.keeps_halves_apart(self, call: Batch<Request, Destination, Id>) -> Bool {
  every item in call.items {
    @half_of(call.destination, item.id) == @half_of(call.destination, call.items[0].id)
      and if @half_of(call.destination, item.id) is some(half) { call.items.size <= half.size }
  }
}

spec fn Run.half_of(self, destination: Destination, id: Id) -> NumberedHalf? {
  if @progress_of(Address { destination, id }) is :waiting(waiting) { waiting.half } else { none }
}
