// Sees a plan through rounds of calls, until each request has a reply or has ended.
part of batch_out

// A plan, and what has come of it so far. It holds only data, and no call changes it.
pub type Run<Request: Owned + Copy, Destination: Owned + Copy + Key, Id: Owned + Copy + Key, Value: Owned + Copy> {
  pub readonly plan: Plan<Request, Destination, Id>,
  // How many attempts each request started with.
  pub readonly attempts: Count,
  // The replies of all rounds, in the order given.
  pub readonly replies: List<Reply<Destination, Id, Value>>,
  // For the requests that have been sent, and have no reply.
  progress: Map<Address<Destination, Id>, Progress>,
}

type Progress = waiting(Waiting) | given_up(Text?)

data Waiting {
  attempts_used: Amount,
  // From the latest of its calls that was unavailable.
  reason: Text?,
}

// What has become of one request in a run. It's unanswered only while it's still to be sent. One
// that's given up has the reason from its latest unavailable call, if it had any.
pub type RunOutcome<Value: Owned> =
  | answered(Value)
  | conflict
  | unanswered
  | too_large
  | given_up(Text?)

pub data RunReport<Destination: Owned, Id: Owned, Value: Owned> {
  // One for each of the plan's requests, in its position.
  outcomes: List<RunOutcome<Value>>,
  // The replies to anything that the plan doesn't send, in the order given.
  unexpected: List<Reply<Destination, Id, Value>>,
  // All the replies to the requests that are in conflict, in the order given.
  conflicting: List<Reply<Destination, Id, Value>>,
}

pub fn Run.new(
  take plan: Plan<Request, Destination, Id>,
  attempts: Count,
) -> Run<Request, Destination, Id, Value> {
  Run { plan, attempts, replies: [], progress: Map() }
}

// This round's calls. Destinations, and the requests for each, are in the plan's order.
pub fn Run.calls(self) -> List<Batch<Request, Destination, Id>> {
  replied = addresses_of(@replies)
  var calls = List<Batch<Request, Destination, Id>>()

  // Narrowing to every position puts the queues in order.
  ordered = @plan.narrowed_to(@plan.addresses)
  for destination, queue in ordered.queues { calls.append(@calls_to(destination, queue, replied)) }

  calls
}

pub fn Run.is_finished(self) -> Bool { @calls().is_empty() }

// The run after this round. A reply counts whichever round it's for, even if the run is finished.
pub fn Run.next(
  self,
  replies: [Reply<Destination, Id, Value>],
  failed_calls: [FailedCall<Destination, Id>],
) -> Run<Request, Destination, Id, Value> fails RoundError {
  calls = @calls()
  failures = failures_by_call(calls, failed_calls)
  all_replies = @replies + replies
  replied = addresses_of(all_replies)

  var progress = @progress
  progress.retain((address, _) => not replied.has(address))
  for call in calls {
    @settle(edit progress, call, failures.get(key_of(call)), replied)
  }

  Run { plan: @plan, attempts: @attempts, replies: all_replies, progress }
}

// What the plan makes of all the replies so far, and why any request has ended without one.
pub fn Run.report<Request, Destination, Id, Value: Equal>(
  self,
) -> RunReport<Destination, Id, Value> {
  report = @plan.reassemble(@replies)
  var outcomes = List<RunOutcome<Value>>()
  for at, address in @plan.addresses { outcomes.push(@outcome_of(address, report.outcomes[at])) }

  RunReport { outcomes, unexpected: report.unexpected, conflicting: report.conflicting }
}

fn Run.outcome_of(
  self,
  address: Address<Destination, Id>,
  by_replies: Outcome<Value>,
) -> RunOutcome<Value> {
  match by_replies {
    :answered(value) => :answered(value)
    :conflict => :conflict
    :too_large => :too_large
    :unanswered => match @progress_of(address) {
      :waiting(_) => :unanswered
      :given_up(reason) => :given_up(reason)
    }
  }
}

fn Run.calls_to(
  self,
  destination: Destination,
  queue: Queue<Request, Id>,
  replied: Set<Address<Destination, Id>>,
) -> List<Batch<Request, Destination, Id>> {
  var items = List<Item<Request, Id>>()
  for id, entry in queue.entries {
    address = Address { destination, id }
    if not replied.has(address) and @progress_of(address) is :waiting(_) {
      items.push(Item { id, request: entry.request, size: entry.size })
    }
  }

  packing.pack(destination, items, queue.limits)
}

// Records what a call has done to those of its requests that still have no reply.
fn Run.settle(
  self,
  edit progress: Map<Address<Destination, Id>, Progress>,
  call: Batch<Request, Destination, Id>,
  failure: Failure?,
  replied: Set<Address<Destination, Id>>,
) {
  left = call.items
    .map(item => Address { destination: call.destination, id: item.id })
    .filter(address => not replied.has(address))
  for address in left {
    if @progress_of(address) is :waiting(waiting) {
      progress[address] = match failure {
        none => waiting.after_attempt(@attempts, waiting.reason)
        some(:unavailable(reason)) => waiting.after_attempt(@attempts, reason)
      }
    }
  }
}

fn Waiting.after_attempt(self, attempts: Count, take reason: Text?) -> Progress {
  if @attempts_used >= attempts - 1 { return :given_up(reason) }
  :waiting(Waiting { attempts_used: @attempts_used + 1, reason })
}

fn Run.progress_of(self, address: Address<Destination, Id>) -> Progress {
  @progress.get(address) else :waiting(Waiting { attempts_used: 0, reason: none })
}

fn addresses_of<Destination: Owned + Copy + Key, Id: Owned + Copy + Key, Value: Owned>(
  replies: [Reply<Destination, Id, Value>],
) -> Set<Address<Destination, Id>> {
  Set.of(replies.map(reply => reply.address()))
}
