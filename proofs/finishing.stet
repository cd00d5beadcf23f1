// Why a run finishes: each round uses one of a request's attempts, halves its call or ends it.
part of batch_out

// The most rounds that can still send a request, if the plan has this many distinct ones.
internal spec fn Run.rounds_left(self, address: Address<Destination, Id>, distinct: Int) -> Int {
  if not @is_waiting(address) { return 0 }
  :waiting(pending) = @standing_of(address) else return 0
  largest_call = if pending.half is some(half) { Int(half.size) } else { distinct }
  max(@attempts - pending.attempts_used, 1) + log2_up(largest_call)
}

// log2(n), rounded up.
internal spec fn log2_up(n: Int) -> Int {
  decreases max(n, 0)
  claim result >= 0

  if n <= 1 { 0 } else { 1 + log2_up((n + 1) / 2) }
}

proof fn log2_up_keeps_order(a: Int, b: Int) {
  require a <= b
  decreases max(a, 0)

  claim log2_up(a) <= log2_up(b)

  if a > 1 { log2_up_keeps_order((a + 1) / 2, (b + 1) / 2) }
}

internal proof fn each_round_brings_the_end_nearer<Request: Owned + Copy, Destination: Owned + Copy + Key, Id: Owned + Copy + Key, Value: Owned + Copy>(
  run: Run<Request, Destination, Id, Value>,
  replies: [Reply<Destination, Id, Value>],
  failed_calls: [FailedCall<Destination, Id>],
  distinct: [Address<Destination, Id>],
  address: Address<Destination, Id>,
) {
  require run.calls() returns _, run.next(replies, failed_calls) returns _
  require every planned in run.plan.addresses { distinct.has(planned) }

  spec next = run.next(replies, failed_calls)

  claim next.rounds_left(address, distinct.size)
    <= max(run.rounds_left(address, distinct.size) - 1, 0)

  if next.is_waiting(address) {
    prove run.is_waiting(address)
    prove every at, call in run.calls() {
      if carries(call, address)
          and run.leads_to(
            address,
            call.items.size,
            failure_for(failed_calls, key_of(call)),
            next.standing_of(address),
          ) {
        next.rounds_left(address, distinct.size) < run.rounds_left(address, distinct.size)
      }
    } by {
      no_call_is_larger_than_the_plan(run.calls(), at, distinct)
      log2_up_keeps_order(call.items.size, distinct.size)
      if run.half_of(address.destination, address.id) is some(half) {
        log2_up_keeps_order(call.items.size, half.size)
      }

      if next.half_of(address.destination, address.id) is some(half)
          and half.size <= (call.items.size + 1) / 2 {
        log2_up_keeps_order(half.size, (call.items.size + 1) / 2)
      }
    }
  }
}

proof fn no_call_is_larger_than_the_plan<Request: Owned, Destination: Owned + Key, Id: Owned + Key>(
  calls: [Batch<Request, Destination, Id>],
  at: Int,
  distinct: [Address<Destination, Id>],
) {
  require 0 <= at < calls.size
  require every address: Address<Destination, Id> {
    times_sent(calls, address) <= Int(distinct.has(address))
  }

  claim calls[at].items.size <= distinct.size

  spec items = calls[at].items
  spec destination = calls[at].destination
  prove every item in items {
    1
      <= items.count(other => other.id == item.id)
      <= times_sent(calls, Address { destination, id: item.id })
  }

  pigeonhole(items, item => Address { destination, id: item.id }, distinct)
}
