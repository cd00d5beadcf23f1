// Forms a round's calls from the requests that are still waiting, and keeps each half apart.
part of batch_out

fn Run.calls_to(
  self,
  destination: Destination,
  queue: Queue<Request, Id>,
  replied: Set<Address<Destination, Id>>,
) -> List<Batch<Request, Destination, Id>> {
  claim every call in result { call.destination == destination and queue.allows(call) }
  claim every call in result { @keeps_halves_apart(call) }
  claim every address: Address<Destination, Id> {
    times_sent(result, address) == Int(
      address.destination == destination
        and queue.is_due(address.id)
        and not replied.has(address)
        and @standing_of(address) is :waiting(_)
    )
  }

  groups = @waiting_by_half(destination, queue, replied)
  var calls = List<Batch<Request, Destination, Id>>()
  for half, entries in groups {
    invariant every call in calls { call.destination == destination and queue.allows(call) }
    invariant every call in calls { @keeps_halves_apart(call) }
    invariant every address: Address<Destination, Id> {
      times_sent(calls, address) == Int(
        address.destination == destination
          and queue.is_due(address.id)
          and not replied.has(address)
          and @standing_of(address) is :waiting(pending)
          and not _rest.has(pending.half)
      )
    }

    group = Queue { limits: limits_within(half, queue.limits), entries }
    calls.append(group.batches(destination))
  }

  queue.in_order(calls)
}

// A queue's requests that have no reply and haven't ended. Those in no half are one group.
fn Run.waiting_by_half(
  self,
  destination: Destination,
  queue: Queue<Request, Id>,
  replied: Set<Address<Destination, Id>>,
) -> Map<NumberedHalf?, Map<Id, Entry<Request>>> {
  claim every half, entries in result {
    every id, entry in entries {
      identical(queue.entries.get(id), some(entry))
        and not replied.has(Address { destination, id })
        and @standing_of(Address { destination, id }) is :waiting(pending)
        and pending.half == half
    }
  }

  claim every id, _ in queue.entries {
    if not replied.has(Address { destination, id })
        and @standing_of(Address { destination, id }) is :waiting(pending) {
      result.get(pending.half) is some(entries) and entries.has(id)
    }
  }

  var groups = Map<NumberedHalf?, Map<Id, Entry<Request>>>()
  for id, entry in queue.entries {
    address = Address { destination, id }
    if not replied.has(address) and @standing_of(address) is :waiting(pending) {
      groups.get_or_insert(pending.half, Map()).put(id, entry)
    }
  }

  groups
}

// What's left of a half fits these, and so is one call. If a saved run has been damaged, they keep
// its calls within the plan's limits, and its halves shrinking.
fn limits_within(half: NumberedHalf?, limits: Limits) -> Limits {
  size = half?.size else return limits
  Limits { ..limits, max_count: min(limits.max_count, size) }
}

// The claims above are written in terms of these definitions, which are never compiled.

// Whether a call's requests are all in one half, which is at least as large, or else are in none.
spec fn Run.keeps_halves_apart(self, call: Batch<Request, Destination, Id>) -> Bool {
  every item in call.items {
    @half_of(call.destination, item.id) == @half_of(call.destination, call.items[0].id)
      and if @half_of(call.destination, item.id) is some(half) { call.items.size <= half.size }
  }
}

spec fn Run.half_of(self, destination: Destination, id: Id) -> NumberedHalf? {
  if @standing_of(Address { destination, id }) is :waiting(pending) { pending.half } else { none }
}
