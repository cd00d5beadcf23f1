// Turns a list of requests into deduplicated batches for several destinations, and then puts the
// replies back into the positions of the original list.

pub module

// No guard may need a `proved require` or a long claim, since `stet add` doesn't use those when the
// package comes with a library.
must not panic

part by_position, failures, forming, queue, reassembly, running, saving, settling, standing
part old_forms/halves, proofs/finishing, proofs/lemmas

import bytes { Bytes }
import json { Json }
import ./packing
import ./quoting { QuotedMap, QuotedTypes }

pub type Count = packing.Count
pub type Amount = packing.Amount
pub type Limits = packing.Limits
pub type Item<Request: Owned, Id: Owned> = packing.Item<Request, Id>

pub type Batch<Request: Owned, Destination: Owned, Id: Owned> =
  packing.Batch<Request, Destination, Id>

// A List, which a plan or a run writes in JSON as a string.
pub type QuotedList<T: Owned> = quoting.QuotedList<T>

// Requests with the same address are one request. The destination is part of it, since two services
// may use the same id for different things.
pub data Address<Destination: Owned, Id: Owned> { destination: Destination, id: Id }

// What to send, and where each reply belongs. It holds only data, and no call changes it.
pub type Plan<Request: Owned + Copy, Destination: Owned + Copy + Key, Id: Owned + Copy + Key> {
  // One for each original request, in its position.
  pub readonly addresses: List<Address<Destination, Id>>,
  // These and their entries may be in any order, since a store may sort a saved plan's JSON.
  queues: Map<Destination, Queue<Request, Id>>,
}
  // The queues hold every request, and nothing else.
  claim every address in @addresses { has_entry(@queues, address) }
  claim every destination, queue in @queues {
    every id, _ in queue.entries { @addresses.has(Address { destination, id }) }
  }

// A saved plan may hold an empty queue, for a destination that it doesn't use. That doesn't count.
Plan<Request: Equal, Destination, Id> is Equal {
  fn equals(self, other: Self) -> Bool {
    claim result
      == (@addresses == other.addresses and every address in @addresses {
        other.entry_for(address) == @entry_for(address)
          and other.limits_for(address.destination) == @limits_for(address.destination)
      })

    @addresses == other.addresses
      and @queues.all(
        (destination, queue) => queue.entries.is_empty() or other.queues.get(destination) == queue
      )
  }
}

// Plans the calls for a list of requests. Of those with the same identity and destination, the
// first is sent, and stands for the rest.
//
// `size` is called once for each distinct request, and `limits` once for each destination.
pub fn Plan.new<Request, Destination, Id, E>(
  requests: [Request],
  identity: fn(Request) -> Id fails E,
  destination: fn(Request) -> Destination fails E,
  size: fn(Request) -> Amount fails E,
  limits: fn(Destination) -> Limits fails E,
) -> Plan<Request, Destination, Id> fails E {
  claim if succeeds {
    result.addresses.size == requests.size and every at, request in requests {
      result.addresses[at] == Address { destination: destination(request), id: identity(request) }
    }
  }

  claim if succeeds {
    every name, queue in result.queues {
      queue.limits == limits(name) and every id, entry in queue.entries {
        entry.size == size(entry.request)
          and destination(entry.request) == name
          and identity(entry.request) == id
          and any request in requests { identical(request, entry.request) }
      }
    }
  }

  // Of a request's repeats, it's the first that's kept.
  claim if succeeds {
    every at, address in result.addresses {
      if not result.addresses[..at].has(address) {
        identical(result.queues[address.destination].entries[address.id].request, requests[at])
      }
    }
  }

  var addresses = List<Address<Destination, Id>>(), queues = Map<Destination, Queue<Request, Id>>()
  for request in requests {
    // To prove the claims for any function, as an importer may, these calls have to be known to
    // return.
    invariant every name, queue in queues {
      limits(name) returns _ and every _, entry in queue.entries {
        size(entry.request) returns _
          and destination(entry.request) returns _
          and identity(entry.request) returns _
      }
    }

    address = Address { destination: destination(request), id: identity(request) }
    edit queue = queues.get_or_insert_by(address.destination, () => Queue {
      limits: limits(address.destination),
      entries: Map(),
    })

    _ = queue.entries.get_or_insert_by(address.id, () => Entry { request, size: size(request) })
    addresses.push(address)
  }

  Plan { addresses, queues }
}

// The calls to make. Destinations, and the requests for each, are in order of first appearance.
pub fn Plan.batches(self) -> List<Batch<Request, Destination, Id>> {
  claim every batch in result {
    @queues.get(batch.destination) is some(queue) and batch.obeys(queue.limits)
  }

  // Each item is the request that was planned, with the size that was measured.
  claim every batch in result {
    every item in batch.items { @queues[batch.destination].holds(item) }
  }

  claim every address: Address<Destination, Id> {
    times_sent(result, address) == if @is_due(address) { 1 } else { 0 }
  }

  claim @ends_none_early(result)
  claim addresses_sent(result) == destinations_in(@addresses)
    .flat_map(destination => @due_among(destination, ids_in(@addresses, destination)))

  // Narrowing to every position puts the queues in order.
  ordered = @narrowed_to(@addresses)
  prove every address: Address<Destination, Id> { ordered.is_due(address) == @is_due(address) }
  proof ordered_plan_has_order_of_addresses(ordered, self)
  ordered.batches_as_queued()
}

fn Plan.batches_as_queued(self) -> List<Batch<Request, Destination, Id>> {
  claim every batch in result {
    @queues.get(batch.destination) is some(queue) and batch.obeys(queue.limits)
  }

  claim every batch in result {
    every item in batch.items { @queues[batch.destination].holds(item) }
  }

  claim every address: Address<Destination, Id> {
    times_sent(result, address) == if @is_due(address) { 1 } else { 0 }
  }

  claim @ends_none_early(result)
  claim addresses_sent(result)
    == @queues.keys().flat_map(destination => @due_among(destination, @ids_for(destination)))

  var batches = List<Batch<Request, Destination, Id>>()
  for destination, queue in @queues {
    invariant addresses_sent(batches) == @queues.keys()[..@queues.size - _rest.size()]
      .flat_map(done => @due_among(done, @ids_for(done)))
    invariant every batch in batches { not _rest.has(batch.destination) }
    invariant @ends_none_early(batches)
    invariant every address: Address<Destination, Id> {
      times_sent(batches, address)
        == if @is_due(address) and not _rest.has(address.destination) { 1 } else { 0 }
    }

    batches.append(queue.batches(destination))
  }

  batches
}

// The distinct requests that are in no batch, because each is over its destination's size limit.
pub fn Plan.too_large(self) -> List<Address<Destination, Id>> {
  claim every address: Address<Destination, Id> {
    result.count_of(address) == if @addresses.has(address) and not @is_due(address) { 1 } else { 0 }
  }

  Set.of(@addresses.filter(address => not @sends(address))).into_list()
}

// Whether there are no requests. If a report's `retry` is empty, there's nothing left to ask.
pub fn Plan.is_empty(self) -> Bool {
  claim result == (@addresses.size == 0)

  @addresses.is_empty()
}

// A plan for some of this one's positions, with the same requests, sizes and limits. Its queues are
// in the order of those positions.
fn Plan.narrowed_to(
  self,
  take addresses: List<Address<Destination, Id>>,
) -> Plan<Request, Destination, Id> {
  proved require every address in addresses { has_entry(@queues, address) }

  claim identical(result.addresses, old addresses) and result.is_part_of(self)
  claim are_in_order(result.queues, result.addresses)
  claim every _, queue in result.queues { not queue.entries.is_empty() }

  var queues = Map<Destination, Queue<Request, Id>>()
  for at, address in addresses {
    invariant are_in_order(queues, addresses[..at])
    invariant every done in addresses[..at] { has_entry(queues, done) }
    invariant every destination, queue in queues {
      @queues.get(destination) is some(other)
        and queue.limits == other.limits
        and not queue.entries.is_empty()
        and every id, entry in queue.entries {
          identical(other.entries.get(id), some(entry))
            and addresses.has(Address { destination, id })
        }
    }

    // The `proved require` shows that both are always found.
    if @queues.get(address.destination) is some(whole)
        and whole.entries.get(address.id) is some(entry) {
      edit queue =
        queues.get_or_insert(address.destination, Queue { limits: whole.limits, entries: Map() })
      _ = queue.entries.get_or_insert_by(address.id, () => entry)
    }
  }

  Plan { addresses, queues }
}

fn Plan.sends(self, address: Address<Destination, Id>) -> Bool {
  claim result == @is_due(address)

  queue = @queues.get(address.destination) else return false
  queue.entries.get(address.id) is some(entry) and queue.limits.admits(entry.size)
}

// The claims above are written in terms of these definitions, which are never compiled.

// Whether this is one of the plan's requests, and is within its destination's size limit.
pub spec fn Plan.is_due(self, address: Address<Destination, Id>) -> Bool {
  @queues.get(address.destination) is some(queue) and queue.is_due(address.id)
}

// The request that stands for this address, and its size.
pub spec fn Plan.entry_for(self, address: Address<Destination, Id>) -> (Request, Amount)? {
  entry = try (try @queues.get(address.destination)).entries.get(address.id)
  (entry.request, entry.size)
}

pub spec fn Plan.limits_for(self, destination: Destination) -> Limits? {
  (try @queues.get(destination)).limits
}

// Whether all of this plan's requests, sizes and limits are the same in the other.
pub spec fn Plan.is_part_of(self, whole: Plan<Request, Destination, Id>) -> Bool {
  every destination, queue in @queues {
    whole.queues.get(destination) is some(other)
      and queue.limits == other.limits
      and every id, entry in queue.entries { identical(other.entries.get(id), some(entry)) }
  }
}

// Whether a call is within its destination's limits, and holds only what was planned for it.
pub spec fn Plan.allows(self, call: Batch<Request, Destination, Id>) -> Bool {
  @queues.get(call.destination) is some(queue) and queue.allows(call)
}

// Whether each batch is the last for its destination, or has no room for the next request.
pub spec fn Plan.ends_none_early(self, batches: [Batch<Request, Destination, Id>]) -> Bool {
  every at in 1..batches.size {
    if batches[at - 1].destination == batches[at].destination {
      @queues.get(batches[at].destination) is some(queue)
        and batches[at - 1].is_too_full_for(batches[at], queue.limits)
    }
  }
}

// The addresses of those of a destination's ids that are due, in the same order.
pub spec fn Plan.due_among(
  self,
  destination: Destination,
  ids: [Id],
) -> [Address<Destination, Id>] {
  ids.filter(id => @is_due(Address { destination, id })).map(id => Address { destination, id })
}

spec fn Plan.ids_for(self, destination: Destination) -> [Id] {
  if @queues.get(destination) is some(queue) { queue.entries.keys() } else { [] }
}

spec fn has_entry<Request: Owned, Destination: Owned + Key, Id: Owned + Key>(
  queues: Map<Destination, Queue<Request, Id>>,
  address: Address<Destination, Id>,
) -> Bool {
  queues.get(address.destination) is some(queue) and queue.entries.has(address.id)
}

// Whether the destinations, and the ids for each, are in the order that they first appear.
spec fn are_in_order<Request: Owned, Destination: Owned + Copy + Key, Id: Owned + Copy + Key>(
  queues: Map<Destination, Queue<Request, Id>>,
  addresses: [Address<Destination, Id>],
) -> Bool {
  queues.keys() == destinations_in(addresses) and every destination, queue in queues {
    queue.entries.keys() == ids_in(addresses, destination)
  }
}

spec fn destinations_in<Destination: Owned + Key, Id: Owned + Key>(
  addresses: [Address<Destination, Id>],
) -> [Destination] {
  last = addresses.last() else return []
  before = destinations_in(addresses[..addresses.size - 1])
  if before.has(last.destination) { before } else { before + [last.destination] }
}

spec fn ids_in<Destination: Owned + Key, Id: Owned + Key>(
  addresses: [Address<Destination, Id>],
  destination: Destination,
) -> [Id] {
  claim result.is_empty() or destinations_in(addresses).has(destination)

  last = addresses.last() else return []
  before = ids_in(addresses[..addresses.size - 1], destination)
  if last.destination != destination or before.has(last.id) { before } else { before + [last.id] }
}

// Every request in these batches, in the order that they're sent.
pub spec fn addresses_sent<Request: Owned, Destination: Owned + Key, Id: Owned + Key>(
  batches: [Batch<Request, Destination, Id>],
) -> [Address<Destination, Id>] {
  batches.flat_map(batch => batch.items.map(item => Address {
    destination: batch.destination,
    id: item.id,
  }))
}

pub spec fn times_sent<Request: Owned, Destination: Owned + Key, Id: Owned + Key>(
  batches: [Batch<Request, Destination, Id>],
  address: Address<Destination, Id>,
) -> Int {
  batches.sum(batch => if batch.destination == address.destination {
    batch.items.count(item => item.id == address.id)
  } else {
    0
  })
}

pub spec fn carries<Request: Owned, Destination: Owned + Key, Id: Owned + Key>(
  call: Batch<Request, Destination, Id>,
  address: Address<Destination, Id>,
) -> Bool {
  call.destination == address.destination and call.items.any(item => item.id == address.id)
}
