// Turns a list of requests into deduplicated batches for several destinations, and then puts the
// replies back into the positions of the original list.

pub module

import ./packing

pub type Count = packing.Count
pub type Amount = packing.Amount
pub type Limits = packing.Limits
pub type Item<Request: Owned, Id: Owned> = packing.Item<Request, Id>

pub type Batch<Request: Owned, Destination: Owned, Id: Owned> =
  packing.Batch<Request, Destination, Id>

// Requests with the same address are one request. The destination is part of it, since two services
// may use the same id for different things.
pub data Address<Destination: Owned, Id: Owned> { destination: Destination, id: Id }

type Entry<Request: Owned> { request: Request, size: Amount }

// The distinct requests for one destination, in the order that they first appeared.
type Queue<Request: Owned, Id: Owned + Key> { limits: Limits, entries: Map<Id, Entry<Request>> }

// What to send, and where each reply belongs. It holds only data, and no call changes it.
pub type Plan<Request: Owned + Copy, Destination: Owned + Copy + Key, Id: Owned + Copy + Key> {
  // One for each original request, in its position.
  pub readonly addresses: List<Address<Destination, Id>>,
  queues: Map<Destination, Queue<Request, Id>>,
}

// Plans the calls for a list of requests. Of those with the same identity and destination, the
// first is sent, and stands for the rest.
//
// `size` is called once for each distinct request, and `limits` once for each destination.
pub fn Plan.new<Request: Owned + Copy, Destination: Owned + Copy + Key, Id: Owned + Copy + Key, E>(
  requests: [Request],
  identity: fn(Request) -> Id fails E,
  destination: fn(Request) -> Destination fails E,
  size: fn(Request) -> Amount fails E,
  limits: fn(Destination) -> Limits fails E,
) -> Plan<Request, Destination, Id> fails E {
  var addresses = List<Address<Destination, Id>>(), queues = Map<Destination, Queue<Request, Id>>()
  for request in requests {
    address = Address { destination: destination(request), id: identity(request) }
    edit queue = queues.get_or_insert_by(address.destination, () => Queue {
      limits: limits(address.destination),
      entries: Map(),
    })

    _ = queue.entries.get_or_insert_by(address.id, () => Entry { request, size: size(request) })
    addresses.push(address)
  }

  Plan { addresses, queues }
}

// The calls to make. Destinations, and the requests for each, are in order of first appearance.
pub fn Plan.batches(self) -> List<Batch<Request, Destination, Id>> {
  var batches = List<Batch<Request, Destination, Id>>()
  for destination, queue in @queues {
    batches.append(packing.pack(destination, queue.items(), queue.limits))
  }

  batches
}

// The distinct requests that are in no batch, because each is over its destination's size limit.
pub fn Plan.too_large(self) -> List<Address<Destination, Id>> {
  var found = List<Address<Destination, Id>>()
  for destination, queue in @queues {
    for id, entry in queue.entries {
      if not queue.limits.admits(entry.size) { found.push(Address { destination, id }) }
    }
  }

  found
}

fn Queue.items<Request: Owned + Copy, Id: Owned + Copy + Key>(self) -> List<Item<Request, Id>> {
  @entries.map((id, entry) => Item { id, request: entry.request, size: entry.size })
}
