// A plan's requests for one destination, and the calls that they're packed into.
part of batch_out

data Entry<Request: Owned> { request: Request, size: Amount }

// The distinct requests for one destination.
data Queue<Request: Owned, Id: Owned + Key> { limits: Limits, entries: Map<Id, Entry<Request>> }

fn Queue.batches<Request: Copy, Id: Copy, Destination: Owned + Copy + Key>(
  self,
  destination: Destination,
) -> List<Batch<Request, Destination, Id>> {
  claim every address: Address<Destination, Id> {
    times_sent(result, address)
      == if address.destination == destination and @is_due(address.id) { 1 } else { 0 }
  }

  claim every batch in result { batch.destination == destination and batch.obeys(@limits) }
  claim every batch in result {
    every item in batch.items { @holds(item) }
  }

  claim every at in 1..result.size { result[at - 1].is_too_full_for(result[at], @limits) }
  claim addresses_sent(result)
    == @entries.keys().filter(id => @is_due(id)).map(id => Address { destination, id })

  items = @entries.map((id, entry) => Item { id, request: entry.request, size: entry.size })
  batches = packing.pack(destination, items, @limits)

  // `pack` speaks of items, so these say what the items are in terms of the queue.
  prove every item in items { @holds(item) }

  // Each id that's due has one item that fits.
  prove every id: Id {
    items.count(item => item.id == id and item.size <= @limits.max_size)
      == if @is_due(id) { 1 } else { 0 }
  }

  proof {
    times_sent_to_one(batches, destination)
    addresses_sent_to_one(batches, destination)
    due_items_have_due_ids(self, destination, items, @entries.keys())
  }

  batches
}

// Orders calls by where their first requests stand in this queue.
fn Queue.in_order<Request, Id, Destination: Owned + Key>(
  self,
  take calls: List<Batch<Request, Destination, Id>>,
) -> List<Batch<Request, Destination, Id>> {
  proved require every call in calls { @position_of(call) is not none }

  claim is_permutation(result, old calls)

  // The `proved require` shows that every call has a position.
  calls.sort_by_int(call => @position_of(call) else @entries.size)
  calls
}

fn Queue.position_of<Request, Id, Destination: Owned>(
  self,
  call: Batch<Request, Destination, Id>,
) -> Int? {
  @entries.position((try call.items.first()).id)
}

// The claims above are written in terms of these definitions, which are never compiled.

spec fn Queue.is_due(self, id: Id) -> Bool {
  @entries.get(id) is some(entry) and entry.size <= @limits.max_size
}

spec fn Queue.holds(self, item: Item<Request, Id>) -> Bool {
  @entries.get(item.id) is some(entry)
    and identical(item.request, entry.request)
    and item.size == entry.size
}

spec fn Queue.allows<Request, Id, Destination: Owned>(
  self,
  call: Batch<Request, Destination, Id>,
) -> Bool {
  call.obeys(@limits) and every item in call.items { @holds(item) }
}
