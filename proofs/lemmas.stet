part of batch_out

// Among batches that share a destination, it's enough to count their items by id.
proof fn times_sent_to_one<Request: Owned, Destination: Owned + Key, Id: Owned + Key>(
  batches: [Batch<Request, Destination, Id>],
  destination: Destination,
) {
  require every batch in batches { batch.destination == destination }

  claim every address: Address<Destination, Id> {
    times_sent(batches, address)
      == if address.destination == destination {
        batches.flat_map(batch => batch.items).count(item => item.id == address.id)
      } else {
        0
      }
  }

  if not batches.is_empty() { times_sent_to_one(batches[..batches.size - 1], destination) }
}

// Likewise, it's enough to list their items' ids.
proof fn addresses_sent_to_one<Request: Owned, Destination: Owned + Key, Id: Owned + Key>(
  batches: [Batch<Request, Destination, Id>],
  destination: Destination,
) {
  require every batch in batches { batch.destination == destination }

  claim addresses_sent(batches)
    == batches.flat_map(batch => batch.items).map(item => Address { destination, id: item.id })

  if not batches.is_empty() {
    addresses_sent_to_one(batches[..batches.size - 1], destination)
  }
}

// Picking a queue's items by their sizes is the same as picking their ids by `is_due`.
proof fn due_items_have_due_ids<Request: Owned, Destination: Owned + Key, Id: Owned + Key>(
  queue: Queue<Request, Id>,
  destination: Destination,
  items: [Item<Request, Id>],
  ids: [Id],
) {
  require items.size == ids.size
  require every at, item in items { item.id == ids[at] and queue.holds(item) }

  claim items
      .filter(item => item.size <= queue.limits.max_size)
      .map(item => Address { destination, id: item.id })
    == ids.filter(id => queue.is_due(id)).map(id => Address { destination, id })

  if not ids.is_empty() {
    due_items_have_due_ids(queue, destination, items[..ids.size - 1], ids[..ids.size - 1])
  }
}

// Once a plan's queues are in order, going through them is going by first appearance.
proof fn ordered_plan_has_order_of_addresses<Request: Owned + Copy, Destination: Owned + Copy + Key, Id: Owned + Copy + Key>(
  ordered: Plan<Request, Destination, Id>,
  plan: Plan<Request, Destination, Id>,
) {
  require ordered.is_part_of(plan), identical(ordered.addresses, plan.addresses)
  require are_in_order(ordered.queues, ordered.addresses)

  claim ordered.queues.keys()
      .flat_map(destination => ordered.due_among(destination, ordered.ids_for(destination)))
    == destinations_in(plan.addresses)
      .flat_map(destination => plan.due_among(destination, ids_in(plan.addresses, destination)))

  prove every destination in ordered.queues.keys() {
    ordered.due_among(destination, ordered.ids_for(destination))
      == plan.due_among(destination, ids_in(plan.addresses, destination))
  } by {
    filter_same(
      ordered.ids_for(destination),
      id => ordered.is_due(Address { destination, id }),
      id => plan.is_due(Address { destination, id }),
    )
  }
}

// This needs an `==` that's symmetric, and the claims of `reassemble` need one that's transitive.
internal proof fn order_is_ignored<Request: Owned + Copy, Destination: Owned + Copy + Key, Id: Owned + Copy + Key, Value: Owned + Copy + Equal>(
  plan: Plan<Request, Destination, Id>,
  replies: [Reply<Destination, Id, Value>],
  shuffled: [Reply<Destination, Id, Value>],
) {
  require is_permutation(replies, shuffled)

  claim are_alike(plan.reassemble(replies).outcomes, plan.reassemble(shuffled).outcomes)

  spec a = plan.reassemble(replies).outcomes
  spec b = plan.reassemble(shuffled).outcomes
  prove every at, address in plan.addresses { a[at] == b[at] or identical(a[at], b[at]) } by {
    if plan.is_due(address) { outcomes_are_alike(a[at], replies, b[at], shuffled, address) }
  }
}

proof fn outcomes_are_alike<Destination: Owned + Key, Id: Owned + Key, Value: Owned + Equal>(
  a: Outcome<Value>,
  replies: [Reply<Destination, Id, Value>],
  b: Outcome<Value>,
  shuffled: [Reply<Destination, Id, Value>],
  address: Address<Destination, Id>,
) {
  require is_permutation(replies, shuffled)
  require follows_from(a, replies, address), follows_from(b, shuffled, address)

  claim a == b or identical(a, b)

  permutation_has_same_items(replies, shuffled)
  permutation_all_pairs(
    replies,
    shuffled,
    (x, y) => not (x.is_for(address) and y.is_for(address) and x.value != y.value),
  )
  prove disagree(replies, address) == disagree(shuffled, address)
}

// The lemmas below ask that Request is a Key, so that it holds no Map or float of its own.

// Equal plans give equal plans for the same positions.
internal proof fn parts_are_equal<Request: Owned + Copy + Key, Destination: Owned + Copy + Key, Id: Owned + Copy + Key>(
  a_part: Plan<Request, Destination, Id>,
  a: Plan<Request, Destination, Id>,
  b_part: Plan<Request, Destination, Id>,
  b: Plan<Request, Destination, Id>,
) {
  require a == b, a_part.is_part_of(a), b_part.is_part_of(b), a_part.addresses == b_part.addresses

  claim a_part == b_part

  prove every destination, queue in a_part.queues {
    queue.entries.is_empty() or b_part.queues.get(destination) == queue
  } by {
    if not queue.entries.is_empty() {
      prove a_part.addresses.has(Address { destination, id: queue.entries.key_at(0) })
      prove b_part.queues.has(destination)
      prove not a.queues[destination].entries.is_empty()
      prove a.queues[destination] == b.queues[destination]
      prove every id, entry in queue.entries {
        b_part.queues[destination].entries.get(id) == entry
      } by {
        prove a_part.addresses.has(Address { destination, id })
      }

      prove every id, _ in b_part.queues[destination].entries { queue.entries.has(id) }
    }
  }
}

// Equal Maps can differ only in their order.
proof fn ordered_plans_are_identical<Request: Owned + Copy + Key, Destination: Owned + Copy + Key, Id: Owned + Copy + Key>(
  a: Plan<Request, Destination, Id>,
  b: Plan<Request, Destination, Id>,
) {
  require a == b, are_in_order(a.queues, a.addresses), are_in_order(b.queues, b.addresses)
  require every _, queue in a.queues { not queue.entries.is_empty() }

  claim identical(a, b)

  maps_go_by_entries()
  prove a.queues.keys() == b.queues.keys()
  prove every at in 0..a.queues.size {
    identical(a.queues.value_at(at), b.queues.value_at(at))
  } by {
    prove a.queues.key_at(at) == b.queues.key_at(at)
    spec left = a.queues.value_at(at)
    spec right = b.queues.value_at(at)
    prove left == right
    prove left.entries.keys() == right.entries.keys()
    prove every i in 0..left.entries.size {
      left.entries.key_at(i) == right.entries.key_at(i)
        and identical(left.entries.value_at(i), right.entries.value_at(i))
    }

    prove identical(left.entries.entry_list(), right.entries.entry_list())
  }

  prove identical(a.queues.entry_list(), b.queues.entry_list())
}

internal proof fn equal_plans_have_equal_batches<Request: Owned + Copy + Key, Destination: Owned + Copy + Key, Id: Owned + Copy + Key>(
  a: Plan<Request, Destination, Id>,
  b: Plan<Request, Destination, Id>,
) {
  require a == b

  claim a.batches() == b.batches()

  // Putting equal plans in order leaves them equal, and so makes them identical.
  parts_are_equal(a.narrowed_to(a.addresses), a, b.narrowed_to(b.addresses), b)
  ordered_plans_are_identical(a.narrowed_to(a.addresses), b.narrowed_to(b.addresses))
}
