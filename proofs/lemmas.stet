part of batch_out

// Among batches that share a destination, it's enough to count their items by id.
proof fn times_sent_to_one<Request: Owned, Destination: Owned + Key, Id: Owned + Key>(
  batches: [Batch<Request, Destination, Id>],
  destination: Destination,
) {
  require every batch in batches { batch.destination == destination }

  claim every address: Address<Destination, Id> {
    times_sent(batches, address)
      == if address.destination == destination {
        batches.flat_map(batch => batch.items).count(item => item.id == address.id)
      } else {
        0
      }
  }

  if not batches.is_empty() { times_sent_to_one(batches[..batches.size - 1], destination) }
}
