// Cuts the requests for one destination into batches that it accepts.

import json { Json }

// A batch has to have room for one request, or nothing could be sent.
pub type Count = Int where it >= 1

// How much something weighs, in whatever unit its destination limits, such as bytes or tokens.
pub type Amount = Int where it >= 0

// What a destination accepts in one batch. A limit that's left out is as large as an Int can be.
pub data Limits { max_count: Count = Int.max_value(), max_size: Amount = Int.max_value() }

// A limit that's left out isn't written, since a store that keeps numbers as floats would round it
// to more than an Int can hold.
pub Limits is Json { omits_defaults = true }

// A distinct request, with what the caller's functions said about it.
pub data Item<Request: Owned, Id: Owned> { id: Id, request: Request, size: Amount }

// The requests for one call.
pub data Batch<Request: Owned, Destination: Owned, Id: Owned> {
  destination: Destination,
  items: List<Item<Request, Id>>,
}

pub fn Batch.requests<Request: Copy, Destination, Id>(self) -> List<Request> {
  claim result.size == @items.size
    and every at, item in @items { identical(result[at], item.request) }

  @items.map(item => item.request)
}

// Whether a request of this size can be sent at all, if only in a batch by itself.
pub fn Limits.admits(self, size: Amount) -> Bool { size <= @max_size }

// Keeps the items in order, and starts a new batch only when the next one doesn't fit. Items that
// are too large for any batch are left out.
pub fn pack<Request: Owned + Copy, Destination: Owned + Copy, Id: Owned + Copy>(
  destination: Destination,
  items: [Item<Request, Id>],
  limits: Limits,
) -> List<Batch<Request, Destination, Id>> {
  claim identical(
    result.flat_map(batch => batch.items),
    items.filter(item => item.size <= limits.max_size),
  )

  claim every batch in result {
    identical(batch.destination, destination) and batch.obeys(limits)
  }

  claim every batch in result {
    every item in batch.items {
      any given in items { identical(given, item) }
    }
  }

  claim every at in 1..result.size { result[at - 1].is_too_full_for(result[at], limits) }

  var batches = List<Batch<Request, Destination, Id>>()
  var open = List<Item<Request, Id>>(), room = limits.max_size
  for item in items {
    if not limits.admits(item.size) { continue }
    if open.size == limits.max_count or item.size > room {
      batches.push(Batch { destination, items: replace(edit open, []) })
      room = limits.max_size
    }

    open.push(item)
    room -= item.size
  }

  if not open.is_empty() { batches.push(Batch { destination, items: open }) }
  batches
}

pub spec fn Batch.obeys(self, limits: Limits) -> Bool {
  1 <= @items.size <= limits.max_count and @items.sum(item => item.size) <= limits.max_size
}

// Whether this batch would break a limit if it took the first request of the next one.
pub spec fn Batch.is_too_full_for(
  self,
  next: Batch<Request, Destination, Id>,
  limits: Limits,
) -> Bool {
  next.items.first() is some(first)
    and (@items.size + 1 > limits.max_count
      or @items.sum(item => item.size) + first.size > limits.max_size)
}
