// Makes replies for a service that answers a call with a bare list, in the order that it was asked.
part of batch_out

// One place in such a list. It isn't an optional, so that a caller's own `none`, which may mean
// "not found", can't be taken for a blank.
pub type Place<Value: Owned> = value(Value) | blank

// Why a list was refused: it didn't have one place for each of its call's requests.
pub data WrongLength { requests: Size, places: Size }

pub WrongLength is Shown {
  fn text(self) -> LogLine {
    "the list's length is {@places}, but its call's is {@requests}"
  }
}

// A reply for each place that isn't blank, to the call's request in the same place.
pub fn replies_to<Request: Owned, Destination: Owned + Copy, Id: Owned + Copy, Value: Owned + Copy>(
  call: Batch<Request, Destination, Id>,
  places: [Place<Value>],
) -> List<Reply<Destination, Id, Value>> fails WrongLength {
  claim succeeds == (places.size == call.items.size)
  claim if succeeds { result.size == values_in(places) }

  // Each value's reply comes just after those of the values before it.
  claim if succeeds {
    every at, place in places {
      if place is :value(value) {
        identical(result[values_in(places[..at])], Reply {
          destination: call.destination,
          id: call.items[at].id,
          value,
        })
      }
    }
  }

  // Each reply comes from a value, and is for the request in that value's place.
  claim if succeeds {
    every reply in result {
      identical(reply.destination, call.destination) and any at in 0..places.size {
        identical(reply.id, call.items[at].id) and identical(places[at], :value(reply.value))
      }
    }
  }

  // Nothing shows where a place was dropped or added, so any value might be a neighbor's.
  if places.size != call.items.size {
    fail WrongLength { requests: call.items.size, places: places.size }
  }

  var replies = List<Reply<Destination, Id, Value>>()
  for at, item in call.items {
    if places[at] is :value(value) {
      replies.push(Reply { destination: call.destination, id: item.id, value })
    }
  }

  replies
}

// The claims above are written in terms of this definition, which is never compiled.

spec fn values_in<Value: Owned>(places: [Place<Value>]) -> Int {
  places.count(place => place is :value(_))
}
