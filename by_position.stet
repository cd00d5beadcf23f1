// Makes replies for a service that answers a call with a bare list, in the order that it was asked.
part of batch_out

// One place in such a list. It isn't an optional, so that a caller's own `none`, which may mean
// "not found", can't be taken for a blank.
pub type Place<Value: Owned> = value(Value) | blank

// Why a list was refused: it didn't have one place for each of its call's requests.
pub data WrongLength { requests: Size, places: Size }

pub WrongLength is Shown {
  fn text(self) -> LogLine {
    "the list's length is {@places}, but its call's is {@requests}"
  }
}

// A reply for each place that isn't blank, to the call's request in the same place.
pub fn replies_to<Request: Owned, Destination: Owned + Copy, Id: Owned + Copy, Value: Owned + Copy>(
  call: Batch<Request, Destination, Id>,
  places: [Place<Value>],
) -> List<Reply<Destination, Id, Value>> fails WrongLength {
  // Nothing shows where a place was dropped or added, so any value might be a neighbor's.
  if places.size != call.items.size {
    fail WrongLength { requests: call.items.size, places: places.size }
  }

  var replies = List<Reply<Destination, Id, Value>>()
  for at, item in call.items {
    if places[at] is :value(value) {
      replies.push(Reply { destination: call.destination, id: item.id, value })
    }
  }

  replies
}
