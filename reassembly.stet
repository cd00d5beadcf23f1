// Puts replies back into the positions of a plan's requests.
part of batch_out

// What a destination said about one id. If a service can answer "not found", make that a value, so
// that it isn't mistaken for silence.
pub data Reply<Destination: Owned, Id: Owned, Value: Owned> {
  destination: Destination,
  id: Id,
  value: Value,
}

// What became of one request. A conflict holds no values, so that it's the same whichever of its
// replies came first. They're in the report's `conflicting`.
pub type Outcome<Value: Owned> = answered(Value) | conflict | unanswered | too_large

pub data Report<Destination: Owned, Id: Owned, Value: Owned> {
  // One for each of the plan's requests, in its position.
  outcomes: List<Outcome<Value>>,
  // The replies to anything that wasn't sent, in the order given.
  unexpected: List<Reply<Destination, Id, Value>>,
  // All the replies to the requests that ended in a conflict, in the order given.
  conflicting: List<Reply<Destination, Id, Value>>,
}

// Matches replies to requests. They may come in any order, and some may be missing or repeated.
pub fn Plan.reassemble<Request: Owned + Copy, Destination: Owned + Copy + Key, Id: Owned + Copy + Key, Value: Owned + Copy + Equal>(
  self,
  replies: [Reply<Destination, Id, Value>],
) -> Report<Destination, Id, Value> {
  heard = tally(replies)
  outcomes: List<Outcome<Value>> = @addresses.map(address => if @sends(address) {
    heard.get(address) else :unanswered
  } else {
    :too_large
  })

  Report {
    outcomes,
    unexpected: replies.filter(reply => not @sends(reply.address())),
    conflicting: replies.filter(
      reply => @sends(reply.address()) and heard[reply.address()] is :conflict
    ),
  }
}

pub fn Reply.address<Destination: Owned + Copy, Id: Owned + Copy, Value: Owned>(
  self,
) -> Address<Destination, Id> {
  Address { destination: @destination, id: @id }
}

// For each address that has replies, the value that they agree on, or else a conflict.
fn tally<Destination: Owned + Copy + Key, Id: Owned + Copy + Key, Value: Owned + Copy + Equal>(
  replies: [Reply<Destination, Id, Value>],
) -> Map<Address<Destination, Id>, Outcome<Value>> {
  var heard = Map<Address<Destination, Id>, Outcome<Value>>()
  for reply in replies {
    address = reply.address()
    match heard.get(address) {
      none => heard[address] = :answered(reply.value)
      some(:answered(value)) if value != reply.value => heard[address] = :conflict
      else => {}
    }
  }

  heard
}
