// Puts replies back into the positions of a plan's requests.
part of batch_out

// What a destination said about one id. If a service can answer "not found", make that a value, so
// that it isn't mistaken for silence.
pub data Reply<Destination: Owned, Id: Owned, Value: Owned> {
  destination: Destination,
  id: Id,
  value: Value,
}

// What became of one request. A conflict holds no values, so that it's the same whichever of its
// replies came first. They're in the report's `conflicting`.
pub type Outcome<Value: Owned> = answered(Value) | conflict | unanswered | too_large

pub data Report<Request: Owned + Copy, Destination: Owned + Copy + Key, Id: Owned + Copy + Key, Value: Owned> {
  // One for each of the plan's requests, in its position.
  outcomes: List<Outcome<Value>>,
  // The replies to anything that wasn't sent, in the order given.
  unexpected: List<Reply<Destination, Id, Value>>,
  // All the replies to the requests that ended in a conflict, in the order given.
  conflicting: List<Reply<Destination, Id, Value>>,
  // A plan for just the positions that are unanswered. To get outcomes for the whole list, add its
  // replies to the earlier ones, and give them all to the first plan.
  retry: Plan<Request, Destination, Id>,
}

// Matches replies to requests. They may come in any order, and some may be missing or repeated.
pub fn Plan.reassemble<Request, Destination, Id, Value: Owned + Copy + Equal>(
  self,
  replies: [Reply<Destination, Id, Value>],
) -> Report<Request, Destination, Id, Value> {
  claim result.outcomes.size == @addresses.size
  claim every at, address in @addresses {
    if @is_due(address) {
      follows_from(result.outcomes[at], replies, address)
    } else {
      result.outcomes[at] is :too_large
    }
  }

  claim identical(result.unexpected, replies.filter(reply => not @is_due(reply.address())))
  claim identical(
    result.conflicting,
    replies.filter(reply => @is_due(reply.address()) and disagree(replies, reply.address())),
  )

  claim result.retry.is_part_of(self)
  claim result.retry.addresses == @addresses.filter(
    address => @is_due(address) and not replies.any(reply => reply.is_for(address))
  )

  heard = tally(replies)
  outcomes: List<Outcome<Value>> = @addresses.map(address => if @sends(address) {
    heard.get(address) else :unanswered
  } else {
    :too_large
  })

  unanswered = @addresses.filter(
    address => @sends(address) and (heard.get(address) else :unanswered) is :unanswered
  )

  // An importer may prove this function again for its own types, and these steps keep that quick.
  proof {
    prove every address in @addresses {
      ((heard.get(address) else :unanswered) is :unanswered)
        == not replies.any(reply => reply.is_for(address))
    }

    filter_same(
      @addresses,
      address => @sends(address) and (heard.get(address) else :unanswered) is :unanswered,
      address => @is_due(address) and not replies.any(reply => reply.is_for(address)),
    )

    filter_same(
      replies,
      reply => @sends(reply.address()) and heard.get(reply.address()) is some(:conflict),
      reply => @is_due(reply.address()) and disagree(replies, reply.address()),
    )
  }

  Report {
    outcomes,
    unexpected: replies.filter(reply => not @sends(reply.address())),
    conflicting: replies.filter(
      reply => @sends(reply.address()) and heard.get(reply.address()) is some(:conflict)
    ),
    retry: @narrowed_to(unanswered),
  }
}

pub fn Reply.address<Destination: Copy, Id: Copy, Value>(self) -> Address<Destination, Id> {
  claim identical(result.destination, @destination) and identical(result.id, @id)

  Address { destination: @destination, id: @id }
}

fn addresses_of<Destination: Owned + Copy + Key, Id: Owned + Copy + Key, Value: Owned>(
  replies: [Reply<Destination, Id, Value>],
) -> Set<Address<Destination, Id>> {
  claim every address: Address<Destination, Id> {
    result.has(address) == replies.any(reply => reply.is_for(address))
  }

  Set.of(replies.map(reply => reply.address()))
}

// For each address that has replies, the value that they agree on, or else a conflict.
fn tally<Destination: Owned + Copy + Key, Id: Owned + Copy + Key, Value: Owned + Copy + Equal>(
  replies: [Reply<Destination, Id, Value>],
) -> Map<Address<Destination, Id>, Outcome<Value>> {
  claim every address: Address<Destination, Id> {
    follows_from(result.get(address) else :unanswered, replies, address)
  }

  claim every address: Address<Destination, Id> {
    (result.get(address) is some(:conflict)) == disagree(replies, address)
  }

  var heard = Map<Address<Destination, Id>, Outcome<Value>>()
  for at, reply in replies {
    invariant every other: Address<Destination, Id> {
      follows_from(heard.get(other) else :unanswered, replies[..at], other)
    }

    edit outcome = heard.get_or_insert(reply.address(), :unanswered)
    match outcome {
      :unanswered => outcome = :answered(reply.value)
      :answered(value) => if value != reply.value { outcome = :conflict }
      :conflict | :too_large => {}
    }
  }

  heard
}

// The claims above are written in terms of these definitions, which are never compiled.

// Whether this is the right outcome for a request that was sent.
pub spec fn follows_from<Destination: Owned + Key, Id: Owned + Key, Value: Owned + Equal>(
  outcome: Outcome<Value>,
  replies: [Reply<Destination, Id, Value>],
  address: Address<Destination, Id>,
) -> Bool {
  match outcome {
    :answered(value) => not disagree(replies, address)
      and any reply in replies { reply.is_for(address) and identical(reply.value, value) }
    :conflict => disagree(replies, address)
    :unanswered => every reply in replies { not reply.is_for(address) }
    :too_large => false
  }
}

// It takes two separate replies, even if a value doesn't equal itself.
pub spec fn disagree<Destination: Owned + Key, Id: Owned + Key, Value: Owned + Equal>(
  replies: [Reply<Destination, Id, Value>],
  address: Address<Destination, Id>,
) -> Bool {
  any later in 0..replies.size {
    any earlier in 0..later {
      replies[earlier].is_for(address)
        and replies[later].is_for(address)
        and replies[earlier].value != replies[later].value
    }
  }
}

// Whether each position has the same outcome. That's `==`, except that a NaN is like itself.
pub spec fn are_alike<Value: Owned + Equal>(a: [Outcome<Value>], b: [Outcome<Value>]) -> Bool {
  a.size == b.size and every at in 0..a.size { a[at] == b[at] or identical(a[at], b[at]) }
}

pub spec fn Reply.is_for<Destination: Key, Id: Key, Value>(
  self,
  address: Address<Destination, Id>,
) -> Bool {
  @destination == address.destination and @id == address.id
}
