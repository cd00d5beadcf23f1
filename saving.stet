// Lets a plan or a run be written as JSON or bytes, if the caller's types can be, so that another
// process can take the replies.
part of batch_out

// A plan's fields before they've been checked against each other.
pub type SavedPlan<Request: Owned, Destination: Owned + Key, Id: Owned + Key> {
  addresses: QuotedList<Address<Destination, Id>>,
  queues: QuotedMap<Map<Destination, Queue<Request, Id>>>,
  quoted_types: QuotedTypes<(Address<Destination, Id>, Queue<Request, Id>)> = none,
} where quoted_types is none

// Without a stand-in, a reader would test Plan's claims as they're written, in quadratic time.
pub Plan<Request, Destination, Id> is StandIn {
  fn stand_in(self) -> SavedPlan<Request, Destination, Id> {
    SavedPlan { addresses: @addresses, queues: QuotedMap(@queues) }
  }

  rejection = "must have an entry for each address, and no others"

  fn from_stand_in(
    take saved: SavedPlan<Request, Destination, Id>,
  ) -> Plan<Request, Destination, Id>? {
    claim (result is not none) == (old saved).is_sound()
    claim if result is some(plan) { identical(plan.stand_in(), old saved) }

    addresses = take saved.addresses
    queues = (take saved.queues).value
    for address in addresses {
      if not (try queues.get(address.destination)).entries.has(address.id) { return none }
    }

    listed = Set.of(addresses)
    for destination, queue in queues {
      if not queue.entries.all((id, _) => listed.has(Address { destination, id })) { return none }
    }

    Plan { addresses, queues }
  }
}

pub SavedPlan<Request: Json, Destination: Json, Id: Json> is Json
pub SavedPlan<Request: Bytes<For>, Destination: Bytes<For>, Id: Bytes<For>> is Bytes

// A run's progress isn't checked against its plan. Whatever it says, the calls are packed from the
// plan's own requests, within the plan's limits.
pub Run<Request: Json, Destination: Json, Id: Json, Value: Json> is Json
pub Run<Request: Bytes<For>, Destination: Bytes<For>, Id: Bytes<For>, Value: Bytes<For>> is Bytes

data Waiting<Id: Owned> { attempts_used: Amount, reason: Text?, half: Half<Id>? }
data Half<Id: Owned> { first: Id, size: Count }

// The number is negative, so that no half which is split off later has the same one.
fn numbered<Id: Owned + Copy + Key>(
  half: Half<Id>,
  edit seen: Map<Half<Id>, NumberedHalf>,
) -> NumberedHalf {
  seen.get_or_insert(half, NumberedHalf { number: -1 - seen.size, size: half.size })
}

// Whether the queues hold every request, and nothing else.
spec fn SavedPlan.is_sound(self) -> Bool {
  (every address in @addresses { has_entry(@queues.value, address) })
    and every destination, queue in @queues.value {
      every id, _ in queue.entries { @addresses.has(Address { destination, id }) }
    }
}

// Whether each part's JSON gives that part back, when it's read as the text of the part's string.
pub spec fn SavedPlan.parts_read_back<Request: Json + Equal, Destination: Json, Id: Json>(
  self,
) -> Bool {
  addresses = json.encode(quoting.WholeList<Address<Destination, Id>>(@addresses))
  queues = json.encode(quoting.Whole(@queues.value))
  quoting.list_in<Address<Destination, Id>>(addresses) == @addresses
    and quoting.map_in<Map<Destination, Queue<Request, Id>>>(queues) == @queues.value
}
