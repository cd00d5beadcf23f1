// Lets a plan or a run be written as JSON or bytes, if the caller's types can be, so that another
// process can take the replies.
part of batch_out

// A plan's fields before they've been checked against each other.
pub type SavedPlan<Request: Owned, Destination: Owned + Key, Id: Owned + Key> {
  addresses: List<Address<Destination, Id>>,
  queues: Map<Destination, Queue<Request, Id>>,
}

// Without a stand-in, a reader would test Plan's claims as they're written, in quadratic time.
pub Plan<Request, Destination, Id> is StandIn {
  fn stand_in(self) -> SavedPlan<Request, Destination, Id> {
    SavedPlan { addresses: @addresses, queues: @queues }
  }

  rejection = "must have an entry for each address, and no others"

  fn from_stand_in(
    take saved: SavedPlan<Request, Destination, Id>,
  ) -> Plan<Request, Destination, Id>? {
    claim (result is not none) == (old saved).is_sound()
    claim if result is some(plan) { identical(plan.stand_in(), old saved) }

    SavedPlan { addresses, queues } = take saved
    for address in addresses {
      if not (try queues.get(address.destination)).entries.has(address.id) { return none }
    }

    listed = Set.of(addresses)
    for destination, queue in queues {
      if not queue.entries.all((id, _) => listed.has(Address { destination, id })) { return none }
    }

    Plan { addresses, queues }
  }
}

pub SavedPlan<Request: Json, Destination: Json, Id: Json> is Json
pub SavedPlan<Request: Bytes<For>, Destination: Bytes<For>, Id: Bytes<For>> is Bytes

// A run's progress isn't checked against its plan. Whatever it says, the calls are packed from the
// plan's own requests, within the plan's limits.
pub Run<Request: Json, Destination: Json, Id: Json, Value: Json> is Json
pub Run<Request: Bytes<For>, Destination: Bytes<For>, Id: Bytes<For>, Value: Bytes<For>> is Bytes

// Whether the queues hold every request, and nothing else.
spec fn SavedPlan.is_sound(self) -> Bool {
  (every address in @addresses { has_entry(@queues, address) })
    and every destination, queue in @queues {
      every id, _ in queue.entries { @addresses.has(Address { destination, id }) }
    }
}
