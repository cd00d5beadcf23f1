// Lets a plan or a run be written as JSON or bytes, if the caller's types can be, so that another
// process can take the replies.
//
// In JSON, a plan's parts are `addresses` and `queues`, and a run adds `replies` and `progress`.
// They've had three forms. All three are read, and only the first is written:
//
// - Quoted, as in `"queues":"{\"shop\":...}"`. Each part is a string that holds its JSON.
//   quoting.stet writes and reads this.
// - In turn, as in `"queues":"[\"shop\",...]"`. The parts are strings too, but a Map is one list,
//   of its keys and values in turn. old_forms/parts.stet reads this.
// - Plain, as in `"queues":{"shop":...}`. The parts are ordinary JSON, which a store can change.
//   old_forms/parts.stet reads this too.
//
// Bytes are never quoted. In bytes or in plain JSON, an old run may also know each half by its
// first id, which old_forms/halves.stet reads. An old plan may have the largest Int for a limit
// that was left out, which needs no code of its own.
//
// A user's saved/ folder holds a copy of each type that's saved, and of all the code that writes or
// reads it. Any edit to those, even to a local's name or a `pub`, costs that user a `stet accept`.
// That's why some names here, in standing.stet, in quoting.stet and in old_forms/ are poorer than
// they could be. It's free to edit a comment, or to move code to another part of the same module.
// test/no_new_accept.sh tells which an edit was.
part of batch_out

// A plan's fields before they've been checked against each other.
pub type SavedPlan<Request: Owned, Destination: Owned + Key, Id: Owned + Key> {
  addresses: QuotedList<Address<Destination, Id>>,
  queues: QuotedMap<Map<Destination, Queue<Request, Id>>>,
  quoted_types: QuotedTypes<(Address<Destination, Id>, Queue<Request, Id>)> = none,
} where quoted_types is none

// Without a stand-in, a reader would test Plan's claims as they're written, in quadratic time.
pub Plan<Request, Destination, Id> is StandIn {
  fn stand_in(self) -> SavedPlan<Request, Destination, Id> {
    SavedPlan { addresses: @addresses, queues: QuotedMap(@queues) }
  }

  rejection = "must have an entry for each address, and no others"

  fn from_stand_in(
    take saved: SavedPlan<Request, Destination, Id>,
  ) -> Plan<Request, Destination, Id>? {
    claim (result is not none) == (old saved).is_sound()
    claim if result is some(plan) { identical(plan.stand_in(), old saved) }

    addresses = take saved.addresses
    queues = (take saved.queues).value
    for address in addresses {
      if not (try queues.get(address.destination)).entries.has(address.id) { return none }
    }

    listed = Set.of(addresses)
    for destination, queue in queues {
      if not queue.entries.all((id, _) => listed.has(Address { destination, id })) { return none }
    }

    Plan { addresses, queues }
  }
}

pub SavedPlan<Request: Json, Destination: Json, Id: Json> is Json
pub SavedPlan<Request: Bytes<For>, Destination: Bytes<For>, Id: Bytes<For>> is Bytes

// A run's progress isn't checked against its plan. Whatever it says, the calls are packed from the
// plan's own requests, within the plan's limits.
pub Run<Request: Json, Destination: Json, Id: Json, Value: Json> is Json
pub Run<Request: Bytes<For>, Destination: Bytes<For>, Id: Bytes<For>, Value: Bytes<For>> is Bytes

// The claims above and in proved.stet use these definitions, which are never compiled.

// Whether the queues hold every request, and nothing else.
spec fn SavedPlan.is_sound(self) -> Bool {
  (every address in @addresses { has_entry(@queues.value, address) })
    and every destination, queue in @queues.value {
      every id, _ in queue.entries { @addresses.has(Address { destination, id }) }
    }
}

// Whether each part's JSON gives that part back, when it's read as the text of the part's string.
pub spec fn SavedPlan.parts_read_back<Request: Json + Equal, Destination: Json, Id: Json>(
  self,
) -> Bool {
  addresses = json.encode(quoting.WholeList<Address<Destination, Id>>(@addresses))
  queues = json.encode(quoting.Whole(@queues.value))
  quoting.list_in<Address<Destination, Id>>(addresses) == @addresses
    and quoting.map_in<Map<Destination, Queue<Request, Id>>>(queues) == @queues.value
}
