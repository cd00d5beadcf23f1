// `stet accept` wrote this. Don't edit it (stet doc SCHEMAS).
stet 55
program src/main.stet

type ./src/main.Job in bytes by std/format.Coded<std/bytes.Format<std/bytes.Anywhere>>
  sum -	e3f1595fb478911d60f21de443b9adec read
  step 1 8ab0a863	-	86cd25bf2505ea0f	new

copy from_deps/local_batch_out/batch_out.stet	import
  import bytes { Bytes }
  import json { Json }
  import ./packing

copy from_deps/local_batch_out/batch_out.stet	Amount
  pub type Amount = packing.Amount

copy from_deps/local_batch_out/batch_out.stet	Limits
  pub type Limits = packing.Limits

copy from_deps/local_batch_out/batch_out.stet	Address
  pub data Address<Destination: Owned, Id: Owned> { destination: Destination, id: Id }

copy from_deps/local_batch_out/batch_out.stet	Entry
  data Entry<Request: Owned> { request: Request, size: Amount }

copy from_deps/local_batch_out/batch_out.stet	Queue
  data Queue<Request: Owned, Id: Owned + Key> { limits: Limits, entries: Map<Id, Entry<Request>> }

copy from_deps/local_batch_out/batch_out.stet	Plan
  pub type Plan<Request: Owned + Copy, Destination: Owned + Copy + Key, Id: Owned + Copy + Key> {
    pub readonly addresses: List<Address<Destination, Id>>,
    queues: Map<Destination, Queue<Request, Id>>,
  }
    claim every destination, queue in @queues {
      every id, _ in queue.entries { @addresses.has(Address { destination, id }) }
    }

copy from_deps/local_batch_out/batch_out.stet	SavedPlan
  pub type SavedPlan<Request: Owned, Destination: Owned + Key, Id: Owned + Key> {
    addresses: List<Address<Destination, Id>>,
    queues: Map<Destination, Queue<Request, Id>>,
  }

copy from_deps/local_batch_out/batch_out.stet	Plan is StandIn
  pub Plan<Request, Destination, Id> is StandIn {
    fn stand_in(self) -> SavedPlan<Request, Destination, Id> {
      SavedPlan { addresses: @addresses, queues: @queues }
    }

    rejection = "must have an entry for each address, and no others"

    fn from_stand_in(
      take saved: SavedPlan<Request, Destination, Id>,
    ) -> Plan<Request, Destination, Id>? {
      SavedPlan { addresses, queues } = take saved
      for address in addresses {
        if not (try queues.get(address.destination)).entries.has(address.id) { return none }
      }

      listed = Set.of(addresses)
      for destination, queue in queues {
        if not queue.entries.all((id, _) => listed.has(Address { destination, id })) { return none }
      }

      Plan { addresses, queues }
    }
  }

copy from_deps/local_batch_out/batch_out.stet	SavedPlan is Json
  pub SavedPlan<Request: Json, Destination: Json, Id: Json> is Json

copy from_deps/local_batch_out/batch_out.stet	SavedPlan is Bytes
  pub SavedPlan<Request: Bytes<For>, Destination: Bytes<For>, Id: Bytes<For>> is Bytes

copy from_deps/local_batch_out/packing.stet	Count
  pub type Count = Int where it >= 1

copy from_deps/local_batch_out/packing.stet	Amount
  pub type Amount = Int where it >= 0

copy from_deps/local_batch_out/packing.stet	Limits
  pub data Limits { max_count: Count = Int.max_value(), max_size: Amount = Int.max_value() }

copy src/main.stet	import
  import bytes { Bytes }
  import ../from_deps/local_batch_out/batch_out { Plan }

copy src/main.stet	Job
  data Job is Bytes { plan: Plan<Int, Text, Int> }
