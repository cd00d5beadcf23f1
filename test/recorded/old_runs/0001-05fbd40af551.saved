// `stet accept` wrote this. Don't edit it (stet doc SCHEMAS).
stet 55
program src/main.stet

type ./src/main.Job in bytes by std/format.Coded<std/bytes.Format<std/bytes.Anywhere>>
  sum -	0022b5bc684816a9f6876bbd644a945a read
  step 1 4435d536	-	86cd25bf2505ea0f	new

type ./src/main.Job in json by std/format.Coded<std/jsonwalk.Format>
  sum -	0022b5bc684816a9f6876bbd644a945a read
  step 1 4435d536	-	86cd25bf2505ea0f	new

copy from_deps/local_batch_out/batch_out.stet	import
  import bytes { Bytes }
  import json { Json }
  import ./packing

copy from_deps/local_batch_out/batch_out.stet	Count
  pub type Count = packing.Count

copy from_deps/local_batch_out/batch_out.stet	Amount
  pub type Amount = packing.Amount

copy from_deps/local_batch_out/batch_out.stet	Limits
  pub type Limits = packing.Limits

copy from_deps/local_batch_out/batch_out.stet	Address
  pub data Address<Destination: Owned, Id: Owned> { destination: Destination, id: Id }

copy from_deps/local_batch_out/batch_out.stet	Entry
  data Entry<Request: Owned> { request: Request, size: Amount }

copy from_deps/local_batch_out/batch_out.stet	Queue
  data Queue<Request: Owned, Id: Owned + Key> { limits: Limits, entries: Map<Id, Entry<Request>> }

copy from_deps/local_batch_out/batch_out.stet	Plan
  pub type Plan<Request: Owned + Copy, Destination: Owned + Copy + Key, Id: Owned + Copy + Key> {
    pub readonly addresses: List<Address<Destination, Id>>,
    queues: Map<Destination, Queue<Request, Id>>,
  }
    claim every destination, queue in @queues {
      every id, _ in queue.entries { @addresses.has(Address { destination, id }) }
    }

copy from_deps/local_batch_out/batch_out.stet	Plan is Equal
  Plan<Request: Equal, Destination, Id> is Equal {
    fn equals(self, other: Self) -> Bool {
      @addresses == other.addresses
        and @queues.all(
          (destination, queue) => queue.entries.is_empty() or other.queues.get(destination) == queue
        )
    }
  }

copy from_deps/local_batch_out/batch_out.stet	Reply
  pub data Reply<Destination: Owned, Id: Owned, Value: Owned> {
    destination: Destination,
    id: Id,
    value: Value,
  }

copy from_deps/local_batch_out/batch_out.stet	Run
  pub type Run<Request: Owned + Copy, Destination: Owned + Copy + Key, Id: Owned + Copy + Key, Value: Owned + Copy> {
    pub readonly plan: Plan<Request, Destination, Id>,
    pub readonly attempts: Count,
    pub readonly replies: List<Reply<Destination, Id, Value>>,
    progress: Map<Address<Destination, Id>, Progress<Id>>,
  }

copy from_deps/local_batch_out/batch_out.stet	Run is Equal
  Run is Equal

copy from_deps/local_batch_out/batch_out.stet	Progress
  type Progress<Id: Owned> = waiting(Waiting<Id>) | rejected(Text) | given_up(Text?)

copy from_deps/local_batch_out/batch_out.stet	Waiting
  data Waiting<Id: Owned> { attempts_used: Amount, reason: Text?, half: Half<Id>? }

copy from_deps/local_batch_out/batch_out.stet	Half
  data Half<Id: Owned> { first: Id, size: Count }

copy from_deps/local_batch_out/batch_out.stet	SavedPlan
  pub type SavedPlan<Request: Owned, Destination: Owned + Key, Id: Owned + Key> {
    addresses: List<Address<Destination, Id>>,
    queues: Map<Destination, Queue<Request, Id>>,
  }

copy from_deps/local_batch_out/batch_out.stet	Plan is StandIn
  pub Plan<Request, Destination, Id> is StandIn {
    fn stand_in(self) -> SavedPlan<Request, Destination, Id> {
      SavedPlan { addresses: @addresses, queues: @queues }
    }

    rejection = "must have an entry for each address, and no others"

    fn from_stand_in(
      take saved: SavedPlan<Request, Destination, Id>,
    ) -> Plan<Request, Destination, Id>? {
      SavedPlan { addresses, queues } = take saved
      for address in addresses {
        if not (try queues.get(address.destination)).entries.has(address.id) { return none }
      }

      listed = Set.of(addresses)
      for destination, queue in queues {
        if not queue.entries.all((id, _) => listed.has(Address { destination, id })) { return none }
      }

      Plan { addresses, queues }
    }
  }

copy from_deps/local_batch_out/batch_out.stet	SavedPlan is Json
  pub SavedPlan<Request: Json, Destination: Json, Id: Json> is Json

copy from_deps/local_batch_out/batch_out.stet	SavedPlan is Bytes
  pub SavedPlan<Request: Bytes<For>, Destination: Bytes<For>, Id: Bytes<For>> is Bytes

copy from_deps/local_batch_out/batch_out.stet	Run is Json
  pub Run<Request: Json, Destination: Json, Id: Json, Value: Json> is Json

copy from_deps/local_batch_out/batch_out.stet	Run is Bytes
  pub Run<Request: Bytes<For>, Destination: Bytes<For>, Id: Bytes<For>, Value: Bytes<For>> is Bytes

copy from_deps/local_batch_out/packing.stet	import
  import json { Json }

copy from_deps/local_batch_out/packing.stet	Count
  pub type Count = Int where it >= 1

copy from_deps/local_batch_out/packing.stet	Amount
  pub type Amount = Int where it >= 0

copy from_deps/local_batch_out/packing.stet	Limits
  pub data Limits { max_count: Count = Int.max_value(), max_size: Amount = Int.max_value() }

copy from_deps/local_batch_out/packing.stet	Limits is Json
  pub Limits is Json { omits_defaults = true }

copy src/main.stet	import
  import bytes { Bytes }
  import json { Json }
  import ../from_deps/local_batch_out/batch_out { Run }

copy src/main.stet	Job
  data Job { run: Run<Int, Text, Int, Int> }

copy src/main.stet	Job is Json, Bytes
  Job is Json, Bytes { is_saved = true }
