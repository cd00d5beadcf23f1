// `stet accept` wrote this. Don't edit it (stet doc SCHEMAS).
stet 55
program src/main.stet

type ./src/main.Job in bytes by std/format.Coded<std/bytes.Format<std/bytes.Anywhere>>
  sum -	b1083eefc666c2615ebdfa8342eaee88 read
  step 1 4435d536	-	86cd25bf2505ea0f	new

type ./src/main.Job in json by std/format.Coded<std/jsonwalk.Format>
  sum -	b1083eefc666c2615ebdfa8342eaee88 read
  step 1 4435d536	-	86cd25bf2505ea0f	new

copy from_deps/local_batch_out/batch_out.stet	import
  import bytes { Bytes }
  import json { Json }
  import ./packing
  import ./quoting { QuotedMap, QuotedTypes }

copy from_deps/local_batch_out/batch_out.stet	Count
  pub type Count = packing.Count

copy from_deps/local_batch_out/batch_out.stet	Amount
  pub type Amount = packing.Amount

copy from_deps/local_batch_out/batch_out.stet	Limits
  pub type Limits = packing.Limits

copy from_deps/local_batch_out/batch_out.stet	QuotedList
  pub type QuotedList<T: Owned> = quoting.QuotedList<T>

copy from_deps/local_batch_out/batch_out.stet	Address
  pub data Address<Destination: Owned, Id: Owned> { destination: Destination, id: Id }

copy from_deps/local_batch_out/batch_out.stet	Entry
  data Entry<Request: Owned> { request: Request, size: Amount }

copy from_deps/local_batch_out/batch_out.stet	Queue
  data Queue<Request: Owned, Id: Owned + Key> { limits: Limits, entries: Map<Id, Entry<Request>> }

copy from_deps/local_batch_out/batch_out.stet	Plan
  pub type Plan<Request: Owned + Copy, Destination: Owned + Copy + Key, Id: Owned + Copy + Key> {
    pub readonly addresses: List<Address<Destination, Id>>,
    queues: Map<Destination, Queue<Request, Id>>,
  }
    claim every destination, queue in @queues {
      every id, _ in queue.entries { @addresses.has(Address { destination, id }) }
    }

copy from_deps/local_batch_out/batch_out.stet	Plan is Equal
  Plan<Request: Equal, Destination, Id> is Equal {
    fn equals(self, other: Self) -> Bool {
      @addresses == other.addresses
        and @queues.all(
          (destination, queue) => queue.entries.is_empty() or other.queues.get(destination) == queue
        )
    }
  }

copy from_deps/local_batch_out/batch_out.stet	Reply
  pub data Reply<Destination: Owned, Id: Owned, Value: Owned> {
    destination: Destination,
    id: Id,
    value: Value,
  }

copy from_deps/local_batch_out/batch_out.stet	Run
  pub type Run<Request: Owned + Copy, Destination: Owned + Copy + Key, Id: Owned + Copy + Key, Value: Owned + Copy> {
    pub readonly plan: Plan<Request, Destination, Id>,
    pub readonly attempts: Count,
    pub readonly replies: QuotedList<Reply<Destination, Id, Value>>,
    progress: Standings<Destination, Id>,
    quoted_types: QuotedTypes<Reply<Destination, Id, Value>> = none,
  } where quoted_types is none

copy from_deps/local_batch_out/batch_out.stet	Run is Equal
  Run is Equal

copy from_deps/local_batch_out/batch_out.stet	Standings
  type Standings<Destination: Owned + Copy + Key, Id: Owned + Copy + Key> =
      Map<Address<Destination, Id>, Standing> where true

copy from_deps/local_batch_out/batch_out.stet	Standing
  type Standing = waiting(Pending) | rejected(Text) | given_up(Text?)

copy from_deps/local_batch_out/batch_out.stet	Pending
  data Pending { attempts_used: Amount, reason: Text?, half: NumberedHalf? }

copy from_deps/local_batch_out/batch_out.stet	NumberedHalf
  data NumberedHalf { number: Int, size: Count }

copy from_deps/local_batch_out/batch_out.stet	SavedPlan
  pub type SavedPlan<Request: Owned, Destination: Owned + Key, Id: Owned + Key> {
    addresses: QuotedList<Address<Destination, Id>>,
    queues: QuotedMap<Map<Destination, Queue<Request, Id>>>,
    quoted_types: QuotedTypes<(Address<Destination, Id>, Queue<Request, Id>)> = none,
  } where quoted_types is none

copy from_deps/local_batch_out/batch_out.stet	Plan is StandIn
  pub Plan<Request, Destination, Id> is StandIn {
    fn stand_in(self) -> SavedPlan<Request, Destination, Id> {
      SavedPlan { addresses: @addresses, queues: QuotedMap(@queues) }
    }

    rejection = "must have an entry for each address, and no others"

    fn from_stand_in(
      take saved: SavedPlan<Request, Destination, Id>,
    ) -> Plan<Request, Destination, Id>? {
      addresses = take saved.addresses
      queues = (take saved.queues).value
      for address in addresses {
        if not (try queues.get(address.destination)).entries.has(address.id) { return none }
      }

      listed = Set.of(addresses)
      for destination, queue in queues {
        if not queue.entries.all((id, _) => listed.has(Address { destination, id })) { return none }
      }

      Plan { addresses, queues }
    }
  }

copy from_deps/local_batch_out/batch_out.stet	SavedPlan is Json
  pub SavedPlan<Request: Json, Destination: Json, Id: Json> is Json

copy from_deps/local_batch_out/batch_out.stet	SavedPlan is Bytes
  pub SavedPlan<Request: Bytes<For>, Destination: Bytes<For>, Id: Bytes<For>> is Bytes

copy from_deps/local_batch_out/batch_out.stet	Run is Json
  pub Run<Request: Json, Destination: Json, Id: Json, Value: Json> is Json

copy from_deps/local_batch_out/batch_out.stet	Run is Bytes
  pub Run<Request: Bytes<For>, Destination: Bytes<For>, Id: Bytes<For>, Value: Bytes<For>> is Bytes

copy from_deps/local_batch_out/batch_out.stet	Progress
  type Progress<Id: Owned> =
    | pending(Pending)
    | waiting(Waiting<Id>)
    | rejected(Text)
    | given_up(Text?)

copy from_deps/local_batch_out/batch_out.stet	Waiting
  data Waiting<Id: Owned> { attempts_used: Amount, reason: Text?, half: Half<Id>? }

copy from_deps/local_batch_out/batch_out.stet	Half
  data Half<Id: Owned> { first: Id, size: Count }

copy from_deps/local_batch_out/batch_out.stet	Standings is StandIn
  Standings<Destination, Id> is StandIn {
    fn stand_in(self) -> QuotedMap<Map<Address<Destination, Id>, Progress<Id>>> {
      var saved = Map<Address<Destination, Id>, Progress<Id>>()
      for address, standing in self {
        saved[address] = match standing {
          :waiting(pending) => :pending(pending)
          :rejected(reason) => :rejected(reason)
          :given_up(reason) => :given_up(reason)
        }
      }

      QuotedMap(saved)
    }

    fn from_stand_in(take saved: QuotedMap<Map<Address<Destination, Id>, Progress<Id>>>) -> Self? {
      var standings = Map<Address<Destination, Id>, Standing>()
      var halves = Map<Half<Id>, NumberedHalf>()
      for address, progress in saved.value {
        standings[address] = match progress {
          :pending(pending) => :waiting(pending)
          :waiting(Waiting { attempts_used, reason, half }) => :waiting(Pending {
            attempts_used,
            reason,
            half: half.map(earlier => numbered(earlier, edit halves)),
          })
          :rejected(reason) => :rejected(reason)
          :given_up(reason) => :given_up(reason)
        }
      }

      standings
    }
  }

copy from_deps/local_batch_out/batch_out.stet	numbered
  fn numbered<Id: Owned + Copy + Key>(
    half: Half<Id>,
    edit seen: Map<Half<Id>, NumberedHalf>,
  ) -> NumberedHalf {
    seen.get_or_insert(half, NumberedHalf { number: -1 - seen.size, size: half.size })
  }

copy from_deps/local_batch_out/packing.stet	import
  import json { Json }

copy from_deps/local_batch_out/packing.stet	Count
  pub type Count = Int where it >= 1

copy from_deps/local_batch_out/packing.stet	Amount
  pub type Amount = Int where it >= 0

copy from_deps/local_batch_out/packing.stet	Limits
  pub data Limits { max_count: Count = Int.max_value(), max_size: Amount = Int.max_value() }

copy from_deps/local_batch_out/packing.stet	Limits is Json
  pub Limits is Json { omits_defaults = true }

copy from_deps/local_batch_out/quoting.stet	import
  import format { Features, Levels, Reader }
  import json { Json }

copy from_deps/local_batch_out/quoting.stet	QuotedList
  pub type QuotedList<T: Owned> = List<T> where true

copy from_deps/local_batch_out/quoting.stet	QuotedMap
  pub type QuotedMap<M: Owned> = distinct M

copy from_deps/local_batch_out/quoting.stet	QuotedTypes
  pub type QuotedTypes<T: Owned> = List<T>?

copy from_deps/local_batch_out/quoting.stet	QuotedList is Json
  pub QuotedList<T: Json> is Json {
    fn features() -> Features { checked_features<List<T>> }

    fn put_to(self, edit out: json.Out, depth: Levels) { put_quoted(self[..], edit out, depth) }

    fn get_from<I: Reader of json.In>(edit input: I, depth: Levels) -> Self? {
      if not try is_at_string(edit input) { return try get_plain<List<T>, I>(edit input, depth) }
      try get_quoted(edit input, list_in<T>)
    }
  }

copy from_deps/local_batch_out/quoting.stet	QuotedMap is Json
  pub QuotedMap<M: Json + WasInTurn> is Json {
    fn features() -> Features { checked_features<M> }

    fn put_to(self, edit out: json.Out, depth: Levels) { put_quoted(@value, edit out, depth) }

    fn get_from<I: Reader of json.In>(edit input: I, depth: Levels) -> Self? {
      if not try is_at_string(edit input) { return QuotedMap(try get_plain<M, I>(edit input, depth)) }
      QuotedMap(try get_quoted(edit input, map_in<M>))
    }
  }

copy from_deps/local_batch_out/quoting.stet	put_quoted
  fn put_quoted<T: Json>(value: T, edit out: json.Out, depth: Levels) {
    written = replace(edit out.text, "")
    var inside = copy out
    out.text = written

    inside.use_versions()
    Json.put_to(value, edit inside, depth)
    if inside.fits() { out.put_text(inside.taken()) } else { out.too_far() }
  }

copy from_deps/local_batch_out/quoting.stet	is_at_string
  fn is_at_string<I: Reader of json.In>(edit input: I) -> Bool? {
    cases = format.Kind.all.map(kind => some(Int(kind is :string)))
    (try input.case_by_kind(cases, usual: [:string])) == 1
  }

copy from_deps/local_batch_out/quoting.stet	get_plain
  fn get_plain<T: Json, I: Reader of json.In>(edit input: I, depth: Levels) -> T? {
    T.get_from(edit input, depth)
  }

copy from_deps/local_batch_out/quoting.stet	get_quoted
  fn get_quoted<T: Owned, I: Reader of json.In>(edit input: I, value_in: fn(Str) -> T?) -> T? {
    text = try input.text()
    input.read_or_unfit(value_in(text), "is damaged, or was saved with other types")
  }

copy from_deps/local_batch_out/quoting.stet	list_in
  pub fn list_in<T: Json + Owned>(text: Str) -> List<T>? { (try decoded<WholeList<T>>(text)).value }

copy from_deps/local_batch_out/quoting.stet	map_in
  pub fn map_in<M: Json + Owned + WasInTurn>(text: Str) -> M? {
    if decoded<Whole<M>>(text) is some(whole) { whole.value } else { M.read_in_turn(text) }
  }

copy from_deps/local_batch_out/quoting.stet	decoded
  fn decoded<T: Json + Owned>(text: Str) -> T? {
    json.decode_strict<T>(text) catch error {
      if error.cause is :duplicate_name { json.try_decode<T>(text) } else { none }
    }
  }

copy from_deps/local_batch_out/quoting.stet	checked_features
  const checked_features<T: Json>: Features = {
    _ = format.writable<T, json.Format>
    format.features_of<T, json.Format>
  }

copy from_deps/local_batch_out/quoting.stet	has_versions
  const has_versions<T: Json>: Bool = format.layout<T, json.Format>.types.any(
    declared => declared.laid is :record(record) and record.version > 1
  )

copy from_deps/local_batch_out/quoting.stet	WholeList
  pub type WholeList<T: Owned> = distinct List<T>

copy from_deps/local_batch_out/quoting.stet	WholeList is Json
  pub WholeList<T: Json> is Json { is_saved = has_versions<List<T>> }

copy from_deps/local_batch_out/quoting.stet	Whole
  pub type Whole<M: Owned> = distinct M

copy from_deps/local_batch_out/quoting.stet	Whole is Json
  pub Whole<M: Json> is Json { is_saved = has_versions<M> }

copy from_deps/local_batch_out/quoting.stet	WasInTurn
  trait WasInTurn { read_in_turn(text: Str) -> Self? uses nothing }

copy from_deps/local_batch_out/quoting.stet	Map is WasInTurn
  pub Map<K: Json + Owned, V: Json + Owned> is WasInTurn {
    fn read_in_turn(text: Str) -> Self? { (try decoded<WholeMap<K, V>>(text)).value }
  }

copy from_deps/local_batch_out/quoting.stet	WholeMap
  type WholeMap<K: Owned + Key, V: Owned> = distinct Map<K, V>

copy from_deps/local_batch_out/quoting.stet	WholeMap is Json
  WholeMap<K: Json, V: Json> is Json {
    is_saved = has_versions<Map<K, V>>

    fn put_to(self, edit out: json.Out, _: Levels) { out.too_far() }

    fn get_from<I: Reader of json.In>(edit input: I, depth: Levels) -> Self? {
      var map = Map<K, V>()
      _ = try input.begin_list()
      for _ in 0..=input.most() {
        if not try input.more_items(2 * map.size) { return WholeMap(map) }
        key = try K.get_from(edit input, depth)
        if map.has(key) or not try input.more_items(2 * map.size + 1) { break }
        _ = map.put(key, try V.get_from(edit input, depth))
      }

      none
    }
  }

copy src/main.stet	import
  import bytes { Bytes }
  import json { Json }
  import ../from_deps/local_batch_out/batch_out { Run }

copy src/main.stet	Job
  data Job { run: Run<Int, Text, Int, Int> }

copy src/main.stet	Job is Json, Bytes
  Job is Json, Bytes { is_saved = true }
