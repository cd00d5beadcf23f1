// `stet accept` wrote this. Don't edit it (stet doc SCHEMAS).
stet 55
after 0003-ce8ae0495695
program src/main.stet

type ./src/main.Job in bytes by std/format.Coded<std/bytes.Format<std/bytes.Anywhere>>
  sum -	8b406bc6b4aeb94d4fcd0a94d6566e3a read
  step 7 5f562d65	-	3f645221c73c3fd2	adds		refuses	`SavedPlan.quoted_types` is new
  step 8 5f562d65	-	ddfc77cc9b69cac9	breaks		loses	`Plan` may be written or read by other code
  step 9 5f562d65	-	34117367ce8129c3	adds			its author vouched for it

copy from_deps/local_batch_out/batch_out.stet	import
  import bytes { Bytes }
  import json { Json }
  import ./packing
  import ./quoting { QuotedMap, QuotedTypes }

copy from_deps/local_batch_out/batch_out.stet	SavedPlan
  pub type SavedPlan<Request: Owned, Destination: Owned + Key, Id: Owned + Key> {
    addresses: QuotedList<Address<Destination, Id>>,
    queues: QuotedMap<Map<Destination, Queue<Request, Id>>>,
    quoted_types: QuotedTypes<(Address<Destination, Id>, Queue<Request, Id>)> = none,
  } where quoted_types is none

copy from_deps/local_batch_out/batch_out.stet	Plan is StandIn
  pub Plan<Request, Destination, Id> is StandIn {
    fn stand_in(self) -> SavedPlan<Request, Destination, Id> {
      SavedPlan { addresses: @addresses, queues: QuotedMap(@queues) }
    }

    rejection = "must have an entry for each address, and no others"

    fn from_stand_in(
      take saved: SavedPlan<Request, Destination, Id>,
    ) -> Plan<Request, Destination, Id>? {
      addresses = take saved.addresses
      queues = (take saved.queues).value
      for address in addresses {
        if not (try queues.get(address.destination)).entries.has(address.id) { return none }
      }

      listed = Set.of(addresses)
      for destination, queue in queues {
        if not queue.entries.all((id, _) => listed.has(Address { destination, id })) { return none }
      }

      Plan { addresses, queues }
    }
  }

copy from_deps/local_batch_out/quoting.stet	QuotedMap
  pub type QuotedMap<M: Owned> = distinct M

copy from_deps/local_batch_out/quoting.stet	QuotedTypes
  pub type QuotedTypes<T: Owned> = List<T>?

copy from_deps/local_batch_out/quoting.stet	QuotedList is Json
  pub QuotedList<T: Json> is Json {
    fn features() -> Features { checked_features<List<T>> }

    fn put_to(self, edit out: json.Out, depth: Levels) { put_quoted(self[..], edit out, depth) }

    fn get_from<I: Reader of json.In>(edit input: I, depth: Levels) -> Self? {
      if not try is_at_string(edit input) { return try get_plain<List<T>, I>(edit input, depth) }
      try get_quoted(edit input, list_in<T>)
    }
  }

copy from_deps/local_batch_out/quoting.stet	QuotedMap is Json
  pub QuotedMap<M: Json + WasInTurn> is Json {
    fn features() -> Features { checked_features<M> }

    fn put_to(self, edit out: json.Out, depth: Levels) { put_quoted(@value, edit out, depth) }

    fn get_from<I: Reader of json.In>(edit input: I, depth: Levels) -> Self? {
      if not try is_at_string(edit input) { return QuotedMap(try get_plain<M, I>(edit input, depth)) }
      QuotedMap(try get_quoted(edit input, map_in<M>))
    }
  }

copy from_deps/local_batch_out/quoting.stet	put_quoted
  fn put_quoted<T: Json>(value: T, edit out: json.Out, depth: Levels) {
    written = replace(edit out.text, "")
    var inside = copy out
    out.text = written

    inside.use_versions()
    Json.put_to(value, edit inside, depth)
    if inside.fits() { out.put_text(inside.taken()) } else { out.too_far() }
  }

copy from_deps/local_batch_out/quoting.stet	get_quoted
  fn get_quoted<T: Owned, I: Reader of json.In>(edit input: I, value_in: fn(Str) -> T?) -> T? {
    text = try input.text()
    input.read_or_unfit(value_in(text), "is damaged, or was saved with other types")
  }

copy from_deps/local_batch_out/quoting.stet	list_in
  pub fn list_in<T: Json + Owned>(text: Str) -> List<T>? { (try decoded<WholeList<T>>(text)).value }

copy from_deps/local_batch_out/quoting.stet	map_in
  pub fn map_in<M: Json + Owned + WasInTurn>(text: Str) -> M? {
    if decoded<Whole<M>>(text) is some(whole) { whole.value } else { M.read_in_turn(text) }
  }

copy from_deps/local_batch_out/quoting.stet	decoded
  fn decoded<T: Json + Owned>(text: Str) -> T? {
    json.decode_strict<T>(text) catch error {
      if error.cause is :duplicate_name { json.try_decode<T>(text) } else { none }
    }
  }

copy from_deps/local_batch_out/quoting.stet	WholeList
  pub type WholeList<T: Owned> = distinct List<T>

copy from_deps/local_batch_out/quoting.stet	WholeList is Json
  pub WholeList<T: Json> is Json { is_saved = has_versions<List<T>> }

copy from_deps/local_batch_out/quoting.stet	Whole
  pub type Whole<M: Owned> = distinct M

copy from_deps/local_batch_out/quoting.stet	Whole is Json
  pub Whole<M: Json> is Json { is_saved = has_versions<M> }

copy from_deps/local_batch_out/quoting.stet	WasInTurn
  trait WasInTurn { read_in_turn(text: Str) -> Self? uses nothing }

copy from_deps/local_batch_out/quoting.stet	Map is WasInTurn
  pub Map<K: Json + Owned, V: Json + Owned> is WasInTurn {
    fn read_in_turn(text: Str) -> Self? { (try decoded<WholeMap<K, V>>(text)).value }
  }

copy from_deps/local_batch_out/quoting.stet	WholeMap is Json
  WholeMap<K: Json, V: Json> is Json {
    is_saved = has_versions<Map<K, V>>

    fn put_to(self, edit out: json.Out, _: Levels) { out.too_far() }

    fn get_from<I: Reader of json.In>(edit input: I, depth: Levels) -> Self? {
      var map = Map<K, V>()
      _ = try input.begin_list()
      for _ in 0..=input.most() {
        if not try input.more_items(2 * map.size) { return WholeMap(map) }
        key = try K.get_from(edit input, depth)
        if map.has(key) or not try input.more_items(2 * map.size + 1) { break }
        _ = map.put(key, try V.get_from(edit input, depth))
      }

      none
    }
  }

drop from_deps/local_batch_out/quoting.stet	put_entries
