// `stet accept` wrote this. Don't edit it (stet doc SCHEMAS).
stet 55
after 0002-93c9d01821e1
program src/main.stet

type ./src/main.Job in bytes by std/format.Coded<std/bytes.Format<std/bytes.Anywhere>>
  sum -	ff6fb28777bf83cde276e42250ac259e read
  step 4 08d9a7a9	-	c3a39af98dd30201	breaks		loses	`Plan` may be written or read by other code
  step 5 08d9a7a9	-	0f3441d5184e4b04	adds		refuses	`Plan` may hold values that were refused before
  step 6 08d9a7a9	-	82ce1e5ae8e7544f	adds			its author vouched for it

copy from_deps/local_batch_out/batch_out.stet	import
  import bytes { Bytes }
  import json { Json }
  import ./packing
  import ./quoting { QuotedMap }

copy from_deps/local_batch_out/batch_out.stet	QuotedList
  pub type QuotedList<T: Owned> = quoting.QuotedList<T>

copy from_deps/local_batch_out/batch_out.stet	SavedPlan
  pub type SavedPlan<Request: Owned, Destination: Owned + Key, Id: Owned + Key> {
    addresses: QuotedList<Address<Destination, Id>>,
    queues: QuotedMap<Destination, Queue<Request, Id>>,
  }

copy from_deps/local_batch_out/quoting.stet	import
  import format { Features, Levels, Reader }
  import json { Json }

copy from_deps/local_batch_out/quoting.stet	QuotedList
  pub type QuotedList<T: Owned> = List<T> where true

copy from_deps/local_batch_out/quoting.stet	QuotedMap
  pub type QuotedMap<K: Owned + Key, V: Owned> = Map<K, V> where true

copy from_deps/local_batch_out/quoting.stet	QuotedList is Json
  pub QuotedList<T: Json> is Json {
    fn features() -> Features { checked_features<List<T>> }

    fn put_to(self, edit out: json.Out, depth: Levels) {
      put_quoted(edit out, inside => Json.put_to(self[..], edit inside, depth))
    }

    fn get_from<I: Reader of json.In>(edit input: I, depth: Levels) -> Self? {
      if not try is_at_string(edit input) { return try get_plain<List<T>, I>(edit input, depth) }
      (try get_quoted<WholeList<T>, I>(edit input)).value
    }
  }

copy from_deps/local_batch_out/quoting.stet	QuotedMap is Json
  pub QuotedMap<K: Json, V: Json> is Json {
    fn features() -> Features { checked_features<Map<K, V>> }

    fn put_to(self, edit out: json.Out, depth: Levels) {
      put_quoted(edit out, inside => put_entries(self, edit inside, depth))
    }

    fn get_from<I: Reader of json.In>(edit input: I, depth: Levels) -> Self? {
      if not try is_at_string(edit input) { return try get_plain<Map<K, V>, I>(edit input, depth) }
      (try get_quoted<WholeMap<K, V>, I>(edit input)).value
    }
  }

copy from_deps/local_batch_out/quoting.stet	put_quoted
  fn put_quoted(edit out: json.Out, put: fn(edit json.Out)) {
    written = replace(edit out.text, "")
    var inside = copy out
    out.text = written

    inside.use_versions()
    put(edit inside)
    if inside.fits() { out.put_text(inside.taken()) } else { out.too_far() }
  }

copy from_deps/local_batch_out/quoting.stet	is_at_string
  fn is_at_string<I: Reader of json.In>(edit input: I) -> Bool? {
    cases = format.Kind.all.map(kind => some(Int(kind is :string)))
    (try input.case_by_kind(cases, usual: [:string])) == 1
  }

copy from_deps/local_batch_out/quoting.stet	get_plain
  fn get_plain<T: Json, I: Reader of json.In>(edit input: I, depth: Levels) -> T? {
    T.get_from(edit input, depth)
  }

copy from_deps/local_batch_out/quoting.stet	get_quoted
  fn get_quoted<T: Json + Owned, I: Reader of json.In>(edit input: I) -> T? {
    text = try input.text()
    input.read_or_unfit(json.try_decode<T>(text), "is damaged, or was saved with other types")
  }

copy from_deps/local_batch_out/quoting.stet	checked_features
  const checked_features<T: Json>: Features = {
    _ = format.writable<T, json.Format>
    format.features_of<T, json.Format>
  }

copy from_deps/local_batch_out/quoting.stet	has_versions
  const has_versions<T: Json>: Bool = format.layout<T, json.Format>.types.any(
    declared => declared.laid is :record(record) and record.version > 1
  )

copy from_deps/local_batch_out/quoting.stet	WholeList
  type WholeList<T: Owned> = distinct List<T>

copy from_deps/local_batch_out/quoting.stet	WholeList is Json
  WholeList<T: Json> is Json { is_saved = has_versions<List<T>> }

copy from_deps/local_batch_out/quoting.stet	WholeMap
  type WholeMap<K: Owned + Key, V: Owned> = distinct Map<K, V>

copy from_deps/local_batch_out/quoting.stet	WholeMap is Json
  WholeMap<K: Json, V: Json> is Json {
    is_saved = has_versions<Map<K, V>>

    fn put_to(self, edit out: json.Out, depth: Levels) { put_entries(@value, edit out, depth) }

    fn get_from<I: Reader of json.In>(edit input: I, depth: Levels) -> Self? {
      var map = Map<K, V>()
      _ = try input.begin_list()
      for _ in 0..=input.most() {
        if not try input.more_items(2 * map.size) { return WholeMap(map) }
        key = try K.get_from(edit input, depth)
        if map.has(key) or not try input.more_items(2 * map.size + 1) { break }
        _ = map.put(key, try V.get_from(edit input, depth))
      }

      none
    }
  }

copy from_deps/local_batch_out/quoting.stet	put_entries
  fn put_entries<K: Json + Key, V: Json>(map: Map<K, V>, edit out: json.Out, depth: Levels) {
    out.open_list(2 * map.size)
    for at in 0..map.size {
      out.item(2 * at)
      Json.put_to(map.key_at(at), edit out, depth)
      out.item(2 * at + 1)
      Json.put_to(map.value_at(at), edit out, depth)
    }

    out.close(:list)
  }
