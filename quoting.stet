// Keeps a store from changing the caller's values. A store may sort the members of a JSON object or
// round a number, but it leaves a string alone. So these types write their JSON inside a string.
// They also read the plain JSON that earlier versions wrote, and their bytes are as usual.
//
// Each `where true` makes a type that can have its own line, and is otherwise a List or a Map.

import format { Coded, Features, Levels, Reader }
import json { Json }

pub type QuotedList<T: Owned> = List<T> where true
pub type QuotedMap<K: Owned + Key, V: Owned> = Map<K, V> where true

pub QuotedList<T: Json> is Json {
  fn features() -> Features { checked_features<List<T>> }

  fn put_to(self, edit out: json.Out, depth: Levels) {
    put_quoted(edit out, inside => Json.put_to(self[..], edit inside, depth))
  }

  fn get_from<I: Reader of json.In>(edit input: I, depth: Levels) -> Self? {
    if not try is_at_string(edit input) { return try get_plain<List<T>, I>(edit input, depth) }
    (try get_quoted<WholeList<T>, I>(edit input)).value
  }
}

pub QuotedMap<K: Json, V: Json> is Json {
  fn features() -> Features { checked_features<Map<K, V>> }

  fn put_to(self, edit out: json.Out, depth: Levels) {
    put_quoted(edit out, inside => put_entries(self, edit inside, depth))
  }

  fn get_from<I: Reader of json.In>(edit input: I, depth: Levels) -> Self? {
    if not try is_at_string(edit input) { return try get_plain<Map<K, V>, I>(edit input, depth) }
    (try get_quoted<WholeMap<K, V>, I>(edit input)).value
  }
}

fn put_quoted(edit out: json.Out, put: fn(edit json.Out)) {
  // This is an empty writer with the same rights, such as to write a Confidential value in a reply.
  written = replace(edit out.text, "")
  var inside = copy out
  out.text = written

  inside.use_versions()
  put(edit inside)
  if inside.fits() { out.put_text(inside.taken()) } else { out.too_far() }
}

fn is_at_string<I: Reader of json.In>(edit input: I) -> Bool? {
  cases = format.Kind.all.map(kind => some(Int(kind is :string)))
  (try input.case_by_kind(cases, usual: [:string])) == 1
}

fn get_plain<T: Json, I: Reader of json.In>(edit input: I, depth: Levels) -> T? {
  T.get_from(edit input, depth)
}

fn get_quoted<T: Json + Owned, I: Reader of json.In>(edit input: I) -> T? {
  text = try input.text()
  input.read_or_unfit(decoded<T>(text), "is damaged, or was saved with other types")
}

// This refuses an unknown member whichever reader was called. Asking which would take `Reader.own`,
// and `stet add` would then tell users that the package has a call of `panic`. `json.decode_saved`
// isn't used, since it would make every program record its plans in saved/.
fn decoded<T: Json + Owned>(text: Str) -> T? {
  json.decode_strict<T>(text) catch error {
    // Raw JSON may repeat a name. That's only reported once no member has been found unknown, and
    // the other reader still refuses a field or a key that's repeated.
    if error.cause is :duplicate_name { json.try_decode<T>(text) } else { none }
  }
}

// This keeps the checks that a build makes of the caller's types, such as that `json.encode` isn't
// given one that contains itself.
const checked_features<T: Json>: Features = {
  _ = format.writable<T, json.Format>
  format.features_of<T, json.Format>
}

// The next two are what's inside a string. Only a type that `is_saved` upgrades the records in it,
// but that also makes a program record it in saved/. So it's only said if there's a need.
const has_versions<T: Json>: Bool = format.layout<T, json.Format>.types.any(
  declared => declared.laid is :record(record) and record.version > 1
)

type WholeList<T: Owned> = distinct List<T>

WholeList<T: Json> is Json { is_saved = has_versions<List<T>> }

type WholeMap<K: Owned + Key, V: Owned> = distinct Map<K, V>

WholeMap<K: Json, V: Json> is Json {
  is_saved = has_versions<Map<K, V>>

  fn put_to(self, edit out: json.Out, depth: Levels) { put_entries(@value, edit out, depth) }

  fn get_from<I: Reader of json.In>(edit input: I, depth: Levels) -> Self? {
    var map = Map<K, V>()
    _ = try input.begin_list()
    for _ in 0..=input.most() {
      if not try input.more_items(2 * map.size) { return WholeMap(map) }
      key = try K.get_from(edit input, depth)
      if map.has(key) or not try input.more_items(2 * map.size + 1) { break }
      _ = map.put(key, try V.get_from(edit input, depth))
    }

    none
  }
}

// Writes a list of keys and values in turn. If this called a Map's own writer, `stet add` would
// tell users that the package has a call of `panic`.
fn put_entries<K: Json + Key, V: Json>(map: Map<K, V>, edit out: json.Out, depth: Levels) {
  out.open_list(2 * map.size)
  for at in 0..map.size {
    out.item(2 * at)
    Json.put_to(map.key_at(at), edit out, depth)
    out.item(2 * at + 1)
    Json.put_to(map.value_at(at), edit out, depth)
  }

  out.close(:list)
}
