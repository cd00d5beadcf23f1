// Keeps a store from changing the caller's values. A store may sort the members of a JSON object or
// round a number, but it leaves a string alone. So these types write their JSON inside a string.
// Their bytes are as usual.
//
// saving.stet lists the older forms that they also read, and says why an edit to the code here
// would cost users a `stet accept`.

part old_forms/parts

import format { Coded, Features, Levels, Reader }
import json { Json }

// The `where` makes a type that can have its own line, and is otherwise a List.
pub type QuotedList<T: Owned> = List<T> where true

// M is a Map. If this named a Map's own writer, `stet add` would tell users that the package has a
// call of `panic`.
pub type QuotedMap<M: Owned> = distinct M

// Stet's check of saved types can't see past the two lines below. So a record with quoted parts
// also has a field of this type, which shows the check what they hold. It's always none, and JSON
// leaves it out. The List lets a caller's type contain a plan or a run of itself.
pub type QuotedTypes<T: Owned> = List<T>?

pub QuotedList<T: Json> is Json {
  fn features() -> Features { checked_features<List<T>> }

  fn put_to(self, edit out: json.Out, depth: Levels) { put_quoted(self[..], edit out, depth) }

  fn get_from<I: Reader of json.In>(edit input: I, depth: Levels) -> Self? {
    if not try is_at_string(edit input) { return try get_plain<List<T>, I>(edit input, depth) }
    try get_quoted(edit input, list_in<T>)
  }
}

pub QuotedMap<M: Json + WasInTurn> is Json {
  fn features() -> Features { checked_features<M> }

  fn put_to(self, edit out: json.Out, depth: Levels) { put_quoted(@value, edit out, depth) }

  fn get_from<I: Reader of json.In>(edit input: I, depth: Levels) -> Self? {
    if not try is_at_string(edit input) { return QuotedMap(try get_plain<M, I>(edit input, depth)) }
    QuotedMap(try get_quoted(edit input, map_in<M>))
  }
}

fn put_quoted<T: Json>(value: T, edit out: json.Out, depth: Levels) {
  // This is an empty writer with the same rights, such as to write a Confidential value in a reply.
  written = replace(edit out.text, "")
  var inside = copy out
  out.text = written

  inside.use_versions()
  Json.put_to(value, edit inside, depth)
  if inside.fits() { out.put_text(inside.taken()) } else { out.too_far() }
}

// Whether the next value is a string, which is left unread. To look ahead, this borrows the call
// that picks an untagged variant's case by the kind of the next value. It offers case 1 for a
// string, and case 0 for every other kind. `usual` is only what an error would suggest.
fn is_at_string<I: Reader of json.In>(edit input: I) -> Bool? {
  cases = format.Kind.all.map(kind => some(Int(kind is :string)))
  (try input.case_by_kind(cases, usual: [:string])) == 1
}

fn get_quoted<T: Owned, I: Reader of json.In>(edit input: I, value_in: fn(Str) -> T?) -> T? {
  text = try input.text()
  input.read_or_unfit(value_in(text), "is damaged, or was saved with other types")
}

// These two read the text of a part's string. They, `WholeList` and `Whole` are `pub` only so that
// `SavedPlan.parts_read_back` can state a proof about the real readers. Users can't import them.
pub fn list_in<T: Json + Owned>(text: Str) -> List<T>? { (try decoded<WholeList<T>>(text)).value }

// No text is both a Map's JSON and its keys and values in turn, unless it's empty, since the maps'
// values are never written as lists.
pub fn map_in<M: Json + Owned + WasInTurn>(text: Str) -> M? {
  if decoded<Whole<M>>(text) is some(whole) { whole.value } else { M.read_in_turn(text) }
}

// This refuses an unknown member whichever reader was called. Asking which would take `Reader.own`,
// and `stet add` would then tell users that the package has a call of `panic`. `json.decode_saved`
// isn't used, since it would make every program record its plans in saved/.
fn decoded<T: Json + Owned>(text: Str) -> T? {
  json.decode_strict<T>(text) catch error {
    // Raw JSON may repeat a name. That's only reported once no member has been found unknown, and
    // the other reader still refuses a field or a key that's repeated.
    if error.cause is :duplicate_name { json.try_decode<T>(text) } else { none }
  }
}

// This keeps the checks that a build makes of the caller's types, such as that `json.encode` isn't
// given one that contains itself.
const checked_features<T: Json>: Features = {
  _ = format.writable<T, json.Format>
  format.features_of<T, json.Format>
}

// The types below are what's inside a string. Only a type that `is_saved` upgrades the records in
// it, but that also makes a program record it in saved/. So it's only said if there's a need.
const has_versions<T: Json>: Bool = format.layout<T, json.Format>.types.any(
  declared => declared.laid is :record(record) and record.version > 1
)

// A List, as the whole text of a string.
pub type WholeList<T: Owned> = distinct List<T>

pub WholeList<T: Json> is Json { is_saved = has_versions<List<T>> }

// A Map, as the whole text of a string. The name `WholeMap` was already taken by the old form, and
// renaming either would cost users a `stet accept`.
pub type Whole<M: Owned> = distinct M

pub Whole<M: Json> is Json { is_saved = has_versions<M> }
