// Reads the parts of a plan or a run in the two forms of JSON that are no longer written.
// saving.stet lists the forms.
part of quoting

// Reads a part that's plain JSON, and not a string.
fn get_plain<T: Json, I: Reader of json.In>(edit input: I, depth: Levels) -> T? {
  T.get_from(edit input, depth)
}

// Reads a string that has a Map as one list, of its keys and values in turn. It's a trait because
// QuotedMap knows only the Map's whole type, and this needs those of its keys and values.
trait WasInTurn { read_in_turn(text: Str) -> Self? uses nothing }

pub Map<K: Json + Owned, V: Json + Owned> is WasInTurn {
  fn read_in_turn(text: Str) -> Self? { (try decoded<WholeMap<K, V>>(text)).value }
}

// Despite its name, this is only the old form of a Map. The one that's written now is `Whole`.
// Users' saved/ folders know both by name, so renaming either would cost them a `stet accept`.
type WholeMap<K: Owned + Key, V: Owned> = distinct Map<K, V>

WholeMap<K: Json, V: Json> is Json {
  is_saved = has_versions<Map<K, V>>

  // A line has to have a writer, but this type is only read.
  fn put_to(self, edit out: json.Out, _: Levels) { out.too_far() }

  fn get_from<I: Reader of json.In>(edit input: I, depth: Levels) -> Self? {
    var map = Map<K, V>()
    _ = try input.begin_list()
    for _ in 0..=input.most() {
      if not try input.more_items(2 * map.size) { return WholeMap(map) }
      key = try K.get_from(edit input, depth)
      if map.has(key) or not try input.more_items(2 * map.size + 1) { break }
      _ = map.put(key, try V.get_from(edit input, depth))
    }

    none
  }
}
