// A store that treats JSON as JavaScript and jq 1.6 do.
import json { Json }

// Sorts the members of each object, and rounds every number to the nearest 64-bit float. Many
// stores only sort.
pub fn through_store(text: Str, only_sorts: Bool = false) -> Text {
  var tree = tree_of(text)
  if not only_sorts { round_numbers(edit tree) }
  tree.sort()
  tree.json()
}

// The value that's read back after this one has been saved in the store.
pub fn stored<T: Json + Owned>(value: T) -> T {
  json.decode<T>(through_store(json.encode_deep(value)))
}

pub fn tree_of(text: Str) -> json.Tree { json.Tree.read_json(text) else panic("it isn't JSON") }

fn round_numbers(edit tree: json.Tree) {
  match edit tree {
    :number(number) => {
      float = number.float() else panic("it's too large for a float")
      number = json.Number.of("{float}") else panic("it isn't a JSON number")
    }
    :list(items) => for edit item in items { round_numbers(edit item) }
    :object(fields) => fields.edit_each((_, value) => round_numbers(edit value))
    else => {}
  }
}

test "the store rounds and sorts" {
  expect through_store(`{"b":[{"c":9007199254740993}],"a":9223372036854775807}`)
    == `{"a":9223372036854776000,"b":[{"c":9007199254740992}]}`
}

test "the store can sort without rounding" {
  expect through_store(`{"b":[{"d":1,"c":9007199254740993}],"a":2}`, only_sorts: true)
    == `{"a":2,"b":[{"c":9007199254740993,"d":1}]}`
}
