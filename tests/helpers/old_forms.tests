// Rewrites a saved plan or run in the older forms of JSON that saving.stet lists.
import json { Tree }
import ./store { tree_of }

pub fn in_each_form(text: Str) -> Text { each(Text(text), in_turn(text), unquoted(text)) }

// This is plain JSON, which a store can change.
pub fn unquoted(text: Str) -> Text {
  with_parts(text, ["addresses", "queues", "replies", "progress"], part => copy part)
}

// Here a Map's string has a list of its keys and values in turn.
pub fn in_turn(text: Str) -> Text {
  with_parts(text, ["queues", "progress"], map => {
    var items = List<Tree>()
    if map is :list(pairs) {
      for pair in pairs {
        :list(key_and_value) = pair else panic("it isn't a pair")
        items.extend(key_and_value)
      }
    } else {
      for member in map.root().as_object() else panic("it isn't a map") {
        items.push(json.from_text(member.name))
        items.push(tree_of(member.value.json()))
      }
    }

    json.from_text(Tree.list(items).json())
  })
}

fn with_parts(text: Str, names: [Str], change: fn(Tree) -> Tree) -> Text {
  var tree = tree_of(text)
  for name in names {
    for path in [List.filled(1, name), ["plan", name]] {
      _ = tree.edit_at(path, part => {
        part = change(tree_of(part.as_text() else panic("it isn't a string")))
      })
    }
  }

  tree.json()
}
