// Rewrites a saved plan or run in the plain JSON of earlier versions, which a store can change.
import json { Tree }

// The destinations have to be texts.
pub fn unquoted(text: Str) -> Text {
  var tree = tree_of(text)
  unquote_parts(edit tree)
  _ = tree.edit_at(["plan"], plan => unquote_parts(edit plan))
  tree.json()
}

fn tree_of(text: Str) -> Tree { Tree.read_json(text) else panic("it isn't JSON") }

fn unquote_parts(edit tree: Tree) {
  for name in ["addresses", "queues", "replies", "progress"] {
    :list(items) = tree_of(tree.at(name).as_text() else continue) else panic("it isn't a list")
    _ = tree.put(name, match name {
      "queues" => json.from_members(items.chunks(2).map(pair => (key_of(pair), copy pair[1])))
      "progress" => :list(items.chunks(2).map(pair => Tree.list(copy pair)))
      else => :list(items)
    })
  }
}

fn key_of(pair: [Tree]) -> Str { pair[0].as_text() else panic("the destination isn't a text") }
