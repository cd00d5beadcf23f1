// Reads the halves of an old run, which knew each one by its first request's id. They're no longer
// written, since every request in a half held a copy of that id.
//
// These names don't say that they're old, but renaming one would cost users a `stet accept`.
part of batch_out

// The old form of a Pending.
data Waiting<Id: Owned> { attempts_used: Amount, reason: Text?, half: Half<Id>? }

// The old form of a NumberedHalf.
data Half<Id: Owned> { first: Id, size: Count }

// Gives each old half a number of its own. It's negative, so that no half which is split off later
// has the same one.
fn numbered<Id: Owned + Copy + Key>(
  half: Half<Id>,
  edit seen: Map<Half<Id>, NumberedHalf>,
) -> NumberedHalf {
  seen.get_or_insert(half, NumberedHalf { number: -1 - seen.size, size: half.size })
}
