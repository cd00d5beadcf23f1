// Where each of a run's requests stands, and how that's saved.
//
// A run works with a Standing, and saves it as a Progress:
//
//   The request      Standing             Progress
//   is to be sent    :waiting(Pending)    :pending(Pending), or in old data :waiting(Waiting)
//   was rejected     :rejected            :rejected
//   was given up     :given_up            :given_up
//
// One set of names would be clearer, but renaming any of these types or cases would cost users a
// `stet accept` (see saving.stet). So only the conversion at the end of this file uses a Progress,
// and anywhere else `:waiting` holds a Pending.
part of batch_out

// The `where` makes this a type of its own, so that it can have a stand-in.
type Standings<Destination: Owned + Copy + Key, Id: Owned + Copy + Key> =
    Map<Address<Destination, Id>, Standing> where true

// Each request has one of these. It isn't generic, so it can't hold a copy of a neighbor's id.
type Standing = waiting(Pending) | rejected(Text) | given_up(Text?)

data Pending {
  attempts_used: Amount,
  // From the latest of its calls that was unavailable.
  reason: Text?,
  // Where it went when the latest of its rejected calls was split.
  half: NumberedHalf?,
}

// One half of a rejected call, as it was when it was split off. Its number tells it from the other
// halves. That's where its first request stands among the plan's distinct ones, or is negative if
// the half was saved with its first id in place of a number.
data NumberedHalf { number: Int, size: Count }

fn Run.standing_of(self, address: Address<Destination, Id>) -> Standing {
  @progress.get(address) else :waiting(Pending { attempts_used: 0, reason: none, half: none })
}

// How a Standing is saved.
type Progress<Id: Owned> =
  | pending(Pending)
  // This is only read, from old data. old_forms/halves.stet has its type.
  | waiting(Waiting<Id>)
  | rejected(Text)
  | given_up(Text?)

Standings<Destination, Id> is StandIn {
  fn stand_in(self) -> QuotedMap<Map<Address<Destination, Id>, Progress<Id>>> {
    var saved = Map<Address<Destination, Id>, Progress<Id>>()
    for address, standing in self {
      saved[address] = match standing {
        :waiting(pending) => :pending(pending)
        :rejected(reason) => :rejected(reason)
        :given_up(reason) => :given_up(reason)
      }
    }

    QuotedMap(saved)
  }

  fn from_stand_in(take saved: QuotedMap<Map<Address<Destination, Id>, Progress<Id>>>) -> Self? {
    var standings = Map<Address<Destination, Id>, Standing>()
    var halves = Map<Half<Id>, NumberedHalf>()
    for address, progress in saved.value {
      standings[address] = match progress {
        :pending(pending) => :waiting(pending)
        :waiting(Waiting { attempts_used, reason, half }) => :waiting(Pending {
          attempts_used,
          reason,
          half: half.map(earlier => numbered(earlier, edit halves)),
        })
        :rejected(reason) => :rejected(reason)
        :given_up(reason) => :given_up(reason)
      }
    }

    standings
  }
}
