// Settles a round's calls. A request with no reply uses an attempt, goes into a half, or ends.
part of batch_out

// Records what a call has done to those of its requests that still have no reply.
fn Run.settle(
  self,
  edit standings: Map<Address<Destination, Id>, Standing>,
  call: Batch<Request, Destination, Id>,
  failure: Failure?,
  replied: Set<Address<Destination, Id>>,
  planned: Set<Address<Destination, Id>>,
) {
  claim every address: Address<Destination, Id> {
    if carries(call, address)
        and not replied.has(address)
        and @standing_of(address) is :waiting(_) {
      standings.get(address) is some(after) and @leads_to(address, call.items.size, failure, after)
    } else {
      standings.get(address) == (old standings).get(address)
    }
  }

  left = call.items
    .map(item => Address { destination: call.destination, id: item.id })
    .filter(address => not replied.has(address))

  // A call holds only what was planned, so each has a position.
  positions = left.map(address => planned.position(address) else planned.size)

  for at, address in left {
    invariant every other: Address<Destination, Id> {
      if left[..at].has(other) and @standing_of(other) is :waiting(_) {
        standings.get(other) is some(after) and @leads_to(other, call.items.size, failure, after)
      } else {
        standings.get(other) == (old standings).get(other)
      }
    }

    if @standing_of(address) is :waiting(pending) {
      standings[address] = match failure {
        none => pending.after_attempt(@attempts, pending.reason)
        some(:unavailable(reason)) => pending.after_attempt(@attempts, reason)
        some(:rejected(reason)) if call.items.size == 1 => :rejected(reason)
        some(:rejected(_)) => :waiting(Pending { ..pending, half: half_holding(positions, at) })
      }
    }
  }
}

// The requests are split in order, with any odd one in the first half.
fn half_holding(positions: [Int], at: Size) -> NumberedHalf {
  require at < positions.size

  middle = positions.size - positions.size / 2
  if at < middle {
    NumberedHalf { number: positions[0], size: middle }
  } else {
    NumberedHalf { number: positions[middle], size: positions.size - middle }
  }
}

fn Pending.after_attempt(self, attempts: Count, take reason: Text?) -> Standing {
  if @attempts_used >= attempts - 1 { return :given_up(reason) }
  :waiting(Pending { attempts_used: @attempts_used + 1, reason, half: @half })
}

// The claims above are written in terms of these definitions, which are never compiled.

// Whether a call of this many requests, with this failure or none, leaves one of them at `after`.
// Of a new half, it says only how large it may be.
spec fn Run.leads_to(
  self,
  address: Address<Destination, Id>,
  count: Int,
  failure: Failure?,
  after: Standing,
) -> Bool {
  :waiting(before) = @standing_of(address) else return false
  if failure is some(:rejected(why)) {
    if count == 1 { return after == :rejected(why) }
    return after is :waiting(split)
      and split.half is some(half)
      and half.size <= (count + 1) / 2
      and split == Pending { ..before, half }
  }

  reason = if failure is some(:unavailable(latest)) { some(latest) } else { before.reason }
  if before.attempts_used + 1 >= @attempts { return after == :given_up(reason) }
  after is :waiting(again)
    and again.attempts_used == before.attempts_used + 1
    and again.reason == reason
    and again.half == before.half
}

// Whether a request's standing is borne out by how many attempts it has really had, and by whether
// it has been rejected alone.
internal spec fn Run.is_fair_to(
  self,
  address: Address<Destination, Id>,
  attempts_made: Int,
  was_rejected_alone: Bool,
) -> Bool {
  @has_reply(address) or match @standing_of(address) {
    :waiting(pending) => pending.attempts_used <= attempts_made
    :rejected(_) => was_rejected_alone
    :given_up(_) => @attempts <= attempts_made
  }
}
