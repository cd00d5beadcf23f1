// The laws of a call's list of values, in terms of the outcomes that the caller would see.
part of proved

// By itself, a batch's list gives each of its requests the value in its own place, and no other.
pub proof fn a_list_answers_its_batch(
  plan: Plan<Lookup, Text, Int>,
  call: Batch<Lookup, Text, Int>,
  places: [Place<Text>],
  place: Size,
  at: Size,
) {
  require plan.batches().has(call), place < places.size, places.size == call.items.size
  require at < plan.addresses.size, is_in_place(plan.addresses[at], call, place)

  claim plan.reassemble(replies_to(call, places)).outcomes[at] == match places[place] {
    :value(value) => :answered(value)
    :blank => :unanswered
  }

  has_one_place(plan.batches(), call, place, plan.addresses[at])
  has_own_reply(call, places, place, plan.addresses[at])
}

// So does the list for a run's call, whichever calls have failed.
pub fn outcome_after_list(
  run: LookupRun,
  call: Batch<Lookup, Text, Int>,
  places: [Place<Text>],
  failed_calls: [FailedCall<Text, Int>],
  place: Size,
  at: Size,
) -> RunOutcome<Text> {
  require run.calls().has(call), place < places.size, places.size == call.items.size
  require at < run.plan.addresses.size
  require run.plan.addresses[at]
    == Address { destination: call.destination, id: call.items[place].id }

  claim if succeeds {
    match places[place] {
      :value(value) => result == :answered(value)
      :blank => result is :unanswered | :rejected(_) | :given_up(_)
    }
  }

  spec address = run.plan.addresses[at]
  proof {
    has_one_place(run.calls(), call, place, address)
    has_own_reply(call, places, place, address)
  }

  run.next(replies_to(call, places), failed_calls).report().outcomes[at]
}

// A list changes nothing for a request whose place is blank, or that isn't in its call. That's so
// for a call from any round, however its replies are mixed with others.
pub proof fn a_blank_changes_nothing(
  plan: Plan<Lookup, Text, Int>,
  call: Batch<Lookup, Text, Int>,
  places: [Place<Text>],
  others: [Reply<Text, Int, Text>],
  mixed: [Reply<Text, Int, Text>],
  at: Size,
) {
  require places.size == call.items.size, at < plan.addresses.size
  require is_permutation(mixed, others + replies_to(call, places))
  require every place in 0..places.size {
    if is_in_place(plan.addresses[at], call, place) { places[place] is :blank }
  }

  claim plan.reassemble(mixed).outcomes[at] == plan.reassemble(others).outcomes[at]
}

// A request that's sent at most once is in only one place of its call.
proof fn has_one_place(
  calls: [Batch<Lookup, Text, Int>],
  call: Batch<Lookup, Text, Int>,
  place: Size,
  address: Address<Text, Int>,
) {
  require calls.has(call), is_in_place(address, call, place), times_sent(calls, address) <= 1

  claim times_sent(calls, address) == 1
  claim every other in 0..call.items.size { is_in_place(address, call, other) == (other == place) }
}

proof fn has_own_reply(
  call: Batch<Lookup, Text, Int>,
  places: [Place<Text>],
  place: Size,
  address: Address<Text, Int>,
) {
  require place < places.size, places.size == call.items.size
  require every other in 0..call.items.size {
    is_in_place(address, call, other) == (other == place)
  }

  claim replies_to(call, places).any(reply => reply.is_for(address)) == (places[place] is :value(_))
  claim every reply in replies_to(call, places) {
    if reply.is_for(address) { places[place] == :value(reply.value) }
  }
}

spec fn is_in_place(
  address: Address<Text, Int>,
  call: Batch<Lookup, Text, Int>,
  place: Int,
) -> Bool {
  call.destination == address.destination and call.items.get(place)?.id == address.id
}
