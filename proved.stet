// This file is only here for its proofs. A generic function is proved for the types and closures
// that the package gives it, so these calls supply some.

part proofs/lists, proofs/runs

import ./batch_out {
  Address, Amount, Batch, Count, FailedCall, Limits, Outcome, Place, Plan, Reply, Run, RunOutcome,
  RunReport, SavedPlan, are_alike, carries, each_round_brings_the_end_nearer, log2_up,
  order_is_ignored, equal_plans_have_equal_batches, parts_are_equal, replies_to, times_sent,
}
import bytes { Bytes }
import json { Json }

pub data Lookup is Json, Bytes { service: Text, id: Int, size: Amount, note: Text }

pub type Found = missing | found(Product)
pub data Product { name: Text, price: F64?, tags: List<Text>, stock: Map<Text, Int> }

// A value with an `==` of its own, which leaves out a field.
pub type Cached { value: Int, age: Int }

Cached is Equal {
  fn equals(self, other: Self) -> Bool { @value == other.value }
}

pub type Saved = SavedPlan<Lookup, Text, Int>

pub fn plan_of(lookups: [Lookup], limits: Map<Text, Limits>) -> Plan<Lookup, Text, Int> {
  claim result.addresses.size == lookups.size
  claim every at, lookup in lookups {
    result.addresses[at] == address_of(lookup)
      and result.entry_for(address_of(lookup))
        == (first_like(lookups, lookup), first_like(lookups, lookup).size)
      and result.limits_for(lookup.service) == limits_in(limits, lookup.service)
  }

  Plan(
    lookups,
    identity: lookup => lookup.id,
    destination: lookup => lookup.service,
    size: lookup => lookup.size,
    limits: service => limits.get(service) else Limits {},
  )
}

// The next three laws are about the caller's own list and limits, and not what a plan keeps of
// them.

// No service is sent more than it accepts, or a request that the caller didn't make of it.
pub proof fn no_call_is_too_much(lookups: [Lookup], limits: Map<Text, Limits>, at: Size) {
  require at < plan_of(lookups, limits).batches().size

  spec batch = plan_of(lookups, limits).batches()[at]
  spec accepted = limits_in(limits, batch.destination)

  claim 1 <= batch.requests().size <= accepted.max_count
  claim batch.requests().sum(lookup => lookup.size) <= accepted.max_size
  claim every lookup in batch.requests() {
    lookup.service == batch.destination
      and lookups.has(lookup)
      and lookup == first_like(lookups, lookup)
  }

  prove every i, item in batch.items { batch.requests()[i].size == item.size }
}

// No request is lost, sent twice, or given up on while it would fit.
pub proof fn each_request_is_sent_once_or_reported(
  lookups: [Lookup],
  limits: Map<Text, Limits>,
  at: Size,
) {
  require at < lookups.size

  spec plan = plan_of(lookups, limits)
  spec fits =
    first_like(lookups, lookups[at]).size <= limits_in(limits, lookups[at].service).max_size

  claim times_sent(plan.batches(), address_of(lookups[at])) == if fits { 1 } else { 0 }
  claim plan.too_large().has(address_of(lookups[at])) == not fits
}

// Nobody gets another request's answer, or one that any reply contradicts.
pub proof fn answers_are_their_own(
  lookups: [Lookup],
  limits: Map<Text, Limits>,
  replies: [Reply<Text, Int, Text>],
  at: Size,
) {
  require at < lookups.size

  claim if plan_of(lookups, limits).reassemble(replies).outcomes[at] is :answered(value) {
    replies.has(Reply { destination: lookups[at].service, id: lookups[at].id, value })
      and every reply in replies {
        if reply.destination == lookups[at].service and reply.id == lookups[at].id {
          reply.value == value
        }
      }
  }
}

// The other laws take `Limits {}` as they find it. This says that a limit which is left out has
// room for any list and any request.
pub proof fn limits_that_are_left_out_refuse_nothing(lookups: [Lookup], size: Amount) {
  claim lookups.size <= Limits {}.max_count
  claim size <= Limits {}.max_size
}

// However the replies are shuffled, each request has the same outcome.
pub proof fn order_of_replies_is_ignored(
  plan: Plan<Lookup, Text, Int>,
  replies: [Reply<Text, Int, Text>],
  shuffled: [Reply<Text, Int, Text>],
) {
  require is_permutation(replies, shuffled)

  claim plan.reassemble(replies).outcomes == plan.reassemble(shuffled).outcomes
}

// These three stand for the values whose `==` is looser than being identical. The answer may then
// be another of several equal ones, such as 0.0 and -0.0.
pub proof fn order_is_ignored_for_floats(
  plan: Plan<Lookup, Text, Int>,
  replies: [Reply<Text, Int, F64>],
  shuffled: [Reply<Text, Int, F64>],
) {
  require is_permutation(replies, shuffled)

  claim are_alike(plan.reassemble(replies).outcomes, plan.reassemble(shuffled).outcomes)

  order_is_ignored(plan, replies, shuffled)
}

pub proof fn order_is_ignored_for_compound_values(
  plan: Plan<Lookup, Text, Int>,
  replies: [Reply<Text, Int, Found>],
  shuffled: [Reply<Text, Int, Found>],
) {
  require is_permutation(replies, shuffled)

  claim are_alike(plan.reassemble(replies).outcomes, plan.reassemble(shuffled).outcomes)

  order_is_ignored(plan, replies, shuffled)
}

pub proof fn order_is_ignored_for_custom_equality(
  plan: Plan<Lookup, Text, Int>,
  replies: [Reply<Text, Int, Cached>],
  shuffled: [Reply<Text, Int, Cached>],
) {
  require is_permutation(replies, shuffled)

  claim are_alike(plan.reassemble(replies).outcomes, plan.reassemble(shuffled).outcomes)

  order_is_ignored(plan, replies, shuffled)
}

// A retry sends each unanswered request once, and repeats no call whose outcome is already known.
pub proof fn retry_asks_for_what_is_missing(
  plan: Plan<Lookup, Text, Int>,
  replies: [Reply<Text, Int, Text>],
  at: Size,
) {
  require at < plan.addresses.size

  claim times_sent(plan.reassemble(replies).retry.batches(), plan.addresses[at])
    == if plan.reassemble(replies).outcomes[at] is :unanswered { 1 } else { 0 }

  spec report = plan.reassemble(replies)
  spec address = plan.addresses[at]

  // The retry lists just what's unanswered, and none of that is too large.
  prove report.retry.addresses.has(address) == (report.outcomes[at] is :unanswered)
  prove report.retry.is_due(address) == report.retry.addresses.has(address)
}

// Two lists make equal plans just when each position has the same first request and limits.
pub proof fn equal_plans_are_for_the_same_requests(
  a: [Lookup],
  a_limits: Map<Text, Limits>,
  b: [Lookup],
  b_limits: Map<Text, Limits>,
) {
  claim (plan_of(a, a_limits) == plan_of(b, b_limits))
    == (a.size == b.size and every at in 0..a.size {
      first_like(a, a[at]) == first_like(b, b[at])
        and limits_in(a_limits, a[at].service) == limits_in(b_limits, b[at].service)
    })
}

// However two plans were made, if they're equal then they do the same.
pub proof fn equal_plans_act_alike(
  a: Plan<Lookup, Text, Int>,
  b: Plan<Lookup, Text, Int>,
  replies: [Reply<Text, Int, Text>],
) {
  require a == b

  claim a.batches() == b.batches()
  claim a.reassemble(replies) == b.reassemble(replies)

  equal_plans_have_equal_batches(a, b)
  prove every address: Address<Text, Int> { a.is_due(address) == b.is_due(address) }
  prove a.reassemble(replies).outcomes == b.reassemble(replies).outcomes
  prove a.reassemble(replies).retry.addresses == b.reassemble(replies).retry.addresses
  parts_are_equal(a.reassemble(replies).retry, a, b.reassemble(replies).retry, b)
}

pub proof fn plans_read_back_from_bytes(plan: Plan<Text, Text, Text>) {
  claim bytes.try_decode<Plan<Text, Text, Text>>(bytes.encode(plan)) == plan
}

// A format writes a plan as its stand-in. The prover can't follow JSON through this one, or bytes
// if a request is a record. So for those, these two laws are the halves of a round trip. In JSON,
// putting each part's text in a string and taking it out again is only tested, since the prover's
// laws leave out a line that's written by hand.
pub proof fn stand_ins_read_back(saved: Saved) {
  claim saved.parts_read_back()
  tested claim json.try_decode<Saved>(json.encode(saved)) == saved
  claim bytes.try_decode<Saved>(bytes.encode(saved)) == saved
}

// `==` ignores the order of Maps, so this also covers a store that has reordered them.
pub proof fn no_plan_is_refused_or_changed(plan: Plan<Lookup, Text, Int>, saved: Saved) {
  require saved == plan.stand_in()

  claim Plan<Lookup, Text, Int>.from_stand_in(saved) is some(loaded)
    and loaded == plan
    and plan == loaded
}

// The claims are also checked for floats, where a value may not equal itself.
pub fn float_outcomes(
  plan: Plan<Lookup, Text, Int>,
  replies: [Reply<Text, Int, F64>],
) -> List<Outcome<F64>> {
  plan.reassemble(replies).outcomes
}

// The first of the lookups that this one repeats, which may be itself.
spec fn first_like(lookups: [Lookup], lookup: Lookup) -> Lookup {
  lookups.first_where(other => address_of(other) == address_of(lookup)) else lookup
}

spec fn address_of(lookup: Lookup) -> Address<Text, Int> {
  Address { destination: lookup.service, id: lookup.id }
}

spec fn limits_in(limits: Map<Text, Limits>, service: Text) -> Limits {
  limits.get(service) else Limits {}
}
