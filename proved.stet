// This file is only here for its proofs. A generic function is proved for the types and closures
// that the package gives it, so these calls supply some.
import ./batch_out { Amount, Limits, Plan }

pub data Lookup { service: Text, id: Int, size: Amount, note: Text }

pub fn plan_of(lookups: [Lookup], limits: Map<Text, Limits>) -> Plan<Lookup, Text, Int> {
  Plan(
    lookups,
    identity: lookup => lookup.id,
    destination: lookup => lookup.service,
    size: lookup => lookup.size,
    limits: service => limits.get(service) else Limits {},
  )
}
