// Plans whose requests are records, which go to two services with different limits.
import batch_out { Amount, Limits, Plan, Reply }
import bytes { Bytes }
import json { Json }

pub type Service = users | orders

// The note isn't part of a lookup's identity, so it tells repeats apart.
pub data Lookup is Json, Bytes { service: Service, id: Int, size: Amount = 1, note: Text = "" }

pub fn user(id: Int, size: Amount = 1) -> Lookup { Lookup { service: :users, id, size } }
pub fn order(id: Int, size: Amount = 1) -> Lookup { Lookup { service: :orders, id, size } }

pub table limits_of(service: Service) -> Limits {
  :users  => Limits { max_count: 2, max_size: 10 }
  :orders => Limits { max_count: 3, max_size: 20 }
}

pub fn lookup_plan(lookups: [Lookup]) -> Plan<Lookup, Service, Int> {
  Plan(
    lookups,
    identity: lookup => lookup.id,
    destination: lookup => lookup.service,
    size: lookup => lookup.size,
    limits: limits_of,
  )
}

// Each batch as its destination and its ids.
pub fn ids_by_batch(plan: Plan<Lookup, Service, Int>) -> List<(Service, List<Int>)> {
  plan.batches().map(batch => (batch.destination, batch.items.map(item => item.id)))
}

pub fn reply(to: Lookup, value: Str) -> Reply<Service, Int, Text> {
  Reply { destination: to.service, id: to.id, value }
}
