// Each of four types with versions has one place in a run, so none can make up for another. Each run
// is written with the old type in that place, and read with the new one.
import json { Json }
import local/batch_out { Limits, Plan, Reply, Run }

data PricedRequestV1 { price: u32 }
pub PricedRequestV1 is Json

pub data PricedRequest { price: Int }

pub PricedRequest is Json {
  version = 2
  fn upgrade(take old: PricedRequestV1) -> PricedRequest {
    PricedRequest { price: Int(old.price) * 100 }
  }
}

data PricedDestinationV1 { price: u32 }
pub PricedDestinationV1 is Json

pub data PricedDestination { price: Int }

pub PricedDestination is Json {
  version = 2
  fn upgrade(take old: PricedDestinationV1) -> PricedDestination {
    PricedDestination { price: Int(old.price) * 100 }
  }
}

data PricedIdV1 { price: u32 }
pub PricedIdV1 is Json

pub data PricedId { price: Int }

pub PricedId is Json {
  version = 2
  fn upgrade(take old: PricedIdV1) -> PricedId { PricedId { price: Int(old.price) * 100 } }
}

data PricedValueV1 { price: u32 }
pub PricedValueV1 is Json

pub data PricedValue { price: Int }

pub PricedValue is Json {
  version = 2
  fn upgrade(take old: PricedValueV1) -> PricedValue { PricedValue { price: Int(old.price) * 100 } }
}

data Job<R: Owned + Copy, D: Owned + Copy + Key, I: Owned + Copy + Key, V: Owned + Copy> {
  run: Run<R, D, I, V>,
}

Job<R: Json, D: Json, I: Json, V: Json> is Json { is_saved = true }

// The request has used an attempt, and there's a reply from the round after.
fn job_of<R: Owned + Copy, D: Owned + Copy + Key, I: Owned + Copy + Key, V: Owned + Copy>(
  request: R,
  destination: D,
  ids: (I, I),
  value: V,
) -> Job<R, D, I, V> {
  plan = Plan([copy request], _ => copy ids.0, _ => copy destination, _ => 1, _ => Limits {})
  run = Run<R, D, I, V>(plan, attempts: 3).next([], [])
  Job { run: run.next([Reply { destination, id: ids.1, value }], []) }
}

fn check<Old: Json, New: Json + Owned + Equal>(earlier: Old, current: New) {
  for saved in [json.encode(earlier), json.encode(current)] {
    if json.decode<New>(saved) != current { panic("it wasn't upgraded just once") }
  }
}

fn main() {
  check(
    job_of(PricedRequestV1 { price: 3 }, 0, (1, 2), 10),
    job_of(PricedRequest { price: 300 }, 0, (1, 2), 10),
  )

  check(
    job_of(1, PricedDestinationV1 { price: 3 }, (1, 2), 10),
    job_of(1, PricedDestination { price: 300 }, (1, 2), 10),
  )

  check(
    job_of(1, 0, (PricedIdV1 { price: 3 }, PricedIdV1 { price: 4 }), 10),
    job_of(1, 0, (PricedId { price: 300 }, PricedId { price: 400 }), 10),
  )

  check(
    job_of(1, 0, (1, 2), PricedValueV1 { price: 3 }),
    job_of(1, 0, (1, 2), PricedValue { price: 300 }),
  )
}
