// Turns a list of requests into deduplicated batches for several destinations, and then puts the
// replies back into the positions of the original list.

pub module

import ./packing

pub type Count = packing.Count
pub type Amount = packing.Amount
pub type Limits = packing.Limits
pub type Item<Request: Owned, Id: Owned> = packing.Item<Request, Id>

pub type Batch<Request: Owned, Destination: Owned, Id: Owned> =
  packing.Batch<Request, Destination, Id>
