// The first version of priced_job.stet's request.
part of main

data Price { price: u32 }
pub Price is Json

const three_dollars = Price { price: 3 }
