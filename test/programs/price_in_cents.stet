// The second version of priced_job.stet's request.
part of main

data PriceV1 { price: u32 }
pub PriceV1 is Json

pub data Price { price: Int }

pub Price is Json {
  version = 2
  fn upgrade(take old: PriceV1) -> Price { Price { price: Int(old.price) * 100 } }
}

const three_dollars = Price { price: 300 }
