// Opens a plan from old bytes and from new ones, and prints the calls of each.
import bytes { Bytes }
import codec
import local/batch_out { Limits, Plan }

data Job is Bytes { plan: Plan<Int, Text, Int> }

// The job below, as the package's first version saved it.
const old_hex = "81d97082bea078c56445757365727382415fabed82ae7178ec1fffffffffffffff7f02660282"
  + "1837fcfa020101821837fcfa010103821837fcfa0301466f726465727382415fabed82ae7178"
  + "ec021fffffffffffffff7f680a821837fcfa0a010b821837fcfa0b010c821837fcfa0c030d82"
  + "1837fcfa0d01a802d85d61d60245757365727301457573657273024575736572730345757365"
  + "72730a466f72646572730b466f72646572730c466f72646572730d466f7264657273"

fn main() {
  plan = Plan(
    [2, 1, 2, 3, 10, 11, 12, 13],
    identity: n => n,
    destination: n => if n < 10 { "users" } else { "orders" },
    size: n => if n == 12 { 3 } else { 1 },
    limits: name => if name == "users" { Limits { max_count: 2 } } else { Limits { max_size: 2 } },
  )

  old_bytes = codec.from_hex(old_hex) else panic("it isn't hex")
  for saved in [old_bytes, bytes.encode(Job { plan })] {
    job = bytes.try_decode<Job>(saved) else panic("the job was refused")
    if job.plan != plan { panic("the plan has changed") }
    Console.print("{job.plan.batches().map(batch => (batch.destination, batch.requests()))}")
  }
}
