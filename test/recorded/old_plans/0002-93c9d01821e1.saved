// `stet accept` wrote this. Don't edit it (stet doc SCHEMAS).
stet 55
after 0001-37d0df4b65fd
program src/main.stet

type ./src/main.Job in bytes by std/format.Coded<std/bytes.Format<std/bytes.Anywhere>>
  sum -	1417b194ece09d55ed9def6f741d1513 read
  step 2 ee455d2a	-	f8dc1c9d1579755e	breaks		loses	`Plan` is written by other code
  step 3 ee455d2a	-	62b9dcf9f209da21	adds			its author vouched for it

copy from_deps/local_batch_out/batch_out.stet	Plan is Equal
  Plan<Request: Equal, Destination, Id> is Equal {
    fn equals(self, other: Self) -> Bool {
      @addresses == other.addresses
        and @queues.all(
          (destination, queue) => queue.entries.is_empty() or other.queues.get(destination) == queue
        )
    }
  }

copy from_deps/local_batch_out/packing.stet	import
  import json { Json }

copy from_deps/local_batch_out/packing.stet	Limits is Json
  pub Limits is Json { omits_defaults = true }
