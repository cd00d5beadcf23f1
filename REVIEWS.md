# Reviews

## 2027-01-07, at 486036f

### What I tried
Everything was run from separate projects that import the package.
- 1,500 drawn runs of 13 rounds and up to 150 requests, against a model written in Python from the tickets. They had late, repeated, blank and wrong-length lists and "not found" values, and were saved as sorted JSON or bytes after each round. Every call and outcome agreed.
- Saved runs through real jq 1.6 and Node, with optional, float, Decimal, Map, Frozen, odd text and `json.Tree` values. Only bugs 1 and 2 showed.
- Empty plans, optional and extreme ids, deeply nested requests, and 200,000 ids chosen to hash badly. All were right, and none took over 5 s.
- One long id moved about among short ones, which found bug 3.
- Releases with two more sets of types, and a run saved by the previous version. All worked, with no new step.

### Bugs
**1. After a store sorts its JSON, a run of `json.Tree` values reports a conflict between identical replies.**
- Input: a `Run<Int, Text, Int, json.Tree>` of 1, 2 for "shop", with 3 attempts. The list for [1, 2] is `{"name":"tea","cents":250}`, blank. Save the next run with `json.encode_deep`, pass it through `jq -S .`, read it back, and hand it the same list again, as a late repeat.
- Right answer: the run that's read back equals the original, and 1 is still answered. Rules 10 and 18 and README.md promise that for a store that sorts members, and make no exception for any type that can be saved.
- What it did: the run opened with no error but didn't equal the original, and 1 became `:conflict`, which is never retried. Without the store, 1 stays answered. The value `{"price":2.50}` does the same after jq, or after JavaScript's `JSON.parse` and `JSON.stringify`. A plan whose request is the first of those Trees also reads back unequal once it's sorted.

**2. A store that rounds silently changes a Decimal that's far under 2^53.**
- Input: a run whose values are `Decimal(8)`, with the reply that 2 is 987654321.12345678. Save it as JSON, pass it through `jq -S .`, and read it back.
- Right answer: 2 is 987654321.12345678. Rules 10 and 18 and README.md ask only that my numbers be under 2^53.
- What it did: it opened with no error, and answered 987654321.12345680. A `Decimal(18)` of 0.123456789012345678 also changes, after jq or JavaScript, and a repeat of that reply is then a conflict.

**3. One long id in a rejected call can make a run take 70 times the memory, and 190 times the space to save.**
- Input: 10,000 texts that are their own identities, as in README.md's translation example, with no limits and 3 attempts. The first is 100,000 bytes long, and the rest are "sentence 1" to "sentence 9999". The service rejects any call that holds the long one, and answers the others.
- Right answer: about the same cost wherever the long text stands. README.md says that a round's memory grows roughly in proportion to the requests and replies, and warns only of long reasons. The texts come to 230 KB. With the long one last, the whole run peaks at 14 MB, and it saves as 2.6 MB of JSON after round 1.
- What it did: with the long one first, it peaked at 968 MB, and saved as 503 MB after round 1. Position 5,000 takes as much memory, and so do 1,000 texts whose first is 1 MB. With 250,000 bytes first of 10,000, it saved as 1.25 GB. The calls still ended with just the long text rejected.

### For the owner to decide
- **README.md's advice for a list of the wrong length can lose a whole call to one request.** Run 1, 2, 3, 4 with 3 attempts, at a service that leaves 3 out of its list. Reported as `:unavailable("wrong length")`, as advised, all four are given up. Reported as `:rejected`, the outcomes are 10, 20, rejected, 40. That costs more calls if a service cuts every list short. Which should it advise?
- **That advice doesn't suit a late list.** If its call isn't one of this round's, reporting it as failed gets the whole round refused with `:unknown_call`. README.md doesn't say to drop such a list.
- **Damage that leaves valid JSON isn't noticed.** With `max_count` misspelled, a saved plan for 1, 2, 3 with a count limit of 2 opens and sends [1, 2, 3]. With a reply's 10 changed to 70, a saved run opens and answers 70. Is that enough for "damaged plans are still refused"?
- **A list of the right length in the wrong order** gives requests their neighbors' answers, as README.md warns. Nothing in the package could detect it.

A NaN and an `==` that means "near enough" behave as README.md warns, and the owner has already accepted both.

## 2027-01-07, at fe449a3

### What I tried
I looked where the review above didn't, again from separate projects. I didn't try its three bugs again, and no code has changed since.
- Saved runs with 25 more sets of types, as bytes and through jq 1.6 and Node. They had tiny Decimals, F32, `Int??`, variants, tuples, Moments, bytes and ids such as "\_\_proto\_\_". All read back equal. So did Trees and recursive ids at every depth tried up to their limits, and a run of 2,000,000 requests.
- Changing my own saved types under a saved plan or run, by a new field, a rename or a new version. No data was lost or misread, unless I overrode an error about my own type.
- Upgrading from three earlier versions, with saved JSON, bytes and `Limits` in my own record. README.md's one command was enough, and the latest of them needed none.
- Releases for JavaScript and Wasm with 200,000 requests, under `must only panic explicitly`, and with calls made at the same time by `tasks.map`. All gave the right answers.
- Times and memory at 10,000 and 40,000 requests, with long, list and Frozen ids, long destinations and large values. They grew in proportion.
- Using the package through another package, which found the bug.

### Bugs
**1. `stet add` fails for a library that uses this package, and says that this package may panic.**
- Input: make a package, and run `stet add PATH_TO_THIS_FOLDER local/batch_out` in it. Give it this prices.stet, with which its own `stet release` passes. Then, in an empty project, run `stet add PATH_TO_THAT_PACKAGE local/prices`.
  ```stet
  pub module
  import local/batch_out { Limits, Plan }
  pub fn calls(items: [Int]) -> List<List<Int>> {
    Plan(items, i => i, _ => "shop", _ => 1, _ => Limits { max_count: 2 }).batches().map(b => b.requests())
  }
  ```
- Right answer: `add: passed`, as when this package is added directly. SPEC.md asks for a package that others import, README.md says that none of its own code panics, and an earlier ticket asked that `stet add` stop telling users that it could.
- What it did: it exited with 3 and `add: NOT READY`. It gave `unproved` errors at batch_out.stet:225 and 228 ("This index may be out of range") and running.stet:264 (that, and "This `panic` would crash the program"), each with "Its author needs to fix it". It does the same for a library that uses a run, and in a project that has already added this package directly.
- How much it hurts: the packages are still installed, and the two such programs that I released built and gave the right answers. So it's a false alarm, but it stops a script that checks the exit code. A small package of my own with `must not panic`, wrapped in the same way, was added with no error. I can't say whether the fault is this package's or the toolchain's.

### For the owner to decide
- **A harmless change to my request type stops my build, and blames `Plan`.** Save a `Plan<Ask, Text, Text>` in a record, run `stet accept`, and then give `Ask` a field with a default. `stet check` fails with `old-bytes`, saying that the code that reads `Plan` has changed, and offers `Plan:same` or giving up the old data. With a list of batches in the plan's place, it passes. README.md's `Plan:same` command mends it and loses nothing, but README.md gives that only as a step to take once, when upgrading. Should it name this case too?
- **Calling `next` after each call, and not after each round, gives up requests that were never sent.** README.md warns of this. With 10,000 requests, 100 to a call, 3 attempts and a service that always answers, the run finishes after 3 calls, with 9,700 given up for no reason. Nothing tells that from a silent service. Is the warning enough?
- **A long reason is costly,** as README.md warns. If those 100 calls each fail with a 50 KB error page as the reason, the run saves as 501 MB and peaks at 972 MB. With "timeout", that's 1.5 MB and 13 MB. A service chooses how long its errors are, so should the package limit or share them?
- **Each late reply that's handed in by itself costs a whole round.** 10,000 of them, handed one at a time to a finished run of 10,000, take 15 s. That's within README.md's bound for a round, but it doesn't advise gathering them first.
