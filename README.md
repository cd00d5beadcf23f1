# Batch Out and Reassemble
This is a Stet package for a program that has many lookups to make, at services that accept limited batches. It drops the repeats, packs the rest into batches for each service, and puts the replies back into the positions of your original list. It also retries what fails, finds the requests that a service rejects, and says when to stop. You make the calls yourself, so it uses no ports and suits any client.

## How to use it
Add the package to your project with `stet add PATH_TO_THIS_FOLDER local/batch_out`.

1. Make a **plan** from your requests. You say what identifies each one, which service is its destination, how large it is, and what each destination accepts in one call.
2. Start a **run** of that plan. In each round, make the calls that the run gives you, and hand back the replies and the calls that failed.
3. When the run is finished, read its **report**, which has one outcome for each of your requests.

To try this example, save it as src/main.stet, and run `stet run src/main.stet`.

```stet
import local/batch_out { Batch, FailedCall, Failure, Limits, Plan, Reply, Run }

data Lookup { shop: Text, item: Text }

// Your own call goes here. This shop rejects a call that asks for "???", and has no price for jam.
fn ask_prices(call: Batch<Lookup, Text, Text>) -> List<Reply<Text, Text, Int>> {
  if call.requests().any(lookup => lookup.item == "???") { fail Failure.rejected("bad item") }
  known = call.requests().filter(lookup => lookup.item != "jam")
  known.map(lookup => Reply { destination: call.destination, id: lookup.item, value: 250 })
}

fn main() {
  lookups = ["tea", "jam", "???", "tea"].map(item => Lookup { shop: "corner", item })
  plan = Plan(
    lookups,
    identity: lookup => lookup.item,
    destination: lookup => lookup.shop,
    size: lookup => lookup.item.size,
    limits: _shop => Limits { max_count: 100, max_size: 4096 },
  )

  // The types are those of a request, a destination, an id and a reply's value.
  var run = Run<Lookup, Text, Text, Int>(plan, attempts: 3)
  while not run.is_finished() {
    var replies = List<Reply<Text, Text, Int>>(), failed = List<FailedCall<Text, Text>>()
    for call in run.calls() {
      replies.append(ask_prices(call)) catch failure { failed.push(FailedCall(call, failure)) }
    }

    run = run.next(replies, failed)
  }

  report = run.report()
  for reply in report.unexpected { Log.line("nobody asked about {reply.id}") }
  for at, outcome in report.outcomes {
    item = lookups[at].item
    Console.print(match outcome {
      :answered(cents) => "{item} costs {cents}"
      :conflict => "{item} has more than one price"
      :too_large => "{item} is too large to ask about"
      :rejected(reason) => "{item} was rejected: {reason}"
      :given_up(reason) => "{item} was given up: {reason else "no reply"}"
      :unanswered => "{item} is still to be sent"
    })
  }
}
```

It prints:

```text
tea costs 250
jam was given up: no reply
??? was rejected: bad item
tea costs 250
```

For a larger example, demo/main.stet makes ten thousand lookups at two unreliable services, in about 40 ms. Build it with `stet build demo/main.stet -o tmp/demo`, and run `tmp/demo`.

## Plans
| Call | What it gives |
|-|-|
| `Plan(requests, identity, destination, size, limits)` | A plan. If one of your four functions fails, so does this, with the same failure. |
| `plan.batches()` | The calls to make. Each has a `destination` and `items`, each with an `id`, a `request` and a `size`. `batch.requests()` lists just the requests. |
| `plan.too_large()` | The destination and id of each distinct request that's over its destination's `max_size` by itself, in the order that they first appear. |
| `plan.addresses` | The destination and id of each original request, in its position. |
| `plan.is_empty()` | Whether it has no requests. |

Requests with the same identity and the same destination are one request, and the first is the one that's measured and sent. So put everything that affects the answer in the identity, which can be a tuple or a record. The same identity at two destinations is two requests, so a reply names both its destination and its id.

Each destination has its own `max_count` and `max_size`, and you can leave out either. A batch's size is the sum of its requests' sizes, so count separators in `size`, and take any fixed overhead off `max_size`.

Destinations, and the requests for each, keep the order in which they first appear. A batch ends only when the next request doesn't fit. Requests aren't reordered to save calls.

## Runs
| Call | What it gives |
|-|-|
| `Run<Request, Destination, Id, Value>(plan, attempts)` | A run, with at least 1 attempt for each request. |
| `run.calls()` | This round's calls, as batches. The first round's are the plan's. |
| `run.is_finished()` | Whether it has no calls. |
| `FailedCall(call, :rejected(reason))` | A call whose contents the service objected to. |
| `FailedCall(call, :unavailable(reason))` | A call that failed in another way, such as a timeout. |
| `run.next(replies, failed_calls)` | The next run. It doesn't change this one. |
| `run.report()` | The report so far. |
| `run.plan`, `run.attempts`, `run.replies` | What it started with, and all the replies so far. |

A reply counts even if its call failed. This is what happens to the requests that have none:

| Their call | What happens |
|-|-|
| Was rejected, and held one request | It ends as rejected, with that call's reason. |
| Was rejected, and held more | They're split in order into two halves, with any odd one in the first. No attempt is used. |
| Was unavailable, or didn't fail | Each uses an attempt. One that has used them all is given up, with the reason from its latest unavailable call, or `none`. |

In later rounds, what's left of a half is a call of its own, which may be split again but is never joined with anything. The other requests are packed in order. Destinations keep the plan's order, and each one's calls are ordered by where their first requests stand in the plan.

- **One `next` is one round.** Make all of its calls first, since a call that you say nothing about uses an attempt.
- **A run never waits,** so pause between rounds yourself if a service needs that.
- **A late reply still counts,** even if its request has ended. Hand it in with the next round's replies, or after the run is finished. Gather late replies and hand them in together, since each `next` costs a whole round.
- **A round can be refused.** A call is known by its destination and its ids, in order. `next` fails with a `RoundError`, which is `:unknown_call` if a failure isn't for one of this round's calls, or else `:failed_twice` if two are for one call. You still have the run as it was.

## Reports
`report.outcomes` has one outcome for each original request, in its position. A request is `:answered(value)` if its replies are all equal, and a `:conflict`, which isn't retried, if any differ. It's `:too_large` if it couldn't be sent, and `:unanswered` while it's still to be sent. A run may also end it as `:rejected(reason)` or `:given_up(reason)`.

`report.conflicting` has all the replies to the requests in conflict, and `report.unexpected` has those to anything that wasn't sent. A request with no reply is retried, so if "not found" is a final answer, make it a value.

You can also do without a run. Send `plan.batches()`, and pass the replies to `plan.reassemble(replies)`. That doesn't change the plan, so you can call it again as more replies come. Its outcomes are of type `Outcome`, and a run's are `RunOutcome`. Its report also has `retry`, a plan for just the unanswered positions, whose own outcomes line up with those positions, and not with the whole list.

## Answers by position
If a service answers with a bare list of values, in the order that you asked, `replies_to(call, places)` makes the replies. The call can be a plan's batch or a run's call.

```stet
import local/batch_out { Limits, Place, Plan, replies_to }

// Your own call goes here. This service gives `none` for a word that it couldn't deal with.
fn translate(words: [Text]) -> List<Text?> {
  words.map(word => if word == "tea" { some("thé") } else { none })
}

fn main() {
  words: List<Text> = ["tea", "???", "tea"]
  plan = Plan(words, word => word, _ => "french", _ => 1, _ => Limits {})
  replies = plan.batches().flat_map(call => {
    found = translate(call.requests())
    replies_to(call, found.map(one => if one is some(word) { Place.value(word) } else { :blank }))
  })

  for outcome in plan.reassemble(replies).outcomes {
    Console.print(if outcome is :answered(word) { word } else { "no answer" })
  }
}
```

It prints:

```text
thé
no answer
thé
```

- **Each `Place` is `:value(value)` or `:blank`.** Each value gives a reply with the call's destination and the id of the request in the same place, in the call's order. A blank gives no reply. If your service has no blanks, or its `none` means "not found", pass `found.map(one => Place.value(one))`, and every one is an answer.
- **The replies are ordinary ones.** You can mix them with replies that came with ids, hand them back beside a failure for the same call, or hand them back late. For a late list, keep the call that it was for, since the run's later calls may hold other requests.
- **A list that's too short or too long** is refused whole, since any of its values might be a neighbor's. `replies_to` fails with a `WrongLength`, which has the numbers of `requests` and `places`. If you know that a service leaves off only its last places, add those blanks yourself. A list of the right length in the wrong order can't be detected.
- **In a run, report that call as rejected,** as in `FailedCall(call, :rejected("wrong length"))`. The run then halves it until each request that the service leaves out is alone, and only those are lost. `:unavailable` is for a service whose lists come short whatever it's asked. It sends the same requests again, and gives them all up if that keeps happening.
- **Drop a late list of the wrong length,** and report no failure for it. Its call isn't one of this round's, so a failure would get the whole round refused.

## Time and memory
A plan's time and memory grow in proportion to the requests and replies. So, roughly, do those of each round, where the replies are all that have come so far. A long id costs only its own request, wherever that stands.

Each repeat gets its own copy of the answer, so to share a large one, reply with `Frozen.of(value)`. Each request also keeps its own copy of a failure's reason, so give a short one and not a whole response.

## Comparing
Plans, reports and runs have `==` if the requests and values in them do. Two plans are equal just when they have the same destination and id in each position, the same first request and size for each distinct request, and the same limits for each destination that they use. Two reports are equal just when all their parts are.

- **An `==` that means "near enough" makes the order of replies matter.** Each reply is compared with the first one to its request. So an answer is near every reply, but their order can decide whether there's a conflict. To avoid that, round the values and compare them exactly.
- **A NaN doesn't equal itself.** So a reply that holds one is a conflict if it's delivered twice, and a plan with one in a first request equals no plan, even its own copy. Use `F64?` for a number that may be missing.

## What's proved
These are proved of plans:
- Each distinct request is in exactly one batch, for its own destination, or else it's listed once as too large, which happens just when its size is over the limit. Nothing else is in a batch.
- Of a request's repeats, the first is the one that's measured and sent.
- No batch is empty, or is over its destination's count or size.
- A limit that's left out has room for any number of requests, or for a request of any size.
- Destinations, and the requests for each, are sent in the order that they first appear.
- No batch ends while its destination's next request would fit.
- There's one outcome for each request, in its position. For one that was sent, it's a conflict if two of its replies differ, unanswered if it has none, and otherwise their value. The rest are too large.
- Shuffling the replies doesn't change the outcomes, except that of several equal answers, such as 0.0 and -0.0, you may get another one.
- `unexpected` has just the replies to what wasn't sent, and `conflicting` just those to requests in conflict.
- The retry has just the unanswered positions, with the same requests, sizes and limits, and sends each of them once.
- Two plans are equal in just the cases that "Comparing" gives.
- Equal plans give the same batches in the same order, and equal reports for the same replies.

These are proved of runs:
- Every run finishes, whatever is handed back in the rounds that it accepts. With n distinct requests, the rounds that make calls number at most the attempts plus log2(n), rounded up.
- A request ends as rejected only if a call that held it alone was rejected, and as given up only after it has been sent `attempts` times in calls that weren't rejected.
- A run's answers, conflicts, requests that are too large, and unexpected and conflicting replies are just those that its plan gives for all the replies so far.
- Each round sends every unanswered request once, and nothing else. No call is empty or over its plan's limits, and each holds the requests that were planned. That's so for any run, even a damaged one.
- A round is refused just when a failure isn't for one of its calls, or two are for one call.

These are proved of answers by position:
- A list is refused just when its length isn't its call's. Otherwise there's one reply for each value, in order, with the call's destination and the id in the same place, and no other reply.
- Handed back with no other replies, the list for a plan's batch or for one of this round's calls answers each request with the value in its own place, even if the call failed. A request whose place is blank gets no answer and no conflict.
- However its replies are mixed with others, a list doesn't change the outcome that a plan gives to a request whose place is blank, or that isn't in its call.

It's also proved that none of the package's own code panics. `stet add` proves that again, which takes a few seconds, whether you add the package directly or add a library that uses it.

The proofs stop short in these ways:
- The code is generic, but the rules are proved for the sample types and functions in proved.stet, the demo and test/scale.stet, and not for yours. Some are proved only for text destinations and values, whole-number ids, and requests that are records of text and whole numbers. Shuffling is also proved for values that are floats, that hold records, lists and Maps, or whose own `==` leaves out a field.
- An `==` that means "near enough" breaks the rules for conflicts and shuffling.
- Your four functions are taken to give the same answer each time. They can still panic, and so can your own `==`, or comparing a recursive value that's too deep for the stack.
- The proofs of runs take a `FailedCall` as they find it.
- The proof that equal plans act alike assumes that no code can see how a Map is hashed.

## What's only tested
The tests compare plans and runs with slow, plain models. These things are tested, but not proved:
- A run's first calls are the plan's batches, and its later ones are split, packed and ordered as "Runs" says. The order of failures doesn't matter.
- `FailedCall(call, failure)` names that call and keeps that failure.
- "Not found" is an answer in a list of optional values, and the advice for a list of the wrong length loses only the requests that were left out.
- `too_large()` keeps its order.
- Runs, reports, a NaN and an inexact `==` behave as "Comparing" says, and the first of several equal replies, such as 0.0 and -0.0, is the answer.
- Your functions' failures are passed on, and sizes and limits aren't asked for twice.
- The examples above and all of tests/ work from another project. `stet add` warns of no panics, and a program with recursive ids, a NaN, an inexact `==` and functions that have effects can be released.
- 200,000 requests are quick, in the worst shapes that we know of.

A run's memory is only measured by hand. Each section below says what's proved or tested of it.

## Saving
Plans and runs are plain data. You can copy them, and write them as JSON or bytes if your requests, destinations, ids and values allow that. One that's read back equals the original, and makes the same calls in the same order.

That holds even if your store sorts the members of JSON objects, or rounds their numbers to 64-bit floats as JavaScript and jq 1.6 do. A plan or a run writes its parts as strings that hold their JSON, so such a store can't change a `json.Tree`, a Decimal or anything else in them, and no type is refused on its account. A run's `attempts` is outside the strings, so keep it under 2^53 if your store rounds. Your own fields beside the plan or run aren't protected.

`run.replies` is one of those parts. It's a `QuotedList`, which is a List that JSON writes as a string. To write it plainly, put it in a field whose type is a List. A limit that's left out isn't written in JSON, in a plan or in a record of your own.

Inside the strings, the package can't tell which of Stet's JSON readers you called, so it treats them all alike:
- A member that your type doesn't have is refused, unless the type lists it in `removed` or keeps it in a `json.Unknown`. That's so even under `json.decode`, which skips unknown members elsewhere. So a rollback or a misspelling never drops a field.
- A NaN or an infinity is accepted, even with `accepts_non_finite: false`, or in a server's request. To refuse one, say so in your type, as in `F64 where it.is_finite()`.
- A `json.RawJson` or a `json.Tree` may repeat a name, even under `decode_strict`. As anywhere in Stet's JSON, a `RawJson` loses its whitespace.
- An error names the damaged part, but not the place in it.

Not all damage can be noticed. When a plan is read, it's checked that its positions and requests agree, and that its sizes and limits are in range. Your functions aren't saved, so a request, size or limit that has been edited is taken as it's found, and a `max_count` or `max_size` that has been deleted counts as left out. A run's replies and used attempts are also taken as they're found. A damaged run is refused, or else still makes only calls that its plan allows.

These are proved of saving, for the same sample types:
- A plan whose requests, destinations and ids are text reads back equal from its bytes.
- Saving as bytes has two steps, and each reads back equal: from a plan to its saved form, a `SavedPlan`, and from that to bytes. The first does so even if the plan's Maps come back in another order. Except for a plan of texts, it's only tested that the two steps join.
- Each of a `SavedPlan`'s two parts reads back equal from the text that `json.encode` writes for it.
- A saved plan that lists a position without its request, or a request without a position, is always refused.

These are only tested:
- A whole plan reads back from JSON. The prover can't follow the hand-written step that puts each part's text in a string and takes it out again, or show that this text is the one that `json.encode` would write.
- A run reads back, from JSON or bytes.
- A store that sorts and rounds changes nothing.
- No field is dropped, in the form that's written now or in the older ones.
- A long id doesn't add to its neighbors' saved size.

## Upgrading
To take a newer version of the package, run the `stet add` command again. Plans and runs that any earlier version saved, as JSON or bytes, still open, and go on to the same calls and outcomes.

Versions are told apart by their JSON, shown here for the destination "shop":
- The oldest wrote **plain JSON**, with no strings, as in `"queues":{"shop":...}`.
- The next wrote strings with **keys and values in turn**, as in `"queues":"[\"shop\",...]"`.
- The package now writes `"queues":"{\"shop\":...}"`. If your version did too, there's nothing more to do.

If either older kind recorded a plan or a run in your saved/, even as bytes, stet stops your program with `old-bytes` errors. Run this once from your project's folder, and commit saved/:

```sh
stet accept src/main.stet $(stet check src/main.stet 2>&1 | grep -o '[^ ]*:same' | sort -u)
```

That's a single `stet accept`, with every `TYPE:same` that the errors ask for. Those depend on what you save, and stet refuses any that isn't needed. They're this package's types, such as `Plan` and `QuotedMap`, and your own records that hold a plan or a run. So upgrade when you have no changes of your own waiting to be accepted, or it would vouch for those too. If your main file has another name, use that in both places. Don't run the commands with `:lost` that the errors also offer, since no data has to be given up.

The command warns about going back, because both older kinds refuse the JSON and bytes that are written now.

If plain JSON holds a tree, a Decimal or a whole number of 2^53 or more, open it and save it again before it goes through a store that sorts or rounds. Do the same if it has the largest Int for a limit that was left out, since that plan is refused once it's rounded. Anything else that a store has already changed opens as it was changed, or is refused.

The records in plain JSON are upgraded only if your outermost type is marked `is_saved`. Otherwise they're taken to be of your type's current version, so open such data and save it again before you raise a version.

It's only tested that old plans and runs open, even once they're sorted, and that the command is needed just once.

## Changing your own types
Once you've recorded a plan or a run in saved/, `stet check` compares the types of its requests, ids, destinations and values, as it does any saved type. It names a field that you've renamed or dropped, or added with no default, and says how to keep the old data. `:same` doesn't get such a change accepted.

It also asks for `:same` after a harmless change, such as a new field with a default or a new version with its `upgrade`, because it can't follow the code that reads a plan. So first mend anything that it names, and then run the command under "Upgrading". If it asks `:same` of a type whose `where` or reader you've changed, that's yours to vouch for.

A record that has a `version` is always written with it, and upgraded when it's read, whether it's in a request, an id, a destination or a value. A program that has one needs `stet accept` before a release, even if it marks nothing as saved.

If your saved/ was recorded when the package wrote keys and values in turn, it doesn't show what's in a plan's JSON. So upgrade and accept first, and change your types afterwards. If you've already renamed or dropped a field, data that has it is refused until you give its old name with `as`, or list it in `removed`.

It's only tested that stet's check names an unsafe change, and that a record with versions builds and is upgraded.
