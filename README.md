# Batch Out and Reassemble
A Stet package that turns a list of requests into deduplicated batches for several destinations, and then puts unordered, partial replies back into the positions of the original list. A run retries what fails, finds the requests that a service rejects, and says when to stop. You make the calls yourself, so it uses no ports and suits any client.

Add it with `stet add PATH_TO_THIS_FOLDER local/batch_out`.

```stet
import local/batch_out { Batch, FailedCall, Failure, Limits, Plan, Reply, Run }

data Lookup { shop: Text, item: Text }

// Your own call goes here. This shop rejects a call that asks for "???", and has no price for jam.
fn ask_prices(call: Batch<Lookup, Text, Text>) -> List<Reply<Text, Text, Int>> {
  if call.requests().any(lookup => lookup.item == "???") { fail Failure.rejected("bad item") }
  known = call.requests().filter(lookup => lookup.item != "jam")
  known.map(lookup => Reply { destination: call.destination, id: lookup.item, value: 250 })
}

fn main() {
  lookups = ["tea", "jam", "???", "tea"].map(item => Lookup { shop: "corner", item })
  plan = Plan(
    lookups,
    identity: lookup => lookup.item,
    destination: lookup => lookup.shop,
    size: lookup => lookup.item.size,
    limits: _shop => Limits { max_count: 100, max_size: 4096 },
  )

  // The types are those of a request, a destination, an id and a reply's value.
  var run = Run<Lookup, Text, Text, Int>(plan, attempts: 3)
  while not run.is_finished() {
    var replies = List<Reply<Text, Text, Int>>(), failed = List<FailedCall<Text, Text>>()
    for call in run.calls() {
      replies.append(ask_prices(call)) catch failure { failed.push(FailedCall(call, failure)) }
    }

    run = run.next(replies, failed)
  }

  report = run.report()
  for reply in report.unexpected { Log.line("nobody asked about {reply.id}") }
  for at, outcome in report.outcomes {
    item = lookups[at].item
    Console.print(match outcome {
      :answered(cents) => "{item} costs {cents}"
      :conflict => "{item} has more than one price"
      :too_large => "{item} is too large to ask about"
      :rejected(reason) => "{item} was rejected: {reason}"
      :given_up(reason) => "{item} was given up: {reason else "no reply"}"
      :unanswered => "{item} is still to be sent"
    })
  }
}
```

This prints `tea costs 250`, `jam was given up: no reply`, `??? was rejected: bad item` and `tea costs 250`. demo/main.stet makes ten thousand lookups against two unreliable services. Build it with `stet build demo/main.stet -o tmp/demo`, and run `tmp/demo`.

## The calls
| Call | What it gives |
|-|-|
| `Plan(requests, identity, destination, size, limits)` | A plan. If one of your four functions fails, so does this, with the same failure. |
| `plan.batches()` | The calls to make. Each has a `destination` and `items`, each with an `id`, a `request` and a `size`. `batch.requests()` lists just the requests. |
| `plan.too_large()` | The destination and id of each distinct request that's over its destination's `max_size` by itself. |
| `plan.addresses` | The destination and id of each original request, in its position. |
| `plan.is_empty()` | Whether it has no requests. |
| `plan.reassemble(replies)` | A report. It doesn't change the plan, so you can call it again as more replies come. |
| `report.outcomes` | For each original request, `:answered(value)`, `:conflict`, `:unanswered` or `:too_large`. |
| `report.unexpected` | The replies to anything that wasn't sent. |
| `report.conflicting` | All the replies to the requests that ended in a conflict. |
| `report.retry` | A plan for just the unanswered positions. Its own outcomes line up with those, and not with the whole list. |

- **Repeats.** Requests with the same identity and the same destination are one request, and the first is the one that's measured and sent. The same identity at two destinations is two requests, so a reply names both. So put everything that affects the answer in the identity, which can be a tuple or a record.
- **Limits.** Each destination has its own, and you can leave out either. A batch's size is the sum of its requests' sizes, so count separators in `size`, and take any fixed overhead off `max_size`.
- **Batches.** Destinations, and the requests for each, keep the order in which they first appear. A batch ends only when the next request doesn't fit. Requests aren't reordered to save calls.
- **Replies.** Equal replies to one request are one answer, and any that differ make a conflict, which isn't retried. A request with no reply is retried. If "not found" is a final answer, make it a value.
- **Your own `==`.** Each reply is compared with the first one to its request. So if `==` means "near enough", an answer is near every reply, but their order can decide whether there's a conflict. To avoid that, round the values and compare them exactly.
- **NaN** doesn't equal itself. So a reply that holds one is a conflict if it's delivered twice, and a plan with one in a first request equals no plan, even its own copy. Use `F64?` for a number that may be missing.
- **Large values.** Each repeat gets its own copy of the answer. To share a large one, reply with `Frozen.of(value)`.
- **Comparing.** If your request type has `==`, so do plans and reports. Two plans are equal just when they have the same destination and id in each position, the same first request and size for each distinct request, and the same limits for each destination that they use. Two reports are equal just when all their parts are.
- **Saving.** A plan is plain data. You can copy it, and write it as JSON or bytes if your request, destination and id types allow that. Read back, it equals the original and makes the same calls in the same order. A limit that's left out isn't written in JSON, in a plan or in a record of your own.
- **Stores.** That holds even if your store sorts the members of JSON objects, or rounds their numbers to 64-bit floats as JavaScript and jq 1.6 do. A plan writes its parts as strings that hold their JSON, so such a store can't change a `json.Tree`, a Decimal or anything else in them, and no type is refused on its account. Your own fields beside the plan aren't protected.
- **Inside those strings,** the package can't tell which reader you called, so it reads them all alike. An error names the damaged part, but not the place in it.
  - A member that your type doesn't have is refused, unless the type lists it in `removed` or keeps it in a `json.Unknown`. That's so even under `json.decode`, which skips unknown members elsewhere. So a rollback or a misspelling never drops a field.
  - A NaN or an infinity is accepted, even with `accepts_non_finite: false`, or in a server's request. To refuse one, say so in your type, as in `F64 where it.is_finite()`.
  - A `json.RawJson` or a `json.Tree` may repeat a name, even under `decode_strict`. As anywhere in Stet's JSON, a `RawJson` loses its whitespace.
  - A record that has a `version` is always written with it, and upgraded when it's read, whether it's in a request, an id, a destination or a value. A program that has one needs `stet accept` before a release, even if it marks nothing as saved.

Time and memory grow in proportion to the requests and replies. The whole demo takes about 40 ms.

## Runs
| Call | What it gives |
|-|-|
| `Run<Request, Destination, Id, Value>(plan, attempts)` | A run, with at least 1 attempt for each request. |
| `run.calls()` | This round's calls, as batches. The first round's are the plan's. |
| `run.is_finished()` | Whether it has no calls. |
| `FailedCall(call, :rejected(reason))` | A call whose contents the service objected to. |
| `FailedCall(call, :unavailable(reason))` | A call that failed in another way, such as a timeout. |
| `run.next(replies, failed_calls)` | The next run. It doesn't change this one. |
| `run.report()` | The `outcomes`, and the `unexpected` and `conflicting` replies of all rounds. A `RunOutcome` is one of a plan's four, `:rejected(reason)` or `:given_up(reason)`. It's `:unanswered` only while the request is still to be sent. |
| `run.plan`, `run.attempts`, `run.replies` | What it started with, and all the replies so far. `replies` is a `QuotedList`, which is a List that JSON writes as a string. To write it plainly, put it in a field whose type is a List. |

Replies count first, even from a failed call. Then, for each call's requests that still have no reply:

| The call | Those requests |
|-|-|
| Was rejected, and held one request | It ends as rejected, with that call's reason. |
| Was rejected, and held more | They're split in order into two halves, with any odd one in the first. No attempt is used. |
| Was unavailable, or didn't fail | Each uses an attempt. One that has used them all is given up, with the reason from its latest unavailable call, or `none`. |

- **Later rounds.** What's left of a half is a call of its own, which may be split again but is never joined with anything. The other requests are packed in order. Destinations keep the plan's order, and each one's calls are ordered by where their first requests stand in the plan. A run never waits, so pause between rounds yourself if a service needs that.
- **One `next` is one round.** Make all of its calls first, since a call that you say nothing about uses an attempt. Hand in a late reply with the next round's, or by itself once the run is finished. It counts even if its request has ended.
- **Refused rounds.** A call is known by its destination and its ids, in order. `next` fails with a `RoundError`: `:unknown_call` if a failure isn't for one of this round's calls, or else `:failed_twice` if two are for one call. You still have the run as it was.
- **Comparing and saving.** A run can be compared and saved as a plan can, if your replies' values allow it too, and survives the same stores. For one that rounds numbers, keep `attempts` under 2^53. A damaged run is refused, or else still makes only calls that its plan allows.

A round's time and memory grow roughly in proportion to the requests and the replies so far. A long id costs only its own request, wherever that stands. Each request keeps its own copy of a reason, so give a short one and not a whole response.

## Answers by position
If a service answers with a bare list of values, in the order that you asked, `replies_to(call, places)` makes the replies. The call can be a plan's batch or a run's call.

```stet
import local/batch_out { Limits, Place, Plan, replies_to }

// Your own call goes here. This service gives `none` for a word that it couldn't deal with.
fn translate(words: [Text]) -> List<Text?> {
  words.map(word => if word == "tea" { some("thé") } else { none })
}

fn main() {
  words: List<Text> = ["tea", "???", "tea"]
  plan = Plan(words, word => word, _ => "french", _ => 1, _ => Limits {})
  replies = plan.batches().flat_map(call => {
    found = translate(call.requests())
    replies_to(call, found.map(one => if one is some(word) { Place.value(word) } else { :blank }))
  })

  for outcome in plan.reassemble(replies).outcomes {
    Console.print(if outcome is :answered(word) { word } else { "no answer" })
  }
}
```

This prints `thé`, `no answer` and `thé`.

- **Places.** A `Place` is `:value(value)` or `:blank`. Each value gives a reply with the call's destination and the id of the request in the same place, in the call's order. A blank gives no reply. If your service has no blanks, or its `none` means "not found", pass `found.map(one => Place.value(one))`, and every one is an answer.
- **The replies are ordinary ones.** You can mix them with replies that came with ids, hand them back beside a failure for the same call, or hand them back late. For a late list, keep the call that it was for, since the run's later calls may hold other requests.
- **A list that's too short or too long** is refused whole, since any of its values might be a neighbor's. `replies_to` fails with a `WrongLength`, which has the numbers of `requests` and `places`. If you know that a service leaves off only its last places, add those blanks yourself. A list of the right length in the wrong order can't be detected.
- **In a run, report that call as rejected,** as in `FailedCall(call, :rejected("wrong length"))`. The run then halves it until each request that the service leaves out is alone, and only those are lost. `:unavailable` is for a service whose lists come short whatever it's asked. It sends the same requests again, and gives them all up if that keeps happening.
- **Drop a late list of the wrong length,** and report no failure for it. Its call isn't one of this round's, so a failure would get the whole round refused.

## Upgrading
Plans and runs that an earlier version saved, as JSON or bytes, still open, and go on to the same calls and outcomes. To take this version, run the `stet add` command above again.

If your program has recorded a plan or a run in saved/, stet then stops it with `old-bytes` errors, because this version saves in other forms. Run this once from your project's folder, and commit saved/:

```sh
stet accept src/main.stet $(stet check src/main.stet 2>&1 | grep -o '[^ ]*:same' | sort -u)
```

That's a single `stet accept`, with every `TYPE:same` that the errors ask for. Those depend on what you save, and stet refuses any that isn't needed. They're this package's types, such as `Plan` and `QuotedMap`, and your own records that hold a plan or a run. So upgrade when you have no changes of your own waiting to be accepted, or it would vouch for those too. If your main file has another name, use that in both places. Don't run the commands with `:lost` that the errors also offer, since no data has to be given up.

The command warns about going back, because earlier versions refuse this one's JSON, and its bytes.

The first versions wrote plain JSON, with no strings, and that's read as any of Stet's JSON is. So its records are upgraded only if your outermost type is marked `is_saved`. Otherwise they're taken to be of the current version, so open such data and save it again before you raise a version.

Earlier versions wrote a limit that was left out as the largest Int. If a store has already rounded that, the plan is refused. If it hasn't, open the plan and save it again before it goes through such a store. The same goes for an earlier version's plan or run that holds a tree, a Decimal or a whole number of 2^53 or more. What a store has already changed opens as it was changed, or is refused.

## Changing your own types
Once you've recorded a plan or a run in saved/, `stet check` compares the types of its requests, ids, destinations and values, as it does any saved type. It names a field that you've renamed or dropped, or added with no default, and says how to keep the old data. `:same` doesn't get such a change accepted.

It also asks for `:same` after a harmless change, such as a new field with a default or a new version with its `upgrade`, because it can't follow the code that reads a plan. So first mend anything that it names, and then run the command above. If it asks `:same` of a type whose `where` or reader you've changed, that's yours to vouch for.

The previous version's saved/ doesn't show what's in a plan's JSON. So upgrade and accept first, and change your types afterwards. If you've already renamed or dropped a field, data that has it is refused until you give its old name with `as`, or list it in `removed`.

## What's proved
Of plans:
- Each distinct request is in exactly one batch, for its own destination, or else it's listed once as too large, which happens just when its size is over the limit. Nothing else is in a batch.
- Of a request's repeats, the first is the one that's measured and sent.
- No batch is empty, or is over its destination's count or size.
- A limit that's left out has room for any number of requests, or for a request of any size.
- Destinations, and the requests for each, are sent in the order that they first appear.
- No batch ends early. If another follows for the same destination, its first request wouldn't have fitted.
- There's one outcome for each request, in its position. For one that was sent, it's a conflict if two of its replies differ, unanswered if it has none, and otherwise their value. The rest are too large.
- Shuffling the replies doesn't change the outcomes, except that of several equal answers, such as 0.0 and -0.0, you may get another one.
- `unexpected` has just the replies to what wasn't sent, and `conflicting` just those to requests in conflict.
- The retry has just the unanswered positions, with the same requests, sizes and limits, and sends each of them once.
- Two plans are equal just when they have the same destination and id in each position, with the same first request, size and limits.
- Equal plans give the same batches in the same order, and equal reports for the same replies.
- A plan whose requests, destinations and ids are text reads back equal from its bytes.
- Saving as bytes has two steps, and each reads back equal: from a plan to its saved form, a `SavedPlan`, and from that to bytes. The first does so even if the plan's Maps come back in another order.
- Each of a `SavedPlan`'s two parts reads back equal from its JSON. That is, given the text that `json.encode` writes for the part, the code that reads the part's string gives it back.
- A saved plan that lists a position without its request, or a request without a position, is always refused.

Of runs:
- Every run finishes, whatever is handed back in the rounds that it accepts. With n distinct requests, the rounds that make calls number at most the attempts plus log2(n), rounded up.
- A request ends as rejected only if a call that held it alone was rejected, and as given up only after it has been sent `attempts` times in calls that weren't rejected.
- A run's answers, conflicts, requests that are too large, and unexpected and conflicting replies are just those that its plan gives for all the replies so far.
- Each round sends every unanswered request once, and nothing else. No call is empty or over its plan's limits, and each holds the requests that were planned. That's so for any run, even a damaged one.
- A round is refused just when a failure isn't for one of its calls, or two are for one call.

Of answers by position:
- A list is refused just when its length isn't its call's. Otherwise there's one reply for each value, in order, with the call's destination and the id in the same place, and no other reply.
- Handed back with no other replies, the list for a plan's batch or for one of this round's calls answers each request with the value in its own place, even if the call failed. A request whose place is blank gets no answer and no conflict.
- However its replies are mixed with others, a list doesn't change the outcome that a plan gives to a request whose place is blank, or that isn't in its call.

It's also proved that none of the package's own code panics.

### Where the proofs stop
- **Types.** The code is generic, but the rules are proved for the sample types and functions in proved.stet, the demo and test/scale.stet, and not for yours. Some are proved only for text destinations and values, whole-number ids, and requests that are records of text and whole numbers. Shuffling is also proved for values that are floats, that hold records, lists and Maps, or whose own `==` leaves out a field.
- **An `==` that means "near enough"** breaks the rules for conflicts and shuffling.
- **Your four functions** are taken to give the same answer each time. They can still panic, and so can your own `==`, or comparing a recursive value that's too deep for the stack.
- **Saving.** The two steps are proved together only for a plan of texts that's saved as bytes. It isn't proved that a run reads back, or that a store leaves your own requests and values as they were.
- **Quoting.** One step of saving a plan as JSON is beyond the prover, whose laws leave out a line that's written by hand: putting each part's text in a string of the plan's object, and taking it out again. That includes that the text is the one that `json.encode` would write.
- **Maps.** That equal plans act alike assumes that no code can see how a Map is hashed.

`stet add` proves again that the package doesn't panic, which takes a few seconds, whether you add it directly or add a library that uses it.

## What's only tested
- The step of quoting, and so that a whole plan reads back from JSON, and that bytes join the two steps of saving where they're proved apart.
- That no field is dropped. tests/lost_fields.tests adds a member to each object of drawn runs, in this version's form and the earlier ones.
- That stet's check names an unsafe change, and that a record with versions builds and is upgraded. test/changed_types.sh and test/versions.sh try a request, an id, a destination and a value.
- That earlier versions' plans and runs still open, even once a store has sorted them. test/upgrade.sh takes programs that saved them through the command above, and opens their old bytes. It also checks that the command is needed only once.
- That a store which sorts and rounds changes nothing. tests/exact_values.tests draws runs whose requests, ids, destinations and values hold decimals, trees, floats and any whole numbers. tests/rounding.tests draws plans with any limits left out.
- That a long id doesn't add to its neighbors' saved size. A run's memory is only measured by hand.
- Of a run: that its first calls are the plan's batches, which requests go in which half, that each half is one call and is never joined, how the rest are packed, the order of the calls, and that the order of failures doesn't matter.
- That `FailedCall(call, failure)` names that call and keeps that failure. The proofs of runs take a `FailedCall` as they find it.
- Comparing and saving runs, through the same stores as plans.
- Lists whose values are optional, so that "not found" is an answer, and that the advice for a list of the wrong length loses only the requests that were left out.
- Which reports are equal, which of several equal replies is the answer, and what a NaN or an inexact `==` does.
- That your functions' failures are passed on, and that sizes and limits aren't asked for twice.
- Time. test/scale.stet runs 200,000 requests in the worst shapes that we know of.
- Use from another project. test/separate_project.sh checks that `stet add` warns of no panics, and runs the examples above and all of tests/ from there. test/through_a_library.sh checks the same of adding a library that uses the package. test/awkward_types.sh releases a program with recursive ids, a NaN, an inexact `==` and functions that have effects.

tests/model.tests also compares batches, reports, retries and `==` with a slow, plain model, and tests/run_model.tests does so for a run's calls and outcomes, with late and repeated lists of values among its replies.

When a saved plan is read, it's checked at run time that its positions and requests agree, and that its sizes and limits are in range. Your functions aren't saved, so a request, size or limit that has been edited is taken as it's found, and a `max_count` or `max_size` that has been deleted counts as left out. A saved run's replies and used attempts are also taken as they're found.
