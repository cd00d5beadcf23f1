// Looks up ten thousand words, most of them repeats, in two dictionaries that take limited batches.
// The dictionaries are pretend ones, which answer backward, lose replies, time out, and reject a
// whole call for one word that they can't read.
import batch_out { Batch, FailedCall, Failure, Limits, Plan, Reply, Run, RunOutcome }
import random

type Language = french | german

data Lookup { language: Language, word: Text }

type Translation = Reply<Language, Text, Text>

fn limits_of(language: Language) -> Limits {
  match language {
    :french => Limits { max_count: 100, max_size: 2000 }
    :german => Limits { max_size: 500 }
  }
}

fn main() {
  var rng = random.new(1)
  lookups = sample_lookups(edit rng)
  plan = Plan(
    lookups,
    identity: lookup => lookup.word,
    destination: lookup => lookup.language,
    size: lookup => lookup.word.size,
    limits: limits_of,
  )

  Console.print("{lookups.size} lookups, {plan.too_large().size} too large to send")

  var run = Run<Lookup, Language, Text, Text>(plan, attempts: 3), round = 0
  while not run.is_finished() {
    calls = run.calls()
    var replies = List<Translation>(), failed = List<FailedCall<Language, Text>>()
    for call in calls {
      replies.append(call_dictionary(call, edit rng)) catch failure {
        failed.push(FailedCall(call, failure))
      }
    }

    run = run.next(replies, failed)
    round += 1
    words = calls.sum(call => call.items.size).with_noun("word", "words")
    Console.print(
      "round {round}: {words} in {calls.size.with_noun("call", "calls")}, {failed.size} failed"
    )
  }

  report = run.report()
  for at, lookup in lookups.first_items(7) {
    Console.print(
      "{at}: {lookup.word.first_bytes(10)} in {lookup.language}: {describe(report.outcomes[at])}"
    )
  }

  Console.print("given up: {report.outcomes.count(outcome => outcome is :given_up(_))}")
  for reply in report.conflicting { Console.print("conflicting: {reply.id} is {reply.value}") }
  for reply in report.unexpected { Console.print("unexpected: {reply.id} is {reply.value}") }
}

fn describe(outcome: RunOutcome<Text>) -> Text {
  match outcome {
    :answered(translation) => translation
    :conflict => "the replies disagree"
    :unanswered => "still to be sent"
    :too_large => "too large to send"
    :rejected(reason) => "rejected ({reason})"
    :given_up(reason) => "given up ({reason else "no reply"})"
  }
}

fn sample_lookups(edit rng: random.Rng) -> List<Lookup> {
  var lookups: List<Lookup> = [
    Lookup { language: :french, word: "word7" },
    Lookup { language: :german, word: "word7" },
    Lookup { language: :german, word: "bank" },
    Lookup { language: :german, word: "long".repeat(200) },
    Lookup { language: :french, word: "word7" },
    Lookup { language: :french, word: "w@rd" },
  ]

  while lookups.size < 10_000 {
    language: Language = if rng.below(2) == 0 { :french } else { :german }
    lookups.push(Lookup { language, word: "word{rng.below(1000)}" })
  }

  lookups
}

// A real program would make its network call here.
fn call_dictionary(
  batch: Batch<Lookup, Language, Text>,
  edit rng: random.Rng,
) -> List<Translation> {
  if rng.below(20) == 0 { fail Failure.unavailable("timeout") }
  if batch.items.any(item => item.id.contains("@")) { fail Failure.rejected("not a word") }

  destination = batch.destination
  var replies = List<Translation>()
  for _, item in reverse batch.items {
    if item.id == "bank" {
      replies.push(Reply { destination, id: "bank", value: "Bank" })
      replies.push(Reply { destination, id: "bank", value: "Ufer" })
      replies.push(Reply { destination, id: "banks", value: "Banken" })
    } else if rng.below(10) > 0 {
      value = item.request.word.replace("word", if destination is :french { "mot" } else { "Wort" })
      replies.push(Reply { destination, id: item.id, value })
    }
  }

  replies
}
