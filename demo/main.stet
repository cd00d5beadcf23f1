// Looks up ten thousand words, most of them repeats, in two dictionaries that take limited batches.
// The dictionaries are pretend ones, which answer backward, lose replies and sometimes misbehave.
import batch_out { Batch, Limits, Outcome, Plan, Reply }
import random

type Language = french | german

data Lookup { language: Language, word: Text }

type Translation = Reply<Language, Text, Text>

const max_rounds = 5

fn limits_of(language: Language) -> Limits {
  match language {
    :french => Limits { max_count: 100, max_size: 2000 }
    :german => Limits { max_size: 500 }
  }
}

fn main() {
  var rng = random.new(1)
  lookups = sample_lookups(edit rng)
  plan = Plan(
    lookups,
    identity: lookup => lookup.word,
    destination: lookup => lookup.language,
    size: lookup => lookup.word.size,
    limits: limits_of,
  )

  Console.print("{lookups.size} lookups, {plan.too_large().size} too large to send")

  // The replies of every round go to the first plan, so the outcomes cover the whole list.
  var replies = List<Translation>(), report = plan.reassemble(replies)
  for round in 1..=max_rounds {
    if report.retry.is_empty() { break }
    batches = report.retry.batches()
    for batch in batches { replies.append(call_dictionary(batch, edit rng)) }
    report = plan.reassemble(replies)

    words = batches.sum(batch => batch.items.size)
    Console.print(
      "round {round}: {words.with_noun("word", "words")} in {batches.size.with_noun("call", "calls")}"
    )
  }

  for at, lookup in lookups.first_items(6) {
    Console.print(
      "{at}: {lookup.word.first_bytes(10)} in {lookup.language}: {describe(report.outcomes[at])}"
    )
  }

  for reply in report.conflicting { Console.print("conflicting: {reply.id} is {reply.value}") }
  for reply in report.unexpected { Console.print("unexpected: {reply.id} is {reply.value}") }
}

fn describe(outcome: Outcome<Text>) -> Text {
  match outcome {
    :answered(translation) => translation
    :conflict => "the replies disagree"
    :unanswered => "no reply"
    :too_large => "too large to send"
  }
}

fn sample_lookups(edit rng: random.Rng) -> List<Lookup> {
  var lookups: List<Lookup> = [
    Lookup { language: :french, word: "word7" },
    Lookup { language: :german, word: "word7" },
    Lookup { language: :german, word: "bank" },
    Lookup { language: :german, word: "long".repeat(200) },
    Lookup { language: :french, word: "word7" },
  ]

  while lookups.size < 10_000 {
    language: Language = if rng.below(2) == 0 { :french } else { :german }
    lookups.push(Lookup { language, word: "word{rng.below(1000)}" })
  }

  lookups
}

// A real program would make its network call here.
fn call_dictionary(
  batch: Batch<Lookup, Language, Text>,
  edit rng: random.Rng,
) -> List<Translation> {
  destination = batch.destination
  var replies = List<Translation>()
  for _, item in reverse batch.items {
    if item.id == "bank" {
      replies.push(Reply { destination, id: "bank", value: "Bank" })
      replies.push(Reply { destination, id: "bank", value: "Ufer" })
      replies.push(Reply { destination, id: "banks", value: "Banken" })
    } else if rng.below(10) > 0 {
      value = item.request.word.replace("word", if destination is :french { "mot" } else { "Wort" })
      replies.push(Reply { destination, id: item.id, value })
    }
  }

  replies
}
