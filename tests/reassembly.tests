import batch_out { Reply }
import ./helpers/lookups { Service, lookup_plan, order, reply, user }

test "each repeat gets the answer in its own position" {
  plan = lookup_plan([user(1), user(2), user(1), user(3)])
  report = plan.reassemble([reply(user(3), "Cy"), reply(user(1), "Ann")])
  expect report.outcomes == [:answered("Ann"), :unanswered, :answered("Ann"), :answered("Cy")]
  expect report.unexpected.is_empty() and report.conflicting.is_empty()
}

test "the same id at two destinations gets two answers" {
  report =
    lookup_plan([user(7), order(7)]).reassemble([reply(order(7), "tea"), reply(user(7), "Ann")])
  expect report.outcomes == [:answered("Ann"), :answered("tea")]
}

test "a reply that's delivered twice isn't a conflict" {
  report = lookup_plan([user(1)]).reassemble([reply(user(1), "Ann"), reply(user(1), "Ann")])
  expect report.outcomes == [:answered("Ann")]
  expect report.unexpected.is_empty() and report.conflicting.is_empty()
}

test "one reply that disagrees makes a conflict, wherever it comes" {
  var replies = List.filled(3, reply(user(1), "Ann"))
  replies[each(0..3)].value = "Anne"
  report = lookup_plan([user(1), user(2), user(1)]).reassemble(replies + [reply(user(2), "Bo")])
  expect report.outcomes == [:conflict, :answered("Bo"), :conflict]
  expect report.conflicting == replies
}

test "a reply with an unknown id or from the wrong destination is unexpected" {
  strays = [reply(user(9), "Zed"), reply(order(1), "tea"), reply(user(9), "Zoe")]
  report = lookup_plan([user(1)]).reassemble(strays)
  expect report.outcomes == [:unanswered]
  expect report.unexpected == strays and report.conflicting.is_empty()
}

test "a request that's too large stays so, even if something answers it" {
  report = lookup_plan([user(1, size: 11), user(1)]).reassemble([reply(user(1), "Ann")])
  expect report.outcomes == [:too_large, :too_large]
  expect report.unexpected == [reply(user(1), "Ann")]
}

test "a value that doesn't equal itself is an answer if it comes once" {
  plan = lookup_plan([user(1)])
  not_a_number = Reply { destination: Service.users, id: 1, value: 0.0 / 0.0 }
  expect plan.reassemble([not_a_number]).outcomes[0] is :answered(_)
  expect plan.reassemble([not_a_number, not_a_number]).outcomes[0] is :conflict
}

test "a large answer can be shared among its repeats" {
  page = Frozen.of("x".repeat(1_000_000))
  plan = lookup_plan(List.filled(10_000, user(1)))
  report = plan.reassemble([Reply { destination: Service.users, id: 1, value: page }])
  expect report.outcomes.count(outcome => outcome is :answered(_)) == 10_000
}

test "of replies that are equal but not identical, the first is the answer" {
  zeros: List<F64> = each([0.0, -0.0], [-0.0, 0.0])
  replies = zeros.map(value => Reply { destination: Service.users, id: 1, value })
  expect lookup_plan([user(1)]).reassemble(replies).outcomes[0] is :answered(zero)
    and zero.bits() == zeros[0].bits()
}

test "Maps with the same entries in different orders aren't a conflict" {
  stocks: List<Map<Text, Int>> = [
    Map.of_pairs([("tea", 1), ("jam", 2)]),
    Map.of_pairs([("jam", 2), ("tea", 1)]),
  ]
  replies = stocks.map(value => Reply { destination: Service.users, id: 1, value })
  expect lookup_plan([user(1)]).reassemble(replies).outcomes == [:answered(stocks[0])]
}

// Its `==` isn't transitive: 2 equals 1 and 3, which differ.
type Roughly { hits: Int where 0 <= it <= 3 }

Roughly is Equal {
  fn equals(self, other: Self) -> Bool { (@hits - other.hits).abs() <= 1 }
}

test "with an inexact `==`, the first reply is the answer just when it's near all the others" (
  first: Roughly,
  others: List<Roughly>,
) {
  replies = ([first] + others).map(value => Reply { destination: Service.users, id: 1, value })
  outcome = lookup_plan([user(1)]).reassemble(replies).outcomes[0]
  if others.all(other => other == first) {
    expect outcome is :answered(value) and value.hits == first.hits
  } else {
    expect outcome is :conflict
  }
}
