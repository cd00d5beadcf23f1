import ./helpers/lookups { ids_by_batch, lookup_plan, order, reply, user }

test "only what's unanswered is asked again, in batches that are packed afresh" {
  plan = lookup_plan([user(1), user(2), user(3), user(4), user(5, size: 11), order(6), user(2)])
  replies = [reply(user(1), "Ann"), reply(order(6), "tea"), reply(order(6), "jam")]
  retry = plan.reassemble(replies).retry
  expect ids_by_batch(plan) == [(:users, [1, 2]), (:users, [3, 4]), (:orders, [6])]
  expect ids_by_batch(retry) == [(:users, [2, 3]), (:users, [4])]
  expect retry.too_large().is_empty()
}

test "a retry is the plan that the unanswered requests would get by themselves" {
  retry =
    lookup_plan([user(1), order(2), user(3), order(2)]).reassemble([reply(user(1), "Ann")]).retry
  expect retry == lookup_plan([order(2), user(3), order(2)])
  expect retry.reassemble([reply(order(2), "tea")]).outcomes
    == [:answered("tea"), :unanswered, :answered("tea")]
}

test "the first plan takes the replies of every round, including late ones" {
  plan = lookup_plan([user(1), user(2), user(3)])
  first_round = [reply(user(2), "Bo")]
  expect ids_by_batch(plan.reassemble(first_round).retry) == [(:users, [1, 3])]

  late = [reply(user(1), "Ann"), reply(user(3), "Cy")]
  second_round = [reply(user(3), "Sy"), reply(user(1), "Ann")]
  report = plan.reassemble(first_round[..] + second_round + late)
  expect report.outcomes == [:answered("Ann"), :answered("Bo"), :conflict]
  expect report.retry.is_empty() and report.retry.batches().is_empty()
}

test "a stray reply doesn't stop a request from being asked again" {
  plan = lookup_plan([user(1)])
  retry = plan.reassemble([reply(order(1), "tea")]).retry
  expect retry == plan and not retry.is_empty()
}
