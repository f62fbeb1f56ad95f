test "a budget is spent by its rounds, however little work they took" {
  var budget = each(Budget.full(), Budget.brief())
  for _ in 0..max_rounds {
    expect not budget.is_spent()
    budget.pay_for_round()
  }

  expect budget.is_spent()
}

test "a budget is spent by steps through the bans, even in its first round" {
  var advised = Budget.full(), swapped = Budget.full()
  advised.pay_for_advice(0, max_work / work_per_advice_step)
  swapped.pay_for_swap(0, max_work / work_per_scorer_step)
  expect advised.is_spent() and swapped.is_spent()
}
