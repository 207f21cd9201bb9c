test "a budget can be spent to the last cell, and no further" {
  var budget = Budget { left: 10 }
  for cost in [4, 6, 0] { expect budget.spend(cost) succeeds }
  expect budget.spend(1) fails OverBudget {}
}
