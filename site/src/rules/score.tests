test "more tags win, and then less time" {
  expect Score { tags: 3, ticks: 900 }.beats(Score { tags: 2, ticks: 100 })
  expect Score { tags: 2, ticks: 99 }.beats(Score { tags: 2, ticks: 100 })
  expect not Score { tags: 2, ticks: 100 }.beats(Score { tags: 2, ticks: 100 })
}
