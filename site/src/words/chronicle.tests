test "the verdict rises with the share of harvests gathered" {
  kinds = [0, 1, 3, 4, 5, 6, 7].map(count => "{verdict(count, 7).cut('.').0.cut(',').0}")
  expect kinds == [
    "The village lived on turnips",
    "A lean year",
    "A lean year",
    "A middling year",
    "A middling year",
    "A fat year",
    "A golden year",
  ]
}
