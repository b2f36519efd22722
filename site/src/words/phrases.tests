// Reads "weeks 3 to 5" or "weeks 1, 2 and 5" as a person would.
fn weeks_named(words: Str) -> List<Int> {
  numbers = words.replace(",", "").split(' ').list().filter_map(word => word.to_int())
  if not words.contains(" to ") { return numbers }
  List.filled_by(numbers[1] - numbers[0] + 1, i => numbers[0] + i)
}

test "the words for any weeks of a season name just those weeks" {
  chosen = each(0..256)
  numbers = [1, 2, 3, 4, 5, 6, 7, 8].filter(week => (chosen >> (week - 1)) % 2 == 1)
  expect weeks_named(weeks(numbers)) == numbers
}
