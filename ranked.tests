fn RankedSet.expect_members(self, members: [Int]) {
  expect @size == members.size
  for rank, member in members { expect @member(rank) == member }
  for number in 0..330 {
    expect @has(number) == members.has(number)
    expect @find(number) == members.find(number)
    expect @rank(number) == members.count(member => member < number)
  }
}

test "a set agrees with a sorted list" (additions: List<(u8, Bool)>) {
  var set = RankedSet.new(), model = Set<Int>()
  for (number, is_whole_word) in additions {
    if is_whole_word {
      set.add_whole_word(number)
      model.extend(List.filled_by(64, bit => Int(number) / 64 * 64 + bit))
    } else {
      set.add(number)
      _ = model.add(number)
    }
  }

  set.expect_members(model.keys().sorted())
}

test "a range has just its own numbers, wherever in a word it starts and ends" {
  from = each(0, 1, 63, 64, 130)
  size = each(1, 62, 63, 64, 128)
  RankedSet.of_range(from, from + size).expect_members(List.filled_by(size, i => from + i))
}
