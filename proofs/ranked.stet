// Lemmas about a RankedSet's ranks.

part of ranked

pub proof fn RankedSet.one_more_number(self, number: Int) {
  require 0 <= number
  claim @below(number + 1) == @below(number) + Int(@holds(number))
}

pub proof fn RankedSet.none_below_zero(self, number: Int) {
  require number <= 0
  claim @below(number) == 0
}

pub proof fn RankedSet.ranks_are_in_order(self, low: Int, high: Int) {
  about @below(low), @below(high)

  decreases high - low

  claim if low <= high { @below(low) <= @below(high) }
  claim if low < high and @holds(low) { @below(low) < @below(high) }

  if low < high { @ranks_are_in_order(low, high - 1) }
}

// A group's `before` and a popcount give the rank of each of its numbers.
proof fn RankedSet.rank_in_group(self, n: Int, bit: Int) {
  require 0 <= n < @groups.size, 0 <= bit <= 64
  decreases (n, bit)
  claim @below(64 * n + bit) == @groups[n].before + ones_below(@groups[n].members, bit)

  if bit > 0 {
    @rank_in_group(n, bit - 1)
    @one_more_number(64 * n + bit - 1)
  } else if n > 0 {
    @rank_in_group(n - 1, 64)
    popcount_counts_bits(@groups[n - 1].members)
  }
}

proof fn RankedSet.rank_past_groups(self, number: Int) {
  require 64 * @groups.size <= number
  decreases number
  claim @below(number) == @size

  if number > 64 * @groups.size {
    @rank_past_groups(number - 1)
  } else if number > 0 {
    @rank_in_group(@groups.size - 1, 64)
    popcount_counts_bits(@groups[@groups.size - 1].members)
  }
}

// The counts are far from overflowing, since each group adds 64 at most.
proof fn RankedSet.counts_are_bounded(self) {
  claim every n in 0..@groups.size + 1 { before_group(@groups, @size, n) <= 64 * n }
}

pub proof fn RankedSet.rank_is_within_size(self, number: Int) {
  about @below(number)
  claim 0 <= @below(number) <= @size
  claim if @holds(number) { 0 <= number and @below(number) < @size }

  @rank_past_groups(max(number + 1, 64 * @groups.size))
}

// The members that have the lowest and highest ranks are the least and the greatest.
pub proof fn RankedSet.members_lie_between(self, first: Int, last: Int) {
  require @below(first) == 0, @holds(last), @below(last) == @size - 1
  claim every number: Int {
    if @holds(number) { first <= number <= last }
  } by {
    @ranks_are_in_order(number, first)  // An earlier member would have a rank below 0.
    @ranks_are_in_order(last, number)   // A later one would have a rank of `size` or more.
  }
}

pub proof fn RankedSet.all_are_below(self, end: Size) {
  require every number: Int {
    if @holds(number) { number < end }
  }

  claim @below(end) == @size

  spec past = max(end, 64 * @groups.size)
  @rank_past_groups(past)
  if @below(end) < @size { @rank_has_member(@below(end), past) }
}

// Whether this set is `before` with the numbers in `from..to` added, all of which are new.
pub spec fn RankedSet.is_with_range(self, before: RankedSet, from: Int, to: Int) -> Bool {
  every number: Int {
    @holds(number) == (before.holds(number) or from <= number < to)
  } and every number in from..to { not before.holds(number) }
}

// Adding a range raises each rank by the part of it that's below.
pub proof fn RankedSet.range_raises_rank(self, before: RankedSet, from: Int, to: Int, number: Int) {
  require 0 <= from <= to, @is_with_range(before, from, to), number <= Int.max_value()
  decreases number
  claim @below(number) == before.below(number) + number.clamp(from, to) - from

  if number > 0 { @range_raises_rank(before, from, to, number - 1) }
}

pub proof fn RankedSet.range_raises_ranks(self, before: RankedSet, from: Size, to: Size) {
  require from <= to, @is_with_range(before, from, to)
  claim @size == before.size + to - from
  claim every number: Int {
    @below(number) == before.below(number) + number.clamp(from, to) - from
  }

  spec end = max(to, 64 * max(@groups.size, before.groups.size))
  @range_raises_rank(before, from, to, end)
  @rank_past_groups(end)
  before.rank_past_groups(end)
}

pub proof fn RankedSet.whole_words_align_ranks(self, number: Int) {
  require 0 <= number <= Int.max_value(), @has_whole_words()
  decreases number
  claim @below(number) % 64 == if @holds(number) { number % 64 } else { 0 }
  claim if not @holds(number) { @below(number) == @below(number / 64 * 64) }

  if number > 0 { @whole_words_align_ranks(number - 1) }
}

pub proof fn RankedSet.whole_words_align_size(self) {
  require @has_whole_words()
  claim @size % 64 == 0

  @whole_words_align_ranks(64 * @groups.size)
  @rank_past_groups(64 * @groups.size)
}

// The member below `end` that has this rank.
pub spec fn RankedSet.ranked(self, rank: Int, end: Int) -> Int {
  opaque

  decreases end

  if end <= 0 or @below(end - 1) <= rank { end - 1 } else { @ranked(rank, end - 1) }
}

pub proof fn RankedSet.rank_has_member(self, rank: Int, end: Int) {
  require 0 <= rank < @below(end)
  decreases end

  spec member = @ranked(rank, end)
  claim 0 <= member < end and @holds(member) and @below(member) == rank

  if end > 0 and rank < @below(end - 1) { @rank_has_member(rank, end - 1) }
}
