// A bitset that can also say, with one popcount, how many of its members are below a number.

part proofs/ranked

import masks
import ./bits {
  all_bits, bits_below, bits_between, first_bit_is_next, is_set, masked_popcount_counts_bits,
  ones_below, only_bit, popcount_counts_bits,
}

// A number of members. Unlike a Size it has no upper limit, which would cost a test in each query.
pub type Rank = Int where 0 <= it

// Group n has a bit for each number from 64 * n to 64 * n + 63. `before` counts the members of the
// earlier groups.
data Group { members: u64, before: Size }

// The groups stop after the last one that has a member.
pub type RankedSet { groups: List<Group>, pub readonly size: Size }
  claim is_counted(@groups, @size)

// Whether each group's `before` is right, and `size` counts the members of them all.
spec fn is_counted(groups: [Group], size: Int) -> Bool {
  before_group(groups, size, 0) == 0 and every n in 0..groups.size {
    before_group(groups, size, n + 1) == groups[n].before + groups[n].members.count_ones()
  }
}

spec fn before_group(groups: [Group], size: Int, n: Int) -> Int {
  if 0 <= n < groups.size { groups[n].before } else { size }
}

// Whether this number is a member.
pub spec fn RankedSet.holds(self, number: Int) -> Bool {
  opaque

  0 <= number < 64 * @groups.size and has_bit(@groups[number / 64].members, number % 64)
}

// How many members are less than this number.
pub spec fn RankedSet.below(self, number: Int) -> Int {
  opaque

  range_list(0, number).count(it => @holds(it))
}

// Whether the members are just the numbers in `from..to`.
pub spec fn RankedSet.is_range(self, from: Int, to: Int) -> Bool {
  every number: Int {
    @holds(number) == (from <= number < to)
      and @below(number) == number.clamp(from, max(from, to)) - from
  }
}

// Whether each word has all of its 64 numbers or none of them.
pub spec fn RankedSet.has_whole_words(self) -> Bool {
  every a: Size, b: Size {
    if a / 64 == b / 64 { @holds(a) == @holds(b) }
  }
}

pub fn RankedSet.new() -> RankedSet {
  claim result.size == 0 and every number: Int { not result.holds(number) }

  RankedSet { groups: [], size: 0 }
}

// Returns the set of the numbers in `from..to`.
pub fn RankedSet.of_range(from: Size, to: Size) -> RankedSet {
  require from < to
  claim result.size == to - from and result.is_range(from, to)

  groups = List.filled_by(to.ceil_div(64), n => {
    low = (from - 64 * n).clamp(0, 64)
    high = (to - 64 * n).clamp(0, 64)
    Group { members: bits_between(low, high), before: (64 * n).clamp(from, to) - from }
  })

  set = RankedSet { groups, size: to - from }
  proof set.range_raises_ranks(RankedSet.new(), from, to)
  set
}

pub fn RankedSet.has(self, number: Size) -> Bool {
  claim result == @holds(number)

  @groups.get(number / 64) is some(group) and is_set(group.members, number % 64)
}

// Returns how many members are less than this number.
pub fn RankedSet.rank(self, number: Size) -> Rank {
  claim result == @below(number)

  proof if number / 64 < @groups.size {
    @rank_in_group(number / 64, number % 64)
    masked_popcount_counts_bits(@groups[number / 64].members, number % 64)
  } else {
    @rank_past_groups(number)
  }

  group = @groups.get(number / 64) else return @size
  group.before + (group.members & bits_below(number % 64)).count_ones()
}

// Returns this number's rank if it's a member.
pub inline fn RankedSet.find(self, number: Size) -> Rank? {
  claim (result is not none) == @holds(number)
  claim if result is some(rank) { rank == @below(number) }

  if @has(number) { @rank(number) } else { none }
}

// Returns the member that has this rank.
pub fn RankedSet.member(self, rank: Rank) -> Size {
  require rank < @size
  claim @holds(result) and @below(result) == rank

  n = @groups.partition_point(group => group.before <= rank) - 1
  var members = @groups[n].members
  spec all = members
  spec var from = 0
  for skipped in @groups[n].before..rank {
    // The bits below `from` have been skipped, and the others are still in `members`.
    invariant every bit in 0..64 { has_bit(members, bit) == (from <= bit and has_bit(all, bit)) }
    invariant 0 <= from <= 64 and ones_below(all, from) == skipped - @groups[n].before

    proof first_bit_is_next(all, members, from)
    spec from = masks.first_set_bit(members) + 1
    members = masks.clear_first_set_bit(members)
  }

  proof first_bit_is_next(all, members, from)
  proof @rank_in_group(n, masks.first_set_bit(members))
  64 * n + masks.first_set_bit(members)
}

pub fn RankedSet.add(edit self, number: Size) {
  claim every n: Int { @holds(n) == (n == number or (old self).holds(n)) }

  @add_to_group(number / 64, only_bit(number % 64))
}

// Adds this number and the 63 others that share its word.
pub fn RankedSet.add_whole_word(edit self, number: Size) {
  spec first = number / 64 * 64
  claim every n: Int {
    @holds(n) == (first <= n < first + 64 or (old self).holds(n))
  }

  @add_to_group(number / 64, all_bits)
}

fn RankedSet.add_to_group(edit self, n: Size, members: u64) {
  claim every number: Int {
    @holds(number) == ((old self).holds(number) or has_bit(members, number - 64 * n))
  }

  @groups.grow_to(n + 1, Group { members: 0, before: @size })
  proof @counts_are_bounded()
  added = (members & ~@groups[n].members).count_ones()
  prove (@groups[n].members | members).count_ones() == @groups[n].members.count_ones() + added
  @groups[n].members |= members
  spec start = @groups
  for later in n + 1..@groups.size {
    invariant every i in 0..start.size {
      @groups[i].members == start[i].members
        and @groups[i].before == start[i].before + if n < i < later { added } else { 0 }
    }

    @groups[later].before += added
  }

  @size += added
}
