// A bitset that can also say, with one popcount, how many of its members are below a number.

import masks
import ./bits { all_bits, bits_below, bits_between, is_set, only_bit }

// A number of members. Unlike a Size it has no upper limit, which would cost a test in each query.
pub type Rank = Int where 0 <= it

// Group n has a bit for each number from 64 * n to 64 * n + 63. `before` counts the members of the
// earlier groups.
data Group { members: u64, before: Size }

// The groups stop after the last one that has a member.
pub type RankedSet { groups: List<Group>, pub readonly size: Size }
  claim is_counted(@groups, @size)

// Whether each group's `before` is right, and `size` counts the members of them all.
spec fn is_counted(groups: [Group], size: Int) -> Bool {
  before_group(groups, size, 0) == 0 and every n in 0..groups.size {
    before_group(groups, size, n + 1) == groups[n].before + groups[n].members.count_ones()
  }
}

spec fn before_group(groups: [Group], size: Int, n: Int) -> Int {
  if 0 <= n < groups.size { groups[n].before } else { size }
}

pub fn RankedSet.new() -> RankedSet { RankedSet { groups: [], size: 0 } }

// Returns the set of the numbers in `from..to`.
pub fn RankedSet.of_range(from: Size, to: Size) -> RankedSet {
  require from < to

  groups = List.filled_by(to.ceil_div(64), n => {
    low = (from - 64 * n).clamp(0, 64)
    high = (to - 64 * n).clamp(0, 64)
    Group { members: bits_between(low, high), before: (64 * n).clamp(from, to) - from }
  })

  RankedSet { groups, size: to - from }
}

pub fn RankedSet.has(self, number: Size) -> Bool {
  @groups.get(number / 64) is some(group) and is_set(group.members, number % 64)
}

// Returns how many members are less than this number.
pub fn RankedSet.rank(self, number: Size) -> Rank {
  group = @groups.get(number / 64) else return @size
  group.before + (group.members & bits_below(number % 64)).count_ones()
}

// Returns this number's rank if it's a member.
pub inline fn RankedSet.find(self, number: Size) -> Rank? {
  if @has(number) { @rank(number) } else { none }
}

// Returns the member that has this rank.
pub fn RankedSet.member(self, rank: Rank) -> Size {
  require rank < @size

  n = @groups.partition_point(group => group.before <= rank) - 1
  var members = @groups[n].members
  for _ in @groups[n].before..rank { members = masks.clear_first_set_bit(members) }
  64 * n + masks.first_set_bit(members)
}

pub fn RankedSet.add(edit self, number: Size) { @add_to_group(number / 64, only_bit(number % 64)) }

// Adds this number and the 63 others that share its word.
pub fn RankedSet.add_whole_word(edit self, number: Size) { @add_to_group(number / 64, all_bits) }

fn RankedSet.add_to_group(edit self, n: Size, members: u64) {
  @groups.grow_to(n + 1, Group { members: 0, before: @size })
  added = (members & ~@groups[n].members).count_ones()
  prove (@groups[n].members | members).count_ones() == @groups[n].members.count_ones() + added
  @groups[n].members |= members
  spec start = @groups
  for later in n + 1..@groups.size {
    invariant every i in 0..start.size {
      @groups[i].members == start[i].members
        and @groups[i].before == start[i].before + if n < i < later { added } else { 0 }
    }

    @groups[later].before += added
  }

  @size += added
}
