// Stores which species turned up in which insect trap on which day, as one bit each.
//
// Traps are numbered from 0, and so are days, from the start of the season.

pub module

must not panic
must terminate

part saving/region, saving/proofs/region

import ./guesses { Guesses }
import ./presence { Presence }
import ./room { day_room_for, trap_room_for }
import ./saving/contents {
  Contents, Header, Pass, SavedSpecies, are_left, list_bytes, read_species, species_comes_next,
  write_species,
}
import ./saving/envelope
import ./saving/runs { runs_are_unique, runs_of, shows }

// A species is its caller's code for it, which `Int(species)` reads back. It means the same insect
// in every region.
pub type Species = distinct Int

// `count` days in a row, of which the earliest is `first`.
pub data Days { first: Int, count: Int }

// Returns the seven days that begin with this one.
pub fn week_from(first: Int) -> Days {
  claim result.first == first and result.count == 7

  Days { first, count: 7 }
}

// Why a call was refused. A call that's refused changes nothing.
pub type Refusal =
  | unknown_species
  | unknown_trap
  | before_season
  | past_season_end
  | negative_count
  | small_buffer
  | smaller_total
  | total_too_large

Refusal is Shown {
  fn text(self) -> Text {
    match self {
      :unknown_species => "the species hasn't been added to this region"
      :unknown_trap => "the region has no such trap"
      :before_season => "a day is before the season's start"
      :past_season_end => "a day is past the season's end"
      :negative_count => "the number of days is negative"
      :small_buffer => "the buffer doesn't have room for all of the region's traps"
      :smaller_total => "a total is less than the region already has"
      :total_too_large => "a total is over 2^56"
    }
  }
}

// Why some bytes weren't opened: `not_a_region`, `later_version` or `damaged`.
pub type OpenRefusal = envelope.OpenRefusal

// One season's records for all the traps of a region. A season may run for years.
pub type Region {
  pub readonly traps: Size,
  pub readonly days: Size,
  // Each species has room for this many traps and days, which may be more than the totals above.
  trap_room: Size,
  day_room: Size,
  by_code: Map<Int, Presence>,
  guesses: Guesses,
} where traps <= trap_room and days <= day_room
  claim every _, each_species in @by_code {
    each_species.trap_room == @trap_room
      and each_species.day_room == @day_room
      and each_species.is_valid()
      and each_species.lies_within(@traps, @days)
  }

// Returns a region with this many traps, a season of this many days, and no species yet.
pub fn Region.new(traps: Size, days: Size) -> Region {
  claim result.traps == traps and result.days == days
  claim result.species_count() == 0
  claim every species: Species { not result.knows(species) }

  Region { traps, days, trap_room: traps, day_room: days, by_code: Map(), guesses: Guesses.new() }
}

// Returns the region that was saved as these bytes.
//
// Bytes that were made on purpose can describe a region that's too large for memory.
pub fn Region.open(bytes: [u8]) -> Region fails OpenRefusal {
  claim every saved: Region {
    if saved.is_saved_as(bytes) { succeeds and result.has_records_of(saved) }
  }

  claim if succeeds { envelope.is_whole(bytes) }
  claim (fails :not_a_region) == not bytes.starts_with("TRAPBITS")
  claim (fails :later_version) == (envelope.is_whole(bytes) and bytes.load_le32(8) > 1)

  // Nothing is built until all of it has been checked, since damage can ask for any amount of
  // memory.
  contents = envelope.unseal(bytes)
  if Region.read_contents(contents, :check) is none { fail :damaged }
  Region.read_contents(contents, :record) else fail :damaged
}

// Returns the region as bytes, which depend only on its traps, days, species and sightings.
pub fn Region.save(self) -> List<u8> {
  claim @is_saved_as(result)

  envelope.seal(@write_contents())
}

// Returns every day of the season.
pub fn Region.season(self) -> Days {
  claim result.first == 0 and result.count == @days

  Days { first: 0, count: @days }
}

// Raises the totals of traps and days to these. The new ones come last, and have no sightings.
pub fn Region.grow(edit self, traps: Int, days: Int) fails Refusal {
  spec is_smaller = traps < old @traps or days < old @days
  claim succeeds == (not is_smaller and traps <= 1 << 56 and days <= 1 << 56)
  claim if fails refusal {
    refusal == if is_smaller { :smaller_total } else { :total_too_large }
  }

  claim if fails { identical(self, old self) }
  claim if succeeds { @traps == traps and @days == days }
  claim @species_count() == (old self).species_count()
  claim every s: Species { @knows(s) == (old self).knows(s) }
  claim every s: Species, t: Int, d: Int { @holds(s, t, d) == (old self).holds(s, t, d) }

  if traps < @traps or days < @days { fail :smaller_total }
  if max(traps, days) > Size.largest() { fail :total_too_large }

  trap_room = trap_room_for(traps, @trap_room)
  day_room = day_room_for(days, @day_room)
  if trap_room > @trap_room or day_room > @day_room {
    spec before = @by_code
    for at in 0..@by_code.size {
      invariant @by_code.size == before.size and every i in 0..before.size {
        @by_code.key_at(i) == before.key_at(i)
          and if i < at {
            @by_code.value_at(i).is_grown_from(before.value_at(i), trap_room, day_room)
          } else {
            identical(@by_code.value_at(i), before.value_at(i))
          }
      }

      @by_code.value_at(at).grow(trap_room, day_room)
    }
  }

  @trap_room = trap_room
  @day_room = day_room
  @traps = traps
  @days = days
}

// Returns the species that has this code. If it's new to the region, it's added with no sightings.
pub fn Region.add_species(edit self, code: Int) -> Species {
  claim Int(result) == code
  claim @traps == old @traps and @days == old @days
  claim @species_count() == (old self).species_count() + Int(not (old self).knows(result))
  claim if (old self).knows(result) { identical(self, old self) }
  claim every s: Species { @knows(s) == (s == result or (old self).knows(s)) }
  claim every s: Species, t: Int, d: Int { @holds(s, t, d) == (old self).holds(s, t, d) }

  if not @by_code.has(code) { @put_species(code, Presence.new(@trap_room, @day_room)) }
  Species(code)
}

// Returns the region's species in ascending order of code, including those with no sightings.
pub fn Region.species(self) -> List<Species> {
  claim result.size == @species_count()
  claim every s: Species { result.has(s) == @knows(s) }
  claim every i in 1..result.size { Int(result[i - 1]) < Int(result[i]) }

  @by_code.keys().sorted().map(code => Species(code))
}

// Records that a species was in a trap on a day. Pass `is_present: false` to take that back.
pub inline fn Region.set(edit self, species: Species, trap: Int, day: Int, is_present: Bool = true)
    fails Refusal {
  claim succeeds == (@knows(species) and 0 <= trap < @traps and 0 <= day < @days)
  claim if fails refusal {
    refusal == @refusal_at(species, trap, Days { first: day, count: 1 })
  }

  claim if fails { identical(self, old self) }
  claim if succeeds { @holds(species, trap, day) == is_present }

  // Nothing else changes.
  claim @traps == old @traps and @days == old @days
  claim @species_count() == (old self).species_count()
  claim every s: Species { @knows(s) == (old self).knows(s) }
  claim every s: Species, t: Int, d: Int {
    if s != species or t != trap or d != day { @holds(s, t, d) == (old self).holds(s, t, d) }
  }

  at = @position(species)
  @check_trap(trap)
  @check_day(day)
  @by_code.value_at(at).set(trap, day, is_present)
}

// Returns whether a species was in a trap on a day.
pub fn Region.was_present(self, species: Species, trap: Int, day: Int) -> Bool fails Refusal {
  claim never allocates
  claim never frees
  claim succeeds == (@knows(species) and 0 <= trap < @traps and 0 <= day < @days)
  claim if fails refusal {
    refusal == @refusal_at(species, trap, Days { first: day, count: 1 })
  }

  claim if succeeds { result == @holds(species, trap, day) }

  at = @position(species)
  @check_trap(trap)
  @check_day(day)
  @by_code.value_at(at).has(trap, day)
}

// Returns on how many of these days a species was in a trap.
pub inline fn Region.days_seen(self, species: Species, trap: Int, days: Days) -> Int fails Refusal {
  claim never allocates
  claim never frees
  claim succeeds == (@knows(species) and 0 <= trap < @traps and @covers(days))
  claim if fails refusal { refusal == @refusal_at(species, trap, days) }
  claim if succeeds {
    result == range_list(days.first, days.end()).count(day => @holds(species, trap, day))
  }

  at = @position(species)
  @check_trap(trap)
  @check_days(days)
  @by_code.value_at(at).count_days(trap, days.first, days.first + days.count)
}

// Returns the earliest of these days on which a species was in any trap, or none if it was in none.
pub fn Region.first_detection(self, species: Species, days: Days) -> Int? fails Refusal {
  claim never allocates
  claim never frees
  claim succeeds == (@knows(species) and @covers(days))
  claim if fails refusal { refusal == @refusal(species, days) }
  claim if succeeds and result is some(day) {
    days.first <= day < days.end() and any trap in 0..@traps { @holds(species, trap, day) }
  }

  // No trap had it any earlier, or on any of the days if the result is none.
  claim if succeeds {
    every day in days.first..(result else days.end()) {
      every trap in 0..@traps { not @holds(species, trap, day) }
    }
  }

  at = @position(species)
  @check_days(days)
  @by_code.value_at(at).first_day(days.first, days.first + days.count)
}

// Returns the day on which a quarantine can be lifted: the day after the first `wait` days in a
// row, from day `from` on, on which no trap had the species.
//
// If that wait isn't over by the season's end, this fails with `past_season_end`, since nothing is
// known of later days.
pub fn Region.lifting_day(self, species: Species, from: Int, wait: Int) -> Int fails Refusal {
  claim never allocates
  claim never frees

  spec shortest = Days { first: from, count: wait }
  claim succeeds
    == (@knows(species)
      and @covers(shortest)
      and any day in from + wait..@days + 1 { @is_quiet(species, day - wait, day) })
  claim if fails refusal {
    refusal == (@refusal(species, shortest) else :past_season_end)
  }

  claim if succeeds {
    from + wait <= result <= @days and @is_quiet(species, result - wait, result)
  }

  // No such wait was over any earlier.
  claim if succeeds {
    every day in from + wait..result { not @is_quiet(species, day - wait, day) }
  }

  at = @position(species)
  @check_days(Days { first: from, count: wait })
  prove every day in from + wait..@days + 1 {
    @is_quiet(species, day - wait, day) == @by_code.value_at(at).is_quiet(day - wait, day)
  }

  @by_code.value_at(at).lifting_day(from, @days, wait) else fail :past_season_end
}

// Writes the traps that had a species on any of these days at the start of `buffer`, in ascending
// order, and returns how many there are.
//
// The buffer is the caller's so that this needn't allocate. It needs room for all of the region's
// traps, so make it once with `List.filled(region.traps, 0)`.
pub fn Region.occupied_traps(self, species: Species, days: Days, edit buffer: [Int]) -> Int
    fails Refusal {
  claim never allocates
  claim never frees
  claim succeeds == (@knows(species) and @covers(days) and buffer.size >= @traps)
  claim if fails refusal { refusal == (@refusal(species, days) else :small_buffer) }
  claim if succeeds {
    0 <= result <= @traps
      and buffer[..result]
        == range_list(0, @traps)
          .filter(trap => any day in days.first..days.end() { @holds(species, trap, day) })
  }

  claim if succeeds { buffer[result..] == (old buffer)[result..] }
  claim if fails { buffer == old buffer }

  at = @position(species)
  @check_days(days)
  if buffer.size < @traps { fail :small_buffer }
  @by_code.value_at(at).list_occupied(@traps, days.first, days.first + days.count, edit buffer)
}

// The public calls end here.

// Gives a new code these sightings.
fn Region.put_species(edit self, code: Int, take presence: Presence) {
  proved require presence.trap_room == @trap_room, presence.day_room == @day_room
  proved require presence.is_valid(), presence.lies_within(@traps, @days)
  claim @traps == old @traps and @days == old @days
  claim @trap_room == old @trap_room and @day_room == old @day_room
  claim every s: Species { @knows(s) == (Int(s) == code or (old self).knows(s)) }
  claim every s: Species, t: Int, d: Int {
    @holds(s, t, d)
      == if Int(s) == code { (old presence).holds(t, d) } else { (old self).holds(s, t, d) }
  }

  @by_code[code] = presence
  @guesses.learn_last(@by_code)
}

inline fn Region.position(self, species: Species) -> Int fails Refusal {
  @guesses.position(@by_code, Int(species)) else fail :unknown_species
}

fn Region.check_trap(self, trap: Int) fails Refusal {
  if not 0 <= trap < @traps { fail :unknown_trap }
}

fn Region.check_day(self, day: Int) fails Refusal {
  if day < 0 { fail :before_season }
  if day >= @days { fail :past_season_end }
}

fn Region.check_days(self, days: Days) fails Refusal {
  if days.first < 0 { fail :before_season }
  if days.count < 0 { fail :negative_count }
  if days.count > @days - days.first { fail :past_season_end }
}

// The claims above are written in these terms, which are never compiled.

// How many species have been added.
pub spec fn Region.species_count(self) -> Int { @by_code.size }

// Whether this species has been added.
pub spec fn Region.knows(self, species: Species) -> Bool { @by_code.has(Int(species)) }

// The day after the last of these days.
pub spec fn Days.end(self) -> Int { @first + @count }

// Whether these days lie inside the season.
pub spec fn Region.covers(self, days: Days) -> Bool { 0 <= days.first <= days.end() <= @days }

// The first thing that's wrong with a call about this species and these days.
pub spec fn Region.refusal(self, species: Species, days: Days) -> Refusal? {
  if not @knows(species) { return :unknown_species }
  if days.first < 0 { return :before_season }
  if days.end() < days.first { return :negative_count }
  if days.end() > @days { return :past_season_end }
  none
}

// The same for a call that names a trap too.
pub spec fn Region.refusal_at(self, species: Species, trap: Int, days: Days) -> Refusal? {
  if @knows(species) and not 0 <= trap < @traps { :unknown_trap } else { @refusal(species, days) }
}

// Whether the region has a record of this species in this trap on this day.
pub spec fn Region.holds(self, species: Species, trap: Int, day: Int) -> Bool {
  @knows(species) and @by_code[Int(species)].holds(trap, day)
}

// Whether no trap had this species on any day in `from..to`.
pub spec fn Region.is_quiet(self, species: Species, from: Int, to: Int) -> Bool {
  every day in from..to {
    every trap in 0..@traps { not @holds(species, trap, day) }
  }
}

// Whether the two regions have the same traps, days, species and sightings.
pub spec fn Region.has_records_of(self, other: Region) -> Bool {
  @traps == other.traps
    and @days == other.days
    and every s: Species { @knows(s) == other.knows(s) }
    and every s: Species, t: Int, d: Int { @holds(s, t, d) == other.holds(s, t, d) }
}

// Whether these bytes are this region's records, in the format that FORMAT.md describes.
pub spec fn Region.is_saved_as(self, bytes: [u8]) -> Bool {
  any contents: Contents {
    @is_described_by(contents) and envelope.is_sealed(bytes, contents.bytes())
  }
}
