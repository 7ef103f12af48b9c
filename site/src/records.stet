// The player's best result in each kitchen.
import json { Json }
import ./flight { ticks_per_second }
import ./levels { Level }
import ./shift { Shift }

// The two parts may come from different flights.
pub data Best { ticks: Int where 0 <= it <= longest_time, has_no_retries: Bool }
Best is Json

pub data Records { by_kitchen: Map<Text, Best> = Map() }
Records is Json

// A time is saved as no more than a day, so that a damaged record can't upset the sums.
pub const longest_time = 24 * 3600 * ticks_per_second

// What a flight would count for, if it were served now.
pub fn result_of(shift: Shift) -> Best {
  claim result.has_no_retries == (shift.retries == 0)
  claim if shift.ticks <= longest_time { result.ticks == shift.ticks }
  claim every level: Level {
    result.is_within_par(level) == (shift.ticks <= level.par_seconds * 120)
  }

  Best { ticks: min(shift.ticks, longest_time), has_no_retries: shift.retries == 0 }
}

pub fn Records.best(self, level: Level) -> Best? { @by_kitchen.get(level.name) }

pub fn Records.add(edit self, level: Level, flown: Best) {
  // No flight ever makes a record worse, or takes a star away.
  claim every name, before in old @by_kitchen {
    @by_kitchen.get(name) is some(after) and after.is_as_good_as(before)
  }

  claim @best(level) is some(after) and after.is_as_good_as(flown)

  // Nor does it give a time or a star that wasn't earned, in this kitchen or in another.
  claim @best(level) is some(after)
    and (after.ticks == flown.ticks or after.ticks == (old @best(level))?.ticks)
    and (after.has_no_retries == flown.has_no_retries
      or after.has_no_retries == (old @best(level))?.has_no_retries)
  claim every other: Level { other == level or @best(other) == old @best(other) }

  before = @best(level) else flown
  @by_kitchen[level.name] = Best {
    ticks: min(before.ticks, flown.ticks),
    has_no_retries: before.has_no_retries or flown.has_no_retries,
  }
}

spec fn Best.is_as_good_as(self, other: Best) -> Bool {
  @ticks <= other.ticks and (@has_no_retries or not other.has_no_retries)
}

pub fn Best.is_within_par(self, level: Level) -> Bool {
  @ticks <= level.par_seconds * ticks_per_second
}

// There's one star for serving dinner, one for making par, and one for needing no retries.
pub fn Best.stars(self, level: Level) -> Int {
  spec is_quick = @ticks <= level.par_seconds * 120
  claim 1 <= result <= 3
  claim (result == 3) == (is_quick and @has_no_retries)
  claim (result == 1) == (not is_quick and not @has_no_retries)

  [true, @is_within_par(level), @has_no_retries].count(it => it)
}

// The first kitchen that hasn't been won, or the last if they all have.
pub fn Records.next_to_play(self) -> Level {
  Level.all.first_where(level => @best(level) is none) else :hotel
}
