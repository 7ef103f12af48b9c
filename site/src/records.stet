// The player's best result in each kitchen.
import json { Json }
import ./flight { ticks_per_second }
import ./levels { Level }

// The two parts may come from different flights.
pub data Best { ticks: Int where 0 <= it <= longest_time, has_no_retries: Bool }
Best is Json

pub data Records { by_kitchen: Map<Text, Best> = Map() }
Records is Json

// A time is saved as no more than a day, so that a damaged record can't upset the sums.
pub const longest_time = 24 * 3600 * ticks_per_second

pub fn Records.best(self, level: Level) -> Best? { @by_kitchen.get(level.name) }

pub fn Records.add(edit self, level: Level, flown: Best) {
  // No flight ever makes a record worse, or takes a star away.
  claim every name, before in old @by_kitchen {
    @by_kitchen.get(name) is some(after) and after.is_as_good_as(before)
  }

  claim @best(level) is some(after) and after.is_as_good_as(flown)

  before = @best(level) else flown
  @by_kitchen[level.name] = Best {
    ticks: min(before.ticks, flown.ticks),
    has_no_retries: before.has_no_retries or flown.has_no_retries,
  }
}

spec fn Best.is_as_good_as(self, other: Best) -> Bool {
  @ticks <= other.ticks and (@has_no_retries or not other.has_no_retries)
}

pub fn Best.is_within_par(self, level: Level) -> Bool {
  @ticks <= level.par_seconds * ticks_per_second
}

// There's one star for serving dinner, one for making par, and one for needing no retries.
pub fn Best.stars(self, level: Level) -> Int {
  [true, @is_within_par(level), @has_no_retries].count(it => it)
}

// The first kitchen that hasn't been won, or the last if they all have.
pub fn Records.next_to_play(self) -> Level {
  Level.all.first_where(level => @best(level) is none) else :hotel
}
