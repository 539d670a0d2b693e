// Each tide and its weather, as the caller gives them, and what their waves can do.
//
// These numbers are plain Ints, and not ranged types. C++ can't tell a broken range from a panic,
// so one mistyped tide would cost it the whole shore.

import ./units { Grams, Length, max_length }

// One rise and fall of the sea, as heights above the base of the cliff.
pub data Tide { high: Int, low: Int }

// The weather during one tide, in millimetres.
pub data Weather {
  // The height of the waves offshore.
  waves: Int,
  rain: Int,
  // How much water the sun and wind take out of the cliff.
  drying: Int,
}

// Why a tide was refused.
pub type BadTide = level_out_of_range | low_above_high | weather_out_of_range

pub fn refusal(tide: Tide, weather: Weather) -> BadTide? {
  claim (result is none)
    == (-max_length <= tide.low <= tide.high <= max_length
      and 0 <= weather.waves <= max_length
      and 0 <= weather.rain <= max_length
      and 0 <= weather.drying <= max_length)

  // The reason that's given is true.
  claim if result is some(reason) {
    match reason {
      :low_above_high => tide.low > tide.high
      :level_out_of_range => any level in [tide.low, tide.high] {
        level < -max_length or level > max_length
      }
      :weather_out_of_range => any amount in [weather.waves, weather.rain, weather.drying] {
        amount < 0 or amount > max_length
      }
    }
  }

  if tide.low > tide.high { return :low_above_high }
  if tide.low < -max_length or tide.high > max_length { return :level_out_of_range }

  for amount in [weather.waves, weather.rain, weather.drying] {
    if not 0 <= amount <= max_length { return :weather_out_of_range }
  }

  none
}

// Returns the height that the waves run up to. They touch only what's lower.
pub fn reach(tide: Tide, weather: Weather) -> Int { tide.high + weather.waves / 2 }

// The same as `reach`, for claims. It's written out again so that they'd notice a slip in that.
pub spec fn Tide.reach_in(self, weather: Weather) -> Int { @high + weather.waves / 2 }

// Returns how far the backwash of one tide drags a loose fragment toward the sea.
pub fn carry(grams: Grams, waves: Length) -> Int {
  // The claims on why a fossil is lost go by this function, so it needs limits of its own.
  claim 0 <= result <= 7 * waves
  claim if waves <= 200 { result == 0 }
  claim if waves >= 1000 and grams <= 1000 { result > 0 }

  // The highest waves that leave it where it is: 0.4 m for 100 g, and 3 m for 20 kg.
  withstood = 200 + 20 * grams.isqrt()
  max(waves * 1500 / withstood - 1500, 0)
}

// The same waves never drag a heavier fragment further than a lighter one.
pub proof fn sorts_by_weight(lighter: Grams, heavier: Grams, waves: Length) {
  require lighter <= heavier
  claim carry(heavier, waves) <= carry(lighter, waves)
}

// Nor do they drag everything alike. If they move a fragment at all, they leave behind one that's
// four times its weight.
pub proof fn parts_by_weight(lighter: Grams, heavier: Grams, waves: Length) {
  require 4 * lighter <= heavier and carry(lighter, waves) > 0
  claim carry(heavier, waves) < carry(lighter, waves)
}
