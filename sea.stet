// What the caller says about each tide and its weather.
//
// These numbers are plain Ints, and not ranged types. C++ can't tell a broken range from a panic,
// so one mistyped tide would cost it the whole shore.

import ./units { max_length }

// One rise and fall of the sea, as heights above the base of the cliff.
pub data Tide { high: Int, low: Int }

// The weather during one tide, in millimetres.
pub data Weather {
  // The height of the waves offshore.
  waves: Int,
  rain: Int,
  // How much water the sun and wind take out of the cliff.
  drying: Int,
}

// Why a tide was refused.
pub type BadTide = level_out_of_range | low_above_high | weather_out_of_range

pub fn refusal(tide: Tide, weather: Weather) -> BadTide? {
  if tide.low > tide.high { return :low_above_high }
  if tide.low < -max_length or tide.high > max_length { return :level_out_of_range }

  for amount in [weather.waves, weather.rain, weather.drying] {
    if not 0 <= amount <= max_length { return :weather_out_of_range }
  }

  none
}

// Returns the height that the waves run up to. They touch only what's lower.
pub fn reach(tide: Tide, weather: Weather) -> Int { tide.high + weather.waves / 2 }
