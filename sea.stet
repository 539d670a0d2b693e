// What the caller says about each tide and its weather.

import ./units { Length, Level }

// One rise and fall of the sea.
pub data Tide { high: Level, low: Level }

// The weather during one tide, in millimetres.
pub data Weather {
  // The height of the waves offshore.
  waves: Length,
  rain: Length,
  // How much water the sun and wind take out of the cliff.
  drying: Length,
}

// Returns the height that the waves run up to. They touch only what's lower.
pub fn reach(tide: Tide, weather: Weather) -> Int { tide.high + weather.waves / 2 }
