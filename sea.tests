import ./tests/samples { still }

const slack = Tide { high: 0, low: 0 }

test refusal {
  slack, still                                 => none
  Tide { high: 10_000_000, low: -10_000_000 }, Weather { ..still, waves: 10_000_000 } => none
  Tide { high: 0, low: 1 }, still              => some(:low_above_high)
  Tide { high: 10_000_001, low: 0 }, still     => some(:level_out_of_range)
  Tide { high: 0, low: -10_000_001 }, still    => some(:level_out_of_range)
  slack, Weather { ..still, waves: -1 }        => some(:weather_out_of_range)
  slack, Weather { ..still, rain: 10_000_001 } => some(:weather_out_of_range)
  slack, Weather { ..still, drying: -1 }       => some(:weather_out_of_range)
}

test carry {
  100, 400                    => 0
  100, 2000                   => 6000
  1600, 2000                  => 1500
  20_000, 3000                => 0
  Int.max_value(), 10_000_000 => 0
}
